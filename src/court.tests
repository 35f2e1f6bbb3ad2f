import ./samples { event, starters }

fn court_of(lines: [Text]) -> Court {
  var court = Court {}
  for line in lines { court = court.after(event(line)) }
  court
}

test "a substitution changes one player of one side" {
  expect court_of(starters + ["home sub f for a"])
    == court_of(["home lineup b c d e f", "away lineup v w x y z"])
}

test "a play waits for both lineups" {
  expect court_of([]).fault(event("away sub f for a")) == :no_lineup(:away)
  expect court_of([starters[0]]).fault(event("home foul a")) == :no_lineup(:away)
  expect court_of([starters[1]]).fault(event("away foul v")) == :no_lineup(:home)
}

test "only those on the court can play, assist or leave" {
  court = court_of(starters + ["home sub f for a"])
  expect court.fault(event("home made f 2 assist b")) is none
  expect court.fault(event("home made a 2")) == :off_court(:home, "a")
  expect court.fault(event("home made f 2 assist a")) == :off_court(:home, "a")
  expect court.fault(event("away steal b")) == :off_court(:away, "b")
  expect court.fault(event("home sub g for a")) == :off_court(:home, "a")
  expect court.fault(event("home sub b for c")) == :already_on_court(:home, "b")
  expect court.fault(event("home sub b for b")) == :already_on_court(:home, "b")
}

test "periods are numbered in order, and the same ten carry over" {
  first = court_of(starters + ["period 10:00"])
  expect first.clock == :open(1, 600)
  expect first.after(event("end")).clock == :ended(1)
  expect first.after(event("end")).after(event("period 5:00"))
    == Court { ..court_of(starters), clock: :open(2, 300) }
}

test "a period starts only if none is open, and ends only if one is" {
  expect court_of(["period 10:00"]).fault(event("period 10:00")) == :period_still_open(1)
  expect court_of(starters).fault(event("end")) == :outside_period
  expect court_of(starters + ["period 10:00", "end"]).fault(event("end")) == :outside_period
}

test "a period can start without lineups, but can't be run down" {
  expect court_of([]).fault(event("period 10:00")) is none
  expect court_of(["period 10:00"]).fault(event("end")) == :no_lineup(:home)
  expect court_of(["period 10:00", starters[0]]).fault(event("end")) == :no_lineup(:away)
}

test "in a game with periods, only lineups and substitutions come outside them" {
  interval = court_of(starters + ["period 10:00", "end"])
  expect interval.fault(event("home foul a")) == :outside_period
  expect interval.fault(event(each("home sub f for a", "away lineup a b c d e"))) is none
  expect court_of(starters + ["home sub f for a"]).fault(event("period 10:00")) is none
  expect court_of(starters + ["home foul a"]).fault(event("period 10:00")) == :plays_before_period
}

test "the clock goes down or stays, and an event with no time leaves it alone" {
  court = court_of(starters + ["period 10:00", "6:42 home foul a", "away foul v"])
  expect court.clock == :open(1, 402)
  expect court.fault(event(each("6:42 home foul a", "0:00 home foul a"))) is none
  expect court.fault(event("6:43 home foul a")) == :clock_goes_up(from: 402)
}

test "a side's first lineup can have a time, but can't run the clock" {
  court = court_of([starters[0], "period 10:00"])
  expect court.fault(event("10:00 {starters[1]}")) is none
  expect court.fault(event("9:59 {starters[1]}")) == :no_lineup(:away)
}
