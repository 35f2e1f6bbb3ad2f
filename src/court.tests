import ./samples { event, starters }

fn court_of(lines: [Text]) -> Court {
  var court = Court {}
  for line in lines { court = court.after(event(line)) }
  court
}

test "a substitution changes one player of one side" {
  expect court_of(starters + ["home sub f for a"])
    == court_of(["home lineup b c d e f", "away lineup v w x y z"])
}

test "a play waits for both lineups" {
  expect court_of([]).fault(event("away sub f for a")) == :no_lineup(:away)
  expect court_of([starters[0]]).fault(event("home foul a")) == :no_lineup(:away)
  expect court_of([starters[1]]).fault(event("away foul v")) == :no_lineup(:home)
}

test "only those on the court can play, assist or leave" {
  court = court_of(starters + ["home sub f for a"])
  expect court.fault(event("home made f 2 assist b")) is none
  expect court.fault(event("home made a 2")) == :off_court(:home, "a")
  expect court.fault(event("home made f 2 assist a")) == :off_court(:home, "a")
  expect court.fault(event("away steal b")) == :off_court(:away, "b")
  expect court.fault(event("home sub g for a")) == :off_court(:home, "a")
  expect court.fault(event("home sub b for c")) == :already_on_court(:home, "b")
  expect court.fault(event("home sub b for b")) == :already_on_court(:home, "b")
}
