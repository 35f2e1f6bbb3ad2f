import ./samples { event, starters }

const home_five = Subject.lineup(:home, ["a", "b", "c", "d", "e"])
const away_five = Subject.lineup(:away, ["v", "w", "x", "y", "z"])

fn starting_court() -> Court { Court {}.after(event(starters[0])).after(event(starters[1])) }

test "a basket counts for the shooter, the passer, and all ten on the court" {
  var views = Views()
  views.post(starting_court(), event("home made a 3 assist b"), :count)
  expect views.rows.get(:player(:home, "a")) == Map<Stat, Int>.of_pairs([
    (:points, 3),
    (:field_goals_made, 1),
    (:field_goals_tried, 1),
    (:threes_made, 1),
    (:threes_tried, 1),
    (:scored, 3),
  ])
  expect views.total(:player(:home, "b"), :assists) == 1
  expect views.total(:player(:home, "e"), :scored) == 3
  expect views.total(:player(:away, "z"), :allowed) == 3
  expect views.total(home_five, :scored) == 3 and views.total(home_five, :assists) == 1
  expect views.total(away_five, :allowed) == 3 and views.total(away_five, :scored) == 0
  expect views.rows.size == 12
}

test "an event that's taken back leaves no row behind" {
  play = event(each("home made a 3 assist b", "away missed v 1", "away block z"))
  var views = Views()
  views.post(starting_court(), play, :count)
  expect not views.rows.is_empty()
  views.post(starting_court(), play, :take_back)
  expect views.rows.is_empty()
}

test "the seconds before a substitution go to the ten who were on the court" {
  court = starting_court().after(event("period 10:00"))
  var views = Views()
  views.post(court, event("10:00 home sub f for a"), :count)
  expect views.rows.is_empty()
  views.post(court, event("6:42 home sub f for a"), :count)
  expect views.rows.size == 12 and not views.rows.has(:player(:home, "f"))
  expect views.rows.all((_, row) => row == Map<Stat, Int>.of_pairs([(:seconds, 198)]))
  views.post(court, event("6:42 home sub f for a"), :take_back)
  expect views.rows.is_empty()
}
