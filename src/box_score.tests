import ./samples { game_of }

const starting_five = Subject.lineup(:home, ["a", "b", "c", "d", "e"])
const with_f = Subject.lineup(:home, ["b", "c", "d", "e", "f"])

test "recording events in two parts gives what recomputing does" {
  game = game_of(["home made a 2", "home sub f for a", "away made v 3", "home made f 1"])
  cut = each(0..=6)
  var box = recompute(game[..cut])
  box.record(game[cut..])
  expect box == recompute(game)
  expect box.views.total(starting_five, :scored) == 2
  expect box.views.total(starting_five, :allowed) == 0
  expect box.views.total(with_f, :scored) == 1 and box.views.total(with_f, :allowed) == 3
}

test "one illegal event refuses those beside it" {
  game = game_of(["home sub f for a", "home foul b", "home foul a"])
  var box = recompute(game[..2])
  expect box.record(game[2..]) fails Illegal {
    entry: Entry { id: 5, .. },
    fault: :off_court(:home, "a"),
  }

  expect box == recompute(game[..2])
}
