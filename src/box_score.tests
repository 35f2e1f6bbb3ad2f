import ./samples { game_of }

const starting_five = Subject.lineup(:home, ["a", "b", "c", "d", "e"])
const with_f = Subject.lineup(:home, ["b", "c", "d", "e", "f"])

test "recording events in two parts gives what recomputing does" {
  game = game_of(["home made a 2", "home sub f for a", "away made v 3", "home made f 1"])
  cut = each(0..=6)
  var box = recompute(game[..cut])
  box.record(game[cut..])
  expect box == recompute(game)
  expect box.views.total(starting_five, :scored) == 2
  expect box.views.total(starting_five, :allowed) == 0
  expect box.views.total(with_f, :scored) == 1 and box.views.total(with_f, :allowed) == 3
}

test "one illegal event refuses those beside it" {
  game = game_of(["home sub f for a", "home foul b", "home foul a"])
  var box = recompute(game[..2])
  expect box.record(game[2..]) fails Illegal {
    entry: Entry { id: 5, .. },
    fault: :off_court(:home, "a"),
  }

  expect box == recompute(game[..2])
}

// The game's entries, with the one at `at` replaced.
fn amended(game: [Entry], at: Int, line: Str) -> List<Entry> {
  var now = copy game
  now[at].event = samples.event(line)
  now
}

test "correcting a substitution moves later plays to the right lineup" {
  was = game_of(["home sub g for a", "home made b 2", "away made v 3"])
  now = amended(was, 2, "home sub f for a")
  var box = recompute(was)
  box.correct(was, now)
  expect box.views.total(with_f, :scored) == 2 and box.views.total(with_f, :allowed) == 3
  expect not box.views.rows.has(:player(:home, "g"))
  expect box == recompute(now)
}

test "a correction that would credit a play to someone off the court is refused" {
  was = game_of(["home sub f for a", "home made b 2", "home rebound f"])
  var box = recompute(was)
  expect box.correct(was, amended(was, 2, "home sub g for a")) fails Illegal {
    entry: Entry { id: 5, .. },
    fault: :off_court(:home, "f"),
  }

  expect box == recompute(was)
}

test "a correction only counts again until the same ten are back on the court" {
  was = game_of(["home sub f for a", "home foul b", "home lineup a b c d e", "home foul a"])
  expect affected_stretch(was, amended(was, 3, "home foul c")) == Stretch { start: 3, kept: 2 }
  expect affected_stretch(was, amended(was, 2, "home sub g for a")) == Stretch { start: 2, kept: 1 }
  expect affected_stretch(was, amended(was, 1, "away lineup u w x y z"))
    == Stretch { start: 1, kept: 0 }
  expect affected_stretch(was, was) == Stretch { start: 6, kept: 0 }
}

test "correcting a time moves the seconds, and only counts again until the clock agrees" {
  was = game_of(["period 10:00", "6:00 home sub f for a", "home foul b", "2:00 home foul c", "end"])
  now = amended(was, 3, "7:00 home sub f for a")
  expect affected_stretch(was, now) == Stretch { start: 3, kept: 1 }
  var box = recompute(was)
  box.correct(was, now)
  expect box.views.total(starting_five, :seconds) == 180
    and box.views.total(with_f, :seconds) == 420
  expect box == recompute(now)
}
