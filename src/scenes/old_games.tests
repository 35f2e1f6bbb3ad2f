// Games that were saved before there was a clock.
import server/scenarios { read_file_bytes, run_command, write_file }
import ../main { with_no_game }
import ../model { Model }
import ../samples { starters }
import ./helpers {
  answer_of, expect_same_as, expect_same_rename, failure, filler, ok, output_of, run_batch,
}

// The release before the game clock saved these. One has just the starters. The other goes on with
// the changes in `old_changes`.
const old_starters = embed "../../test/old_games/starters/"
const old_played = embed "../../test/old_games/played/"

const old_changes: List<Text> = [
  "add home made a 3 assist b",
  "add away foul v",
  "add away made v 1",
  "insert 5 home sub f for a",
  "amend 5 away made v 2",
  "delete 4",
]

// Puts one of those in the game's folder, and returns its model.
pub fn restore_old_game(has_plays: Bool) -> Model {
  for (name, contents) in if has_plays { old_played } else { old_starters } {
    write_file("game/{name}", contents)
  }

  var saved = Model {}
  _ = saved.apply(starters.map(line => "add {line}"))
  if has_plays { _ = saved.apply(old_changes) }
  saved
}

test "a game that was saved before there was a clock opens, and can be changed" with scenarios {
  with_no_game(() => {
    var expected = restore_old_game(has_plays: each(false, true))
    expect_same_as(expected)
    for request in ["add home foul b", "amend 2 away lineup u v w x y"] {
      expect run_command("game {request}") == answer_of(edit expected, [request])
      expect_same_as(expected)
    }
  })
}

test "an old game's log can be compacted" with scenarios {
  with_no_game(() => {
    var expected = restore_old_game(has_plays: true)
    batch = filler() + ["amend 5 away made v 3"]
    expect output_of(run_batch(batch)) == expected.apply(batch).acknowledgments
    expect read_file_bytes("game/events.0") is none
    expect_same_as(expected)
  })
}

test "an old game's player can be renamed" with scenarios {
  with_no_game(() => {
    var expected = restore_old_game(has_plays: each(false, true))
    expect_same_rename(edit expected, "home", "a", "q")
    expect ok("events").starts_with("1 home lineup b c d e q\n")
  })
}

test "an old game can be given a period, but only before its first play" with scenarios {
  with_no_game(() => {
    has_plays = each(false, true)
    var expected = restore_old_game(has_plays)
    if has_plays {
      expect run_command("game add period 10:00") == failure(
        1,
        "refused: there would be plays before the first period at event 7 (period 10:00)",
      )
    }

    for request in [
      if has_plays { "insert 3 period 10:00" } else { "add period 10:00" },
      "add end",
    ] {
      expect ok(request) == expected.apply([request]).acknowledgments
      expect_same_as(expected)
    }
  })
}
