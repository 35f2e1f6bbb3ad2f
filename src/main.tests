// The command line and the exit codes. The other tests that run main are in scenes/, by subject.
import server/scenarios { run_command, start_command, write_file }
import ./samples
import ./scenes/helpers { failure, with_game }

// Runs a scene on a machine whose disk is empty.
pub fn with_no_game(scene: fn()) { scenarios.run(main, autostart: false, scene) }

test "an event is one argument, or has one argument for each of its words" {
  line = each(
    "home lineup a b c d e",
    "home sub f for a",
    "home made a 2 assist b",
    "home missed a 3",
    "home foul a",
    "6:42 home foul a",
  )
  words = line.words().map(word => "{word}")
  expect event_of(words) == samples.event(line)
  expect event_of([line]) == samples.event(line)

  // Any two words are run together, or a blank argument comes between them, as from a variable.
  at = each(1..words.size)
  (left, right) = (words[at - 1], words[at])
  muddled: List<Text> = each(["{left} {right}"], ["{left}\t{right}"], [left, "", right])
  expect event_of(words[..at - 1] + muddled + words[at + 1..]) fails Mistake
}

test "a name with a space isn't taken for two players" with scenarios {
  with_game([], () => {
    expect run_command("game add home lineup 'Mary Jo' Bea Cy Di")
      == failure(2, "a name can't be empty, or hold spaces or control characters")
  })
}

test "each kind of failure has its message and exit code" with scenarios {
  with_game([], () => {
    expect run_command("game add home foul f")
      == failure(1, "refused: f would be off the court at event 3 (home foul f)")
    expect run_command("game add home sub a for b")
      == failure(1, "refused: a would already be on the court at event 3 (home sub a for b)")
    expect run_command("game new") == failure(1, "refused: that folder already holds a game")
    expect run_command("game add foul a")
      == failure(2, "an event begins with home or away, after any time, or is period TIME or end")
    expect run_command("gaem events") == failure(2, "there's no game there; start one with new")
    expect run_command("gaem delete 1") == failure(2, "there's no game there; start one with new")
    expect run_command("game add").exit_code == 2
    expect run_command("game/head events").exit_code == 3
    write_file("game/events.0", "")
    expect run_command("game events")
      == failure(4, "the game's file events.0 is damaged or missing")
  })
}

test "a log with no head is reported as damage" with scenarios {
  with_no_game(() => {
    write_file("game/events.0", "a log with no head\n")
    expect run_command("game players") == failure(4, "the game's file head is damaged or missing")
  })
}

test "a reader that goes away ends the tool with 141" with scenarios {
  with_game([], () => {
    process = start_command("game events")
    process.close_output()
    expect process.wait_for_exit(1m) == 141
  })
}
