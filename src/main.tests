// These tests run the real main on a simulated machine.
import server/scenarios { CommandResult, run_command, start_command, write_file }
import ./samples { starters }

// Runs a command on the game, and returns what it printed. It has to succeed.
fn ok(command: Str, input: Str = "") -> Text {
  outcome = run_command("game {command}", input: input)
  expect outcome.stderr == "" and outcome.exit_code == 0
  outcome.stdout
}

fn failure(exit_code: Int, message: Str) -> CommandResult {
  CommandResult { exit_code, stderr: "boxscore: {message}\n" }
}

// Runs a scene on a game that has the starters, as events 1 and 2, and then these lines.
fn with_game(lines: [Text], scene: fn()) {
  scenarios.run(main, autostart: false, () => {
    _ = ok("new")
    for line in starters + lines { _ = ok("add {line}") }
    scene()
  })
}

test "events are acknowledged and listed with their ids" with scenarios {
  with_game([], () => {
    expect ok("add home made a 2 assist b") == "added 3\n"
    expect ok("add 'away sub u for v'") == "added 4\n"
    expect ok("events") == """
      1 home lineup a b c d e
      2 away lineup v w x y z
      3 home made a 2 assist b
      4 away sub u for v

      """
  })
}

test "each kind of failure has its message and exit code" with scenarios {
  with_game([], () => {
    expect run_command("game add home foul f")
      == failure(1, "refused: f would be off the court at event 3 (home foul f)")
    expect run_command("game add home sub a for b")
      == failure(1, "refused: a would already be on the court at event 3 (home sub a for b)")
    expect run_command("game new") == failure(1, "refused: that folder already holds a game")
    expect run_command("game add foul a") == failure(2, "an event begins with home or away")
    expect run_command("gaem events") == failure(2, "there's no game there; start one with new")
    expect run_command("game add").exit_code == 2
    expect run_command("game/head events").exit_code == 3
    write_file("game/events.0", "")
    expect run_command("game events")
      == failure(4, "the game's file events.0 is damaged or missing")
  })
}

test "a reader that goes away ends the tool with 141" with scenarios {
  with_game([], () => {
    process = start_command("game events")
    process.close_output()
    expect process.wait_for_exit(1m) == 141
  })
}
