// What the scenes share. Each runs the real main on a simulated machine, with its game in `game`.
import bytes { Bytes }
import server/scenarios { CommandResult, main_host, read_file_bytes, run_command }
import ../box_score { BoxScore }
import ../log
import ../main { with_no_game }
import ../model { Answer, Model, Refusal }
import ../samples { starters }

// What a command printed. It has to have succeeded, with no warning.
pub fn output_of(outcome: CommandResult) -> Text {
  expect outcome.stderr == "" and outcome.exit_code == 0
  outcome.stdout
}

// Runs a command on the game, and returns what it printed.
pub fn ok(command: Str, input: Str = "") -> Text {
  output_of(run_command("game {command}", input: input))
}

pub fn run_batch(batch: [Text]) -> CommandResult {
  run_command("game apply", input: batch.map(request => "{request}\n").join(""))
}

// Runs a scene on a game that has the starters, as events 1 and 2, and then these lines.
pub fn with_game(lines: [Text], scene: fn()) {
  with_no_game(() => {
    _ = ok("new")
    for line in starters + lines { _ = ok("add {line}") }
    scene()
  })
}

pub const first_plays: List<Text> = ["home sub f for a", "home made b 2", "away made v 3"]

pub const timed_plays: List<Text> = [
  "period 10:00",
  "home made b 2",
  "6:00 home sub f for a",
  "2:00 away made v 3",
]

// What a game's first additions print.
pub fn added(count: Size) -> Text { List.filled_by(count, at => "added {at + 1}\n").join("") }

pub fn failure(exit_code: Int, message: Str) -> CommandResult {
  CommandResult { exit_code, stderr: "boxscore: {message}\n" }
}

pub fn warned(stdout: Str, warning: Str) -> CommandResult {
  CommandResult { stdout, stderr: "boxscore: {warning}\n" }
}

pub fn in_the_way(name: Str) -> Text { "the log wasn't compacted, because {name} is in the way" }

fn printed_lines(command: Str) -> List<Text> {
  ok(command).lines().map(line => line.words().list().join(" "))
}

pub fn printed_rows(command: Str) -> List<Text> { printed_lines(command)[1..] }

// The commands whose answers tell one state of the game from another.
pub const reads: List<Text> = [
  "game events", "game players", "game lineups", "game score", "game check",
]

// The store's own Head is private, and this has the same bytes.
pub data ForgedHead { mark: log.Mark, next_id: Int, box: BoxScore }

ForgedHead is Bytes { is_saved = true }

pub fn saved_head() -> ForgedHead {
  saved = read_file_bytes("game/head") else panic("there's no head")
  bytes.try_decode<ForgedHead>(saved[4..]) else panic("the head's format has changed")
}

// As many corrections as a log can hold, so that one more compacts it. Each amends an event to what
// it already says.
pub fn filler(id: Int = 2, event: Str = starters[1]) -> List<Text> {
  List.filled(log.max_corrections, "amend {id} {event}")
}

// Tops the log up with filler, so that the next correction or rename compacts it.
pub fn fill_log() {
  room = max(log.max_corrections - saved_head().mark.corrections, 0)
  _ = output_of(run_batch(filler().first_items(room)))
}

// Makes a change in the model, and returns how the program has to answer it.
fn outcome_of(change: fn() -> Answer fails Refusal) -> CommandResult {
  answer = change() catch refusal { return failure(1, "refused: {refusal.reason}") }
  CommandResult { stdout: answer.acknowledgments, stderr: answer.warnings }
}

pub fn answer_of(edit expected: Model, batch: [Text]) -> CommandResult {
  outcome_of(() => expected.apply(batch))
}

pub fn expect_same_as(expected: Model) {
  game = model.replay(expected.lines)
  count = expected.lines.size.with_noun("event", "events")
  expect ok("events") == expected.listing()
  expect printed_rows("players") == game.printed(1)
  expect printed_rows("lineups") == game.printed(5)
  expect printed_lines("score") == game.printed_score()
  expect ok("check") == "ok: the views equal a recomputation from {count}\n"
}

pub fn expect_same_rename(edit expected: Model, side: Str, from: Str, to: Str) {
  answer = outcome_of(() => expected.rename(side, from, to))
  outcome = run_command("game rename {side} {from} {to}")

  // Whatever the model says, an event that's quoted has to be one that `events` lists.
  if outcome.stderr.cut_text(" at event ").1 is some(quoted) {
    expect ok("events").lines().has(quoted.trim_suffix(")\n").replace(" (", " "))
  }

  expect outcome == answer
  expect_same_as(expected)
}

// Acts on the machine's files as another program would, without waiting for a game's lock.
pub fn meanwhile<E>(act: fn() fails E) {
  main_host().run_function(() => act() catch _ { panic("the test couldn't change a file") })
}
