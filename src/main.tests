// These tests run the real main on a simulated machine.
import bytes { Bytes }
import crc
import file_details
import io
import random
import sim
import tasks
import server/scenarios {
  CommandResult, check_all_or_nothing, check_concurrent, main_host, power_loss, read_file_bytes,
  remove_file, run_command, start_command, write_file,
}
import ./box_score { BoxScore }
import ./model { Answer, Model, Refusal }
import ./samples { game_of, starters }

// What a command printed. It has to have succeeded, with no warning.
fn output_of(outcome: CommandResult) -> Text {
  expect outcome.stderr == "" and outcome.exit_code == 0
  outcome.stdout
}

// Runs a command on the game, and returns what it printed.
fn ok(command: Str, input: Str = "") -> Text {
  output_of(run_command("game {command}", input: input))
}

fn run_batch(batch: [Text]) -> CommandResult {
  run_command("game apply", input: batch.map(request => "{request}\n").join(""))
}

// What a game's first additions print.
fn added(count: Size) -> Text { List.filled_by(count, at => "added {at + 1}\n").join("") }

fn failure(exit_code: Int, message: Str) -> CommandResult {
  CommandResult { exit_code, stderr: "boxscore: {message}\n" }
}

// Runs a scene on a game that has the starters, as events 1 and 2, and then these lines.
fn with_game(lines: [Text], scene: fn()) {
  scenarios.run(main, autostart: false, () => {
    _ = ok("new")
    for line in starters + lines { _ = ok("add {line}") }
    scene()
  })
}

test "events are acknowledged and listed with their ids" with scenarios {
  with_game([], () => {
    expect ok("add home made a 2 assist b") == "added 3\n"
    expect ok("add 'away sub u for v'") == "added 4\n"
    expect ok("events") == """
      1 home lineup a b c d e
      2 away lineup v w x y z
      3 home made a 2 assist b
      4 away sub u for v

      """
  })
}

test "a name with a space isn't taken for two players" with scenarios {
  with_game([], () => {
    expect run_command("game add home lineup 'Mary Jo' Bea Cy Di")
      == failure(2, "a name can't be empty, or hold spaces or control characters")
  })
}

test "an event is one argument, or has one argument for each of its words" {
  line = each(
    "home lineup a b c d e",
    "home sub f for a",
    "home made a 2 assist b",
    "home missed a 3",
    "home foul a",
    "6:42 home foul a",
  )
  words = line.words().map(word => "{word}")
  expect event_of(words) == samples.event(line)
  expect event_of([line]) == samples.event(line)

  // Any two words are run together, or a blank argument comes between them, as from a variable.
  at = each(1..words.size)
  (left, right) = (words[at - 1], words[at])
  muddled: List<Text> = each(["{left} {right}"], ["{left}\t{right}"], [left, "", right])
  expect event_of(words[..at - 1] + muddled + words[at + 1..]) fails Mistake
}

test "the players' and the lineups' totals are printed without reading the log" with scenarios {
  lines: List<Text> = [
    "home made a 3 assist b",
    "away missed v 2",
    "home rebound c",
    "home sub f for a",
    "home foul f",
    "away made v 1",
  ]
  with_game(lines, () => {
    remove_file("game/events.0")  // The totals are saved, and aren't worked out from the log.
    expect ok("players") == """
      SIDE  PLAYER  PTS   FG   3P   FT  REB  AST  STL  BLK  TO  PF  FOR  AGAINST  +/-
      home  a         3  1-1  1-1  0-0    0    0    0    0   0   0    3        0   +3
      home  b         0  0-0  0-0  0-0    0    1    0    0   0   0    3        1   +2
      home  c         0  0-0  0-0  0-0    1    0    0    0   0   0    3        1   +2
      home  d         0  0-0  0-0  0-0    0    0    0    0   0   0    3        1   +2
      home  e         0  0-0  0-0  0-0    0    0    0    0   0   0    3        1   +2
      home  f         0  0-0  0-0  0-0    0    0    0    0   0   1    0        1   -1
      away  v         1  0-1  0-0  1-1    0    0    0    0   0   0    1        3   -2
      away  w         0  0-0  0-0  0-0    0    0    0    0   0   0    1        3   -2
      away  x         0  0-0  0-0  0-0    0    0    0    0   0   0    1        3   -2
      away  y         0  0-0  0-0  0-0    0    0    0    0   0   0    1        3   -2
      away  z         0  0-0  0-0  0-0    0    0    0    0   0   0    1        3   -2

      """
    expect ok("lineups") == """
      SIDE  LINEUP     PTS   FG   3P   FT  REB  AST  STL  BLK  TO  PF  FOR  AGAINST  +/-
      home  a b c d e    3  1-1  1-1  0-0    1    1    0    0   0   0    3        0   +3
      home  b c d e f    0  0-0  0-0  0-0    0    0    0    0   0   1    0        1   -1
      away  v w x y z    1  0-1  0-0  1-1    0    0    0    0   0   0    1        3   -2

      """
  })
}

// Each lineup's names, and the points that it scored and allowed.
fn lineup_scores() -> List<Text> {
  ok("lineups").lines()[1..].map(line => {
    cells = line.words().list()
    "{cells[1..6].join("")} {cells[cells.size - 3]}:{cells[cells.size - 2]}"
  })
}

test "inserting, amending and deleting a substitution moves the later plays" with scenarios {
  with_game(["home made b 2", "home made c 3", "away made v 1"], () => {
    expect ok("insert 4 home sub f for a") == "inserted 6\n"
    expect lineup_scores() == ["abcde 2:0", "bcdef 3:1", "vwxyz 1:5"]
    expect ok("amend 6 home sub g for e") == "amended 6\n"
    expect lineup_scores() == ["abcde 2:0", "abcdg 3:1", "vwxyz 1:5"]
    expect ok("delete 6") == "deleted 6\n"
    expect lineup_scores() == ["abcde 5:1", "vwxyz 1:5"]
    expect ok("add home foul a") == "added 7\n"
  })
}

test "a correction is refused if it leaves a later event to someone off the court" with scenarios {
  with_game(["home sub f for a", "home made b 2 assist f", "home sub g for c"], () => {
    before = (ok("events"), ok("players"), ok("lineups"))
    no_f = failure(1, "refused: f would be off the court at event 4 (home made b 2 assist f)")
    expect run_command("game amend 3 home sub g for a") == no_f
    expect run_command("game delete 3") == no_f
    expect run_command("game insert 4 home sub a for f") == no_f
    expect run_command("game amend 3 home sub f for c")
      == failure(1, "refused: c would be off the court at event 5 (home sub g for c)")
    expect run_command("game delete 2")
      == failure(1, "refused: away would have no lineup at event 4 (home made b 2 assist f)")
    expect run_command("game delete 6") == failure(1, "refused: there's no event 6")
    expect (ok("events"), ok("players"), ok("lineups")) == before
  })
}

test "a batch corrects a substitution together with the plays that depend on it" with scenarios {
  with_game(["home sub f for a", "home made f 2"], () => {
    expect run_command("game amend 3 home sub g for a").exit_code == 1
    expect run_command("game amend 4 home made g 2").exit_code == 1
    expect run_command("game apply", input: "delete 4\nundo\n")
      == failure(2, "line 2: expected: add EVENT, insert ID EVENT, amend ID EVENT or delete ID")
    expect ok("apply", "amend 3 home sub g for a\namend 4 home made g 2\nadd away made v 3\n")
      == "amended 3\namended 4\nadded 5\n"
    expect ok("apply", "") == ""
    expect lineup_scores() == ["bcdeg 2:3", "vwxyz 3:2"]
  })
}

test "a change that breaks a rule of the clock is refused, naming the first event at fault"
    with scenarios {
  with_game(["period 10:00", "6:30 home foul a", "away foul v", "4:00 away foul w", "end"], () => {
    for (request, reason) in [
      ("amend 5 3:59 away foul v", "the clock would go up from 3:59 at event 6 (4:00 away foul w)"),
      ("amend 3 period 6:00", "the clock would go up from 6:00 at event 4 (6:30 home foul a)"),
      (
        "amend 2 9:00 home sub f for b",
        "no period would be open at event 2 (9:00 home sub f for b)",
      ),
      ("delete 3", "no period would be open at event 4 (6:30 home foul a)"),
      ("delete 2", "away would have no lineup at event 4 (6:30 home foul a)"),
      ("insert 5 period 5:00", "period 1 would still be open at event 8 (period 5:00)"),
      ("insert 5 end", "no period would be open at event 5 (away foul v)"),
      ("add end", "no period would be open at event 8 (end)"),
      ("add 0:00 home sub f for a", "no period would be open at event 8 (0:00 home sub f for a)"),
      (
        "insert 3 home foul a",
        "there would be plays before the first period at event 3 (period 10:00)",
      ),
    ] {
      expect run_command("game {request}") == failure(1, "refused: {reason}")
    }
  })
}

test "a game with a clock is recorded, corrected and read" with scenarios {
  batch = """
    add home lineup Ann Bea Cy Di Eve
    add away lineup 4 7 11 23 30
    add period 10:00
    add 9:41 home made Bea 3 assist Ann
    add 06:30 away foul 7
    add home sub Fay for Ann
    add 2:05 away made 23 2
    add end
    add away sub 5 for 30
    add period 10:00
    add home made Fay 2
    add 8:15 home sub Gia for Bea
    add 7:00 away missed 5 3

    """
  scenarios.run(main, autostart: false, () => {
    expect ok("new") == ""
    expect ok("apply", batch) == added(13)
    expect ok("players") == """
      SIDE  PLAYER    MIN  PTS   FG   3P   FT  REB  AST  STL  BLK  TO  PF  FOR  AGAINST  +/-
      home  Ann      3:30    0  0-0  0-0  0-0    0    1    0    0   0   0    3        0   +3
      home  Bea     11:45    3  1-1  1-1  0-0    0    0    0    0   0   0    5        2   +3
      home  Cy      13:00    0  0-0  0-0  0-0    0    0    0    0   0   0    5        2   +3
      home  Di      13:00    0  0-0  0-0  0-0    0    0    0    0   0   0    5        2   +3
      home  Eve     13:00    0  0-0  0-0  0-0    0    0    0    0   0   0    5        2   +3
      home  Fay      9:30    2  1-1  0-0  0-0    0    0    0    0   0   0    2        2    0
      home  Gia      1:15    0  0-0  0-0  0-0    0    0    0    0   0   0    0        0    0
      away  11      13:00    0  0-0  0-0  0-0    0    0    0    0   0   0    2        5   -3
      away  23      13:00    2  1-1  0-0  0-0    0    0    0    0   0   0    2        5   -3
      away  30      10:00    0  0-0  0-0  0-0    0    0    0    0   0   0    2        3   -1
      away  4       13:00    0  0-0  0-0  0-0    0    0    0    0   0   0    2        5   -3
      away  5        3:00    0  0-1  0-1  0-0    0    0    0    0   0   0    0        2   -2
      away  7       13:00    0  0-0  0-0  0-0    0    0    0    0   0   1    2        5   -3

      """
    expect ok(
      "apply",
      "amend 6 4:00 home sub Fay for Ann\ndelete 11\ninsert 8 0:00 home made Fay 2\n",
    ) == "amended 6\ndeleted 11\ninserted 14\n"
    expect run_command("game amend 5 3:59 away foul 7") == failure(
      1,
      "refused: the clock would go up from 3:59 at event 6 (4:00 home sub Fay for Ann)",
    )
    expect ok("lineups") == """
      SIDE  LINEUP               MIN  PTS   FG   3P   FT  REB  AST  STL  BLK  TO  PF  FOR  AGAINST  +/-
      home  Ann Bea Cy Di Eve   6:00    3  1-1  1-1  0-0    0    1    0    0   0   0    3        0   +3
      home  Bea Cy Di Eve Fay   5:45    2  1-1  0-0  0-0    0    0    0    0   0   0    2        2    0
      home  Cy Di Eve Fay Gia   1:15    0  0-0  0-0  0-0    0    0    0    0   0   0    0        0    0
      away  11 23 30 4 7       10:00    2  1-1  0-0  0-0    0    0    0    0   0   1    2        5   -3
      away  11 23 4 5 7         3:00    0  0-1  0-1  0-0    0    0    0    0   0   0    0        0    0

      """
    expect ok("score") == """
      SIDE  1  2  TOTAL
      home  5  0      5
      away  2  0      2
      period 2, 7:00 left

      """
    expect ok("events") == """
      1 home lineup Ann Bea Cy Di Eve
      2 away lineup 11 23 30 4 7
      3 period 10:00
      4 9:41 home made Bea 3 assist Ann
      5 6:30 away foul 7
      6 4:00 home sub Fay for Ann
      7 2:05 away made 23 2
      14 0:00 home made Fay 2
      8 end
      9 away sub 5 for 30
      10 period 10:00
      12 8:15 home sub Gia for Bea
      13 7:00 away missed 5 3

      """
  })
}

test "minutes are shown once there's a period, from 0:00 to past 99:59" with scenarios {
  with_game(["period 99:59", "home foul a"], () => {
    expect printed_rows("players") == ["home a 0:00 0 0-0 0-0 0-0 0 0 0 0 0 1 0 0 0"]
    _ = ok("apply", "add end\nadd period 25:31\nadd end\n")
    expect printed_rows("lineups")[1] == "away v w x y z 125:30 0 0-0 0-0 0-0 0 0 0 0 0 0 0 0 0"
    _ = ok("apply", "delete 3\ndelete 5\ndelete 6\ndelete 7\n")
    expect not ok("players").contains("MIN")
    expect printed_rows("players") == ["home a 0 0-0 0-0 0-0 0 0 0 0 0 1 0 0 0"]
  })
}

test "with no period, the score is just the totals" with scenarios {
  with_game(["home made a 3", "home made b 1"], () => {
    expect ok("score") == """
      SIDE  TOTAL
      home      4
      away      0
      no period yet

      """
  })
}

test "inserting a period moves the later points, and the score is read without the log"
    with scenarios {
  with_game(["period 10:00"] + List.filled(7, "home made a 3") + ["away made v 2"], () => {
    _ = ok("apply", "insert 8 end\ninsert 8 period 10:00\nadd 0:00 home foul a\n")
    expect ok("score").ends_with("\nperiod 2, 0:00 left\n")
    _ = ok("add end")
    remove_file("game/events.0")
    expect ok("score") == """
      SIDE   1  2  TOTAL
      home  12  9     21
      away   0  2      2
      period 2 ended

      """
  })
}

test "a rename joins a misspelled stint to the right one, or changes a number" with scenarios {
  batch = """
    add home lineup Ann Bea Cy Di 3
    add away lineup 3 7 11 23 30
    add period 10:00
    add 8:00 home sub Fay for Ann
    add home made Fay 2 assist Bea
    add 7:30 away made 3 3
    add 6:00 home sub Ann for Fay
    add 4:00 home sub Fya for Ann
    add 3:10 home made 3 3 assist Fya
    add away missed 30 3
    add home rebound Fya
    add away foul 3
    add 2:00 away sub 5 for 3
    add end

    """
  scenarios.run(main, autostart: false, () => {
    expect ok("new") == ""
    expect ok("apply", batch) == added(14)
    score = ok("score")
    expect run_command("game rename home Fya Fay") == warned(
      "renamed Fya to Fay in 3 events\n",
      "Fay was already a player; events that named Fya: 8 9 11",
    )
    expect ok("rename away 3 33") == "renamed 3 to 33 in 4 events\n"
    expect run_command("game rename home Fya Fay") == failure(1, "refused: no home event names Fya")
    expect ok("events") == """
      1 home lineup 3 Ann Bea Cy Di
      2 away lineup 11 23 30 33 7
      3 period 10:00
      4 8:00 home sub Fay for Ann
      5 home made Fay 2 assist Bea
      6 7:30 away made 33 3
      7 6:00 home sub Ann for Fay
      8 4:00 home sub Fay for Ann
      9 3:10 home made 3 3 assist Fay
      10 away missed 30 3
      11 home rebound Fay
      12 away foul 33
      13 2:00 away sub 5 for 33
      14 end

      """
    expect ok("players") == """
      SIDE  PLAYER    MIN  PTS   FG   3P   FT  REB  AST  STL  BLK  TO  PF  FOR  AGAINST  +/-
      home  3       10:00    3  1-1  1-1  0-0    0    0    0    0   0   0    5        3   +2
      home  Ann      4:00    0  0-0  0-0  0-0    0    0    0    0   0   0    0        0    0
      home  Bea     10:00    0  0-0  0-0  0-0    0    1    0    0   0   0    5        3   +2
      home  Cy      10:00    0  0-0  0-0  0-0    0    0    0    0   0   0    5        3   +2
      home  Di      10:00    0  0-0  0-0  0-0    0    0    0    0   0   0    5        3   +2
      home  Fay      6:00    2  1-1  0-0  0-0    1    1    0    0   0   0    5        3   +2
      away  11      10:00    0  0-0  0-0  0-0    0    0    0    0   0   0    3        5   -2
      away  23      10:00    0  0-0  0-0  0-0    0    0    0    0   0   0    3        5   -2
      away  30      10:00    0  0-1  0-1  0-0    0    0    0    0   0   0    3        5   -2
      away  33       8:00    3  1-1  1-1  0-0    0    0    0    0   0   1    3        5   -2
      away  5        2:00    0  0-0  0-0  0-0    0    0    0    0   0   0    0        0    0
      away  7       10:00    0  0-0  0-0  0-0    0    0    0    0   0   0    3        5   -2

      """
    expect ok("lineups") == """
      SIDE  LINEUP            MIN  PTS   FG   3P   FT  REB  AST  STL  BLK  TO  PF  FOR  AGAINST  +/-
      home  3 Ann Bea Cy Di  4:00    0  0-0  0-0  0-0    0    0    0    0   0   0    0        0    0
      home  3 Bea Cy Di Fay  6:00    5  2-2  1-1  0-0    1    2    0    0   0   0    5        3   +2
      away  11 23 30 33 7    8:00    3  1-2  1-2  0-0    0    0    0    0   0   1    3        5   -2
      away  11 23 30 5 7     2:00    0  0-0  0-0  0-0    0    0    0    0   0   0    0        0    0

      """
    expect ok("score") == score
  })
}

test "a rename spends no id, and the old name is then a new player's" with scenarios {
  with_game([], () => {
    expect ok("rename home a q") == "renamed a to q in 1 event\n"
    expect run_command("game add home foul a")
      == failure(1, "refused: a would be off the court at event 3 (home foul a)")
    expect ok("apply", "add home foul q\nadd home sub a for b\nadd home steal a\n")
      == "added 3\nadded 4\nadded 5\n"
    expect printed_rows("players")
      == ["home a 0 0-0 0-0 0-0 0 0 1 0 0 0 0 0 0", "home q 0 0-0 0-0 0-0 0 0 0 0 0 1 0 0 0"]
  })
}

test "two players who are on the court together, or swap, can't become one" with scenarios {
  with_game(["home sub f for a", "home made f 2 assist b", "home lineup b c d e f"], () => {
    before = (ok("events"), ok("players"), ok("lineups"))
    for (names, reason) in [
      ("b c", "b and c are both in the lineup at event 1 (home lineup a b c d e)"),
      ("f b", "f and b are both on the court at event 3 (home sub f for a)"),
      ("b f", "b and f are both on the court at event 3 (home sub f for a)"),
      ("f a", "f and a change places at event 3 (home sub f for a)"),
      ("a f", "a and f change places at event 3 (home sub f for a)"),
    ] {
      expect run_command("game rename home {names}") == failure(1, "refused: {reason}")
    }

    expect (ok("events"), ok("players"), ok("lineups")) == before
  })
}

test "a rename needs a side and two different names, and can't be in a batch" with scenarios {
  with_game([], () => {
    for arguments in ["visitors a q", "Home a q", "home a a", "home q q"] {
      expect run_command("game rename {arguments}")
        == failure(2, "expected: rename home|away OLD NEW, with two different names")
    }

    for names in ["a ''", "'' q", "a 'Mary Jo'", "'a b' q"] {
      expect run_command("game rename home {names}")
        == failure(2, "a name can't be empty, or hold spaces or control characters")
    }

    for arguments in ["", "home", "home a", "home a q r", "'home a q'"] {
      expect run_command("game rename {arguments}").exit_code == 2
    }

    expect run_command("game apply", input: "rename home a q\n")
      == failure(2, "line 1: expected: add EVENT, insert ID EVENT, amend ID EVENT or delete ID")
    expect ok("events") == "1 {starters[0]}\n2 {starters[1]}\n"
    expect run_command("--help").stdout.contains("rename SIDE OLD NEW")
  })
}

// The store's own Head is private, and this has the same bytes.
data ForgedHead { mark: log.Mark, next_id: Int, box: BoxScore }

ForgedHead is Bytes { is_saved = true }

fn saved_head() -> ForgedHead {
  saved = read_file_bytes("game/head") else panic("there's no head")
  bytes.try_decode<ForgedHead>(saved[4..]) else panic("the head's format has changed")
}

fn forge(head: ForgedHead) {
  body = bytes.encode(head)
  write_file("game/head", concat([crc.crc32c(0, body).le_bytes(), body]))
}

test "check finds wrong totals in a head whose checksum is right" with scenarios {
  with_game(["home foul a"], () => {
    expect ok("check") == "ok: the views equal a recomputation from 3 events\n"
    forge(ForgedHead { ..saved_head(), box: box_score.recompute(game_of(["home foul b"])) })
    expect run_command("game check") == CommandResult {
      exit_code: 4,
      stderr: """
        home b: fouls is 1, not 0
        home a: fouls is 0, not 1
        boxscore: the views don't match the events

        """,
    }
  })
}

test "check finds a wrong court, and then the illegal play that it let in" with scenarios {
  with_game([], () => {
    forge(ForgedHead { ..saved_head(), box: box_score.recompute(game_of(["home sub f for a"])) })
    mismatch = "boxscore: the views don't match the events\n"
    expect run_command("game check") == CommandResult {
      exit_code: 4,
      stderr: "the saved court isn't the one that the events leave\n{mismatch}",
    }

    _ = ok("add home foul f")
    expect run_command("game check") == CommandResult {
      exit_code: 4,
      stderr: "f would be off the court at event 3 (home foul f)\n{mismatch}",
    }
  })
}

test "check finds a wrong period score and a wrong clock" with scenarios {
  with_game(["period 10:00", "home made a 2"], () => {
    other = game_of(["period 10:00", "end", "period 10:00", "home made a 2"])
    forge(ForgedHead { ..saved_head(), box: box_score.recompute(other) })
    outcome = run_command("game check")
    expect outcome.exit_code == 4
    expect outcome.stderr.starts_with("home a: seconds is 600, not 0\n")
    expect outcome.stderr.ends_with("""
      home period 2: points is 2, not 0
      home period 1: points is 0, not 2
      the saved clock isn't the one that the events leave
      boxscore: the views don't match the events

      """)
  })
}

test "each kind of failure has its message and exit code" with scenarios {
  with_game([], () => {
    expect run_command("game add home foul f")
      == failure(1, "refused: f would be off the court at event 3 (home foul f)")
    expect run_command("game add home sub a for b")
      == failure(1, "refused: a would already be on the court at event 3 (home sub a for b)")
    expect run_command("game new") == failure(1, "refused: that folder already holds a game")
    expect run_command("game add foul a")
      == failure(2, "an event begins with home or away, after any time, or is period TIME or end")
    expect run_command("gaem events") == failure(2, "there's no game there; start one with new")
    expect run_command("gaem delete 1") == failure(2, "there's no game there; start one with new")
    expect run_command("game add").exit_code == 2
    expect run_command("game/head events").exit_code == 3
    write_file("game/events.0", "")
    expect run_command("game events")
      == failure(4, "the game's file events.0 is damaged or missing")
  })
}

test "a reader that goes away ends the tool with 141" with scenarios {
  with_game([], () => {
    process = start_command("game events")
    process.close_output()
    expect process.wait_for_exit(1m) == 141
  })
}

fn printed_lines(command: Str) -> List<Text> {
  ok(command).lines().map(line => line.words().list().join(" "))
}

fn printed_rows(command: Str) -> List<Text> { printed_lines(command)[1..] }

fn expect_same_as(expected: Model) {
  game = model.replay(expected.lines)
  count = expected.lines.size.with_noun("event", "events")
  expect ok("events") == expected.listing()
  expect printed_rows("players") == game.printed(1)
  expect printed_rows("lineups") == game.printed(5)
  expect printed_lines("score") == game.printed_score()
  expect ok("check") == "ok: the views equal a recomputation from {count}\n"
}

// Makes a change in the model, and returns how the program has to answer it.
fn outcome_of(change: fn() -> Answer fails Refusal) -> CommandResult {
  answer = change() catch refusal { return failure(1, "refused: {refusal.reason}") }
  CommandResult { stdout: answer.acknowledgments, stderr: answer.warnings }
}

fn answer_of(edit expected: Model, batch: [Text]) -> CommandResult {
  outcome_of(() => expected.apply(batch))
}

fn compare_with_model(seed: u32, with_clock: Bool) {
  scenarios.run(main, autostart: false, () => {
    _ = ok("new")
    var rng = random.new(seed), expected = Model {}
    for _ in 0..48 {
      var batch = List<Text>()
      for _ in 0..=rng.below(4) / 2 { batch.push(expected.random_request(edit rng, with_clock)) }

      // Now and then, amend an event to itself often enough to fill the log. It's compacted by this
      // batch or by the next correction.
      if rng.below(16) == 0 and expected.lines.last() is some(line) {
        batch = filler(line.id, line.text) + batch
      }

      // A request that's alone usually goes through its own command.
      outcome = if batch is [request] and rng.below(4) > 0 {
        run_command("game {request}")
      } else {
        run_batch(batch)
      }

      expect outcome == answer_of(edit expected, batch)
      expect_same_as(expected)
    }
  })
}

test "every answer in a game with no clock matches a plain model" (seed: u32) with scenarios {
  set_time_limit(120s)
  compare_with_model(seed, with_clock: false)
}

test "every answer in a game with a clock matches a plain model" (seed: u32) with scenarios {
  set_time_limit(120s)
  compare_with_model(seed, with_clock: true)
}

fn expect_same_rename(edit expected: Model, side: Str, from: Str, to: Str) {
  answer = outcome_of(() => expected.rename(side, from, to))
  outcome = run_command("game rename {side} {from} {to}")

  // Whatever the model says, an event that's quoted has to be one that `events` lists.
  if outcome.stderr.cut_text(" at event ").1 is some(quoted) {
    expect ok("events").lines().has(quoted.trim_suffix(")\n").replace(" (", " "))
  }

  expect outcome == answer
  expect_same_as(expected)
}

test "every rename matches a plain model, among other changes" (seed: u32, with_clock: Bool)
    with scenarios {
  set_time_limit(120s)
  scenarios.run(main, autostart: false, () => {
    _ = ok("new")
    var rng = random.new(seed), expected = Model {}

    // Some of these are also other words of an event.
    var names: List<Text> = ["a", "b", "c", "d", "e", "f", "g", "A", "2", "for", "home", "0:00"]
    for _ in 0..24 {
      for _ in 0..2 {
        request = expected.random_request(edit rng, with_clock)
        expect run_command("game {request}") == answer_of(edit expected, [request])
      }

      rng.shuffle(edit names)
      side = ["home", "away"][rng.below(2)]
      expect_same_rename(edit expected, side, names[0], names[1])

      // Two names that are picked at random can seldom be joined, so give them a stint each.
      if rng.below(3) == 0
          and model.replay(expected.lines).on_court[side].first() is some(resting) {
        batch: List<Text> = names[2..4].flat_map(name => [
          "add {side} sub {name} for {resting}",
          "add {side} made {name} {1 + rng.below(3)}",
          "add {side} sub {resting} for {name}",
        ])
        expect run_batch(batch) == answer_of(edit expected, batch)
        expect_same_rename(edit expected, side, names[2], names[3])
      }
    }
  })
}

// The release before the game clock saved these. One has just the starters. The other goes on with
// the changes in `old_changes`.
const old_starters = embed "../test/old_games/starters/"
const old_played = embed "../test/old_games/played/"

const old_changes: List<Text> = [
  "add home made a 3 assist b",
  "add away foul v",
  "add away made v 1",
  "insert 5 home sub f for a",
  "amend 5 away made v 2",
  "delete 4",
]

// Puts one of those in the game's folder, and returns its model.
fn restore_old_game(has_plays: Bool) -> Model {
  for (name, contents) in if has_plays { old_played } else { old_starters } {
    write_file("game/{name}", contents)
  }

  var saved = Model {}
  _ = saved.apply(starters.map(line => "add {line}"))
  if has_plays { _ = saved.apply(old_changes) }
  saved
}

test "a game that was saved before there was a clock opens, and can be changed" with scenarios {
  scenarios.run(main, autostart: false, () => {
    var expected = restore_old_game(has_plays: each(false, true))
    expect_same_as(expected)
    for request in ["add home foul b", "amend 2 away lineup u v w x y"] {
      expect run_command("game {request}") == answer_of(edit expected, [request])
      expect_same_as(expected)
    }
  })
}

test "an old game's log can be compacted" with scenarios {
  scenarios.run(main, autostart: false, () => {
    var expected = restore_old_game(has_plays: true)
    batch = filler() + ["amend 5 away made v 3"]
    expect output_of(run_batch(batch)) == expected.apply(batch).acknowledgments
    expect read_file_bytes("game/events.0") is none
    expect_same_as(expected)
  })
}

test "an old game's player can be renamed" with scenarios {
  scenarios.run(main, autostart: false, () => {
    var expected = restore_old_game(has_plays: each(false, true))
    expect_same_rename(edit expected, "home", "a", "q")
    expect ok("events").starts_with("1 home lineup b c d e q\n")
  })
}

test "an old game can be given a period, but only before its first play" with scenarios {
  scenarios.run(main, autostart: false, () => {
    has_plays = each(false, true)
    var expected = restore_old_game(has_plays)
    if has_plays {
      expect run_command("game add period 10:00") == failure(
        1,
        "refused: there would be plays before the first period at event 7 (period 10:00)",
      )
    }

    for request in [
      if has_plays { "insert 3 period 10:00" } else { "add period 10:00" },
      "add end",
    ] {
      expect ok(request) == expected.apply([request]).acknowledgments
      expect_same_as(expected)
    }
  })
}

const reads: List<Text> = [
  "game events", "game players", "game lineups", "game score", "game check",
]

const first_plays: List<Text> = ["home sub f for a", "home made b 2", "away made v 3"]

// As many corrections as a log can hold, so that one more compacts it. Each amends an event to what
// it already says.
fn filler(id: Int = 2, event: Str = starters[1]) -> List<Text> {
  List.filled(log.max_corrections, "amend {id} {event}")
}

// Tops the log up with filler, so that the next correction or rename compacts it.
fn fill_log() {
  room = max(log.max_corrections - saved_head().mark.corrections, 0)
  _ = output_of(run_batch(filler().first_items(room)))
}

// Leaves what killed commands would: a torn end on the log, and part of the next generation.
fn leave_debris() {
  saved = read_file_bytes("game/events.0") else panic("there's no log")
  write_file("game/events.0", saved + saved[..saved.size - 1])
  write_file("game/events.1", saved[..saved.size / 2])
}

// Each of these tries a kill, a power cut and a failing disk at every file operation, and then
// again during the run that follows.
test "whatever fails, a game is started or it isn't" with scenarios {
  scenarios.run(main, autostart: false, () => check_all_or_nothing("game new", reads: reads))
}

test "whatever fails, the first event is all there or not at all" with scenarios {
  scenarios.run(main, autostart: false, () => {
    _ = ok("new")
    check_all_or_nothing("game add {starters[0]}", reads: reads)
  })
}

test "whatever fails, an addition is all there or not at all" with scenarios {
  with_game(first_plays, () => check_all_or_nothing("game add home made f 3", reads: reads))
}

test "whatever fails, a batch of corrections is all there or not at all" with scenarios {
  batch = "amend 3 home sub g for a\ninsert 5 home steal g\ndelete 4\n"
  with_game(first_plays, () => check_all_or_nothing("game apply", input: batch, reads: reads))
}

const timed_plays: List<Text> = [
  "period 10:00",
  "home made b 2",
  "6:00 home sub f for a",
  "2:00 away made v 3",
]

test "whatever fails, the minutes and the period scores move with their events" with scenarios {
  set_time_limit(120s)
  batch = each("add end\n", "amend 5 7:00 home sub g for a\ninsert 6 end\ninsert 6 period 5:00\n")
  with_game(timed_plays, () => check_all_or_nothing("game apply", input: batch, reads: reads))
}

test "whatever fails while an old game is given a period, nothing is lost" with scenarios {
  set_time_limit(120s)
  scenarios.run(main, autostart: false, () => {
    _ = restore_old_game(has_plays: true)
    check_all_or_nothing("game insert 3 period 10:00", reads: reads)
  })
}

test "whatever fails during a compaction, nothing is lost" with scenarios {
  with_game(first_plays, () => {
    fill_log()
    check_all_or_nothing("game amend 3 home sub g for a", reads: reads)
  })
}

test "whatever fails, a rename changes all of its events or none" with scenarios {
  set_time_limit(120s)
  with_game(timed_plays + ["1:00 home made f 2 assist b"], () => {
    compacts = each(false, true)
    if compacts { fill_log() }

    // Once it's committed, running it again is refused. So a replaced log awaits the next change.
    replaced: List<Text> = if compacts { ["game/events.0"] } else { [] }
    check_all_or_nothing("game rename home b q", reads: reads, ignored_files: replaced)
  })
}

test "whatever fails while an earlier kill is cleaned up, nothing is lost" with scenarios {
  set_time_limit(120s)
  with_game(first_plays, () => {
    compacts = each(false, true)
    if compacts { fill_log() }
    before = ok("events")
    leave_debris()
    expect ok("events") == before

    // If the disk won't remove a log that has been replaced, that's left to the next change.
    replaced: List<Text> = if compacts { ["game/events.0"] } else { [] }
    check_all_or_nothing("game delete 3", reads: reads, ignored_files: replaced)
  })
}

// The models that are still possible once the program has answered a batch in this way.
fn models_after(possible: [Model], batch: [Text], outcome: CommandResult) -> List<Model> {
  var left = List<Model>()
  for before in possible {
    var after = copy before
    answer = answer_of(edit after, batch)
    if outcome.exit_code is 0 | 1 {
      if (outcome.exit_code, outcome.stdout) == (answer.exit_code, answer.stdout) {
        left.push(after)
      }
    } else {
      // A command that was stopped may have made all of its change, and has if it printed any.
      if answer.stdout.starts_with(outcome.stdout) { left.push(after) }
      if outcome.stdout.is_empty() { left.push(before) }
    }
  }

  left
}

// In the tests above, a command that fails is run again. Here it's followed by different ones.
test "whatever fails, the changes that follow build on all of a change or none" with scenarios {
  set_time_limit(120s)
  with_game(first_plays, () => {
    fill_log()
    var start = Model {}
    _ = start.apply((starters + first_plays).map(line => "add {line}"))
    batches: List<List<Text>> = [
      ["add home made f 3 assist b", "add away missed w 2"],
      ["delete 5", "insert 4 away steal w"],  // This compacts the log.
      ["add home foul b"],
      ["amend 6 home block c"],
    ]
    outcomes = simulate(() => batches.map(batch => run_batch(batch)))
    power_loss()

    var possible: List<Model> = [start]
    for at, outcome in outcomes {
      expect outcome.exit_code != 4  // No kill or power cut counts as damage.
      possible = models_after(possible, batches[at], outcome)
    }

    // The next id tells apart the games that have the same events.
    last: List<Text> = ["add away foul v"]
    possible = models_after(possible, last, CommandResult { stdout: ok(last[0]) })
    listed = ok("events")
    found = possible.first_where(expected => expected.listing() == listed)
    expect found is not none
    if found is some(expected) { expect_same_as(expected) }
  })
}

table Concurrent | arguments: Str {
  add            | "game add home foul f"
  compact        | "game amend 3 home sub g for a"  // Whichever comes second is refused.
  check          | "game check"
  lineups        | "game lineups"
}

test "two commands at once act as if one ran after the other" (
  first: Concurrent,
  second: Concurrent,
) with scenarios {
  with_game(first_plays, () => {
    fill_log()
    check_concurrent(first.arguments, second.arguments, reads: reads)
  })
}

test "two commands at once on a running clock act as if one ran after the other" with scenarios {
  other = each("add end", "add 1:00 home made f 2", "amend 5 7:00 home sub f for a", "score")
  with_game(timed_plays, () => check_concurrent("game add end", "game {other}", reads: reads))
}

test "a rename misses no event that's committed just before it" with scenarios {
  other = each("add home foul b", "amend 5 home foul b", "rename home b r", "check")
  with_game(first_plays, () => {
    check_concurrent("game rename home b q", "game {other}", reads: reads)
  })
}

test "of two commands that start one game, only one does" with scenarios {
  scenarios.run(
    main,
    autostart: false,
    () => check_concurrent("game new", "game new", reads: reads),
  )
}

test "whatever fails, three scorekeepers at once lose nothing that was acknowledged"
    with scenarios {
  set_time_limit(120s)
  with_game(first_plays, () => {
    fill_log()
    commands: List<Text> = ["add home foul b", "insert 4 away steal w", "add away block x"]
    outcomes = simulate(() => tasks.map_index(3, at => run_command("game {commands[at]}")))
    power_loss()

    listed = ok("events").lines().map(line => "{line}")
    for at, outcome in outcomes {
      event = commands[at].words().list().last_items(3).join(" ")
      expect listed.count(line => line.ends_with(event)) <= 1
      if outcome.stdout.words().get(1) is some(id) { expect listed.has("{id} {event}") }
    }

    expect ok("check").starts_with("ok")
  })
}

// Acts on the machine's files as another program would, without waiting for a game's lock.
fn meanwhile<E>(act: fn() fails E) {
  main_host().run_function(() => act() catch _ { panic("the test couldn't change a file") })
}

// The first game is moved to the folder `first`, and the name `game` comes to mean the second.
fn switch_games(by_link: Bool) {
  meanwhile(() => if by_link {
    file_details.make_symlink("second", "link")
    io.rename("link", "game")
  } else {
    io.rename("game", "first")
    io.rename("second", "game")
  })
}

fn state_of(folder: Str) -> List<CommandResult> {
  ["events", "players", "check"].map(command => run_command("{folder} {command}"))
}

test "a change stays with one game, though its folder is renamed or its link is moved"
    with scenarios {
  set_time_limit(120s)
  with_game(first_plays, () => {
    by_link = each(false, true)
    if by_link {
      meanwhile(() => {
        io.rename("game", "first")
        file_details.make_symlink("first", "game")
      })
    }

    _ = run_command("second new")
    _ = run_command("second apply", input: "add {starters[1]}\nadd {starters[0]}\n")
    before = [state_of("game"), state_of("second")]
    last_operation = 50
    operation = each(1..=last_operation)
    (outcome, switched) = sim.pause_at_file_operation(
      operation,
      1m,
      () => run_command("game add home foul b"),
      _ => switch_games(by_link),
    )
    if operation == last_operation { expect switched is none }  // So none was left out.
    if switched is none { switch_games(by_link) }

    // It went to the second game only if the switch came before it had looked.
    after = [state_of("first"), state_of("game")]
    (changed, id) = if outcome.stdout == "added 3\n" { (1, 3) } else { (0, 6) }
    expect outcome == CommandResult { stdout: "added {id}\n" }
    expect after[changed][0].stdout == "{before[changed][0].stdout}{id} home foul b\n"
    expect after[changed][2].exit_code == 0
    expect after[1 - changed] == before[1 - changed]
  })
}

fn warned(stdout: Str, warning: Str) -> CommandResult {
  CommandResult { stdout, stderr: "boxscore: {warning}\n" }
}

fn in_the_way(name: Str) -> Text { "the log wasn't compacted, because {name} is in the way" }

test "a backup that's in the way of a compaction is kept, and named until it's moved"
    with scenarios {
  with_game(["home rebound a", "home rebound a"], () => {
    (name, inside) = each(("events.2", ""), ("events.3", ""), ("events.2", "/backup.txt"))
    write_file("game/{name}{inside}", "mine")
    if name == "events.3" {
      fill_log()
      _ = ok("amend 3 home rebound a")
    }

    fill_log()
    expect run_command("game rename home a q")
      == warned("renamed a to q in 3 events\n", in_the_way(name))
    expect ok("add home foul q") == "added 5\n"
    expect run_command("game delete 3") == warned("deleted 3\n", in_the_way(name))
    expect read_file_bytes("game/{name}{inside}") == "mine".bytes

    meanwhile(() => io.rename("game/{name}", "backup"))
    expect ok("delete 4") == "deleted 4\n"
    expect read_file_bytes("game/events.{if name == "events.3" { 2 } else { 1 }}") is not none
    expect ok("check") == "ok: the views equal a recomputation from 3 events\n"
  })
}

// A scorekeeper's own file, by how far its number is past the last of the game's names.
data Backup { distance: Distance, is_folder: Bool }

type Distance = Int where 1 <= it <= 3

// Returns the path of the file, which is also what it holds.
fn Backup.make(self) -> Text {
  name = "game/events.{saved_head().mark.generation + 1 + @distance}"
  path = if @is_folder { "{name}/notes" } else { name }
  meanwhile(() => io.Folder.open_to_edit(".").remove_tree(name))
  write_file(path, path)
  path
}

type Chore = back_up(Backup) | discard_backups | change(Work)

table Work    | arguments: Str        | compacts: Bool {
  add         | "add home foul b"     | false
  correct     | "amend 3 home foul b" | false
  compact     | "amend 3 home foul b" | true
  rename      | "rename home a q"     | true
  rename_back | "rename home q a"     | true
}

fn Work.run(self) -> CommandResult {
  if @compacts { fill_log() }
  run_command("game {@arguments}")
}

test "no run of changes touches a file whose name was free when it was made" (chores: [Chore])
    with scenarios {
  set_time_limit(120s)
  with_game(["home rebound a", "home rebound a"], () => {
    var mine = List<Text>()
    for chore in chores {
      match chore {
        :back_up(backup) => {
          mine.push_unique(backup.make())
          mine.retain(path => read_file_bytes(path) is not none)  // It may have replaced another.
        }
        :discard_backups => while mine.pop() is some(path) {
          meanwhile(() => io.Folder.open_to_edit(".").remove_tree(path.trim_suffix("/notes")))
        }
        :change(work) => {
          outcome = work.run()
          expect outcome.exit_code == 0 or outcome.stderr.contains("no home event names")
        }
      }

      for path in mine { expect read_file_bytes(path) == path.bytes }
    }
  })
}

test "whatever fails, a backup outlasts the compactions that reach its name" with scenarios {
  set_time_limit(120s)
  with_game(first_plays, () => {
    path = Backup { distance: each(1, 2), is_folder: false }.make()
    compacting = filler() + ["amend 3 home foul b"]
    _ = simulate(() => [run_batch(compacting), run_batch(compacting)])
    expect run_command("game add home foul b").exit_code == 0
    expect run_batch(compacting).exit_code == 0
    expect read_file_bytes(path) == path.bytes
    expect ok("check") == "ok: the views equal a recomputation from 6 events\n"
  })
}

test "a comment can't hide a change behind a carriage return" with scenarios {
  with_game([], () => {
    before = ok("events")
    expect run_command("game apply", input: "add home foul c\n# q1\radd home foul a\r\n")
      == failure(2, "line 2: a comment has more text after a carriage return")
    expect ok("events") == before
    expect ok("apply", "# q1\r\nadd home foul a\r\n") == "added 3\n"
  })
}

test "an amendment that drops an event's time says what it was" with scenarios {
  with_game(["period 10:00", "4:00 home sub f for a", "end"], () => {
    expect run_command("game amend 4 home sub g for a")
      == warned("amended 4\n", "event 4 had the time 4:00, and now has none")
    expect ok("events").contains("\n4 home sub g for a\n")
    expect ok("amend 4 home sub f for a") == "amended 4\n"
  })
}

// Random requests seldom amend one event twice in a batch, or one that the batch has inserted.
test "a batch warns of just the times that are gone at its end, in game order" (seed: u32)
    with scenarios {
  scenarios.run(main, autostart: false, () => {
    var rng = random.new(seed), expected = Model {}, batch = List<Text>()
    lines = starters + ["period 10:00", "4:00 home sub f for a", "0:00 away foul v"]
    start = lines.map(line => "add {line}") + ["insert 4 9:00 home foul b"]
    for _ in 0..=rng.below(6) {
      id = 4 + rng.below(3 + batch.count(request => request.starts_with("insert")))
      time = ["4:00", "0:00", "9:00"].get(id - 4) else "9:30"
      batch.push(match rng.below(10) {
        0..=3 => "amend {id} away steal w"
        4 | 5 => "amend {id} {time} home foul c"
        6 => "insert 6 9:30 home foul c"
        7 => "amend 5 end"
        8 => "amend 3 period 12:00"
        else => "delete {id}"
      })
    }

    _ = ok("new")
    for requests in [start, batch] {
      expect run_batch(requests) == answer_of(edit expected, requests)
    }
  })
}

// Tries a kill, a power cut and a failing disk at each of the command's file operations.
fn expect_warning_just_if_saved(command: Str, warning: Str) {
  before = ok("events")
  outcome = simulate(() => run_command("game {command}"))
  is_saved = ok("events") != before
  count = outcome.stderr.count("boxscore: {warning}\n")
  was_killed = outcome.exit_code is not 0..=5
  if outcome.stderr.contains("may or may not have been saved") {
    expect count == 0
    if is_saved {
      expect outcome.stderr.contains("{warning} (if the change was saved)\n")
    }
  } else {
    expect count == Int(is_saved) or (was_killed and count == 0)
  }
}

test "whatever fails, a dropped time is warned of if it's saved, and only then" with scenarios {
  with_game(timed_plays, () => {
    expect_warning_just_if_saved(
      "amend 5 home sub g for a",
      "event 5 had the time 6:00, and now has none",
    )
  })
}

test "a rename that joins two players lists the events that it changed" with scenarios {
  with_game(["away made v 2", "away sub u for v", "away sub t for u", "away made t 3"], () => {
    _ = ok("insert 3 away made w 2 assist v")
    expect ok("rename home a t") == "renamed a to t in 1 event\n"
    expect run_command("game rename away v t") == warned(
      "renamed v to t in 4 events\n",
      "t was already a player; events that named v: 2 7 3 4",
    )
  })
}

test "whatever fails, a join is warned of if it's saved, and only then" with scenarios {
  with_game(first_plays + ["home sub g for f"], () => {
    expect_warning_just_if_saved(
      "rename home g a",
      "a was already a player; events that named g: 6",
    )
  })
}

test "a refused rename quotes the substitution as it was entered" with scenarios {
  with_game(["home sub Fya for a", "home sub Fay for Fya"], () => {
    expect run_command("game rename home Fya Fay")
      == failure(1, "refused: Fya and Fay change places at event 4 (home sub Fay for Fya)")
  })
}

test "a game keeps the right totals through refusals and warnings of several kinds" with scenarios {
  opening: List<Text> = [
    "home lineup Ann Bea Cy Di Eve",
    "away lineup 4 7 11 23 30",
    "period 10:00",
    "9:00 away made 7 2",
    "8:00 away sub 5 for 7",
    "7:00 away sub 8 for 5",
    "6:00 away made 8 3",
    "4:00 home sub Fya for Bea",
    "2:00 home sub Fay for Fya",
  ]
  lines = opening + List.filled(64, "home rebound Ann") + ["end"]
  scenarios.run(main, autostart: false, () => {
    expect ok("new") == ""
    expect ok("apply", "# first quarter\r\n" + lines.map(line => "add {line}\r\n").join(""))
      == added(74)
    expect run_command(
      "game apply",
      input: "insert 5 home foul Cy\n# q1\rinsert 5 home foul Di\r\n",
    ) == failure(2, "line 2: a comment has more text after a carriage return")
    expect run_command("game amend 8 home sub Fya for Cy")
      == warned("amended 8\n", "event 8 had the time 4:00, and now has none")
    expect run_command("game rename away 7 8") == warned(
      "renamed 7 to 8 in 3 events\n",
      "8 was already a player; events that named 7: 2 4 5",
    )
    expect run_command("game rename home Fya Fay")
      == failure(1, "refused: Fya and Fay change places at event 9 (2:00 home sub Fay for Fya)")
    write_file("game/events.2/backup.txt", "mine\n")
    expect run_command("game rename home Ann Anne")
      == warned("renamed Ann to Anne in 65 events\n", in_the_way("events.2"))
    expect ok("players") == """
      SIDE  PLAYER    MIN  PTS   FG   3P   FT  REB  AST  STL  BLK  TO  PF  FOR  AGAINST  +/-
      home  Anne    10:00    0  0-0  0-0  0-0   64    0    0    0   0   0    0        5   -5
      home  Bea     10:00    0  0-0  0-0  0-0    0    0    0    0   0   0    0        5   -5
      home  Cy       4:00    0  0-0  0-0  0-0    0    0    0    0   0   0    0        5   -5
      home  Di      10:00    0  0-0  0-0  0-0    0    0    0    0   0   0    0        5   -5
      home  Eve     10:00    0  0-0  0-0  0-0    0    0    0    0   0   0    0        5   -5
      home  Fay      2:00    0  0-0  0-0  0-0    0    0    0    0   0   0    0        0    0
      home  Fya      4:00    0  0-0  0-0  0-0    0    0    0    0   0   0    0        0    0
      away  11      10:00    0  0-0  0-0  0-0    0    0    0    0   0   0    5        0   +5
      away  23      10:00    0  0-0  0-0  0-0    0    0    0    0   0   0    5        0   +5
      away  30      10:00    0  0-0  0-0  0-0    0    0    0    0   0   0    5        0   +5
      away  4       10:00    0  0-0  0-0  0-0    0    0    0    0   0   0    5        0   +5
      away  5        1:00    0  0-0  0-0  0-0    0    0    0    0   0   0    0        0    0
      away  8        9:00    5  2-2  1-1  0-0    0    0    0    0   0   0    5        0   +5

      """
  })
}

test "an old log that can't be removed is warned of first, until it's gone" with scenarios {
  with_game(timed_plays, () => {
    fill_log()
    _ = ok("amend 4 home made b 3")
    fill_log()
    for name in ["events.0", "events.3"] { write_file("game/{name}/notes", "mine") }
    remains = `an old log remains: "game/events.0": the folder isn't empty`
    expect run_command("game add home foul b") == warned("added 7\n", remains)
    expect run_command("game amend 5 home sub g for a") == CommandResult {
      stdout: "amended 5\n",
      stderr: """
        boxscore: {remains}
        boxscore: event 5 had the time 6:00, and now has none
        boxscore: {in_the_way("events.3")}

        """,
    }

    remove_file("game/events.0/notes")
    expect ok("add home foul b") == "added 8\n"
  })
}

test "a scrimmage with no clock is recorded, corrected and read" with scenarios {
  batch = """
    # a scrimmage, with no clock
    add home lineup Ann Bea Cy Di Eve
    add away lineup #4 7 11 23 30

    add home turnover Cy
    add away steal #4
    add away missed #4 2
    add home block Di
    add home foul Ann
    add away made 7 1
    add away missed 7 1
    add home made Ann 3 assist Bea

    """
  scenarios.run(main, autostart: false, () => {
    expect ok("new") == ""
    expect ok("apply", batch) == added(10)
    expect run_command("game insert 7 home sub Fay for Ann")
      == failure(1, "refused: Ann would be off the court at event 7 (home foul Ann)")
    expect ok("insert 8 home sub Fay for Cy") == "inserted 11\n"
    expect ok("lineups") == """
      SIDE  LINEUP              PTS   FG   3P   FT  REB  AST  STL  BLK  TO  PF  FOR  AGAINST  +/-
      home  Ann Bea Cy Di Eve     0  0-0  0-0  0-0    0    0    0    1   1   1    0        0    0
      home  Ann Bea Di Eve Fay    3  1-1  1-1  0-0    0    1    0    0   0   0    3        1   +2
      away  #4 11 23 30 7         1  0-1  0-0  1-2    0    0    1    0   0   0    1        3   -2

      """
    expect ok("score") == "SIDE  TOTAL\nhome      3\naway      1\nno period yet\n"
    expect ok("check") == "ok: the views equal a recomputation from 11 events\n"
  })
}

test "a log with no head is reported as damage" with scenarios {
  scenarios.run(main, autostart: false, () => {
    write_file("game/events.0", "a log with no head\n")
    expect run_command("game players") == failure(4, "the game's file head is damaged or missing")
  })
}
