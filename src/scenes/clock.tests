// Periods, minutes and the score by period.
import server/scenarios { remove_file, run_command }
import ../main { with_no_game }
import ./helpers { added, failure, ok, printed_rows, with_game }

test "a game with a clock is recorded, corrected and read" with scenarios {
  batch = """
    add home lineup Ann Bea Cy Di Eve
    add away lineup 4 7 11 23 30
    add period 10:00
    add 9:41 home made Bea 3 assist Ann
    add 06:30 away foul 7
    add home sub Fay for Ann
    add 2:05 away made 23 2
    add end
    add away sub 5 for 30
    add period 10:00
    add home made Fay 2
    add 8:15 home sub Gia for Bea
    add 7:00 away missed 5 3

    """
  with_no_game(() => {
    expect ok("new") == ""
    expect ok("apply", batch) == added(13)
    expect ok("players") == """
      SIDE  PLAYER    MIN  PTS   FG   3P   FT  REB  AST  STL  BLK  TO  PF  FOR  AGAINST  +/-
      home  Ann      3:30    0  0-0  0-0  0-0    0    1    0    0   0   0    3        0   +3
      home  Bea     11:45    3  1-1  1-1  0-0    0    0    0    0   0   0    5        2   +3
      home  Cy      13:00    0  0-0  0-0  0-0    0    0    0    0   0   0    5        2   +3
      home  Di      13:00    0  0-0  0-0  0-0    0    0    0    0   0   0    5        2   +3
      home  Eve     13:00    0  0-0  0-0  0-0    0    0    0    0   0   0    5        2   +3
      home  Fay      9:30    2  1-1  0-0  0-0    0    0    0    0   0   0    2        2    0
      home  Gia      1:15    0  0-0  0-0  0-0    0    0    0    0   0   0    0        0    0
      away  11      13:00    0  0-0  0-0  0-0    0    0    0    0   0   0    2        5   -3
      away  23      13:00    2  1-1  0-0  0-0    0    0    0    0   0   0    2        5   -3
      away  30      10:00    0  0-0  0-0  0-0    0    0    0    0   0   0    2        3   -1
      away  4       13:00    0  0-0  0-0  0-0    0    0    0    0   0   0    2        5   -3
      away  5        3:00    0  0-1  0-1  0-0    0    0    0    0   0   0    0        2   -2
      away  7       13:00    0  0-0  0-0  0-0    0    0    0    0   0   1    2        5   -3

      """
    expect ok(
      "apply",
      "amend 6 4:00 home sub Fay for Ann\ndelete 11\ninsert 8 0:00 home made Fay 2\n",
    ) == "amended 6\ndeleted 11\ninserted 14\n"
    expect run_command("game amend 5 3:59 away foul 7") == failure(
      1,
      "refused: the clock would go up from 3:59 at event 6 (4:00 home sub Fay for Ann)",
    )
    expect ok("lineups") == """
      SIDE  LINEUP               MIN  PTS   FG   3P   FT  REB  AST  STL  BLK  TO  PF  FOR  AGAINST  +/-
      home  Ann Bea Cy Di Eve   6:00    3  1-1  1-1  0-0    0    1    0    0   0   0    3        0   +3
      home  Bea Cy Di Eve Fay   5:45    2  1-1  0-0  0-0    0    0    0    0   0   0    2        2    0
      home  Cy Di Eve Fay Gia   1:15    0  0-0  0-0  0-0    0    0    0    0   0   0    0        0    0
      away  11 23 30 4 7       10:00    2  1-1  0-0  0-0    0    0    0    0   0   1    2        5   -3
      away  11 23 4 5 7         3:00    0  0-1  0-1  0-0    0    0    0    0   0   0    0        0    0

      """
    expect ok("score") == """
      SIDE  1  2  TOTAL
      home  5  0      5
      away  2  0      2
      period 2, 7:00 left

      """
    expect ok("events") == """
      1 home lineup Ann Bea Cy Di Eve
      2 away lineup 11 23 30 4 7
      3 period 10:00
      4 9:41 home made Bea 3 assist Ann
      5 6:30 away foul 7
      6 4:00 home sub Fay for Ann
      7 2:05 away made 23 2
      14 0:00 home made Fay 2
      8 end
      9 away sub 5 for 30
      10 period 10:00
      12 8:15 home sub Gia for Bea
      13 7:00 away missed 5 3

      """
  })
}

test "a change that breaks a rule of the clock is refused, naming the first event at fault"
    with scenarios {
  with_game(["period 10:00", "6:30 home foul a", "away foul v", "4:00 away foul w", "end"], () => {
    for (request, reason) in [
      ("amend 5 3:59 away foul v", "the clock would go up from 3:59 at event 6 (4:00 away foul w)"),
      ("amend 3 period 6:00", "the clock would go up from 6:00 at event 4 (6:30 home foul a)"),
      (
        "amend 2 9:00 home sub f for b",
        "no period would be open at event 2 (9:00 home sub f for b)",
      ),
      ("delete 3", "no period would be open at event 4 (6:30 home foul a)"),
      ("delete 2", "away would have no lineup at event 4 (6:30 home foul a)"),
      ("insert 5 period 5:00", "period 1 would still be open at event 8 (period 5:00)"),
      ("insert 5 end", "no period would be open at event 5 (away foul v)"),
      ("add end", "no period would be open at event 8 (end)"),
      ("add 0:00 home sub f for a", "no period would be open at event 8 (0:00 home sub f for a)"),
      (
        "insert 3 home foul a",
        "there would be plays before the first period at event 3 (period 10:00)",
      ),
    ] {
      expect run_command("game {request}") == failure(1, "refused: {reason}")
    }
  })
}

test "minutes are shown once there's a period, from 0:00 to past 99:59" with scenarios {
  with_game(["period 99:59", "home foul a"], () => {
    expect printed_rows("players") == ["home a 0:00 0 0-0 0-0 0-0 0 0 0 0 0 1 0 0 0"]
    _ = ok("apply", "add end\nadd period 25:31\nadd end\n")
    expect printed_rows("lineups")[1] == "away v w x y z 125:30 0 0-0 0-0 0-0 0 0 0 0 0 0 0 0 0"
    _ = ok("apply", "delete 3\ndelete 5\ndelete 6\ndelete 7\n")
    expect not ok("players").contains("MIN")
    expect printed_rows("players") == ["home a 0 0-0 0-0 0-0 0 0 0 0 0 1 0 0 0"]
  })
}

test "with no period, the score is just the totals" with scenarios {
  with_game(["home made a 3", "home made b 1"], () => {
    expect ok("score") == """
      SIDE  TOTAL
      home      4
      away      0
      no period yet

      """
  })
}

test "inserting a period moves the later points, and the score is read without the log"
    with scenarios {
  with_game(["period 10:00"] + List.filled(7, "home made a 3") + ["away made v 2"], () => {
    _ = ok("apply", "insert 8 end\ninsert 8 period 10:00\nadd 0:00 home foul a\n")
    expect ok("score").ends_with("\nperiod 2, 0:00 left\n")
    _ = ok("add end")
    remove_file("game/events.0")
    expect ok("score") == """
      SIDE   1  2  TOTAL
      home  12  9     21
      away   0  2      2
      period 2 ended

      """
  })
}
