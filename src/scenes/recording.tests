// Recording, correcting and reading a game.
import server/scenarios { remove_file, run_command }
import ../main { with_no_game }
import ./helpers { added, failure, ok, with_game }

test "events are acknowledged and listed with their ids" with scenarios {
  with_game([], () => {
    expect ok("add home made a 2 assist b") == "added 3\n"
    expect ok("add 'away sub u for v'") == "added 4\n"
    expect ok("events") == """
      1 home lineup a b c d e
      2 away lineup v w x y z
      3 home made a 2 assist b
      4 away sub u for v

      """
  })
}

test "the players' and the lineups' totals are printed without reading the log" with scenarios {
  lines: List<Text> = [
    "home made a 3 assist b",
    "away missed v 2",
    "home rebound c",
    "home sub f for a",
    "home foul f",
    "away made v 1",
  ]
  with_game(lines, () => {
    remove_file("game/events.0")  // The totals are saved, and aren't worked out from the log.
    expect ok("players") == """
      SIDE  PLAYER  PTS   FG   3P   FT  REB  AST  STL  BLK  TO  PF  FOR  AGAINST  +/-
      home  a         3  1-1  1-1  0-0    0    0    0    0   0   0    3        0   +3
      home  b         0  0-0  0-0  0-0    0    1    0    0   0   0    3        1   +2
      home  c         0  0-0  0-0  0-0    1    0    0    0   0   0    3        1   +2
      home  d         0  0-0  0-0  0-0    0    0    0    0   0   0    3        1   +2
      home  e         0  0-0  0-0  0-0    0    0    0    0   0   0    3        1   +2
      home  f         0  0-0  0-0  0-0    0    0    0    0   0   1    0        1   -1
      away  v         1  0-1  0-0  1-1    0    0    0    0   0   0    1        3   -2
      away  w         0  0-0  0-0  0-0    0    0    0    0   0   0    1        3   -2
      away  x         0  0-0  0-0  0-0    0    0    0    0   0   0    1        3   -2
      away  y         0  0-0  0-0  0-0    0    0    0    0   0   0    1        3   -2
      away  z         0  0-0  0-0  0-0    0    0    0    0   0   0    1        3   -2

      """
    expect ok("lineups") == """
      SIDE  LINEUP     PTS   FG   3P   FT  REB  AST  STL  BLK  TO  PF  FOR  AGAINST  +/-
      home  a b c d e    3  1-1  1-1  0-0    1    1    0    0   0   0    3        0   +3
      home  b c d e f    0  0-0  0-0  0-0    0    0    0    0   0   1    0        1   -1
      away  v w x y z    1  0-1  0-0  1-1    0    0    0    0   0   0    1        3   -2

      """
  })
}

// Each lineup's names, and the points that it scored and allowed.
fn lineup_scores() -> List<Text> {
  ok("lineups").lines()[1..].map(line => {
    cells = line.words().list()
    "{cells[1..6].join("")} {cells[cells.size - 3]}:{cells[cells.size - 2]}"
  })
}

test "inserting, amending and deleting a substitution moves the later plays" with scenarios {
  with_game(["home made b 2", "home made c 3", "away made v 1"], () => {
    expect ok("insert 4 home sub f for a") == "inserted 6\n"
    expect lineup_scores() == ["abcde 2:0", "bcdef 3:1", "vwxyz 1:5"]
    expect ok("amend 6 home sub g for e") == "amended 6\n"
    expect lineup_scores() == ["abcde 2:0", "abcdg 3:1", "vwxyz 1:5"]
    expect ok("delete 6") == "deleted 6\n"
    expect lineup_scores() == ["abcde 5:1", "vwxyz 1:5"]
    expect ok("add home foul a") == "added 7\n"
  })
}

test "a correction is refused if it leaves a later event to someone off the court" with scenarios {
  with_game(["home sub f for a", "home made b 2 assist f", "home sub g for c"], () => {
    before = (ok("events"), ok("players"), ok("lineups"))
    no_f = failure(1, "refused: f would be off the court at event 4 (home made b 2 assist f)")
    expect run_command("game amend 3 home sub g for a") == no_f
    expect run_command("game delete 3") == no_f
    expect run_command("game insert 4 home sub a for f") == no_f
    expect run_command("game amend 3 home sub f for c")
      == failure(1, "refused: c would be off the court at event 5 (home sub g for c)")
    expect run_command("game delete 2")
      == failure(1, "refused: away would have no lineup at event 4 (home made b 2 assist f)")
    expect run_command("game delete 6") == failure(1, "refused: there's no event 6")
    expect (ok("events"), ok("players"), ok("lineups")) == before
  })
}

test "a batch corrects a substitution together with the plays that depend on it" with scenarios {
  with_game(["home sub f for a", "home made f 2"], () => {
    expect run_command("game amend 3 home sub g for a").exit_code == 1
    expect run_command("game amend 4 home made g 2").exit_code == 1
    expect run_command("game apply", input: "delete 4\nundo\n")
      == failure(2, "line 2: expected: add EVENT, insert ID EVENT, amend ID EVENT or delete ID")
    expect ok("apply", "amend 3 home sub g for a\namend 4 home made g 2\nadd away made v 3\n")
      == "amended 3\namended 4\nadded 5\n"
    expect ok("apply", "") == ""
    expect lineup_scores() == ["bcdeg 2:3", "vwxyz 3:2"]
  })
}

test "a comment can't hide a change behind a carriage return" with scenarios {
  with_game([], () => {
    before = ok("events")
    expect run_command("game apply", input: "add home foul c\n# q1\radd home foul a\r\n")
      == failure(2, "line 2: a comment has more text after a carriage return")
    expect ok("events") == before
    expect ok("apply", "# q1\r\nadd home foul a\r\n") == "added 3\n"
  })
}

test "a scrimmage with no clock is recorded, corrected and read" with scenarios {
  batch = """
    # a scrimmage, with no clock
    add home lineup Ann Bea Cy Di Eve
    add away lineup #4 7 11 23 30

    add home turnover Cy
    add away steal #4
    add away missed #4 2
    add home block Di
    add home foul Ann
    add away made 7 1
    add away missed 7 1
    add home made Ann 3 assist Bea

    """
  with_no_game(() => {
    expect ok("new") == ""
    expect ok("apply", batch) == added(10)
    expect run_command("game insert 7 home sub Fay for Ann")
      == failure(1, "refused: Ann would be off the court at event 7 (home foul Ann)")
    expect ok("insert 8 home sub Fay for Cy") == "inserted 11\n"
    expect ok("lineups") == """
      SIDE  LINEUP              PTS   FG   3P   FT  REB  AST  STL  BLK  TO  PF  FOR  AGAINST  +/-
      home  Ann Bea Cy Di Eve     0  0-0  0-0  0-0    0    0    0    1   1   1    0        0    0
      home  Ann Bea Di Eve Fay    3  1-1  1-1  0-0    0    1    0    0   0   0    3        1   +2
      away  #4 11 23 30 7         1  0-1  0-0  1-2    0    0    1    0   0   0    1        3   -2

      """
    expect ok("score") == "SIDE  TOTAL\nhome      3\naway      1\nno period yet\n"
    expect ok("check") == "ok: the views equal a recomputation from 11 events\n"
  })
}
