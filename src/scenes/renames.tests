// Renaming a player.
import random
import server/scenarios { run_command }
import ../main { with_no_game }
import ../model { Model }
import ../samples { starters }
import ./helpers {
  added, answer_of, expect_same_rename, failure, ok, printed_rows, run_batch, warned, with_game,
}

test "a rename joins a misspelled stint to the right one, or changes a number" with scenarios {
  batch = """
    add home lineup Ann Bea Cy Di 3
    add away lineup 3 7 11 23 30
    add period 10:00
    add 8:00 home sub Fay for Ann
    add home made Fay 2 assist Bea
    add 7:30 away made 3 3
    add 6:00 home sub Ann for Fay
    add 4:00 home sub Fya for Ann
    add 3:10 home made 3 3 assist Fya
    add away missed 30 3
    add home rebound Fya
    add away foul 3
    add 2:00 away sub 5 for 3
    add end

    """
  with_no_game(() => {
    expect ok("new") == ""
    expect ok("apply", batch) == added(14)
    score = ok("score")
    expect run_command("game rename home Fya Fay") == warned(
      "renamed Fya to Fay in 3 events\n",
      "Fay was already a player; events that named Fya: 8 9 11",
    )
    expect ok("rename away 3 33") == "renamed 3 to 33 in 4 events\n"
    expect run_command("game rename home Fya Fay") == failure(1, "refused: no home event names Fya")
    expect ok("events") == """
      1 home lineup 3 Ann Bea Cy Di
      2 away lineup 11 23 30 33 7
      3 period 10:00
      4 8:00 home sub Fay for Ann
      5 home made Fay 2 assist Bea
      6 7:30 away made 33 3
      7 6:00 home sub Ann for Fay
      8 4:00 home sub Fay for Ann
      9 3:10 home made 3 3 assist Fay
      10 away missed 30 3
      11 home rebound Fay
      12 away foul 33
      13 2:00 away sub 5 for 33
      14 end

      """
    expect ok("players") == """
      SIDE  PLAYER    MIN  PTS   FG   3P   FT  REB  AST  STL  BLK  TO  PF  FOR  AGAINST  +/-
      home  3       10:00    3  1-1  1-1  0-0    0    0    0    0   0   0    5        3   +2
      home  Ann      4:00    0  0-0  0-0  0-0    0    0    0    0   0   0    0        0    0
      home  Bea     10:00    0  0-0  0-0  0-0    0    1    0    0   0   0    5        3   +2
      home  Cy      10:00    0  0-0  0-0  0-0    0    0    0    0   0   0    5        3   +2
      home  Di      10:00    0  0-0  0-0  0-0    0    0    0    0   0   0    5        3   +2
      home  Fay      6:00    2  1-1  0-0  0-0    1    1    0    0   0   0    5        3   +2
      away  11      10:00    0  0-0  0-0  0-0    0    0    0    0   0   0    3        5   -2
      away  23      10:00    0  0-0  0-0  0-0    0    0    0    0   0   0    3        5   -2
      away  30      10:00    0  0-1  0-1  0-0    0    0    0    0   0   0    3        5   -2
      away  33       8:00    3  1-1  1-1  0-0    0    0    0    0   0   1    3        5   -2
      away  5        2:00    0  0-0  0-0  0-0    0    0    0    0   0   0    0        0    0
      away  7       10:00    0  0-0  0-0  0-0    0    0    0    0   0   0    3        5   -2

      """
    expect ok("lineups") == """
      SIDE  LINEUP            MIN  PTS   FG   3P   FT  REB  AST  STL  BLK  TO  PF  FOR  AGAINST  +/-
      home  3 Ann Bea Cy Di  4:00    0  0-0  0-0  0-0    0    0    0    0   0   0    0        0    0
      home  3 Bea Cy Di Fay  6:00    5  2-2  1-1  0-0    1    2    0    0   0   0    5        3   +2
      away  11 23 30 33 7    8:00    3  1-2  1-2  0-0    0    0    0    0   0   1    3        5   -2
      away  11 23 30 5 7     2:00    0  0-0  0-0  0-0    0    0    0    0   0   0    0        0    0

      """
    expect ok("score") == score
  })
}

test "a rename spends no id, and the old name is then a new player's" with scenarios {
  with_game([], () => {
    expect ok("rename home a q") == "renamed a to q in 1 event\n"
    expect run_command("game add home foul a")
      == failure(1, "refused: a would be off the court at event 3 (home foul a)")
    expect ok("apply", "add home foul q\nadd home sub a for b\nadd home steal a\n")
      == "added 3\nadded 4\nadded 5\n"
    expect printed_rows("players")
      == ["home a 0 0-0 0-0 0-0 0 0 1 0 0 0 0 0 0", "home q 0 0-0 0-0 0-0 0 0 0 0 0 1 0 0 0"]
  })
}

test "two players who are on the court together, or swap, can't become one" with scenarios {
  with_game(["home sub f for a", "home made f 2 assist b", "home lineup b c d e f"], () => {
    before = (ok("events"), ok("players"), ok("lineups"))
    for (names, reason) in [
      ("b c", "b and c are both in the lineup at event 1 (home lineup a b c d e)"),
      ("f b", "f and b are both on the court at event 3 (home sub f for a)"),
      ("b f", "b and f are both on the court at event 3 (home sub f for a)"),
      ("f a", "f and a change places at event 3 (home sub f for a)"),
      ("a f", "a and f change places at event 3 (home sub f for a)"),
    ] {
      expect run_command("game rename home {names}") == failure(1, "refused: {reason}")
    }

    expect (ok("events"), ok("players"), ok("lineups")) == before
  })
}

test "a refused rename quotes the substitution as it was entered" with scenarios {
  with_game(["home sub Fya for a", "home sub Fay for Fya"], () => {
    expect run_command("game rename home Fya Fay")
      == failure(1, "refused: Fya and Fay change places at event 4 (home sub Fay for Fya)")
  })
}

test "a rename needs a side and two different names, and can't be in a batch" with scenarios {
  with_game([], () => {
    for arguments in ["visitors a q", "Home a q", "home a a", "home q q"] {
      expect run_command("game rename {arguments}")
        == failure(2, "expected: rename home|away OLD NEW, with two different names")
    }

    for names in ["a ''", "'' q", "a 'Mary Jo'", "'a b' q"] {
      expect run_command("game rename home {names}")
        == failure(2, "a name can't be empty, or hold spaces or control characters")
    }

    for arguments in ["", "home", "home a", "home a q r", "'home a q'"] {
      expect run_command("game rename {arguments}").exit_code == 2
    }

    expect run_command("game apply", input: "rename home a q\n")
      == failure(2, "line 1: expected: add EVENT, insert ID EVENT, amend ID EVENT or delete ID")
    expect ok("events") == "1 {starters[0]}\n2 {starters[1]}\n"
    expect run_command("--help").stdout.contains("rename SIDE OLD NEW")
  })
}

test "every rename matches a plain model, among other changes" (seed: u32, with_clock: Bool)
    with scenarios {
  set_time_limit(120s)
  with_no_game(() => {
    _ = ok("new")
    var rng = random.new(seed), expected = Model {}

    // Some of these are also other words of an event.
    var names: List<Text> = ["a", "b", "c", "d", "e", "f", "g", "A", "2", "for", "home", "0:00"]
    for _ in 0..24 {
      for _ in 0..2 {
        request = expected.random_request(edit rng, with_clock)
        expect run_command("game {request}") == answer_of(edit expected, [request])
      }

      rng.shuffle(edit names)
      side = ["home", "away"][rng.below(2)]
      expect_same_rename(edit expected, side, names[0], names[1])

      // Two names that are picked at random can seldom be joined, so give them a stint each.
      if rng.below(3) == 0
          and model.replay(expected.lines).on_court[side].first() is some(resting) {
        batch: List<Text> = names[2..4].flat_map(name => [
          "add {side} sub {name} for {resting}",
          "add {side} made {name} {1 + rng.below(3)}",
          "add {side} sub {resting} for {name}",
        ])
        expect run_batch(batch) == answer_of(edit expected, batch)
        expect_same_rename(edit expected, side, names[2], names[3])
      }
    }
  })
}
