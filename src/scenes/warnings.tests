// What a saved change warns of.
import io
import random
import server/scenarios { CommandResult, read_file_bytes, remove_file, run_command, write_file }
import ../main { with_no_game }
import ../model { Model }
import ../samples { starters }
import ./helpers {
  added, answer_of, failure, fill_log, in_the_way, meanwhile, ok, run_batch, timed_plays, warned,
  with_game,
}

test "an amendment that drops an event's time says what it was" with scenarios {
  with_game(["period 10:00", "4:00 home sub f for a", "end"], () => {
    expect run_command("game amend 4 home sub g for a")
      == warned("amended 4\n", "event 4 had the time 4:00, and now has none")
    expect ok("events").contains("\n4 home sub g for a\n")
    expect ok("amend 4 home sub f for a") == "amended 4\n"
  })
}

// Random requests seldom amend one event twice in a batch, or one that the batch has inserted.
test "a batch warns of just the times that are gone at its end, in game order" (seed: u32)
    with scenarios {
  with_no_game(() => {
    var rng = random.new(seed), expected = Model {}, batch = List<Text>()
    lines = starters + ["period 10:00", "4:00 home sub f for a", "0:00 away foul v"]
    start = lines.map(line => "add {line}") + ["insert 4 9:00 home foul b"]
    for _ in 0..=rng.below(6) {
      id = 4 + rng.below(3 + batch.count(request => request.starts_with("insert")))
      time = ["4:00", "0:00", "9:00"].get(id - 4) else "9:30"
      batch.push(match rng.below(10) {
        0..=3 => "amend {id} away steal w"
        4 | 5 => "amend {id} {time} home foul c"
        6 => "insert 6 9:30 home foul c"
        7 => "amend 5 end"
        8 => "amend 3 period 12:00"
        else => "delete {id}"
      })
    }

    _ = ok("new")
    for requests in [start, batch] {
      expect run_batch(requests) == answer_of(edit expected, requests)
    }
  })
}

test "a rename that joins two players lists the events that it changed" with scenarios {
  with_game(["away made v 2", "away sub u for v", "away sub t for u", "away made t 3"], () => {
    _ = ok("insert 3 away made w 2 assist v")
    expect ok("rename home a t") == "renamed a to t in 1 event\n"
    expect run_command("game rename away v t") == warned(
      "renamed v to t in 4 events\n",
      "t was already a player; events that named v: 2 7 3 4",
    )
  })
}

test "a backup that's in the way of a compaction is kept, and named until it's moved"
    with scenarios {
  with_game(["home rebound a", "home rebound a"], () => {
    (name, inside) = each(("events.2", ""), ("events.3", ""), ("events.2", "/backup.txt"))
    write_file("game/{name}{inside}", "mine")
    if name == "events.3" {
      fill_log()
      _ = ok("amend 3 home rebound a")
    }

    fill_log()
    expect run_command("game rename home a q")
      == warned("renamed a to q in 3 events\n", in_the_way(name))
    expect ok("add home foul q") == "added 5\n"
    expect run_command("game delete 3") == warned("deleted 3\n", in_the_way(name))
    expect read_file_bytes("game/{name}{inside}") == "mine".bytes

    meanwhile(() => io.rename("game/{name}", "backup"))
    expect ok("delete 4") == "deleted 4\n"
    expect read_file_bytes("game/events.{if name == "events.3" { 2 } else { 1 }}") is not none
    expect ok("check") == "ok: the views equal a recomputation from 3 events\n"
  })
}

test "an old log that can't be removed is warned of first, until it's gone" with scenarios {
  with_game(timed_plays, () => {
    fill_log()
    _ = ok("amend 4 home made b 3")
    fill_log()
    for name in ["events.0", "events.3"] { write_file("game/{name}/notes", "mine") }
    remains = `an old log remains: "game/events.0": the folder isn't empty`
    expect run_command("game add home foul b") == warned("added 7\n", remains)
    expect run_command("game amend 5 home sub g for a") == CommandResult {
      stdout: "amended 5\n",
      stderr: """
        boxscore: {remains}
        boxscore: event 5 had the time 6:00, and now has none
        boxscore: {in_the_way("events.3")}

        """,
    }

    remove_file("game/events.0/notes")
    expect ok("add home foul b") == "added 8\n"
  })
}

test "a game keeps the right totals through refusals and warnings of several kinds" with scenarios {
  opening: List<Text> = [
    "home lineup Ann Bea Cy Di Eve",
    "away lineup 4 7 11 23 30",
    "period 10:00",
    "9:00 away made 7 2",
    "8:00 away sub 5 for 7",
    "7:00 away sub 8 for 5",
    "6:00 away made 8 3",
    "4:00 home sub Fya for Bea",
    "2:00 home sub Fay for Fya",
  ]
  lines = opening + List.filled(64, "home rebound Ann") + ["end"]
  with_no_game(() => {
    expect ok("new") == ""
    expect ok("apply", "# first quarter\r\n" + lines.map(line => "add {line}\r\n").join(""))
      == added(74)
    expect run_command(
      "game apply",
      input: "insert 5 home foul Cy\n# q1\rinsert 5 home foul Di\r\n",
    ) == failure(2, "line 2: a comment has more text after a carriage return")
    expect run_command("game amend 8 home sub Fya for Cy")
      == warned("amended 8\n", "event 8 had the time 4:00, and now has none")
    expect run_command("game rename away 7 8") == warned(
      "renamed 7 to 8 in 3 events\n",
      "8 was already a player; events that named 7: 2 4 5",
    )
    expect run_command("game rename home Fya Fay")
      == failure(1, "refused: Fya and Fay change places at event 9 (2:00 home sub Fay for Fya)")
    write_file("game/events.2/backup.txt", "mine\n")
    expect run_command("game rename home Ann Anne")
      == warned("renamed Ann to Anne in 65 events\n", in_the_way("events.2"))
    expect ok("players") == """
      SIDE  PLAYER    MIN  PTS   FG   3P   FT  REB  AST  STL  BLK  TO  PF  FOR  AGAINST  +/-
      home  Anne    10:00    0  0-0  0-0  0-0   64    0    0    0   0   0    0        5   -5
      home  Bea     10:00    0  0-0  0-0  0-0    0    0    0    0   0   0    0        5   -5
      home  Cy       4:00    0  0-0  0-0  0-0    0    0    0    0   0   0    0        5   -5
      home  Di      10:00    0  0-0  0-0  0-0    0    0    0    0   0   0    0        5   -5
      home  Eve     10:00    0  0-0  0-0  0-0    0    0    0    0   0   0    0        5   -5
      home  Fay      2:00    0  0-0  0-0  0-0    0    0    0    0   0   0    0        0    0
      home  Fya      4:00    0  0-0  0-0  0-0    0    0    0    0   0   0    0        0    0
      away  11      10:00    0  0-0  0-0  0-0    0    0    0    0   0   0    5        0   +5
      away  23      10:00    0  0-0  0-0  0-0    0    0    0    0   0   0    5        0   +5
      away  30      10:00    0  0-0  0-0  0-0    0    0    0    0   0   0    5        0   +5
      away  4       10:00    0  0-0  0-0  0-0    0    0    0    0   0   0    5        0   +5
      away  5        1:00    0  0-0  0-0  0-0    0    0    0    0   0   0    0        0    0
      away  8        9:00    5  2-2  1-1  0-0    0    0    0    0   0   0    5        0   +5

      """
  })
}
