// What `check` finds in a head that has been forged.
import bytes
import crc
import server/scenarios { CommandResult, run_command, write_file }
import ../box_score
import ../samples { game_of }
import ./helpers { ForgedHead, ok, saved_head, with_game }

fn forge(head: ForgedHead) {
  body = bytes.encode(head)
  write_file("game/head", concat([crc.crc32c(0, body).le_bytes(), body]))
}

test "check finds wrong totals in a head whose checksum is right" with scenarios {
  with_game(["home foul a"], () => {
    expect ok("check") == "ok: the views equal a recomputation from 3 events\n"
    forge(ForgedHead { ..saved_head(), box: box_score.recompute(game_of(["home foul b"])) })
    expect run_command("game check") == CommandResult {
      exit_code: 4,
      stderr: """
        home b: fouls is 1, not 0
        home a: fouls is 0, not 1
        boxscore: the views don't match the events

        """,
    }
  })
}

test "check finds a wrong court, and then the illegal play that it let in" with scenarios {
  with_game([], () => {
    forge(ForgedHead { ..saved_head(), box: box_score.recompute(game_of(["home sub f for a"])) })
    mismatch = "boxscore: the views don't match the events\n"
    expect run_command("game check") == CommandResult {
      exit_code: 4,
      stderr: "the saved court isn't the one that the events leave\n{mismatch}",
    }

    _ = ok("add home foul f")
    expect run_command("game check") == CommandResult {
      exit_code: 4,
      stderr: "f would be off the court at event 3 (home foul f)\n{mismatch}",
    }
  })
}

test "check finds a wrong period score and a wrong clock" with scenarios {
  with_game(["period 10:00", "home made a 2"], () => {
    other = game_of(["period 10:00", "end", "period 10:00", "home made a 2"])
    forge(ForgedHead { ..saved_head(), box: box_score.recompute(other) })
    outcome = run_command("game check")
    expect outcome.exit_code == 4
    expect outcome.stderr.starts_with("home a: seconds is 600, not 0\n")
    expect outcome.stderr.ends_with("""
      home period 2: points is 2, not 0
      home period 1: points is 0, not 2
      the saved clock isn't the one that the events leave
      boxscore: the views don't match the events

      """)
  })
}
