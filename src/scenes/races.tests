// Commands that run at once, or while their folder is moved.
import file_details
import io
import sim
import server/scenarios { CommandResult, check_concurrent, run_command }
import ../main { with_no_game }
import ../samples { starters }
import ./helpers { fill_log, first_plays, meanwhile, reads, timed_plays, with_game }

table Concurrent | arguments: Str {
  add            | "game add home foul f"
  compact        | "game amend 3 home sub g for a"  // Whichever comes second is refused.
  check          | "game check"
  lineups        | "game lineups"
}

test "two commands at once act as if one ran after the other" (
  first: Concurrent,
  second: Concurrent,
) with scenarios {
  with_game(first_plays, () => {
    fill_log()
    check_concurrent(first.arguments, second.arguments, reads: reads)
  })
}

test "two commands at once on a running clock act as if one ran after the other" with scenarios {
  other = each("add end", "add 1:00 home made f 2", "amend 5 7:00 home sub f for a", "score")
  with_game(timed_plays, () => check_concurrent("game add end", "game {other}", reads: reads))
}

test "a rename misses no event that's committed just before it" with scenarios {
  other = each("add home foul b", "amend 5 home foul b", "rename home b r", "check")
  with_game(first_plays, () => {
    check_concurrent("game rename home b q", "game {other}", reads: reads)
  })
}

test "of two commands that start one game, only one does" with scenarios {
  with_no_game(() => check_concurrent("game new", "game new", reads: reads))
}

// The first game is moved to the folder `first`, and the name `game` comes to mean the second.
fn switch_games(by_link: Bool) {
  meanwhile(() => if by_link {
    file_details.make_symlink("second", "link")
    io.rename("link", "game")
  } else {
    io.rename("game", "first")
    io.rename("second", "game")
  })
}

fn state_of(folder: Str) -> List<CommandResult> {
  ["events", "players", "check"].map(command => run_command("{folder} {command}"))
}

test "a change stays with one game, though its folder is renamed or its link is moved"
    with scenarios {
  set_time_limit(120s)
  with_game(first_plays, () => {
    by_link = each(false, true)
    if by_link {
      meanwhile(() => {
        io.rename("game", "first")
        file_details.make_symlink("first", "game")
      })
    }

    _ = run_command("second new")
    _ = run_command("second apply", input: "add {starters[1]}\nadd {starters[0]}\n")
    before = [state_of("game"), state_of("second")]
    last_operation = 50
    operation = each(1..=last_operation)
    (outcome, switched) = sim.pause_at_file_operation(
      operation,
      1m,
      () => run_command("game add home foul b"),
      _ => switch_games(by_link),
    )
    if operation == last_operation { expect switched is none }  // So none was left out.
    if switched is none { switch_games(by_link) }

    // It went to the second game only if the switch came before it had looked.
    after = [state_of("first"), state_of("game")]
    (changed, id) = if outcome.stdout == "added 3\n" { (1, 3) } else { (0, 6) }
    expect outcome == CommandResult { stdout: "added {id}\n" }
    expect after[changed][0].stdout == "{before[changed][0].stdout}{id} home foul b\n"
    expect after[changed][2].exit_code == 0
    expect after[1 - changed] == before[1 - changed]
  })
}
