// Kills, power cuts and disk errors, during each kind of change.
import tasks
import server/scenarios {
  CommandResult, check_all_or_nothing, power_loss, read_file_bytes, run_command, write_file,
}
import ../main { with_no_game }
import ../model { Model }
import ../samples { starters }
import ./backups { Backup }
import ./helpers {
  answer_of, expect_same_as, fill_log, filler, first_plays, ok, reads, run_batch, timed_plays,
  with_game,
}
import ./old_games { restore_old_game }

// Each of these tries a kill, a power cut and a failing disk at every file operation, and then
// again during the run that follows.
test "whatever fails, a game is started or it isn't" with scenarios {
  with_no_game(() => check_all_or_nothing("game new", reads: reads))
}

test "whatever fails, the first event is all there or not at all" with scenarios {
  with_no_game(() => {
    _ = ok("new")
    check_all_or_nothing("game add {starters[0]}", reads: reads)
  })
}

test "whatever fails, an addition is all there or not at all" with scenarios {
  with_game(first_plays, () => check_all_or_nothing("game add home made f 3", reads: reads))
}

test "whatever fails, a batch of corrections is all there or not at all" with scenarios {
  batch = "amend 3 home sub g for a\ninsert 5 home steal g\ndelete 4\n"
  with_game(first_plays, () => check_all_or_nothing("game apply", input: batch, reads: reads))
}

test "whatever fails, the minutes and the period scores move with their events" with scenarios {
  set_time_limit(120s)
  batch = each("add end\n", "amend 5 7:00 home sub g for a\ninsert 6 end\ninsert 6 period 5:00\n")
  with_game(timed_plays, () => check_all_or_nothing("game apply", input: batch, reads: reads))
}

test "whatever fails while an old game is given a period, nothing is lost" with scenarios {
  set_time_limit(120s)
  with_no_game(() => {
    _ = restore_old_game(has_plays: true)
    check_all_or_nothing("game insert 3 period 10:00", reads: reads)
  })
}

test "whatever fails during a compaction, nothing is lost" with scenarios {
  with_game(first_plays, () => {
    fill_log()
    check_all_or_nothing("game amend 3 home sub g for a", reads: reads)
  })
}

test "whatever fails, a rename changes all of its events or none" with scenarios {
  set_time_limit(120s)
  with_game(timed_plays + ["1:00 home made f 2 assist b"], () => {
    compacts = each(false, true)
    if compacts { fill_log() }

    // Once it's committed, running it again is refused. So a replaced log awaits the next change.
    replaced: List<Text> = if compacts { ["game/events.0"] } else { [] }
    check_all_or_nothing("game rename home b q", reads: reads, ignored_files: replaced)
  })
}

// Leaves what killed commands would: a torn end on the log, and part of the next generation.
fn leave_debris() {
  saved = read_file_bytes("game/events.0") else panic("there's no log")
  write_file("game/events.0", saved + saved[..saved.size - 1])
  write_file("game/events.1", saved[..saved.size / 2])
}

test "whatever fails while an earlier kill is cleaned up, nothing is lost" with scenarios {
  set_time_limit(120s)
  with_game(first_plays, () => {
    compacts = each(false, true)
    if compacts { fill_log() }
    before = ok("events")
    leave_debris()
    expect ok("events") == before

    // If the disk won't remove a log that has been replaced, that's left to the next change.
    replaced: List<Text> = if compacts { ["game/events.0"] } else { [] }
    check_all_or_nothing("game delete 3", reads: reads, ignored_files: replaced)
  })
}

// The models that are still possible once the program has answered a batch in this way.
fn models_after(possible: [Model], batch: [Text], outcome: CommandResult) -> List<Model> {
  var left = List<Model>()
  for before in possible {
    var after = copy before
    answer = answer_of(edit after, batch)
    if outcome.exit_code is 0 | 1 {
      if (outcome.exit_code, outcome.stdout) == (answer.exit_code, answer.stdout) {
        left.push(after)
      }
    } else {
      // A command that was stopped may have made all of its change, and has if it printed any.
      if answer.stdout.starts_with(outcome.stdout) { left.push(after) }
      if outcome.stdout.is_empty() { left.push(before) }
    }
  }

  left
}

// In the tests above, a command that fails is run again. Here it's followed by different ones.
test "whatever fails, the changes that follow build on all of a change or none" with scenarios {
  set_time_limit(120s)
  with_game(first_plays, () => {
    fill_log()
    var start = Model {}
    _ = start.apply((starters + first_plays).map(line => "add {line}"))
    batches: List<List<Text>> = [
      ["add home made f 3 assist b", "add away missed w 2"],
      ["delete 5", "insert 4 away steal w"],  // This compacts the log.
      ["add home foul b"],
      ["amend 6 home block c"],
    ]
    outcomes = simulate(() => batches.map(batch => run_batch(batch)))
    power_loss()

    var possible: List<Model> = [start]
    for at, outcome in outcomes {
      expect outcome.exit_code != 4  // No kill or power cut counts as damage.
      possible = models_after(possible, batches[at], outcome)
    }

    // The next id tells apart the games that have the same events.
    last: List<Text> = ["add away foul v"]
    possible = models_after(possible, last, CommandResult { stdout: ok(last[0]) })
    listed = ok("events")
    found = possible.first_where(expected => expected.listing() == listed)
    expect found is not none
    if found is some(expected) { expect_same_as(expected) }
  })
}

test "whatever fails, three scorekeepers at once lose nothing that was acknowledged"
    with scenarios {
  set_time_limit(120s)
  with_game(first_plays, () => {
    fill_log()
    commands: List<Text> = ["add home foul b", "insert 4 away steal w", "add away block x"]
    outcomes = simulate(() => tasks.map_index(3, at => run_command("game {commands[at]}")))
    power_loss()

    listed = ok("events").lines().map(line => "{line}")
    for at, outcome in outcomes {
      event = commands[at].words().list().last_items(3).join(" ")
      expect listed.count(line => line.ends_with(event)) <= 1
      if outcome.stdout.words().get(1) is some(id) { expect listed.has("{id} {event}") }
    }

    expect ok("check").starts_with("ok")
  })
}

test "whatever fails, a backup outlasts the compactions that reach its name" with scenarios {
  set_time_limit(120s)
  with_game(first_plays, () => {
    path = Backup { distance: each(1, 2), is_folder: false }.make()
    compacting = filler() + ["amend 3 home foul b"]
    _ = simulate(() => [run_batch(compacting), run_batch(compacting)])
    expect run_command("game add home foul b").exit_code == 0
    expect run_batch(compacting).exit_code == 0
    expect read_file_bytes(path) == path.bytes
    expect ok("check") == "ok: the views equal a recomputation from 6 events\n"
  })
}

// Tries a kill, a power cut and a failing disk at each of the command's file operations.
fn expect_warning_just_if_saved(command: Str, warning: Str) {
  before = ok("events")
  outcome = simulate(() => run_command("game {command}"))
  is_saved = ok("events") != before
  count = outcome.stderr.count("boxscore: {warning}\n")
  was_killed = outcome.exit_code is not 0..=5
  if outcome.stderr.contains("may or may not have been saved") {
    expect count == 0
    if is_saved {
      expect outcome.stderr.contains("{warning} (if the change was saved)\n")
    }
  } else {
    expect count == Int(is_saved) or (was_killed and count == 0)
  }
}

test "whatever fails, a dropped time is warned of if it's saved, and only then" with scenarios {
  with_game(timed_plays, () => {
    expect_warning_just_if_saved(
      "amend 5 home sub g for a",
      "event 5 had the time 6:00, and now has none",
    )
  })
}

test "whatever fails, a join is warned of if it's saved, and only then" with scenarios {
  with_game(first_plays + ["home sub g for f"], () => {
    expect_warning_just_if_saved(
      "rename home g a",
      "a was already a player; events that named g: 6",
    )
  })
}
