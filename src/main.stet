// boxscore GAME COMMAND
import cli
import io
import system
import ./audit { Finding }
import ./box_score { Illegal }
import ./changes { NoSuchEvent, Request }
import ./events { Event, Id }
import ./log { Damaged }
import ./notation { BadLine, Mistake }
import ./renames { Meeting }
import ./report
import ./store { NoSuchPlayer, Unconfirmed, WrongFolder }
import ./warnings { Warning }

// These are all the ways in which the program touches a file. Only two of them can get at a file's
// contents, `log.read` and `io.Folder.read`, and `run` says when each is used.
claim never uses files except [
  log.read,
  io.make_folders,
  io.Folder.open_to_edit,
  io.Folder.open_to_read,
  io.Folder.read,
  io.Folder.list_names,
  io.Folder.exists,
  io.Folder.lock,
  io.Folder.open_to_write,
  io.Folder.create_new,
  io.Folder.sync,
  io.File.size,
  io.File.resize,
  io.File.write_at,
  io.File.sync,
  io.Folder.save,
  io.Folder.remove,
]

claim never uses files except [run]

// Each kind of write has one way in, whose claims say what it writes.
claim never uses io.Folder.save except [store.save_head]
claim never uses store.save_change except [store.commit, store.rename]
claim never uses store.save_head except [store.create, store.save_change]
claim never uses io.Folder.open_to_write except [log.open_at]
claim never uses io.Folder.create_new except [log.open_at]
claim never uses io.File.resize except [log.open_at]
claim never uses io.File.write_at except [log.write]
claim never uses log.open_at except [log.append, log.compact]
claim never uses log.write except [log.append, log.compact]
claim never uses log.append except [store.save_change]
claim never uses log.compact except [store.save_change]
claim never uses io.Folder.remove except [log.remove_log]
claim never uses log.remove_log except [log.append, log.compact, log.remove_older]
claim never uses log.remove_older except [store.save_change]

// Records a basketball game in the folder GAME, and keeps its players' and lineups' totals.
// An EVENT is period TIME, or end, or else [TIME] home|away and then one of these:
//   lineup NAME NAME NAME NAME NAME
//   sub ENTERING for LEAVING
//   made NAME 1|2|3 [assist NAME]
//   missed NAME 1|2|3
//   rebound|steal|block|turnover|foul NAME
// A TIME is what's left on the clock, such as 6:42.
data Options { game: cli.File, command: Command }

Options is cli.Cli { game as "GAME", command as "COMMAND" }

type Command =
  | new  // start a game
  | add(event: Words)  // record the next event
  | insert(id: Id, event: Words)  // record an event just before the one with this id
  | amend(id: Id, event: Words)  // replace an event
  | delete(id: Id)  // remove an event
  | rename(side: Text, old: Text, new: Text)  // change a player's name in every event of a side
  | apply  // make the changes on standard input, one a line: all of them or none
  | events  // list the events, with their ids
  | players  // print each player's totals
  | lineups  // print each lineup's totals
  | score  // print each side's points by period, and the clock
  | check  // compare the saved totals with a full recomputation

type Words = List<Text> where it.size > 0

table Exit    | code: u8 {
  refused     | 1
  bad_input   | 2
  file_error  | 3
  damaged     | 4
  output_lost | 5
}

// An event may be quoted as a whole. Otherwise each argument is one of its words.
fn event_of(words: Words) -> Event {
  notation.parse_event(
    if words is [line] { line.words().list() } else { words.map(word => word[..]) }
  )
}

fn commit(folder: io.Folder, requests: [Request]) -> Text {
  // Only what the store has committed is acknowledged.
  claim store.commit.calls.size <= 1
  claim if succeeds {
    last store.commit(_, requests) returned saved and result == report.acknowledgments(saved.batch)
  }

  saved = store.commit(folder, requests)
  warn(saved.warnings)
  report.acknowledgments(saved.batch)
}

fn rename(folder: io.Folder, wanted: renames.Rename) -> Text {
  claim if succeeds {
    last store.rename(_, wanted) returned saved
      and result == report.renamed(wanted, saved.batch.size)
  }

  saved = store.rename(folder, wanted)
  warn(saved.warnings)
  report.renamed(wanted, saved.batch.size)
}

// This comes before the acknowledgment, so that losing the output doesn't lose a warning.
fn warn(warnings: [Warning], caveat: Str = "") {
  for warning in warnings {
    Log.line(system.unquoted_line("boxscore: {report.warning_text(warning)}{caveat}"))
  }
}

data Mismatch { findings: List<Finding> }

fn check(folder: io.Folder) -> Text {
  saved = store.read_snapshot(folder)
  findings = audit.findings(saved.box, saved.game)
  if not findings.is_empty() { fail Mismatch { findings } }
  "ok: the views equal a recomputation from {saved.game.size.with_noun("event", "events")}\n"
}

fn open_folder(path: Path, command: Command) -> io.Folder {
  if command is :new { io.make_folders(path) }
  only_reads = command is :events | :players | :lineups | :score | :check
  (if only_reads {
    io.Folder.open_to_read(path)
  } else {
    io.Folder.open_to_edit(path)
  }) catch io.Error { reason: :missing, .. } {
    fail WrongFolder.holds_no_game
  }
}

// Returns what to print. So no lock is held while the output waits for its reader.
fn run(path: Path, command: Command) -> Text {
  // A path may lead to another game at any moment, so a command opens its folder only once.
  claim io.Folder.open_to_edit.calls.size + io.Folder.open_to_read.calls.size <= 1

  // A change makes exactly one commit, and a command that's meant to read writes nothing.
  claim store.commit.calls.size + store.rename.calls.size <= 1
  claim if succeeds and command is :add(_) | :insert(_, _) | :amend(_, _) | :delete(_) | :apply {
    store.commit returned _
  }

  claim if succeeds and command is :rename(_, _, _) { store.rename returned _ }
  claim if command is not :rename(_, _, _) { store.rename never called }
  claim if command is :events | :players | :lineups | :score | :check { store.commit never called }

  claim if command is not :new { io.make_folders never called and store.create never called }

  // Recording events and printing the totals read nothing but the head.
  claim before io.Folder.read(_, name, _) { name == store.head_name }
  claim before log.read(_, _) {
    match command {
      :insert(_, _) | :amend(_, _) | :delete(_) | :rename(_, _, _) | :events | :check => true
      :apply => last notation.parse_batch(_) returned requests
        and not requests.all(request => request is :add(_))
      :new | :add(_) | :players | :lineups | :score => false
    }
  }

  folder = open_folder(path, command)
  match command {
    :new => {
      store.create(folder)
      ""
    }
    :add(words) => commit(folder, [:add(event_of(words))])
    :insert(before, words) => commit(folder, [:insert(before, event_of(words))])
    :amend(id, words) => commit(folder, [:amend(id, event_of(words))])
    :delete(id) => commit(folder, [:delete(id)])
    :rename(side, from, to) => rename(folder, notation.parse_rename(side, from, to))
    :apply => commit(folder, notation.parse_batch(io.read_stdin()))
    :events => report.play_by_play(store.read_snapshot(folder).game)
    :players => report.players(store.read_box_score(folder))
    :lineups => report.lineups(store.read_box_score(folder))
    :score => report.score(store.read_box_score(folder))
    :check => check(folder)
  }
}

fn stop(exit: Exit, message: Str) -> u8 {
  io.report(exit.code, "boxscore: {system.unquoted_line(message)}")
}

fn main() -> u8 {
  // Nothing is printed for a command until all of it has been carried out.
  claim run.calls.size <= 1
  claim before io.with_stdout(_) { run returned _ }
  claim never uses Stdout except [io.with_stdout, cli.read, cli.report]

  options = cli.read<Options>("boxscore") catch e { return cli.report(e) }
  output = run(options.game.path(), options.command) catch e {
    return match e {
      Illegal(illegal) => stop(:refused, "refused: {report.why_illegal(illegal)}")
      NoSuchEvent(missing) => stop(:refused, "refused: there's no event {missing.id}")
      NoSuchPlayer(missing) =>
        stop(:refused, "refused: no {missing.rename.side.name} event names {missing.rename.from}")
      Meeting(meeting) => stop(:refused, "refused: {report.why_not_one_player(meeting)}")
      WrongFolder(:holds_a_game) => stop(:refused, "refused: that folder already holds a game")
      WrongFolder(:holds_no_game) => stop(:bad_input, "there's no game there; start one with new")
      Mistake(mistake) => stop(:bad_input, mistake.message)
      BadLine(line) => stop(:bad_input, "line {line.number}: {line.mistake.message}")
      io.Error(error) => stop(:file_error, "{error}")
      Unconfirmed(failure) => {
        warn(failure.warnings, caveat: " (if the change was saved)")
        stop(:file_error, "the change may or may not have been saved: {failure.error}")
      }
      Damaged(damage) => stop(:damaged, "the game's file {damage.file} is damaged or missing")
      Mismatch(mismatch) => {
        for finding in mismatch.findings { io.print_error(report.finding_text(finding)) }
        stop(:damaged, "the views don't match the events")
      }
    }
  }

  io.with_stdout(add => add(output)) catch e {
    return stop(:output_lost, "the command was carried out, but its output was lost: {e}")
  }

  0
}
