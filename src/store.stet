// A game's folder: its log, and the file `head`, which holds the views and says how much of the log
// is committed.
//
// A change is synced to the log first, and then committed by replacing the head in one rename. So
// the events and the views move together or not at all. After a kill there's nothing to redo or
// undo: readers ignore what the head doesn't cover, and the next writer clears it away.
//
// The folder is held open, so a command keeps to one game even if that's renamed meanwhile.
import bytes { Bytes }
import crc
import io
import ./box_score { BoxScore, Illegal, is_legal, is_right }
import ./changes { Change, NoSuchEvent, Request, can_replay, carries_out, gives_ids, replayed }
import ./court { Court }
import ./events { Entry, Id }
import ./ids
import ./log { Damaged }
import ./renames { Meeting, Rename }
import ./same_people
import ./warnings { Warning, dropped_times }

pub const head_name = "head"

data Head { mark: log.Mark = log.Mark {}, next_id: Id = 1, box: BoxScore = BoxScore {} }

Head is Bytes { is_saved = true }

// Whether the head is right for a game whose committed changes are `past`, when its log holds
// `logged`. Those two differ once the log has been compacted, but they make the same game.
spec fn Head.stands_for(self, past: [Change], logged: [Change]) -> Bool {
  game = replayed([], past)
  can_replay([], past)
    and @mark.covers(logged)
    and replayed([], logged) == game
    and is_right(@box, game)
    and gives_ids(past, 1, @next_id)
}

// The same of the head that was read from the folder, and of what was read from its log.
spec fn was_found(folder: io.Folder, past: [Change], logged: [Change]) -> Bool {
  last read_head(_) returned head
    and head.stands_for(past, logged)
    and log.holds(folder, head.mark, logged)
}

// Whether nothing was found under any name that the new mark adds to the game's.
spec fn takes_only_free_names(was: log.Mark, now: log.Mark) -> Bool {
  every name: Text {
    if now.owns(name) and not was.owns(name) { last io.Folder.exists(_, name) returned false }
  }
}

pub type WrongFolder = holds_no_game | holds_a_game

// No event of the side has the name that was to be changed.
pub data NoSuchPlayer { rename: Rename }

// The disk failed while the head was being replaced, so either head may be in place. It has the
// change's warnings, unless the old head was seen to be there still.
pub data Unconfirmed { error: io.Error, warnings: List<Warning> = [] }

// Changes that are on the disk.
pub data Saved { batch: List<Change>, warnings: List<Warning> }

// A game's events and its saved box score, as of one commit.
pub data Snapshot { game: List<Entry>, box: BoxScore }

// Starts a game that has no events.
pub fn create(folder: io.Folder) {
  claim before save_head(_, head) {
    head.stands_for([], []) and last holds_game_files(_) returned false
  }

  claim if succeeds { save_head returned _ }

  _lock = folder.lock(shared: false)
  if holds_game_files(folder) { fail WrongFolder.holds_a_game }
  save_head(folder, Head {})
}

// Reads the saved views, and none of the events.
pub fn read_box_score(folder: io.Folder) -> BoxScore {
  claim log.read never called
  claim if succeeds {
    last read_head(_) returned head and identical(result, head.box)
  }

  _lock = folder.lock(shared: true)
  read_head(folder).box
}

pub fn read_snapshot(folder: io.Folder) -> Snapshot {
  claim if succeeds {
    last read_head(_) returned head and identical(result.box, head.box)
  }

  claim every past: [Change], logged: [Change] {
    if succeeds and was_found(folder, past, logged) { result.game == replayed([], past) }
  }

  _lock = folder.lock(shared: true)
  head = read_head(folder)
  Snapshot { game: log.read(folder, head.mark), box: head.box }
}

// Makes all of the changes or none, and returns them once they're on the disk. Only the game that
// they leave has to be legal, so a substitution can be corrected along with the plays that follow.
pub fn commit(folder: io.Folder, requests: [Request]) -> Saved {
  // Nothing is acknowledged until it's committed, or committed until it's in the log.
  claim if succeeds { io.Folder.save returned _ }
  claim before save_head(_, head) { last log.write returned mark and head.mark == mark }

  // It waits for its turn before it looks.
  claim before read_head(_) { io.Folder.lock(shared: false) returned _ }

  // So that the calls which these claims name are the only ones.
  claim read_head.calls.size <= 1 and changes.number.calls.size <= 1
  claim log.open_at.calls.size <= 1 and log.write.calls.size <= 1 and save_head.calls.size <= 1

  // The changes either follow the committed ones, or the whole game goes to the next generation.
  claim before log.open_at(_, start, _) {
    last read_head(_) returned head
      and (start == head.mark or start.generation == head.mark.generation + 1)
  }

  claim before log.write(file, start, _) {
    any log.open_at(_, end, _) returned opened { end == start and opened.name == file.name }
  }

  // If the folder was right, the new head is right for the old changes followed by the new ones,
  // and for what its log then holds.
  claim before save_head(_, head) {
    last read_head(_) returned was
      and last changes.number(_, _) returned batch
      and last log.write(_, start, added) returned _
      and every past: [Change], logged: [Change] {
        if was_found(folder, past, logged) {
          head.stands_for(past + batch, if start == was.mark { logged + added } else { added })
        }
      }
  }

  // The changes that it reports are those, and they're the ones that were asked for.
  claim if succeeds {
    last changes.number(_, _) returned batch and result.batch == batch
  }

  claim if succeeds { carries_out(result.batch, requests) }

  // They're only refused if they name a missing event or leave an illegal game, and then nothing is
  // written.
  claim if fails NoSuchEvent(_) or fails Illegal(_) {
    log.open_at never called
      and log.write never called
      and save_head never called
      and last changes.number(_, _) returned batch
      and carries_out(batch, requests)
      and every past: [Change], logged: [Change] {
        if was_found(folder, past, logged) {
          not (can_replay([], past + batch) and is_legal(Court {}, replayed([], past + batch)))
        }
      }
  }

  // An old log is only removed once the head that replaces it is on the disk.
  claim before log.remove_older(_, mark) {
    last save_head(_, head) returned _ and head.mark == mark
  }

  // It only removes what was the game's when it began, and leaves the next change nothing more.
  claim before log.remove_log(_, name) { last read_head(_) returned head and head.mark.owns(name) }
  claim before save_head(_, head) {
    last read_head(_) returned was and takes_only_free_names(was.mark, head.mark)
  }

  // A change is only written once the box score has accepted it.
  claim before log.open_at(_, _, _) { BoxScore.record returned _ or BoxScore.correct returned _ }

  // New events at the end of the game don't need the earlier ones.
  claim if requests.all(request => request is :add(_)) { log.read never called }

  _lock = folder.lock(shared: false)
  var head = read_head(folder)
  spec first_id = head.next_id
  spec first_box = head.box
  batch = changes.number(requests, edit head.next_id)
  prove every past: [Change] {
    replayed([], past + batch) == replayed(replayed([], past), batch)
      and can_replay([], past + batch)
        == (can_replay([], past) and can_replay(replayed([], past), batch))
      and if gives_ids(past, 1, first_id) { gives_ids(past + batch, 1, head.next_id) }
  } by {
    changes.join([], past, batch)
    if gives_ids(past, 1, first_id) { changes.join_ids(past, batch, 1, first_id, head.next_id) }
  }

  var warnings = List<Warning>()
  if requests.all(request => request is :add(_)) {
    entries = changes.added_entries(batch)
    prove every past: [Change] { replayed([], past + batch) == replayed([], past) + entries }
    head.box.record(entries)
    prove every past: [Change] {
      if is_right(first_box, replayed([], past)) { is_right(head.box, replayed([], past + batch)) }
    }

    head.mark = log.append(folder, head.mark, batch, like: head_name)
  } else {
    was = log.read(folder, head.mark)
    var now = copy was
    changes.apply_all(edit now, batch)
    head.box.correct(was, now)
    prove every past: [Change], logged: [Change] {
      if was_found(folder, past, logged) { was == replayed([], past) }
    }

    prove every past: [Change], logged: [Change] {
      if was_found(folder, past, logged) { is_right(head.box, replayed([], past + batch)) }
    }

    (mark, log_warnings) = log_corrections(folder, head.mark, batch, now)
    head.mark = mark
    warnings = dropped_times(was, batch, now) + log_warnings
  }

  publish(folder, head, Saved { batch, warnings })
}

// Amends every event that names the player, as one commit.
pub fn rename(folder: io.Folder, wanted: Rename) -> Saved {
  // It takes its turn, and writes in the same order as `commit`. One head commits all of it.
  claim before read_head(_) { io.Folder.lock(shared: false) returned _ }
  claim read_head.calls.size <= 1 and changes.amendments.calls.size <= 1
  claim log.open_at.calls.size <= 1 and log.write.calls.size <= 1 and save_head.calls.size <= 1
  claim before log.open_at(_, start, _) {
    BoxScore.correct returned _
      and last read_head(_) returned head
      and (start == head.mark or start.generation == head.mark.generation + 1)
  }

  claim before log.write(file, start, _) {
    any log.open_at(_, end, _) returned opened { end == start and opened.name == file.name }
  }

  claim before save_head(_, head) { last log.write returned mark and head.mark == mark }
  claim before log.remove_older(_, mark) {
    last save_head(_, head) returned _ and head.mark == mark
  }

  claim if succeeds { io.Folder.save returned _ }
  claim before log.remove_log(_, name) { last read_head(_) returned head and head.mark.owns(name) }
  claim before save_head(_, head) {
    last read_head(_) returned was and takes_only_free_names(was.mark, head.mark)
  }

  // If the folder was right, the new head is right for the renamed game, and no id is spent.
  claim before save_head(_, head) {
    last read_head(_) returned was
      and last changes.amendments(_, _) returned batch
      and last log.write(_, start, added) returned _
      and head.next_id == was.next_id
      and every past: [Change], logged: [Change] {
        if was_found(folder, past, logged) {
          head.stands_for(past + batch, if start == was.mark { logged + added } else { added })
            and wanted.turns(replayed([], past), replayed([], past + batch))
        }
      }
  }

  // It counts the events that had the old name, and is refused if none did.
  claim every past: [Change], logged: [Change] {
    if was_found(folder, past, logged) {
      count = replayed([], past).count(entry => wanted.touches(entry.event))
      (if succeeds { result.batch.size == count and count > 0 })
        and if fails NoSuchPlayer(_) { count == 0 }
    }
  }

  // Otherwise it's only refused if the two names meet on the court, and then it quotes the first
  // event where they do, as that stands in the game.
  claim every past: [Change], logged: [Change] {
    if was_found(folder, past, logged) and (fails Meeting(_) or fails Illegal(_)) {
      same_people.ever_meet(wanted, replayed([], past))
        and fails Meeting(meeting)
        and meeting.rename == wanted
        and same_people.first_meet_at(wanted, replayed([], past), meeting.entry)
    }
  }

  claim if fails NoSuchPlayer(_) or fails Meeting(_) or fails Illegal(_) {
    log.open_at never called and log.write never called and save_head never called
  }

  _lock = folder.lock(shared: false)
  var head = read_head(folder)
  was = log.read(folder, head.mark)
  prove every past: [Change], logged: [Change] {
    if was_found(folder, past, logged) { was == replayed([], past) and ids.has_distinct_ids(was) }
  } by {
    ids.no_two_events_share_an_id(past, head.next_id)
  }

  now = wanted.applied_to(was)
  prove if is_legal(Court {}, was) { is_legal(Court {}, now) } by {
    same_people.only_a_meeting_is_refused(wanted, was, now)
  }

  batch = changes.amendments(was, now)
  proof renames.only_the_named_events_change(wanted, was, now)
  if batch.is_empty() { fail NoSuchPlayer { rename: wanted } }
  prove every past: [Change], logged: [Change] {
    if was_found(folder, past, logged) {
      can_replay([], past + batch)
        and replayed([], past + batch) == now
        and gives_ids(past + batch, 1, head.next_id)
    }
  } by {
    changes.join([], past, batch)
    changes.join_ids(past, batch, 1, head.next_id, head.next_id)
  }

  head.box.correct(was, now)
  var warnings = List<Warning>()
  if wanted.joins(was) {
    warnings.push(:joined(wanted, batch.map(change => change.id())))
  }

  (mark, log_warnings) = log_corrections(folder, head.mark, batch, now)
  head.mark = mark
  prove every past: [Change], logged: [Change] {
    if was_found(folder, past, logged) {
      last read_head(_) returned first
        and last log.write(_, start, added) returned _
        and head.mark.covers(if start == first.mark { logged + added } else { added })
        and replayed([], if start == first.mark { logged + added } else { added }) == now
    }
  } by {
    changes.join([], logged, batch)
  }

  publish(folder, head, Saved { batch, warnings: warnings + log_warnings })
}

// Writes a batch that leaves the game `now`. Returns the mark that would commit it, and a warning
// if the log is due for a compaction and can't have one.
fn log_corrections(
  folder: io.Folder,
  mark: log.Mark,
  batch: [Change],
  now: [Entry],
) -> (log.Mark, List<Warning>) {
  var warnings = List<Warning>()
  if mark.corrections_with(batch) > log.max_corrections {
    match log.obstacle_to_compaction(folder, mark) {
      some(name) => warnings.push(:not_compacted(name))
      none => return (log.compact(folder, mark, now, like: head_name), [])
    }
  }

  (log.append(folder, mark, batch, like: head_name), warnings)
}

// Commits what the head covers.
fn publish(folder: io.Folder, head: Head, take saved: Saved) -> Saved {
  save_head(folder, head) catch failure {
    // If only the last sync failed, the change shows, and repeating it would warn of nothing.
    fail Unconfirmed {
      ..failure,
      warnings: if may_show(folder, head) { saved.warnings } else { [] },
    }
  }

  // The change is committed whatever happens here, and the next one tries this again.
  log.remove_older(folder, head.mark) catch error {
    saved.warnings.insert(0, :old_log_remains(error))
  }

  saved
}

fn holds_game_files(folder: io.Folder) -> Bool {
  folder.list_names().any(name => name == head_name or log.generation_of(name) is not none)
}

// The file is a checksum of four bytes, and then the Head.
spec fn is_file_of(head: Head, saved: [u8]) -> Bool {
  saved.size >= 4
    and little_endian(saved[..4]) == crc.crc32c_of(0, saved[4..])
    and bytes.spells(saved[4..], head)
}

fn file_of(head: Head) -> List<u8> {
  body = bytes.encode(head)
  concat([crc.crc32c(0, body).le_bytes(), body])
}

fn save_head(folder: io.Folder, head: Head) {
  claim before io.Folder.save(_, name, saved, _, durable) {
    name == head_name and is_file_of(head, saved) and durable
  }

  claim if succeeds { io.Folder.save returned _ }

  folder.save(head_name, file_of(head)) catch error { fail Unconfirmed { error } }
}

// Whether this may be the head that's in place. It's only false if another is seen there.
fn may_show(folder: io.Folder, head: Head) -> Bool {
  (folder.read(head_name) == file_of(head)) catch _ { true }
}

fn read_head(folder: io.Folder) -> Head {
  claim before io.Folder.read(_, name, _) { name == head_name }
  claim if succeeds { io.Folder.read returned _ }

  // What was saved reads back.
  claim every head: Head {
    if last io.Folder.read(_, _, _) returned saved and is_file_of(head, saved) {
      succeeds and identical(result, head)
    }
  }

  proof maps_go_by_entries()
  saved = folder.read(head_name) catch io.Error { reason: :missing, .. } {
    if holds_game_files(folder) { fail Damaged { file: head_name } }
    fail WrongFolder.holds_no_game
  }

  checksum = saved.le32(0) else fail Damaged { file: head_name }
  if crc.crc32c(0, saved[4..]) != checksum { fail Damaged { file: head_name } }
  bytes.try_decode<Head>(saved[4..]) else fail Damaged { file: head_name }
}
