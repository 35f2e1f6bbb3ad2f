// A game's folder: its log, and the file `head`, which holds the views and says how much of the log
// is committed.
//
// A change is synced to the log first, and then committed by replacing the head in one rename. So
// the events and the views move together or not at all. After a kill there's nothing to redo or
// undo: readers ignore what the head doesn't cover, and the next writer clears it away.
//
// The folder is held open, so a command keeps to one game even if that's renamed meanwhile.
import bytes { Bytes }
import crc
import io
import ./box_score { BoxScore, Illegal, is_legal, is_right }
import ./changes { Change, NoSuchEvent, Request, can_replay, carries_out, gives_ids, replayed }
import ./court { Court }
import ./events { Entry, Id }
import ./id_proofs
import ./log { Damaged }
import ./rename_proofs
import ./renames { Meeting, Rename }
import ./warnings { Warning, dropped_times }

pub const head_name = "head"

data Head { mark: log.Mark = log.Mark {}, next_id: Id = 1, box: BoxScore = BoxScore {} }

Head is Bytes { is_saved = true }

// Whether the head is right for a game whose committed changes are `past`, when its log holds
// `logged`. Those two differ once the log has been compacted, but they make the same game.
spec fn Head.stands_for(self, past: [Change], logged: [Change]) -> Bool {
  game = replayed([], past)
  can_replay([], past)
    and @mark.covers(logged)
    and replayed([], logged) == game
    and is_right(@box, game)
    and gives_ids(past, 1, @next_id)
}

// The same, where `logged` is what every read of the folder's log has found.
spec fn Head.matches(self, folder: io.Folder, past: [Change], logged: [Change]) -> Bool {
  @stands_for(past, logged) and log.holds(folder, @mark, logged)
}

// The same of the head that was read from the folder.
spec fn was_found(folder: io.Folder, past: [Change], logged: [Change]) -> Bool {
  last read_head(_) returned head and head.matches(folder, past, logged)
}

// What the log holds once `added` is written from `start`, if it held `logged` up to the mark
// `was`. A compaction starts elsewhere, in a new log.
spec fn logged_after(
  was: log.Mark,
  logged: [Change],
  start: log.Mark,
  added: [Change],
) -> [Change] {
  if start == was { logged + added } else { added }
}

// Whether nothing was found under any name that the new mark adds to the game's.
spec fn takes_only_free_names(was: log.Mark, now: log.Mark) -> Bool {
  every name: Text {
    if now.owns(name) and not was.owns(name) { last io.Folder.exists(_, name) returned false }
  }
}

pub type WrongFolder = holds_no_game | holds_a_game

// No event of the side has the name that was to be changed.
pub data NoSuchPlayer { rename: Rename }

// The disk failed while the head was being replaced, so either head may be in place. It has the
// change's warnings, unless the old head was seen to be there still.
pub data Unconfirmed { error: io.Error, warnings: List<Warning> = [] }

// Changes that are on the disk.
pub data Saved { batch: List<Change>, warnings: List<Warning> }

// A game's events and its saved box score, as of one commit.
pub data Snapshot { game: List<Entry>, box: BoxScore }

// Starts a game that has no events.
pub fn create(folder: io.Folder) {
  claim before save_head(_, head) {
    head.stands_for([], []) and last holds_game_files(_) returned false
  }

  claim if succeeds { save_head returned _ }

  _lock = folder.lock(shared: false)
  if holds_game_files(folder) { fail WrongFolder.holds_a_game }
  save_head(folder, Head {})
}

// Reads the saved views, and none of the events.
pub fn read_box_score(folder: io.Folder) -> BoxScore {
  claim log.read never called
  claim if succeeds {
    last read_head(_) returned head and identical(result, head.box)
  }

  _lock = folder.lock(shared: true)
  read_head(folder).box
}

pub fn read_snapshot(folder: io.Folder) -> Snapshot {
  claim if succeeds {
    last read_head(_) returned head and identical(result.box, head.box)
  }

  claim every past: [Change], logged: [Change] {
    if succeeds and was_found(folder, past, logged) { result.game == replayed([], past) }
  }

  _lock = folder.lock(shared: true)
  head = read_head(folder)
  Snapshot { game: log.read(folder, head.mark), box: head.box }
}

// What a command wants saved.
type Wanted = requests([Request]) | rename(Rename)

// A change that has been accepted, and is still to be saved.
data Draft {
  batch: List<Change>,
  corrected: List<Entry>? = none,  // The game that it leaves. Additions at the end don't need it.
  warnings: List<Warning> = [],
}

// Whether the draft can follow the committed changes `past`, and the head's totals and next id are
// right for the game that it leaves.
spec fn Draft.follows(self, past: [Change], head: Head) -> Bool {
  game = replayed([], past + @batch)
  can_replay([], past + @batch)
    and is_right(head.box, game)
    and gives_ids(past + @batch, 1, head.next_id)
    and if @corrected is some(now) { now == game }
}

// Every change is saved here, so these claims cover both `commit` and `rename`. Those two, below,
// differ only in how they make their draft.
fn save_change(folder: io.Folder, wanted: Wanted) -> Saved {
  // So that the calls which these claims name are the only ones.
  claim read_head.calls.size <= 1 and draft_of.calls.size <= 1 and save_head.calls.size <= 1
  claim log.open_at.calls.size <= 1 and log.write.calls.size <= 1

  // It waits for its turn before it looks, and touches no log until the box score has accepted it.
  claim before read_head(_) { io.Folder.lock(shared: false) returned _ }
  claim before log.open_at(_, _, _) { BoxScore.record returned _ or BoxScore.correct returned _ }
  claim if fails NoSuchEvent(_) or fails NoSuchPlayer(_) or fails Meeting(_) or fails Illegal(_) {
    log.open_at never called and log.write never called and save_head never called
  }

  // The changes either follow the committed ones, or the whole game goes to the next generation.
  claim before log.open_at(_, start, _) {
    last read_head(_) returned head
      and (start == head.mark or start.generation == head.mark.generation + 1)
  }

  claim before log.write(file, start, _) {
    any log.open_at(_, end, _) returned opened { end == start and opened.name == file.name }
  }

  // Nothing is committed until it's in the log, or acknowledged until it's committed.
  claim before save_head(_, head) { last log.write returned mark and head.mark == mark }
  claim if succeeds {
    io.Folder.save returned _ and last draft_of returned draft and result.batch == draft.batch
  }

  // If the folder was right, the new head is right for the old changes followed by the new ones,
  // and for what its log then holds.
  claim before save_head(_, head) {
    last read_head(_) returned was
      and last draft_of returned draft
      and last log.write(_, start, added) returned _
      and every past: [Change], logged: [Change] {
        if was_found(folder, past, logged) {
          head.stands_for(past + draft.batch, logged_after(was.mark, logged, start, added))
        }
      }
  }

  // An old log is only removed once the head that replaces it is on the disk.
  claim before log.remove_older(_, mark) {
    last save_head(_, head) returned _ and head.mark == mark
  }

  // It only removes what was the game's when it began, and leaves the next change nothing more.
  claim before log.remove_log(_, name) { last read_head(_) returned head and head.mark.owns(name) }
  claim before save_head(_, head) {
    last read_head(_) returned was and takes_only_free_names(was.mark, head.mark)
  }

  _lock = folder.lock(shared: false)
  var head = read_head(folder)
  draft = draft_of(folder, edit head, wanted)
  proof changes.a_batch_carries_on(draft.batch)
  (mark, log_warnings) = write_log(folder, head.mark, draft)
  head.mark = mark
  publish(folder, head, Saved { batch: draft.batch, warnings: draft.warnings + log_warnings })
}

// Accepts or refuses a change, and brings all of the head but its mark up to date with it.
fn draft_of(folder: io.Folder, edit head: Head, wanted: Wanted) -> Draft {
  claim every past: [Change], logged: [Change] {
    if succeeds and (old head).matches(folder, past, logged) { result.follows(past, head) }
  }

  match wanted {
    :requests(requests) => draft_requests(folder, edit head, requests)
    :rename(renaming) => draft_rename(folder, edit head, renaming)
  }
}

// Returns the mark that would commit the draft, and a warning if the log is due for a compaction
// and can't have one.
fn write_log(folder: io.Folder, mark: log.Mark, draft: Draft) -> (log.Mark, List<Warning>) {
  // Whether or not it's compacted, the log then gives the game that the draft leaves.
  claim every logged: [Change] {
    game = replayed(replayed([], logged), draft.batch)
    if succeeds
        and mark.covers(logged)
        and can_replay(replayed([], logged), draft.batch)
        and (if draft.corrected is some(now) { now == game }) {
      last log.write(_, start, added) returned _
        and result.0.covers(logged_after(mark, logged, start, added))
        and replayed([], logged_after(mark, logged, start, added)) == game
    }
  } by {
    changes.a_history_can_be_cut([], logged, draft.batch)
  }

  var warnings = List<Warning>()
  if draft.corrected is some(game) and mark.corrections_with(draft.batch) > log.max_corrections {
    match log.obstacle_to_compaction(folder, mark) {
      some(name) => warnings.push(:not_compacted(name))
      none => return (log.compact(folder, mark, game, like: head_name), [])
    }
  }

  (log.append(folder, mark, draft.batch, like: head_name), warnings)
}

// Commits what the head covers.
fn publish(folder: io.Folder, head: Head, take saved: Saved) -> Saved {
  save_head(folder, head) catch failure {
    // If only the last sync failed, the change shows, and repeating it would warn of nothing.
    fail Unconfirmed {
      ..failure,
      warnings: if may_show(folder, head) { saved.warnings } else { [] },
    }
  }

  // The change is committed whatever happens here, and the next one tries this again.
  log.remove_older(folder, head.mark) catch error {
    saved.warnings.insert(0, :old_log_remains(error))
  }

  saved
}

// Makes all of the changes or none, and returns them once they're on the disk. Only the game that
// they leave has to be legal, so a substitution can be corrected along with the plays that follow.
pub fn commit(folder: io.Folder, requests: [Request]) -> Saved {
  // The changes that it saves are the ones that were asked for.
  claim changes.number.calls.size <= 1
  claim before save_head(_, _) {
    last changes.number(_, _) returned batch
      and last draft_of returned draft
      and draft.batch == batch
  }

  claim if succeeds { carries_out(result.batch, requests) }

  // They're only refused if they name a missing event or leave an illegal game.
  claim not (fails NoSuchPlayer(_) or fails Meeting(_))
  claim if fails NoSuchEvent(_) or fails Illegal(_) {
    last changes.number(_, _) returned batch
      and carries_out(batch, requests)
      and every past: [Change], logged: [Change] {
        if was_found(folder, past, logged) {
          not (can_replay([], past + batch) and is_legal(Court {}, replayed([], past + batch)))
        }
      }
  }

  // New events at the end of the game don't need the earlier ones.
  claim if requests.all(request => request is :add(_)) { log.read never called }

  save_change(folder, :requests(requests))
}

fn draft_requests(folder: io.Folder, edit head: Head, requests: [Request]) -> Draft {
  batch = changes.number(requests, edit head.next_id)
  proof changes.a_batch_carries_on(batch)
  proof changes.numbering_carries_on(batch, old head.next_id, head.next_id)

  if requests.all(request => request is :add(_)) {
    head.box.record(changes.added_entries(batch))
    return Draft { batch }
  }

  was = log.read(folder, head.mark)
  var now = copy was
  changes.apply_all(edit now, batch)
  head.box.correct(was, now)
  warnings = dropped_times(was, batch, now)
  Draft { batch, corrected: now, warnings }
}

// Amends every event that names the player, as one commit.
pub fn rename(folder: io.Folder, wanted: Rename) -> Saved {
  // It saves the renamed game, as a correction, and spends no id.
  claim BoxScore.record never called
  claim before save_head(_, head) {
    last read_head(_) returned was
      and last draft_of returned draft
      and head.next_id == was.next_id
      and every past: [Change], logged: [Change] {
        if was_found(folder, past, logged) {
          wanted.turns(replayed([], past), replayed([], past + draft.batch))
        }
      }
  }

  // It counts the events that had the old name, and is refused if none did.
  claim every past: [Change], logged: [Change] {
    if was_found(folder, past, logged) {
      count = replayed([], past).count(entry => wanted.touches(entry.event))
      (if succeeds { result.batch.size == count and count > 0 })
        and if fails NoSuchPlayer(_) { count == 0 }
    }
  }

  // Otherwise it's only refused if the two names meet on the court, and then it quotes the first
  // event where they do, as that stands in the game.
  claim never fails NoSuchEvent(_)
  claim every past: [Change], logged: [Change] {
    if was_found(folder, past, logged) and (fails Meeting(_) or fails Illegal(_)) {
      rename_proofs.ever_meet(wanted, replayed([], past))
        and fails Meeting(meeting)
        and meeting.rename == wanted
        and rename_proofs.first_meet_at(wanted, replayed([], past), meeting.entry)
    }
  }

  save_change(folder, :rename(wanted))
}

fn draft_rename(folder: io.Folder, edit head: Head, wanted: Rename) -> Draft {
  was = log.read(folder, head.mark)
  prove every past: [Change], logged: [Change] {
    if head.matches(folder, past, logged) {
      was == replayed([], past) and id_proofs.has_distinct_ids(was)
    }
  } by {
    id_proofs.no_two_events_share_an_id(past, head.next_id)
  }

  now = wanted.applied_to(was)
  prove if is_legal(Court {}, was) { is_legal(Court {}, now) } by {
    rename_proofs.only_a_meeting_is_refused(wanted, was, now)
  }

  batch = changes.amendments(was, now)
  proof renames.only_the_named_events_change(wanted, was, now)
  proof changes.a_batch_carries_on(batch)
  proof changes.numbering_carries_on(batch, head.next_id, head.next_id)
  if batch.is_empty() { fail NoSuchPlayer { rename: wanted } }

  head.box.correct(was, now)
  var warnings = List<Warning>()
  if wanted.joins(was) {
    warnings.push(:joined(wanted, batch.map(change => change.id())))
  }

  Draft { batch, corrected: now, warnings }
}

fn holds_game_files(folder: io.Folder) -> Bool {
  folder.list_names().any(name => name == head_name or log.generation_of(name) is not none)
}

// The file is a checksum of four bytes, and then the Head.
spec fn is_file_of(head: Head, saved: [u8]) -> Bool {
  saved.size >= 4
    and little_endian(saved[..4]) == crc.crc32c_of(0, saved[4..])
    and bytes.spells(saved[4..], head)
}

fn file_of(head: Head) -> List<u8> {
  body = bytes.encode(head)
  concat([crc.crc32c(0, body).le_bytes(), body])
}

fn save_head(folder: io.Folder, head: Head) {
  claim before io.Folder.save(_, name, saved, _, durable) {
    name == head_name and is_file_of(head, saved) and durable
  }

  claim if succeeds { io.Folder.save returned _ }

  folder.save(head_name, file_of(head)) catch error { fail Unconfirmed { error } }
}

// Whether this may be the head that's in place. It's only false if another is seen there.
fn may_show(folder: io.Folder, head: Head) -> Bool {
  (folder.read(head_name) == file_of(head)) catch _ { true }
}

fn read_head(folder: io.Folder) -> Head {
  claim before io.Folder.read(_, name, _) { name == head_name }
  claim if succeeds { io.Folder.read returned _ }

  // What was saved reads back.
  claim every head: Head {
    if last io.Folder.read(_, _, _) returned saved and is_file_of(head, saved) {
      succeeds and identical(result, head)
    }
  }

  proof maps_go_by_entries()
  saved = folder.read(head_name) catch io.Error { reason: :missing, .. } {
    if holds_game_files(folder) { fail Damaged { file: head_name } }
    fail WrongFolder.holds_no_game
  }

  checksum = saved.le32(0) else fail Damaged { file: head_name }
  if crc.crc32c(0, saved[4..]) != checksum { fail Damaged { file: head_name } }
  bytes.try_decode<Head>(saved[4..]) else fail Damaged { file: head_name }
}
