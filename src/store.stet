// A game's folder: its log, and the file `head`, which holds the views and says how much of the log
// is committed.
//
// A change is synced to the log first, and then committed by replacing the head in one rename. So
// the events and the views move together or not at all. After a kill there's nothing to redo or
// undo: readers ignore what the head doesn't cover, and the next writer clears it away.
import bytes { Bytes }
import crc
import io
import ./box_score { BoxScore, Illegal }
import ./changes { Change, NoSuchEvent, Request }
import ./events { Entry, Id }
import ./log { Damaged }

data Head { mark: log.Mark = log.Mark {}, next_id: Id = 1, box: BoxScore = BoxScore {} }

Head is Bytes { is_saved = true }

pub type WrongFolder = holds_no_game | holds_a_game

// The disk failed while the head was being replaced, so either head may be in place.
pub data Unconfirmed { error: io.Error }

// A game's events and its saved box score, as of one commit.
pub data Snapshot { game: List<Entry>, box: BoxScore }

// Starts a game that has no events.
pub fn create(folder: Path) {
  io.make_folders(folder)
  _lock = lock(folder, shared: false)
  if holds_game_files(folder) { fail WrongFolder.holds_a_game }
  save_head(folder, Head {})
}

// Reads the saved views, and none of the events.
pub fn read_box_score(folder: Path) -> BoxScore {
  claim log.read never called

  _lock = lock(folder, shared: true)
  read_head(folder).box
}

pub fn read_snapshot(folder: Path) -> Snapshot {
  _lock = lock(folder, shared: true)
  head = read_head(folder)
  Snapshot { game: log.read(folder, head.mark), box: head.box }
}

// Makes all of the changes or none, and returns them once they're on the disk. Only the game that
// they leave has to be legal, so a substitution can be corrected along with the plays that follow.
pub fn commit(folder: Path, requests: [Request]) -> List<Change> {
  // Nothing is acknowledged until it's committed, or committed until it's in the log.
  claim if succeeds { io.save returned _ }
  claim before save_head(_, head) { last log.append returned mark and head.mark == mark }

  // An old log is only removed once the head that replaces it is on the disk.
  claim before log.remove_older(_, mark) {
    last save_head(_, head) returned _ and head.mark == mark
  }

  // A change is only written once the box score has accepted it.
  claim before log.append(_, _, _) { BoxScore.record returned _ or BoxScore.correct returned _ }

  // New events at the end of the game don't need the earlier ones.
  claim if requests.all(request => request is :add(_)) { log.read never called }

  _lock = lock(folder, shared: false)
  var head = read_head(folder)
  batch = changes.number(requests, edit head.next_id)
  if requests.all(request => request is :add(_)) {
    head.box.record(batch.filter_map(change => if change is :added(entry) { entry } else { none }))
    head.mark = log.append(folder, head.mark, batch)
  } else {
    was = log.read(folder, head.mark)
    var now = copy was
    for change in batch { changes.apply(edit now, change) }
    head.box.correct(was, now)
    head.mark = if head.mark.corrections_with(batch) > log.max_corrections {
      log.compact(folder, head.mark, now)
    } else {
      log.append(folder, head.mark, batch)
    }
  }

  save_head(folder, head)

  // The change is committed whatever happens here, and the next one tries this again.
  log.remove_older(folder, head.mark) catch e { Log.line("boxscore: an old log remains: {e}") }
  batch
}

fn lock(folder: Path, shared: Bool) -> io.Lock {
  io.lock("{folder}/", shared: shared) catch io.Error { reason: :missing, .. } {
    fail WrongFolder.holds_no_game
  }
}

fn holds_game_files(folder: Path) -> Bool {
  io.list_names(folder).any(name => name == "head" or log.generation_of(name) is not none)
}

// The file is a checksum of four bytes, and then the Head.
fn save_head(folder: Path, head: Head) {
  body = bytes.encode(head)
  io.save("{folder}/head", concat([crc.crc32c(0, body).le_bytes(), body])) catch error {
    fail Unconfirmed { error }
  }
}

fn read_head(folder: Path) -> Head {
  saved = io.read("{folder}/head") catch io.Error { reason: :missing, .. } {
    if holds_game_files(folder) { fail Damaged { file: "head" } }
    fail WrongFolder.holds_no_game
  }

  checksum = saved.le32(0) else fail Damaged { file: "head" }
  if crc.crc32c(0, saved[4..]) != checksum { fail Damaged { file: "head" } }
  bytes.try_decode<Head>(saved[4..]) else fail Damaged { file: "head" }
}
