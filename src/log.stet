// A game's log: its changes, one after another, in the file events.GENERATION.
//
// The file doesn't say how much of it counts. A Mark does, and whatever lies past that is left from
// a write that was never committed.
import bytes
import crc
import io
import ./changes { Change, can_replay, replayed }
import ./events { Entry }
import ./rebuild { Rebuild }

// Reading a log may search the game once for each correction, so it's compacted past this many.
pub const max_corrections = 64

// The committed part of a log. `corrections` counts its changes that aren't additions at the end.
pub data Mark { generation: Size = 0, size: Size = 0, checksum: u32 = 0, corrections: Size = 0 }

// A file doesn't hold what was committed. No kill or power cut can cause this.
pub data Damaged { file: Text }

// The bytes that these changes are written as.
pub spec fn records_of(history: [Change]) -> [u8] {
  last = history.last() else return []
  records_of(history[..history.size - 1]) + bytes.written(last)
}

// Whether the mark commits exactly these changes, if its file begins with their records.
pub spec fn Mark.covers(self, history: [Change]) -> Bool {
  @size == records_of(history).size
    and @checksum == crc.crc32c_of(0, records_of(history))
    and can_replay([], history)
}

// Whether the mark commits exactly these changes, and every read of its file has found them there.
pub spec fn holds(folder: io.Folder, mark: Mark, history: [Change]) -> Bool {
  mark.covers(history) and any contents: [u8] {
    records_of(history).is_prefix_of(contents)
      and io.holds(folder.name_of(file_name(mark.generation)), contents)
  }
}

fn file_name(generation: Int) -> Text { "events.{generation}" }

// Returns none unless a log could have exactly this name.
pub fn generation_of(name: Str) -> Size? {
  generation = try Size.of(try (try name.strip_prefix("events.")).to_int())
  if name == file_name(generation) { generation } else { none }
}

// Whether the name is the game's: that of its log, of an earlier one or of its spare. Any other is
// free for a scorekeeper's own files.
pub spec fn Mark.owns(self, name: Str) -> Bool {
  generation_of(name) is some(generation) and generation <= @generation + 1
}

// The empty log that a compaction would fill. It has the last of the game's names.
fn Mark.spare(self) -> Mark {
  claim every name: Text {
    @owns(name) == (generation_of(name) is some(generation) and generation <= result.generation)
  }

  Mark { generation: @generation + 1 }
}

// After a compaction the spare is the log, and needs a spare of its own. Returns that name if
// something already has it.
pub fn obstacle_to_compaction(folder: io.Folder, mark: Mark) -> Text? {
  compacted = mark.spare()
  name = file_name(compacted.spare().generation)
  if folder.exists(name) { name } else { none }
}

fn Mark.damage(self) -> Damaged { Damaged { file: file_name(@generation) } }

pub fn Mark.corrections_with(self, added: [Change]) -> Size {
  @corrections + added.count(change => change is not :added(_))
}

// Writes changes after the mark, and returns the mark that would commit them. A game's first log
// gets the permissions of the file `like`.
pub fn append(folder: io.Folder, mark: Mark, added: [Change], like: Str) -> Mark {
  claim before write(_, start, written) { start == mark and written == added }
  claim before io.Folder.create_new(_, _, replacing) { replacing == like }

  // It removes only what an unfinished compaction could have left, or a log with nothing committed.
  claim before remove_log(_, name) {
    name == file_name(mark.generation + 1)
      or (name == file_name(mark.generation) and mark.size == 0)
  }

  // The log is opened first, so that nothing is cleared away from a game that's damaged.
  file = open_at(folder, mark, like)
  remove_unfinished_compaction(folder, mark)
  write(file, mark, added)
}

// Writes the game as it stands to the spare, and returns the mark that would commit that. The old
// file is left alone, since it's the committed one until then. The new one gets its permissions, or
// those of the file `like` if the mark commits nothing.
pub fn compact(folder: io.Folder, mark: Mark, game: [Entry], like: Str) -> Mark {
  claim before write(_, start, added) {
    start.generation == mark.generation + 1
      and start.covers([])
      and can_replay([], added)
      and replayed([], added) == game
  }

  claim before remove_log(_, name) { name == file_name(mark.generation + 1) }

  replaced = if mark.size == 0 { "{like}" } else { file_name(mark.generation) }
  file = open_at(folder, mark.spare(), like: replaced)
  write(file, mark.spare(), changes.additions(game))
}

// Opens the mark's file for writing, with just its committed part left in it. If there's no such
// part, the file is made afresh, with the permissions of the file `like`.
fn open_at(folder: io.Folder, mark: Mark, like: Str) -> io.File {
  spec name = folder.name_of(file_name(mark.generation))
  claim if succeeds { result.name == name }
  claim before io.File.resize(file, size) { file.name == name and size == mark.size }

  // A new file's name is on the disk when it returns.
  claim if succeeds and mark.size == 0 { io.Folder.sync returned _ }
  claim before io.Folder.sync(_, synced) { synced == "" and io.Folder.create_new returned _ }

  // A file that's created just by opening it would get the default permissions, not the game's.
  claim before io.Folder.open_to_write(_, _, create) { not create }
  claim before io.Folder.create_new(_, _, replacing) { replacing == like }

  if mark.size == 0 { create_log(folder, mark, like) } else { reopen_log(folder, mark) }
}

fn create_log(folder: io.Folder, mark: Mark, like: Str) -> io.File {
  name = file_name(mark.generation)
  remove_log(folder, name)
  file = folder.create_new(name, replacing: like)
  folder.sync()
  file
}

// Cuts off the torn end that a killed write may have left.
fn reopen_log(folder: io.Folder, mark: Mark) -> io.File {
  name = file_name(mark.generation)
  file = folder.open_to_write(name, create: false) catch io.Error { reason: :missing, .. } {
    fail mark.damage()
  }

  size = file.size()
  if size < mark.size { fail mark.damage() }
  if size > mark.size { file.resize(mark.size) }
  file
}

// Puts the changes' records on the disk, just after the mark, and returns the mark that would
// commit them.
fn write(file: io.File, mark: Mark, added: [Change]) -> Mark {
  claim before io.File.write_at(written, at, records) {
    written.name == file.name and at == mark.size and records == records_of(added)
  }

  claim if succeeds { io.File.sync returned _ }
  claim before io.File.sync(synced) { synced.name == file.name and io.File.write_at returned _ }

  claim if succeeds { result.generation == mark.generation }
  claim every history: [Change] {
    if succeeds and mark.covers(history) and can_replay(replayed([], history), added) {
      result.covers(history + added)
    }
  } by {
    records_carry_on_at_a_cut(history, added)
    changes.a_history_can_be_cut([], history, added)

    // The checksum carries on from the mark's, so the earlier records needn't be read.
    checksums_carry_on_at_a_cut(records_of(history), records_of(added))
  }

  records = encode(added)
  file.write_at(mark.size, records)
  file.sync()
  Mark {
    generation: mark.generation,
    size: mark.size + records.size,
    checksum: crc.crc32c(mark.checksum, records),
    corrections: mark.corrections_with(added),
  }
}

fn remove_unfinished_compaction(folder: io.Folder, mark: Mark) {
  remove_logs(folder, generation => generation == mark.spare().generation)
}

// Removes the logs that compactions have replaced.
pub fn remove_older(folder: io.Folder, mark: Mark) {
  // Each has a name that this game's log once had.
  claim before remove_log(_, name) {
    any generation in 0..mark.generation { name == file_name(generation) }
  }

  remove_logs(folder, generation => generation < mark.generation)
}

fn remove_logs(folder: io.Folder, is_unwanted: fn(Size) -> Bool) {
  for name in folder.list_names() {
    if generation_of(name) is some(generation) and is_unwanted(generation) {
      remove_log(folder, name)
    }
  }
}

fn remove_log(folder: io.Folder, name: Str) {
  claim before io.Folder.remove(_, removed, _) { removed == name }

  folder.remove(name)
}

// Returns the game's events as they stand at the mark.
pub fn read(folder: io.Folder, mark: Mark) -> List<Entry> {
  claim never uses files except [io.Folder.open, io.File.read_exact]

  // What was appended reads back, unless the disk reports an error.
  claim every history: [Change] {
    if holds(folder, mark, history) {
      if succeeds {
        result == replayed([], history)
      } else {
        io.Folder.open failed _ or io.File.read_exact failed _
      }
    }
  }

  if mark.size == 0 { return [] }
  file = folder.open(file_name(mark.generation)) catch io.Error { reason: :missing, .. } {
    fail mark.damage()
  }

  records = file.read_exact(0, mark.size) else fail mark.damage()
  if crc.crc32c(0, records) != mark.checksum { fail mark.damage() }
  replay(records) else fail mark.damage()
}

fn encode(added: [Change]) -> List<u8> {
  claim result == records_of(added)

  var records = List<u8>()
  for change in added { bytes.encode_to(change, edit records) }
  records
}

// Returns none if these aren't the records of a game.
fn replay(records: [u8]) -> List<Entry>? {
  claim every history: [Change] {
    if records == records_of(history) and can_replay([], history) {
      result is some(game) and game == replayed([], history)
    }
  }

  var rebuild = Rebuild(), at = 0
  spec var count = 0
  while at < records.size {
    invariant count >= 0
    invariant every history: [Change] {
      if records == records_of(history) and can_replay([], history) {
        count <= history.size
          and at == records_of(history[..count]).size
          and rebuild.game == replayed([], history[..count])
      }
    }

    prove every history: [Change] {
      if records == records_of(history) and can_replay([], history) {
        count < history.size
          and bytes.fits(history[count])
          and at + bytes.written(history[count]).size <= records.size
          and records[at..at + bytes.written(history[count]).size] == bytes.written(history[count])
          and changes.can_apply(rebuild.game, history[count])
      }
    } by {
      record_at(history, count)
    }

    change = try bytes.try_decode_at<Change>(records, edit at)
    rebuild.apply(change) catch _ { return none }
    spec count += 1
  }

  rebuild.into_game()
}

proof fn records_carry_on_at_a_cut(first: [Change], second: [Change]) {
  claim records_of(first + second) == records_of(first) + records_of(second)

  if second.size > 0 { records_carry_on_at_a_cut(first, second[..second.size - 1]) }
}

// So no two generations share a file, and removing the others' leaves the committed one.
pub proof fn a_log_is_named_for_its_generation(generation: Size) {
  claim generation_of(file_name(generation)) == generation
}

// Each change has a record, which comes just after those of the changes before it.
proof fn record_at(history: [Change], at: Int) {
  require 0 <= at < history.size, can_replay([], history)

  spec start = records_of(history[..at]).size
  spec record = bytes.written(history[at])
  claim record.size > 0 and bytes.fits(history[at])
  claim start + record.size <= records_of(history).size
  claim records_of(history)[start..start + record.size] == record
  claim changes.can_apply(replayed([], history[..at]), history[at])
}

proof fn checksums_carry_on_at_a_cut(first: [u8], second: [u8]) {
  claim crc.crc32c_of(crc.crc32c_of(0, first), second) == crc.crc32c_of(0, first + second)
}
