// A game's log: its changes, one after another, in the file events.GENERATION.
//
// The file doesn't say how much of it counts. A Mark does, and whatever lies past that is left from
// a write that was never committed.
import bytes
import crc
import io
import ./changes { Change }
import ./events { Entry }

// Reading a log searches the game once for each correction, so it's compacted past this many.
pub const max_corrections = 64

// The committed part of a log. `corrections` counts its changes that aren't additions at the end.
pub data Mark { generation: Size = 0, size: Size = 0, checksum: u32 = 0, corrections: Size = 0 }

// A file doesn't hold what was committed. No kill or power cut can cause this.
pub data Damaged { file: Text }

fn file_name(generation: Size) -> Text { "events.{generation}" }

// Returns none if the file isn't a log.
pub fn generation_of(name: Str) -> u64? { (try name.strip_prefix("events.")).to_u64() }

fn Mark.damage(self) -> Damaged { Damaged { file: file_name(@generation) } }

// Clears away what was never committed, writes changes after the mark, and returns the mark that
// would commit them.
pub fn append(folder: Path, mark: Mark, added: [Change]) -> Mark {
  claim before io.File.resize(_, size) { size == mark.size }
  claim before io.File.write_at(_, at, _) { at == mark.size }
  claim if succeeds { io.File.sync returned _ }
  claim before io.File.sync(_) { io.File.write_at returned _ }

  var records = List<u8>()
  for change in added { bytes.encode_to(change, edit records) }

  file = io.open_to_write(
    "{folder}/{file_name(mark.generation)}",
    create: mark.size == 0,
  ) catch io.Error { reason: :missing, .. } {
    fail mark.damage()
  }

  size = file.size()
  if size < mark.size { fail mark.damage() }
  if size > mark.size { file.resize(mark.size) }
  remove_logs(folder, generation => generation > mark.generation)
  file.write_at(mark.size, records)
  file.sync()
  Mark {
    generation: mark.generation,
    size: mark.size + records.size,
    checksum: crc.crc32c(mark.checksum, records),
    corrections: mark.corrections_with(added),
  }
}

pub fn Mark.corrections_with(self, added: [Change]) -> Size {
  @corrections + added.count(change => change is not :added(_))
}

// Writes the game as it stands to the next generation's file, and returns the mark that would
// commit that. The old file is left alone, since it's the committed one until then.
pub fn compact(folder: Path, mark: Mark, game: [Entry]) -> Mark {
  claim before append(_, start, _) { start.generation > mark.generation }

  append(folder, Mark { generation: mark.generation + 1 }, game.map(entry => Change.added(entry)))
}

// Removes the logs that compactions have replaced.
pub fn remove_older(folder: Path, mark: Mark) {
  remove_logs(folder, generation => generation < mark.generation)
}

fn remove_logs(folder: Path, is_unwanted: fn(u64) -> Bool) {
  for name in io.list_names(folder) {
    if generation_of(name) is some(generation) and is_unwanted(generation) {
      io.remove("{folder}/{name}")
    }
  }
}

// Returns the game's events as they stand at the mark.
pub fn read(folder: Path, mark: Mark) -> List<Entry> {
  if mark.size == 0 { return [] }
  file = io.open("{folder}/{file_name(mark.generation)}") catch io.Error { reason: :missing, .. } {
    fail mark.damage()
  }

  records = file.read_exact(0, mark.size) else fail mark.damage()
  if crc.crc32c(0, records) != mark.checksum { fail mark.damage() }

  var game = List<Entry>(), at = 0
  while at < records.size {
    change = bytes.try_decode_at<Change>(records, edit at) else fail mark.damage()
    changes.apply(edit game, change) catch _ { fail mark.damage() }
  }

  game
}
