import file_details
import system { FakeDisk }
import ./samples { event, game_of, starters }

with Fs, Disk, FileInfo, FileControl = FakeDisk.new()

fn folder() -> io.Folder { io.Folder.open_or_create("game") }

fn start_game(lines: [Text]) {
  create(folder())
  _ = commit(folder(), (starters + lines).map(line => Request.add(event(line))))
}

fn saved_files() -> List<(Text, List<u8>)> {
  io.list_names("game").map(name => (name, io.read("game/{name}")))
}

test "what's committed is read back, with its totals" {
  start_game(["home made a 2"])
  _ = commit(folder(), [:amend(3, event("home made b 3"))])
  game = game_of(["home made b 3"])
  expect read_snapshot(folder()) == Snapshot { game, box: box_score.recompute(game) }
  expect read_box_score(folder()) == box_score.recompute(game)
}

test "a refused batch changes no byte" {
  start_game(["home made a 2"])
  files = saved_files()
  foul = Request.add(event("home foul b"))
  expect commit(folder(), [foul, :add(event("home foul f"))]) fails Illegal { .. }
  expect commit(folder(), [foul, :insert(3, event("home sub f for a"))]) fails Illegal { .. }
  expect commit(folder(), [foul, :delete(9)]) fails NoSuchEvent { id: 9 }
  expect saved_files() == files
}

test "a game is neither made by accident nor started over" {
  expect read_box_score(folder()) fails WrongFolder.holds_no_game
  expect commit(folder(), [:delete(1)]) fails WrongFolder.holds_no_game
  start_game([])
  expect create(folder()) fails WrongFolder.holds_a_game

  // A log that has lost its head isn't taken for a game with no events.
  io.remove("game/head")
  expect create(folder()) fails WrongFolder.holds_a_game
  expect read_box_score(folder()) fails Damaged { file: "head" }
}

test "a head that's changed or cut short at any byte is noticed" {
  start_game(["home foul a"])
  saved = io.read("game/head")
  for at in 0..saved.size {
    var damaged = copy saved
    damaged[at] ^= 1
    for contents in [damaged, copy saved[..at]] {
      io.save("game/head", contents)
      expect read_box_score(folder()) fails Damaged { file: "head" }
    }
  }
}

test "a head that has the right checksum but can't be decoded is damage" {
  start_game([])
  io.save("game/head", concat([crc.crc32c(0, [0xff]).le_bytes(), [0xff]]))
  expect read_box_score(folder()) fails Damaged { file: "head" }
}

// The bytes that the disk has handed over so far, from any file.
fn bytes_read() -> Int {
  Disk.read_at.calls.sum(call => if call.result is some(:ok(count)) { count } else { 0 })
    + Fs.read.calls.sum(call => if call.result is some(:ok(contents)) { contents.size } else { 0 })
}

test "adding an event and reading the totals each read just the head, however long the game" {
  start_game(List.filled(500, "home foul a"))
  (head_size, log_size) = (io.read("game/head").size, io.read("game/events.0").size)
  start = bytes_read()
  _ = read_box_score(folder())
  expect bytes_read() - start == head_size
  _ = commit(folder(), [:add(event("home foul a"))])
  expect bytes_read() - start == 2 * head_size

  // The count does notice when the log is read.
  _ = read_snapshot(folder())
  expect bytes_read() - start > 3 * head_size + log_size
}

test "ending a period reads just the head" {
  start_game(["period 10:00"] + List.filled(500, "5:00 home foul a"))
  (head_size, start) = (io.read("game/head").size, bytes_read())
  _ = commit(folder(), [:add(event("end"))])
  expect bytes_read() - start == head_size
}

// Amends event 3 that many times, in one batch.
fn amend_often(times: Size, line: Str) {
  _ = commit(folder(), List.filled(times, Request.amend(3, event(line))))
}

test "a log with many corrections is replaced by one with just the events" {
  start_game(["home made a 2", "home foul a"])
  amend_often(log.max_corrections, "home made b 3")
  expect io.list_names("game") == ["events.0", "head"]
  _ = commit(folder(), [:delete(4)])
  expect io.list_names("game") == ["events.1", "head"]

  game = game_of(["home made b 3"])
  expect read_snapshot(folder()) == Snapshot { game, box: box_score.recompute(game) }
  expect io.read("game/events.1").size == game.sum(entry => bytes.encode(Change.added(entry)).size)

  // The deleted event's id is still spent.
  expect commit(folder(), [:add(event("home foul a"))]).batch is [:added(Entry { id: 5, .. })]
}

test "a game with every event deleted can be compacted and played on" {
  start_game(["home foul a"])
  amend_often(log.max_corrections, "home foul b")
  _ = commit(folder(), [:delete(1), :delete(2), :delete(3)])
  expect read_snapshot(folder()) == Snapshot { game: [], box: BoxScore {} }
  _ = commit(folder(), [:add(event(starters[0]))])
  expect read_snapshot(folder()).game == [Entry { id: 4, event: event(starters[0]) }]
}

test "what an unfinished compaction left is ignored, and then cleared away" {
  start_game(["home foul a"])
  io.save("game/events.1", "half".repeat(1000))
  io.save("game/events.txt", "the scorekeeper's own file")
  expect read_snapshot(folder()).game == game_of(["home foul a"])
  (times, kept) = each((1, "events.0"), (log.max_corrections + 1, "events.1"))
  amend_often(times, "home foul b")
  expect io.list_names("game") == [kept, "events.txt", "head"]
  expect read_snapshot(folder()).game == game_of(["home foul b"])
}

test "a replaced log that wasn't removed is ignored, and then cleared away" {
  start_game(["home foul a"])
  replaced = io.read("game/events.0")
  amend_often(log.max_corrections + 1, "home foul b")
  io.save("game/events.0", replaced)
  expect read_snapshot(folder()).game == game_of(["home foul b"])
  _ = commit(folder(), [:add(event("home foul c"))])
  expect io.list_names("game") == ["events.1", "head"]
}

test "a scorekeeper's own files are kept, though their names resemble a log's" {
  start_game(["home foul a"])
  name = each("events.20270106", "events.3", "events.01", "events.00", "events.2027/head")
  if name.has('/') { folder().make_folders("events.2027") }
  folder().save(name, "a backup")
  _ = commit(folder(), [:add(event("home foul b"))])
  amend_often(log.max_corrections + 1, "home foul c")
  expect folder().read_text(name) == "a backup"
  expect read_snapshot(folder()).game == game_of(["home foul c", "home foul b"])
}

fn modes() -> List<Int> {
  io.list_names("game").map(name => {
    found = file_details.metadata("game/{name}", false) else panic("it was just listed")
    found.mode
  })
}

// The modes 600 and 664: a private game, and one that a group of scorekeepers shares.
const unusual_modes: List<Int> = [0x180, 0x1b4]

test "a compaction keeps the log's permissions, and the head's" {
  start_game(["home foul a"])
  (log_mode, head_mode) = (each(unusual_modes), each(unusual_modes))
  file_details.chmod("game/events.0", log_mode)
  file_details.chmod("game/head", head_mode)
  if each(false, true) { io.save("game/events.1", "left by an unfinished compaction") }
  amend_often(log.max_corrections + 1, "home foul b")
  expect io.list_names("game") == ["events.1", "head"]
  expect modes() == [log_mode, head_mode]
}

test "a game's first log gets the head's permissions, even if it's compacted at once" {
  create(folder())
  mode = each(unusual_modes)
  file_details.chmod("game/head", mode)
  lineup = event(starters[0])
  amendments = List.filled(each(0, log.max_corrections + 1), Request.amend(1, lineup))
  _ = commit(folder(), [Request.add(lineup)] + amendments)
  expect modes() == [mode, mode]
}

const a_to_f = Rename { side: :home, from: "a", to: "f" }

test "a rename is logged as amendments, and compacts the log if they're too many" {
  (fouls, kept) = each((log.max_corrections - 1, "events.0"), (log.max_corrections, "events.1"))
  start_game(List.filled(fouls, "home foul a") + ["home foul b"])
  expect rename(folder(), a_to_f).batch.size == fouls + 1
  expect io.list_names("game") == [kept, "head"]

  var game = game_of(List.filled(fouls, "home foul f") + ["home foul b"])
  game[0].event = event("home lineup b c d e f")
  expect read_snapshot(folder()) == Snapshot { game, box: box_score.recompute(game) }
}

test "a refused rename changes no byte" {
  start_game(["home foul a", "home sub f for b"])
  files = saved_files()
  expect rename(folder(), Rename { ..a_to_f, side: :away }) fails NoSuchPlayer { .. }
  expect rename(folder(), Rename { ..a_to_f, to: "b" }) fails Meeting { kind: :in_lineup, .. }
  expect rename(folder(), a_to_f) fails Meeting { kind: :on_court, .. }
  expect saved_files() == files
}

test "an unconfirmed change has its warnings only if the new head is in place" {
  start_game(["period 10:00", "4:00 home foul a"])
  game = read_snapshot(folder()).game
  opened = folder()
  Fs.failing_changes = [each(0..12)]
  _ = commit(opened, [:amend(4, event("home foul b"))]) catch e {
    if e is Unconfirmed(failure) {
      expect failure.warnings.is_empty() == (read_snapshot(opened).game == game)
    }
  }
}
