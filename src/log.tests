import system { FakeDisk }
import ./changes { additions }
import ./samples { game_of }

with Fs, Disk, FileInfo, FileControl = FakeDisk.new()

fn folder() -> io.Folder { io.Folder.open_to_edit(".") }

fn appended(mark: Mark, added: [Change]) -> Mark { append(folder(), mark, added, like: "head") }

test "a log reads as it stood at each mark" {
  game = game_of(["home foul a"])
  first = appended(Mark {}, additions(game))
  second = appended(first, [:deleted(3)])
  expect read(folder(), Mark {}).is_empty()
  expect read(folder(), first) == game
  expect read(folder(), second) == game[..2]
}

test "the next write cuts off what was never committed" {
  game = game_of(["home foul a", "home foul b"])
  mark = appended(Mark {}, additions(game[..2]))
  _ = appended(mark, additions(game[2..]))
  next = appended(mark, [:deleted(2)])
  expect read(folder(), next) == game[..1]
  expect io.read("events.0").size == next.size
}

test "a change to any committed byte is noticed" {
  mark = appended(Mark {}, additions(game_of([])))
  saved = io.read("events.0")
  for at in 0..saved.size {
    var damaged = copy saved
    damaged[at] ^= 1
    io.save("events.0", damaged)
    expect read(folder(), mark) fails Damaged { file: "events.0" }
  }
}

test "a log that's short or missing is neither read nor added to" {
  mark = appended(Mark {}, additions(game_of([])))
  if each(true, false) {
    io.remove("events.0")
  } else {
    io.save("events.0", io.read("events.0")[..mark.size - 1])
  }

  expect read(folder(), mark) fails Damaged { .. }
  expect appended(mark, [:deleted(1)]) fails Damaged { .. }
}

test "the next generation's file is only cleared away once the log has been found whole" {
  mark = appended(Mark {}, additions(game_of([])))
  io.save("events.0", io.read("events.0")[..mark.size - 1])
  io.save("events.1", "it may be all that's left")
  expect appended(mark, [:deleted(1)]) fails Damaged { .. }
  expect io.exists("events.1")
}

test "records that have the right checksum but aren't a game are damage" {
  records = each(bytes.encode(Change.deleted(1)), [0xff])
  io.save("events.0", records)
  mark = Mark { size: records.size, checksum: crc.crc32c(0, records) }
  expect read(folder(), mark) fails Damaged { file: "events.0" }
}

test "long runs of amendments read back, though the events move between them" {
  game = game_of(["home foul a", "home foul b", "home foul c"])
  run = List.filled_by(200, at => Change.amended(Entry { id: 4, event: game[2 + at % 3].event }))
  (move, ids) = each((Change.deleted(3), "1 2 4"), (:inserted(3, game[4]), "1 2 5 3 4"))
  mark = appended(Mark {}, additions(game[..4]) + run + [move] + run)
  expect read(folder(), mark) == ids.words().filter_map(id => id.to_int()).map(id => game[id - 1])
}
