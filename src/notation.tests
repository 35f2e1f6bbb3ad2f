fn parsed(line: Str) -> Event { parse_event(line.words().list()) }

test "each kind of event is listed as it was typed" {
  line = each(
    "home lineup Ann Bea Cy Di Eve",
    "away sub 00 for 0",
    "home made Ann 1",
    "home made Ann 3 assist José",
    "away missed for 2",
    "home rebound Ann",
    "home steal Ann",
    "home block Ann",
    "home turnover Ann",
    "home foul Ann",
    "6:42 home sub Fay for Ann",
    "0:00 away made 6:42 2",
    "10:00 home lineup Ann Bea Cy Di Eve",
    "period 0:01",
    "period 99:59",
    "end",
  )
  expect event_text(parsed(line)) == line
}

test "the entering player comes first, and so does the shooter" {
  expect parsed("away sub Fay for Ann")
    == :team(none, :substitution(:away, entering: "Fay", leaving: "Ann"))
  expect parsed("home made Ann 3 assist Bea")
    == :team(none, :play(:home, "Ann", :made(:three, "Bea")))
}

test "the same five in any order are one lineup" {
  expect parsed("home lineup e c a d b") == parsed("home lineup a b c d e")
}

test "mistakes are named" {
  expect parsed("") fails Mistake.side
  expect parsed("visitors foul Ann") fails Mistake.side
  expect parsed("home") fails Mistake.play
  expect parsed("home dunk Ann") fails Mistake.play
  expect parsed("home foul Ann Bea") fails Mistake.play
  expect parsed("home foul A\u{1b}nn") fails Mistake.name
  expect parsed("home foul A\u{a0}nn") fails Mistake.name
  expect parsed("home lineup a b c d") fails Mistake.lineup
  expect parsed("home lineup a b c d e f") fails Mistake.lineup
  expect parsed("home lineup a b c d a") fails Mistake.lineup
  expect parsed("home sub Fay Ann") fails Mistake.substitution
  expect parsed("home made Ann 4") fails Mistake.shot
  expect parsed("home missed Ann 2 assist Bea") fails Mistake.shot
  expect parsed("home made Ann 2 assist Ann") fails Mistake.assist
  expect parsed("home made Ann 1 assist Bea") fails Mistake.assist
}

test "a time has one or two digits of minutes, and two of seconds" {
  expect parse_time("6:42") == 402 and parse_time("06:42") == 402
  for seconds in 0..6000 { expect parse_time(time_text(seconds)) == seconds }
  for word in "6 6: :42 6:4 6:420 6:60 100:00 006:42 +6:42 -0:42 6:+4 6:-1 1:2:3 6.42 ٦:42".words() {
    expect parse_time(word) fails Mistake.time
  }
}

test "a period has a length and no side, and an end has neither" {
  expect parsed(each("period", "period 0:00", "period 10:00 home")) fails Mistake.period
  expect parsed("period 10") fails Mistake.time
  expect parsed(each("end 0:00", "end home", "home end", "home period 10:00")) fails Mistake
}

test "only a team's event can begin with a time" {
  expect event_text(parsed("06:42 home foul Ann")) == "6:42 home foul Ann"
  expect parsed(
    each("6:42", "0:00 end", "6:42 period 10:00", "6:42 6:42 home foul Ann")
  ) fails Mistake.side
  expect parsed("6:60 home foul Ann") fails Mistake.time
  expect parsed(each("home 6:42 foul Ann", "home foul Ann 6:42")) fails Mistake.play
}

test "a batch has a request on each line" {
  foul = parsed("home foul a")
  batch = "\u{feff}# first half\r\nadd home foul a\r\n\n insert 2 home foul a\namend 3 home foul a\ndelete 4\n"
  expect parse_batch(batch) == [:add(foul), :insert(2, foul), :amend(3, foul), :delete(4)]
  expect parse_batch("").is_empty()
}

test "a mistake in a batch has its line's number" {
  expect parse_batch("\nundo\n") fails BadLine { number: 2, mistake: :request }
  expect parse_batch("delete 0\n") fails BadLine { number: 1, mistake: :id }
  expect parse_batch("delete 99999999999999999999\n") fails BadLine { number: 1, mistake: :id }
  expect parse_batch("amend 1\n") fails BadLine { number: 1, mistake: :side }
  expect parse_batch([0xff, '\n']) fails BadLine { number: 1, mistake: :not_utf8 }
  expect parse_batch("delete 3\ndelete 1") fails BadLine { number: 2, mistake: :unfinished }
}

table Piece | text: Str {
  change    | "delete 7"
  comment   | "# q1"
  bare      | " #"
  blank     | " \t"
  empty     | ""
}

// Each line ends in LF, and has a CR between its pieces, which some editors show as a line's end.
test "a batch is read with every change that it shows, or else refused" (lines: [List<Piece>]) {
  batch = lines.map(pieces => pieces.map(piece => piece.text).join("\r") + "\n").join("")
  crowded = lines.find_where(pieces => pieces.count(piece => not piece.text.is_blank()) > 1)
  requests = parse_batch(batch) catch bad {
    expect crowded == bad.number - 1
    return
  }

  count = lines.sum(pieces => pieces.count(piece => piece is :change))
  expect requests == List.filled(count, Request.delete(7))
  expect crowded is none
}
