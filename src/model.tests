// A slow, plain model of the program. It works on the words that a user types and reads, replays
// the whole game for every answer, and calls none of the program's code.
import random

pub data Line { id: Int, text: Text }
pub data Model { lines: List<Line> = [], next_id: Int = 1 }

// `rows` is keyed by a side and then one name or five, and `counts` by that and a column.
pub data Replay {
  on_court: Map<Text, List<Text>> = Map.of_pairs([("home", []), ("away", [])]),
  rows: Set<Text> = Set(),
  counts: Map<(Text, Text), Int> = Map(),
  periods: Int = 0,
  left: Int? = none,  // It's none outside a period.
  has_plays: Bool = false,
  baskets: List<(Text, Int, Int)> = [],  // Each one's side, period and points.
}

pub data Refusal { reason: Text }

// What's printed for a change that isn't refused.
pub data Answer { acknowledgments: Text, warnings: Text }

// Makes a batch of changes. One that's refused changes nothing.
pub fn Model.apply(edit self, batch: [Text]) -> Answer {
  var lines = copy @lines, next_id = @next_id, printed = ""
  for request in batch {
    words = request.words().list()
    if words[0] == "add" {
      lines.push(Line { id: next_id, text: as_listed(words[1..]) })
      printed.add("added {next_id}\n")
    } else {
      at = lines.find_where(line => "{line.id}" == words[1])
        else fail Refusal { reason: "there's no event {words[1]}" }
      match words[0] {
        "insert" => {
          lines.insert(at, Line { id: next_id, text: as_listed(words[2..]) })
          printed.add("inserted {next_id}\n")
        }
        "amend" => {
          lines[at].text = as_listed(words[2..])
          printed.add("amended {words[1]}\n")
        }
        else => {
          _ = lines.remove(at)
          printed.add("deleted {words[1]}\n")
        }
      }
    }

    if words[0] is "add" | "insert" { next_id += 1 }
  }

  _ = replay(lines)
  warnings = dropped_times(@lines, lines)
  self = Model { lines, next_id }
  Answer { acknowledgments: printed, warnings }
}

// The warnings for a batch that turned the game `before` into `after`.
fn dropped_times(before: [Line], after: [Line]) -> Text {
  var printed = ""
  for line in after {
    earlier = before.first_where(other => other.id == line.id) else continue
    (began, begins) = (earlier.text.cut(' ').0, line.text.cut(' ').0)
    if began.has(':') and begins is "home" | "away" {
      printed.add("boxscore: event {line.id} had the time {began}, and now has none\n")
    }
  }

  printed
}

// Renames a player. A refusal changes nothing.
pub fn Model.rename(edit self, side: Str, from: Str, to: Str) -> Answer {
  var lines = List<Line>(), ids = List<Text>(), joins = false
  for line in @lines {
    var words = line.text.words().map(word => "{word}")
    start = if words[0].has(':') { 1 } else { 0 }
    if words[start] == side {
      is_lineup = words[start + 1] == "lineup"
      five = replay(@lines[..lines.size + 1]).on_court[side]
      if five.has(from) and five.has(to) {
        place = if is_lineup { "in the lineup" } else { "on the court" }
        fail line.refusal("{from} and {to} are both {place}")
      }

      what = words[start + 1..].join(" ")
      if what == "sub {from} for {to}" or what == "sub {to} for {from}" {
        fail line.refusal("{from} and {to} change places")
      }

      // Outside a lineup, a name comes just after the verb, or last after "for" or "assist".
      for at in start + 2..words.size {
        is_name = is_lineup or at == start + 2 or (at == words.size - 1 and at > start + 3)
        if is_name and words[at] == to { joins = true }
        if is_name and words[at] == from { words[at] = to }
      }
    }

    text = as_listed(words.map(word => word[..]))
    if text != line.text { ids.push("{line.id}") }
    lines.push(Line { id: line.id, text })
  }

  count = ids.size
  if count == 0 { fail Refusal { reason: "no {side} event names {from}" } }
  _ = replay(lines)
  @lines = lines
  warning = "boxscore: {to} was already a player; events that named {from}: {ids.join(" ")}\n"
  Answer {
    acknowledgments: "renamed {from} to {to} in {count} event{if count > 1 { "s" } else { "" }}\n",
    warnings: if joins { warning } else { "" },
  }
}

// What `events` prints.
pub fn Model.listing(self) -> Text { @lines.map(line => "{line.id} {line.text}\n").join("") }

// A lineup's names are listed in order, and a time with no extra zero, however they were typed.
fn as_listed(words: [Str]) -> Text {
  match words {
    ["period", length] => "period {as_time(seconds_in(length))}"
    [time, ..] if time.has(':') => "{as_time(seconds_in(time))} {as_listed(words[1..])}"
    [_, "lineup", ..] => (words[..2] + words[2..].sorted()).join(" ")
    else => words.join(" ")
  }
}

fn seconds_in(time: Str) -> Int {
  [minutes, seconds] = time.split(':').filter_map(part => part.to_int()) else panic("not a time")
  60 * minutes + seconds
}

fn as_time(seconds: Int) -> Text { "{seconds / 60}:{seconds % 60 / 10}{seconds % 10}" }

fn Line.refusal(self, reason: Str) -> Refusal {
  Refusal { reason: "{reason} at event {@id} ({@text})" }
}

// Fails at the first event that couldn't have happened.
pub fn replay(lines: [Line]) -> Replay {
  var game = Replay {}
  for line in lines {
    var words = line.text.words().map(word => "{word}")
    if words[0] == "period" {
      if game.left is not none {
        fail line.refusal("period {game.periods} would still be open")
      }

      if game.periods == 0 and game.has_plays {
        fail line.refusal("there would be plays before the first period")
      }

      game.periods += 1
      game.left = seconds_in(words[1])
      continue
    }

    if words[0] == "end" {
      game.run_clock(line, to: 0)
      game.left = none
      continue
    }

    if words[0].has(':') { game.run_clock(line, to: seconds_in(words.remove(0))) }
    (side, verb, name) = (words[0], words[1], words[2])
    other = if side == "home" { "away" } else { "home" }
    five = copy game.on_court[side]
    if verb == "lineup" {
      game.on_court[side] = words[2..].sorted()
    } else if verb == "sub" {
      if five.is_empty() { fail line.refusal("{side} would have no lineup") }
      if not five.has(words[4]) { fail line.refusal("{words[4]} would be off the court") }
      if five.has(name) { fail line.refusal("{name} would already be on the court") }
      game.on_court[side] = (five.filter(each => each != words[4]) + [name]).sorted()
    } else {
      if game.periods > 0 and game.left is none { fail line.refusal("no period would be open") }
      game.has_plays = true
      game.need_lineups(line)
      if not five.has(name) { fail line.refusal("{name} would be off the court") }
      game.count(side, [name], if words.size > 3 { "{verb} {words[3]}" } else { verb }, 1)
      if words.size == 6 {
        if not five.has(words[5]) { fail line.refusal("{words[5]} would be off the court") }
        game.count(side, [words[5]], "assist", 1)
      }

      if verb == "made" {
        points = words[3].to_int() else panic("a shot has its points")
        game.baskets.push((side, game.periods, points))
        game.count(side, five, "for", points)
        game.count(other, copy game.on_court[other], "against", points)
      }
    }
  }

  game
}

fn Replay.need_lineups(self, line: Line) {
  for team, names in @on_court {
    if names.is_empty() { fail line.refusal("{team} would have no lineup") }
  }
}

fn Replay.run_clock(edit self, line: Line, to: Int) {
  from = @left else fail line.refusal("no period would be open")
  if to > from {
    fail line.refusal("the clock would go up from {as_time(from)}")
  }

  if to == from { return }
  @need_lineups(line)
  for side in ["home", "away"] { @count(side, copy @on_court[side], "seconds", from - to) }
  @left = to
}

// Adds to a column for each of these players, and once for their lineup.
fn Replay.count(edit self, side: Str, names: [Text], column: Str, amount: Int) {
  for who in names + [@on_court[side].join(" ")] {
    @rows.add("{side} {who}")
    @counts.get_or_insert(("{side} {who}", "{column}"), 0) += amount
  }
}

// The lines of `players` (one name) or `lineups` (five), with one space between their cells.
pub fn Replay.printed(self, name_count: Int) -> List<Text> {
  rows = @rows.keys().filter(row => row.words().count() == name_count + 1)
  rows.sorted_by(row => (row.starts_with("away"), row)).map(row => {
    [free, two, three] = ["1", "2", "3"].map(n => @get(row, "made {n}")) else panic("three shots")
    others = ["rebound", "assist", "steal", "block", "turnover", "foul", "for", "against"]
    margin = @get(row, "for") - @get(row, "against")
    [
      if @periods > 0 { "{row} {as_time(@get(row, "seconds"))}" } else { row },
      "{free + 2 * two + 3 * three}",
      "{two + three}-{two + three + @get(row, "missed 2") + @get(row, "missed 3")}",
      "{three}-{three + @get(row, "missed 3")}",
      "{free}-{free + @get(row, "missed 1")}",
      others.map(column => "{@get(row, column)}").join(" "),
      "{if margin > 0 { "+" } else { "" }}{margin}",
    ].join(" ")
  })
}

// The lines of `score`, in the same way.
pub fn Replay.printed_score(self) -> List<Text> {
  var heading = "SIDE"
  for period in 1..=@periods { heading.add(" {period}") }
  var lines: List<Text> = ["{heading} TOTAL"]
  for side in ["home", "away"] {
    own = @baskets.filter(basket => basket.0 == side)
    var line = "{side}"
    for period in 1..=@periods {
      line.add(" {own.filter(basket => basket.1 == period).sum(basket => basket.2)}")
    }

    lines.push("{line} {own.sum(basket => basket.2)}")
  }

  lines + [
    match @left {
      some(left) => "period {@periods}, {as_time(left)} left"
      none if @periods > 0 => "period {@periods} ended"
      none => "no period yet"
    },
  ]
}

fn Replay.get(self, row: Str, column: Str) -> Int { @counts.get(("{row}", "{column}")) else 0 }

// Makes up a request. Its event suits the end of the game, so it may not suit an earlier place.
pub fn Model.random_request(self, edit rng: random.Rng, with_clock: Bool) -> Text {
  game = replay(@lines) catch _ { panic("the model holds an illegal game") }
  event = if with_clock { game.random_clock_event(edit rng) } else { game.random_event(edit rng) }
  id = 1 + rng.below(@next_id)
  match rng.below(7) {
    0..=2 => "add {event}"
    3 | 4 => "insert {id} {event}"
    5 => "amend {id} {event}"
    else => "delete {id}"
  }
}

fn Replay.random_clock_event(self, edit rng: random.Rng) -> Text {
  period = "period {as_time([1, 90, 600, 5999][rng.below(4)])}"
  is_open = @left is not none
  match rng.below(16) {
    0 => period
    1 => "end"
    2 | 3 if is_open => "end"
    2..=9 if not is_open => period
    4..=10 => "{@random_time(edit rng)} {@random_event(edit rng)}"
    else => @random_event(edit rng)
  }
}

// It's usually close to the latest reading, and may be the same or just above it.
fn Replay.random_time(self, edit rng: random.Rng) -> Text {
  left = @left else 60
  seconds = (left - [-1, 0, 0, 1, 7, 7, 61, left][rng.below(8)]).clamp(0, 5999)
  as_time(seconds).pad_start(4 + rng.below(2), '0')
}

fn Replay.random_event(self, edit rng: random.Rng) -> Text {
  side = ["home", "away"][rng.below(2)]

  // Both sides use the same names. Those on the court usually come first.
  var names: List<Text> = ["a", "b", "c", "d", "e", "f", "g"]
  for name in @on_court[side] { names.push_unique(name) }  // A rename may have brought in others.
  rng.shuffle(edit names)
  if rng.below(8) > 0 { names.sort_by(name => not @on_court[side].has(name)) }
  if @on_court[side].is_empty() { return "{side} lineup {names[..5].join(" ")}" }
  match rng.below(12) {
    0 => "{side} lineup {names[1..6].join(" ")}"
    1..=3 => "{side} sub {names[6]} for {names[0]}"
    4 | 5 => "{side} made {names[0]} {1 + rng.below(3)}"
    6 => "{side} made {names[0]} {2 + rng.below(2)} assist {names[1]}"
    7 | 8 => "{side} missed {names[0]} {1 + rng.below(3)}"
    else => "{side} {["rebound", "steal", "block", "turnover", "foul"][rng.below(5)]} {names[0]}"
  }
}
