// How events and requests are written, on the command line, in a batch and in listings.
import ./changes { Request }
import ./events { Action, Event, Id, Name, PeriodLength, Shot, Side, TeamEvent, Time }
import ./renames { Rename }

pub table Mistake | message: Str {
  side            | "an event begins with home or away, after any time, or is period TIME or end"
  time            | "a time is minutes and seconds, from 0:00 to 99:59"
  period          | "expected: period TIME, of at least 0:01"
  name            | "a name can't be empty, or hold spaces or control characters"
  lineup          | "expected: lineup, and five different names"
  substitution    | "expected: sub ENTERING for LEAVING"
  shot            | "expected: made NAME 1|2|3 [assist NAME], or missed NAME 1|2|3"
  assist          | "only a teammate can assist, and not on a free throw"
  play            | "expected: lineup, sub, made, missed, or rebound|steal|block|turnover|foul NAME"
  request         | "expected: add EVENT, insert ID EVENT, amend ID EVENT or delete ID"
  id              | "an id is a number from 1 up"
  rename          | "expected: rename home|away OLD NEW, with two different names"
  not_utf8        | "the line isn't UTF-8"
  hidden_text     | "a comment has more text after a carriage return"
  unfinished      | "the line has no newline at its end, so the input may have been cut short"
}

pub data BadLine { number: Int, mistake: Mistake }

// Reads a request from each line that isn't blank or a comment.
pub fn parse_batch(input: [u8]) -> List<Request> {
  lines = (input.strip_prefix("\u{feff}") else input).split('\n').list()

  // If its writer was killed, "delete 12" may have arrived as "delete 1".
  if lines.last() is some(rest) and not rest.is_empty() {
    fail BadLine { number: lines.size, mistake: :unfinished }
  }

  var requests = List<Request>()
  for at, line in lines {
    request = parse_line(line) catch mistake { fail BadLine { number: at + 1, mistake } }
    if request is some(found) { requests.push(found) }
  }

  requests
}

fn parse_line(line: [u8]) -> Request? {
  text = line.trim().utf8() else fail Mistake.not_utf8
  if text.is_empty() { return none }
  if text.starts_with("#") {
    // An editor may show what follows as a line of its own.
    if text.has('\r') { fail Mistake.hidden_text }
    return none
  }

  words = text.words().list()
  match words {
    ["add", ..] => :add(parse_event(words[1..]))
    ["insert", id, ..] => :insert(parse_id(id), parse_event(words[2..]))
    ["amend", id, ..] => :amend(parse_id(id), parse_event(words[2..]))
    ["delete", id] => :delete(parse_id(id))
    else => fail Mistake.request
  }
}

fn parse_id(word: Str) -> Id {
  number = word.to_int() else fail Mistake.id
  Id.of(number) else fail Mistake.id
}

pub fn parse_rename(side: Str, from: Str, to: Str) -> Rename {
  team = Side.from_name(side) else fail Mistake.rename
  if from == to { fail Mistake.rename }
  Rename { side: team, from: parse_name(from), to: parse_name(to) }
}

pub fn parse_event(words: [Str]) -> Event {
  match words {
    ["period", length] => :period(PeriodLength.of(parse_time(length)) else fail Mistake.period)
    ["period", ..] => fail Mistake.period
    ["end"] => :end
    [first, ..] if first.has(':') => :team(parse_time(first), parse_team_event(words[1..]))
    else => :team(none, parse_team_event(words))
  }
}

fn parse_time(word: Str) -> Time {
  (before, some(after)) = word.cut(':') else fail Mistake.time
  if before.size > 2 or after.size != 2 { fail Mistake.time }
  minutes = before.parse_digits(10) else fail Mistake.time
  seconds = after.parse_digits(10) else fail Mistake.time
  if seconds >= 60 { fail Mistake.time }
  minutes * 60 + seconds
}

fn parse_team_event(words: [Str]) -> TeamEvent {
  first = words.first() else fail Mistake.side
  side = Side.from_name(first) else fail Mistake.side
  match words[1..] {
    ["lineup", ..] => {
      five = events.five_of(words[2..].map(word => parse_name(word))) else fail Mistake.lineup
      :lineup(side, five)
    }
    ["sub", entering, "for", leaving] =>
      :substitution(side, parse_name(entering), parse_name(leaving))
    ["sub", ..] => fail Mistake.substitution
    ["made", player, points] => :play(side, parse_name(player), :made(parse_shot(points), none))
    ["made", player, points, "assist", passer] => {
      shot = parse_shot(points)
      if shot is :free_throw or passer == player { fail Mistake.assist }
      :play(side, parse_name(player), :made(shot, parse_name(passer)))
    }
    ["missed", player, points] => :play(side, parse_name(player), :missed(parse_shot(points)))
    ["made", ..] | ["missed", ..] => fail Mistake.shot
    [verb, player] => :play(side, parse_name(player), parse_simple_action(verb))
    else => fail Mistake.play
  }
}

fn parse_name(word: Str) -> Name { Name.of(word) else fail Mistake.name }

fn parse_shot(word: Str) -> Shot {
  Shot.all.first_where(shot => "{shot.points}" == word) else fail Mistake.shot
}

fn parse_simple_action(verb: Str) -> Action {
  match verb {
    "rebound" => :rebound
    "steal" => :steal
    "block" => :block
    "turnover" => :turnover
    "foul" => :foul
    else => fail Mistake.play
  }
}

// Writes an event as `parse_event` reads it.
pub fn event_text(event: Event) -> Text {
  match event {
    :team(some(time), what) => "{time_text(time)} {team_event_text(what)}"
    :team(none, what) => team_event_text(what)
    :period(length) => "period {time_text(length)}"
    :end => "end"
  }
}

pub fn time_text(seconds: Int) -> Text { "{seconds / 60}:{(seconds % 60).zero_pad(2)}" }

fn team_event_text(event: TeamEvent) -> Text {
  match event {
    :lineup(side, five) => "{side.name} lineup {five.join(" ")}"
    :substitution(side, entering, leaving) => "{side.name} sub {entering} for {leaving}"
    :play(side, player, action) => "{side.name} {play_text(player, action)}"
  }
}

fn play_text(player: Name, action: Action) -> Text {
  match action {
    :made(shot, some(passer)) => "made {player} {shot.points} assist {passer}"
    :made(shot, none) => "made {player} {shot.points}"
    :missed(shot) => "missed {player} {shot.points}"
    :rebound => "rebound {player}"
    :steal => "steal {player}"
    :block => "block {player}"
    :turnover => "turnover {player}"
    :foul => "foul {player}"
  }
}
