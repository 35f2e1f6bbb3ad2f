// Keeps the views in step with a game's events.
import bytes { Bytes }
import ./court { Court, Fault, allows }
import ./events { Entry }
import ./game_clock { GameClock }
import ./stats { Stat, Subject, credit }
import ./views { Direction, Views }

// All that's needed to record a game's next event without reading its earlier ones.
pub data BoxScore { court: Court = Court {}, views: Views = Views() }

pub BoxScore is Bytes {
  version = 2

  fn upgrade(take old: BoxScoreV1) -> BoxScore {
    BoxScore { court: Court { ..old.court, clock: clock_of_old_game(old.views) }, views: old.views }
  }
}

// A box score as it was saved before games had a clock.
data BoxScoreV1 { court: Court = Court {}, views: Views = Views() }

pub BoxScoreV1 is Bytes

// Every play adds to some total, so the views show whether there has been one.
pub fn clock_of_old_game(views: Views) -> GameClock {
  if views.rows.is_empty() { :not_started } else { :untimed }
}

// The first event that couldn't have happened.
pub data Illegal { entry: Entry, fault: Fault }

// The court after these entries, if `start` was playing before them.
pub spec fn court_after(start: Court, entries: [Entry]) -> Court {
  last = entries.last() else return start
  court_after(start, entries[..entries.size - 1]).after(last.event)
}

pub spec fn is_legal(start: Court, entries: [Entry]) -> Bool {
  last = entries.last() else return true
  earlier = entries[..entries.size - 1]
  on = court_after(start, earlier)

  // The last part only says that the period's number fits in an Int.
  is_legal(start, earlier) and allows(on, last.event) and on.after(last.event) returns _
}

// One total, worked out from nothing but the entries.
pub spec fn recount(start: Court, entries: [Entry], subject: Subject, stat: Stat) -> Int {
  claim result >= 0

  last = entries.last() else return 0
  earlier = entries[..entries.size - 1]
  recount(start, earlier, subject, stat)
    + credit(court_after(start, earlier), last.event, subject, stat)
}

// Whether the game is legal, and the box score equals a full recomputation of it.
pub spec fn is_right(box: BoxScore, game: [Entry]) -> Bool {
  is_legal(Court {}, game)
    and box.court == court_after(Court {}, game)
    and every subject: Subject, stat: Stat {
      box.views.total(subject, stat) == recount(Court {}, game, subject, stat)
    }
}

// Works out a game's box score from its first event on.
pub fn recompute(game: [Entry]) -> BoxScore {
  claim succeeds == is_legal(Court {}, game)
  claim if succeeds { is_right(result, game) }

  var box = BoxScore {}
  box.record(game)
  box
}

// Counts new events at the end of the game. It isn't given the earlier ones.
pub fn BoxScore.record(edit self, entries: [Entry]) {
  claim succeeds == is_legal(old @court, entries)
  claim if fails { identical(self, old self) }
  claim if succeeds { @court == court_after(old @court, entries) }
  claim if succeeds {
    every subject: Subject, stat: Stat {
      @views.total(subject, stat)
        == (old @views).total(subject, stat) + recount(old @court, entries, subject, stat)
    }
  }

  claim every past: [Entry] {
    if is_right(old self, past) {
      if succeeds { is_right(self, past + entries) } else { not is_legal(Court {}, past + entries) }
    }
  } by {
    a_game_can_be_cut(Court {}, past, entries)
  }

  end = advance_if_legal(@court, entries)
  post_all(edit @views, @court, entries, :count)
  @court = end
}

// Brings the box score of `was` up to date with `now`, a corrected version of the same game. Only
// the stretch that the correction affects is taken back and counted again.
pub fn BoxScore.correct(edit self, was: [Entry], now: [Entry]) {
  claim if is_right(old self, was) { succeeds == is_legal(Court {}, now) }
  claim if is_right(old self, was) and succeeds { is_right(self, now) }
  claim if fails { identical(self, old self) }

  Stretch { start, kept } = affected_stretch(was, now)
  removed = was[start..was.size - kept]
  added = now[start..now.size - kept]
  on = advance(Court {}, was[..start])

  // What comes before the stretch and after it adds the same to both versions.
  proof a_game_can_be_cut_twice(was, start, was.size - kept)
  proof a_game_can_be_cut_twice(now, start, now.size - kept)

  end = advance_if_legal(on, added)
  post_all(edit @views, on, removed, :take_back)
  post_all(edit @views, on, added, :count)
  if kept == 0 { @court = end }
}

// All of a game but its first `start` entries and its last `kept`.
data Stretch { start: Size, kept: Size }

// The stretch begins at the first entry that differs. It goes on past the last one until both
// versions have the same ten on the court and the same clock, since from there on they credit the
// same totals.
fn affected_stretch(was: [Entry], now: [Entry]) -> Stretch {
  claim result.start + result.kept <= min(was.size, now.size)
  claim was[..result.start] == now[..result.start]
  claim was[was.size - result.kept..] == now[now.size - result.kept..]
  claim result.kept == 0
    or court_after(Court {}, was[..was.size - result.kept])
      == court_after(Court {}, now[..now.size - result.kept])

  shorter = min(was.size, now.size)
  var start = 0, kept = 0
  while start < shorter and was[start] == now[start] { start += 1 }
  while start + kept < shorter and was[was.size - 1 - kept] == now[now.size - 1 - kept] {
    kept += 1
  }

  var was_on = advance(Court {}, was[..was.size - kept])
  var now_on = advance(Court {}, now[..now.size - kept])
  while kept > 0 and was_on != now_on {
    invariant was_on == court_after(Court {}, was[..was.size - kept])
    invariant now_on == court_after(Court {}, now[..now.size - kept])

    was_on = was_on.after(was[was.size - kept].event)
    now_on = now_on.after(now[now.size - kept].event)
    kept -= 1
  }

  Stretch { start, kept }
}

fn advance(start: Court, entries: [Entry]) -> Court {
  claim result == court_after(start, entries)

  var on = start
  for entry in entries { on = on.after(entry.event) }

  on
}

// Returns the court after the entries, or fails at the first that isn't allowed.
fn advance_if_legal(start: Court, entries: [Entry]) -> Court {
  claim succeeds == is_legal(start, entries)
  claim if succeeds { result == court_after(start, entries) }

  var on = start
  for at, entry in entries {
    invariant on == court_after(start, entries[..at]) and is_legal(start, entries[..at])

    if on.fault(entry.event) is some(fault) { fail Illegal { entry, fault } }

    on = on.after(entry.event)
  }

  on
}

fn post_all(edit totals: Views, start: Court, entries: [Entry], direction: Direction) {
  claim every subject: Subject, stat: Stat {
    totals.total(subject, stat)
      == (old totals).total(subject, stat) + direction.sign * recount(start, entries, subject, stat)
  }

  var on = start
  for at, entry in entries {
    invariant on == court_after(start, entries[..at])

    totals.post(on, entry.event, direction)
    on = on.after(entry.event)
  }
}

// A game can be cut anywhere: all that its second part needs from the first is the court.
pub proof fn a_game_can_be_cut(start: Court, first: [Entry], second: [Entry]) {
  claim court_after(start, first + second) == court_after(court_after(start, first), second)
  claim is_legal(start, first + second)
    == (is_legal(start, first) and is_legal(court_after(start, first), second))
  claim every subject: Subject, stat: Stat {
    recount(start, first + second, subject, stat)
      == recount(start, first, subject, stat)
        + recount(court_after(start, first), second, subject, stat)
  }

  if second.size > 0 { a_game_can_be_cut(start, first, second[..second.size - 1]) }
}

// The same for a game that's cut twice, before `from` and before `to`.
proof fn a_game_can_be_cut_twice(game: [Entry], from: Int, to: Int) {
  require 0 <= from <= to <= game.size

  spec first = court_after(Court {}, game[..from])
  spec second = court_after(Court {}, game[..to])
  claim second == court_after(first, game[from..to])
  claim court_after(Court {}, game) == court_after(second, game[to..])
  claim is_legal(Court {}, game)
    == (is_legal(Court {}, game[..from])
      and is_legal(first, game[from..to])
      and is_legal(second, game[to..]))
  claim every subject: Subject, stat: Stat {
    recount(Court {}, game, subject, stat)
      == recount(Court {}, game[..from], subject, stat)
        + recount(first, game[from..to], subject, stat)
        + recount(second, game[to..], subject, stat)
  }

  a_game_can_be_cut(Court {}, game[..from], game[from..to])  // The first cut.
  a_game_can_be_cut(Court {}, game[..to], game[to..])        // The second.
}
