// Gives a player another name, throughout a game.
import ./box_score { court_after, is_legal }
import ./court { Court }
import ./events { Action, Entry, Event, Five, Name, Side, TeamEvent }
import ./rename_proofs { ever_meet, first_meet_at }

pub data Rename { side: Side, from: Name, to: Name } where from != to

// The first event, as it stands in the game, which shows that the names are two people's.
pub data Meeting { rename: Rename, entry: Entry, kind: MeetingKind }

pub type MeetingKind = in_lineup | on_court | swapped

// What a player is called afterwards.
pub spec fn Rename.name_after(self, side: Side, name: Name) -> Name {
  if side == @side and name == @from { @to } else { name }
}

pub spec fn Rename.has_both(self, side: Side, five: Five) -> Bool {
  side == @side and five.has(@from) and five.has(@to)
}

// Whether `now` is the same five people as `was`, by the names that they have afterwards.
pub spec fn Rename.turns_five(self, side: Side, was: Five, now: Five) -> Bool {
  if side != @side or not was.has(@from) { return now == was }
  not was.has(@to) and every name: Name {
    now.has(name) == (name == @to or (name != @from and was.has(name)))
  }
}

spec fn Rename.turns_team_event(self, was: TeamEvent, now: TeamEvent) -> Bool {
  match was {
    :lineup(side, five) =>
      now is :lineup(team, next) and team == side and @turns_five(side, five, next)
    :substitution(side, entering, leaving) =>
      now == :substitution(side, @name_after(side, entering), @name_after(side, leaving))
    :play(side, player, :made(shot, some(passer))) =>
      now == :play(side, @name_after(side, player), :made(shot, @name_after(side, passer)))
    :play(side, player, action) => now == :play(side, @name_after(side, player), action)
  }
}

pub spec fn Rename.turns_event(self, was: Event, now: Event) -> Bool {
  :team(time, what) = was else return now == was
  now is :team(reading, next) and reading == time and @turns_team_event(what, next)
}

// Whether `now` is `was` with the new name wherever it had the old, and nothing else changed.
pub spec fn Rename.turns(self, was: [Entry], now: [Entry]) -> Bool {
  now.size == was.size and every at in 0..was.size {
    now[at].id == was[at].id and @turns_event(was[at].event, now[at].event)
  }
}

// Whether the event is one of the side's, and has the old name.
pub spec fn Rename.touches(self, event: Event) -> Bool {
  match event {
    :team(_, :lineup(side, five)) => side == @side and five.has(@from)
    :team(_, :substitution(side, entering, leaving)) =>
      side == @side and (entering == @from or leaving == @from)
    :team(_, :play(side, player, action)) =>
      side == @side and (player == @from or (action is :made(_, some(passer)) and passer == @from))
    :period(_) | :end => false
  }
}

// Whether an event of the side already has the new name.
pub fn Rename.joins(self, game: [Entry]) -> Bool {
  spec back = Rename { side: @side, from: @to, to: @from }
  claim result == any entry in game { back.touches(entry.event) }

  game.any(entry => entry.event is :team(_, what) and has_name(what, @side, @to))
}

fn has_name(event: TeamEvent, team: Side, name: Name) -> Bool {
  match event {
    :lineup(side, five) => side == team and five.has(name)
    :substitution(side, first, second) | :play(side, first, :made(_, some(second))) =>
      side == team and (first == name or second == name)
    :play(side, player, _) => side == team and player == name
  }
}

// Returns the game with the new name, or fails where the two names first meet.
pub fn Rename.applied_to(self, game: [Entry]) -> List<Entry> {
  claim if succeeds { @turns(game, result) }
  claim if is_legal(Court {}, game) and succeeds { not ever_meet(self, game) }
  claim if is_legal(Court {}, game) and fails Meeting(meeting) {
    meeting.rename == self and ever_meet(self, game) and first_meet_at(self, game, meeting.entry)
  }

  var now = List<Entry>(), on = Court {}
  for at, entry in game {
    invariant @turns(game[..at], now) and on == court_after(Court {}, game[..at])
    invariant not (on.has(@side, @from) and on.has(@side, @to))
    invariant if is_legal(Court {}, game) { not ever_meet(self, game[..at]) }

    proof box_score.a_game_can_be_cut(Court {}, game[..at + 1], game[at + 1..])
    proof rename_proofs.a_meeting_stands(self, game, at + 1)
    on = on.after(entry.event)
    if @meeting_kind(entry.event, on) is some(kind) { fail Meeting { rename: self, entry, kind } }
    now.push(Entry { id: entry.id, event: @rewrite_event(entry.event) })
  }

  now
}

// How the two names meet at this event, if they do. `on` is the court just after it.
fn Rename.meeting_kind(self, event: Event, on: Court) -> MeetingKind? {
  if on.has(@side, @from) and on.has(@side, @to) {
    return if event is :team(_, :lineup(_, _)) { :in_lineup } else { :on_court }
  }

  if @swaps(event) { :swapped } else { none }
}

// Whether one of the two comes on for the other. They're then never on the court together, but as
// one player they would come on for themselves.
fn Rename.swaps(self, event: Event) -> Bool {
  :team(_, :substitution(side, entering, leaving)) = event else return false
  side == @side
    and ((entering == @from and leaving == @to) or (entering == @to and leaving == @from))
}

fn Rename.rewrite_event(self, event: Event) -> Event {
  // A lineup with both names would be left with four players.
  proved require not (event is :team(_, :lineup(side, five)) and @has_both(side, five))
  claim @turns_event(event, result)
  claim never panics

  match event {
    :team(time, :lineup(side, five)) if side == @side =>
      :team(time, :lineup(side, five.map(name => @rewrite_name(name)).sorted()))
    :team(time, :substitution(side, entering, leaving)) if side == @side =>
      :team(time, :substitution(side, @rewrite_name(entering), @rewrite_name(leaving)))
    :team(time, :play(side, player, action)) if side == @side =>
      :team(time, :play(side, @rewrite_name(player), @rewrite_action(action)))
    else => event
  }
}

fn Rename.rewrite_action(self, action: Action) -> Action {
  if action is :made(shot, some(passer)) { :made(shot, @rewrite_name(passer)) } else { action }
}

fn Rename.rewrite_name(self, name: Name) -> Name {
  if name == @from { @to } else { name }
}

pub proof fn only_the_named_events_change(rename: Rename, was: [Entry], now: [Entry]) {
  require rename.turns(was, now)
  claim range_list(0, was.size).count(at => now[at] != was[at])
    == was.count(entry => rename.touches(entry.event))

  if was.size > 0 {
    only_the_named_events_change(rename, was[..was.size - 1], now[..now.size - 1])
  }
}
