// What a rename means to the people in the game. It's worded from the court and the totals, as a
// check on the definitions in renames.stet.
import ./box_score { BoxScore, court_after, is_legal, is_right, recount }
import ./clock_proofs { points_for }
import ./court { Court, allows }
import ./court_proofs
import ./events { Entry, Event, Five, Name, Side }
import ./renames { Rename }
import ./stats { Stat, Subject, credit }
import ./sum_proofs

// Whether the event puts both names on the court, or brings on one for the other.
spec fn meet_at(rename: Rename, on: Court, event: Event) -> Bool {
  match event {
    :team(_, :lineup(side, five)) => rename.has_both(side, five)
    :team(_, :substitution(side, entering, _)) => side == rename.side
      and ((entering == rename.from and on.has(side, rename.to))
        or (entering == rename.to and on.has(side, rename.from)))
    else => false
  }
}

pub spec fn ever_meet(rename: Rename, game: [Entry]) -> Bool {
  last = game.last() else return false
  earlier = game[..game.size - 1]
  ever_meet(rename, earlier) or meet_at(rename, court_after(Court {}, earlier), last.event)
}

pub spec fn first_meet_at(rename: Rename, game: [Entry], entry: Entry) -> Bool {
  any at in 0..game.size {
    game[at] == entry and not ever_meet(rename, game[..at]) and ever_meet(rename, game[..at + 1])
  }
}

// Whether the courts have the same clock and the same people.
spec fn match_up(rename: Rename, was: Court, now: Court) -> Bool {
  now.clock == was.clock
    and sides_match_up(rename, :home, was, now)
    and sides_match_up(rename, :away, was, now)
}

spec fn sides_match_up(rename: Rename, side: Side, was: Court, now: Court) -> Bool {
  five = was.five(side) else return now.five(side) is none
  now.five(side) is some(next) and rename.turns_five(side, five, next)
}

// A rename leaves a legal game exactly when the two names never meet.
pub proof fn only_a_meeting_is_refused(rename: Rename, was: [Entry], now: [Entry]) {
  require is_legal(Court {}, was), rename.turns(was, now)
  claim is_legal(Court {}, now) == not ever_meet(rename, was)
  claim if is_legal(Court {}, now) {
    match_up(rename, court_after(Court {}, was), court_after(Court {}, now))
  }

  if was.size > 0 {
    last = was.size - 1
    only_a_meeting_is_refused(rename, was[..last], now[..last])
    if is_legal(Court {}, now[..last]) {
      on = court_after(Court {}, was[..last])
      now_on = court_after(Court {}, now[..last])
      one_event_is_allowed(rename, on, now_on, was[last].event, now[last].event)
      if allows(now_on, now[last].event) {
        one_event_returns(on, now_on, was[last].event, now[last].event)
        one_event_keeps_the_match(rename, on, now_on, was[last].event, now[last].event)
      }
    }
  }
}

proof fn one_event_is_allowed(rename: Rename, on: Court, now_on: Court, was: Event, now: Event) {
  require match_up(rename, on, now_on), rename.turns_event(was, now), allows(on, was)
  claim allows(now_on, now) == not meet_at(rename, on, was)
}

// Both games have had as many periods, so the next one's number fits in both.
proof fn one_event_returns(on: Court, now_on: Court, was: Event, now: Event) {
  require now_on.clock == on.clock, on.after(was) returns _, if now is :period(_) { was == now }
  claim now_on.after(now) returns _

  prove if was is :period(_) { on.after(was).clock.periods() == on.clock.periods() + 1 }
}

proof fn one_event_keeps_the_match(
  rename: Rename,
  on: Court,
  now_on: Court,
  was: Event,
  now: Event,
) {
  require match_up(rename, on, now_on), rename.turns_event(was, now)
  require allows(on, was), allows(now_on, now), on.after(was) returns _, now_on.after(now) returns _
  claim match_up(rename, on.after(was), now_on.after(now))

  prove every side: Side {
    sides_match_up(rename, side, on.after(was), now_on.after(now))
  } by {
    if was is :team(_, :substitution(team, entering, leaving)) and team == side {
      if on.after(was).five(side) is some(five) and now_on.after(now).five(side) is some(next) {
        prove every name: Name {
          five.has(name) == (name == entering or (name != leaving and on.has(side, name)))
        }

        prove every name: Name {
          next.has(name)
            == (name == rename.name_after(side, entering)
              or (name != rename.name_after(side, leaving) and now_on.has(side, name)))
        }

        if side != rename.side or not five.has(rename.from) {
          court_proofs.a_lineup_has_one_spelling(five, next)
        }

        prove rename.turns_five(side, five, next)
      }
    }
  }
}

// Whatever follows a meeting, the names have met.
pub proof fn a_meeting_stands(rename: Rename, game: [Entry], count: Int) {
  require 0 <= count <= game.size
  claim if ever_meet(rename, game[..count]) { ever_meet(rename, game) }

  if count < game.size { a_meeting_stands(rename, game[..game.size - 1], count) }
}

// Only the parser checks this rule, and a rename doesn't go through that.
pub proof fn nobody_comes_to_assist_themselves(
  rename: Rename,
  was: [Entry],
  now: [Entry],
  at: Int,
) {
  require is_legal(Court {}, was),
    is_legal(Court {}, now),
    rename.turns(was, now),
    0 <= at < was.size
  claim if assists_self(now[at].event) { assists_self(was[at].event) }

  box_score.a_game_can_be_cut(Court {}, was[..at + 1], was[at + 1..])
  box_score.a_game_can_be_cut(Court {}, now[..at], now[at..])
  only_a_meeting_is_refused(rename, was[..at], now[..at])
}

spec fn assists_self(event: Event) -> Bool {
  event is :team(_, :play(_, player, :made(_, some(passer)))) and passer == player
}

// Whether the row is for a player with either name, or for a lineup that has one of them.
spec fn involves(rename: Rename, subject: Subject) -> Bool {
  match subject {
    :player(side, name) => side == rename.side and (name == rename.from or name == rename.to)
    :lineup(side, five) => side == rename.side and (five.has(rename.from) or five.has(rename.to))
    :period(_, _) => false
  }
}

// Whether the second row is the first, but with the new name where that has the old.
spec fn moves_to(rename: Rename, source: Subject, target: Subject) -> Bool {
  match source {
    :player(side, name) =>
      side == rename.side and name == rename.from and target == :player(side, rename.to)
    :lineup(side, five) => side == rename.side
      and five.has(rename.from)
      and target is :lineup(team, next)
      and team == side
      and rename.turns_five(side, five, next)
    :period(_, _) => false
  }
}

// The score, the clock, and the totals of the other side and of every teammate stay as they were.
pub proof fn only_names_change(
  rename: Rename,
  was: [Entry],
  now: [Entry],
  old_box: BoxScore,
  box: BoxScore,
) {
  require is_right(old_box, was), is_right(box, now), rename.turns(was, now)
  claim box.court.clock == old_box.court.clock
  claim every side: Side {
    if box.views.score(side) returns score and old_box.views.score(side) returns old_score {
      score == old_score
    }
  } by {
    sum_proofs.the_scores_add_up(old_box, was, side)
    sum_proofs.the_scores_add_up(box, now, side)
    baskets_are_kept(rename, was, now, side)
  }

  claim every subject: Subject, stat: Stat {
    involves(rename, subject)
      or box.views.total(subject, stat) == old_box.views.total(subject, stat)
  } by {
    recounts_follow(rename, was, now, subject, subject, stat)
  }

  only_a_meeting_is_refused(rename, was, now)
}

// All that a player or a lineup had under the old name is added to the one with the new name.
pub proof fn the_two_become_one(
  rename: Rename,
  was: [Entry],
  now: [Entry],
  old_box: BoxScore,
  box: BoxScore,
  source: Subject,
  target: Subject,
  stat: Stat,
) {
  require is_right(old_box, was), is_right(box, now), rename.turns(was, now)
  require moves_to(rename, source, target)
  claim box.views.total(source, stat) == 0
  claim box.views.total(target, stat)
    == old_box.views.total(target, stat) + old_box.views.total(source, stat)

  recounts_follow(rename, was, now, source, target, stat)
}

proof fn baskets_are_kept(rename: Rename, was: [Entry], now: [Entry], side: Side) {
  require rename.turns(was, now)
  claim now.sum(entry => points_for(side, entry)) == was.sum(entry => points_for(side, entry))

  if was.size > 0 {
    baskets_are_kept(rename, was[..was.size - 1], now[..now.size - 1], side)
  }
}

proof fn recounts_follow(
  rename: Rename,
  was: [Entry],
  now: [Entry],
  source: Subject,
  target: Subject,
  stat: Stat,
) {
  require is_legal(Court {}, was), is_legal(Court {}, now), rename.turns(was, now)
  claim involves(rename, source)
    or recount(Court {}, now, source, stat) == recount(Court {}, was, source, stat)
  claim if moves_to(rename, source, target) {
    recount(Court {}, now, source, stat) == 0
      and recount(Court {}, now, target, stat)
        == recount(Court {}, was, target, stat) + recount(Court {}, was, source, stat)
  }

  if was.size > 0 {
    last = was.size - 1
    recounts_follow(rename, was[..last], now[..last], source, target, stat)
    only_a_meeting_is_refused(rename, was[..last], now[..last])
    on = court_after(Court {}, was[..last])
    now_on = court_after(Court {}, now[..last])
    credits_follow(rename, on, now_on, was[last].event, now[last].event, source, target, stat)
  }
}

proof fn credits_follow(
  rename: Rename,
  on: Court,
  now_on: Court,
  was: Event,
  now: Event,
  source: Subject,
  target: Subject,
  stat: Stat,
) {
  require match_up(rename, on, now_on), rename.turns_event(was, now), allows(on, was)
  claim involves(rename, source)
    or credit(now_on, now, source, stat) == credit(on, was, source, stat)
  claim if moves_to(rename, source, target) {
    credit(now_on, now, source, stat) == 0
      and credit(now_on, now, target, stat)
        == credit(on, was, target, stat) + credit(on, was, source, stat)
  }

  if moves_to(rename, source, target)
      and source is :lineup(side, five)
      and target is :lineup(_, next)
      and on.five(side) is some(playing)
      and now_on.five(side) is some(now_playing) {
    if playing == five { court_proofs.a_lineup_has_one_spelling(next, now_playing) }
    if now_playing == next and playing.has(rename.from) {
      court_proofs.a_lineup_has_one_spelling(five, playing)
    }

    prove Int(now_playing == next) == Int(playing == five) + Int(playing == next)
  }
}
