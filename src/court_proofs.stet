// What a right box score means to the people in the game. These are worded from the play-by-play,
// as a check on the definitions that the code is proved against.
import ./box_score { BoxScore, court_after, is_legal, is_right, recount }
import ./court { Court }
import ./events { Entry, Event, Five, Name, Side }
import ./stats { Stat, Subject, credit }

// Looks back for the latest event that sent the player on or off.
pub spec fn is_on_court(game: [Entry], team: Side, name: Name) -> Bool {
  last = game.last() else return false
  match last.event {
    :team(_, :lineup(side, five)) if side == team => five.has(name)
    :team(_, :substitution(side, entering, _)) if side == team and entering == name => true
    :team(_, :substitution(side, _, leaving)) if side == team and leaving == name => false
    else => is_on_court(game[..game.size - 1], team, name)
  }
}

pub proof fn the_court_follows_the_events(game: [Entry], side: Side, name: Name) {
  require is_legal(Court {}, game)
  claim court_after(Court {}, game).has(side, name) == is_on_court(game, side, name)

  if game.size > 0 {
    the_court_follows_the_events(game[..game.size - 1], side, name)
  }
}

// In a legal game, no event changes any total of a player who was off the court at the time.
pub proof fn nobody_plays_from_the_bench(
  game: [Entry],
  at: Int,
  side: Side,
  name: Name,
  stat: Stat,
) {
  require is_legal(Court {}, game), 0 <= at < game.size, not is_on_court(game[..at], side, name)
  claim recount(Court {}, game[..at + 1], :player(side, name), stat)
    == recount(Court {}, game[..at], :player(side, name), stat)

  box_score.a_game_can_be_cut(Court {}, game[..at + 1], game[at + 1..])
  the_court_follows_the_events(game[..at], side, name)
}

// Nor does it change a total of any lineup that had a player off the court.
pub proof fn only_the_five_on_court_are_credited(
  game: [Entry],
  at: Int,
  side: Side,
  five: Five,
  name: Name,
  stat: Stat,
) {
  require is_legal(Court {}, game),
    0 <= at < game.size,
    five.has(name),
    not is_on_court(game[..at], side, name)
  claim recount(Court {}, game[..at + 1], :lineup(side, five), stat)
    == recount(Court {}, game[..at], :lineup(side, five), stat)

  the_court_follows_the_events(game[..at], side, name)
}

// A basket does count for the five who were on the court at the time, wherever the substitutions
// before it came from: as points scored if it was their side's, and otherwise as points allowed.
pub proof fn a_basket_counts_for_the_five_on_court(game: [Entry], at: Int, team: Side, five: Five) {
  require is_legal(Court {}, game), 0 <= at < game.size
  require every name in five { is_on_court(game[..at], team, name) }
  claim if game[at].event is :team(_, :play(side, _, :made(shot, _))) {
    stat = if side == team { Stat.scored } else { Stat.allowed }
    recount(Court {}, game[..at + 1], :lineup(team, five), stat)
      == recount(Court {}, game[..at], :lineup(team, five), stat) + shot.points
  }

  on = court_after(Court {}, game[..at])
  prove every name in five { on.has(team, name) } by {
    the_court_follows_the_events(game[..at], team, name)
  }

  if on.five(team) is some(playing) { a_lineup_has_one_spelling(five, playing) }
}

pub proof fn a_lineup_has_one_spelling(five: Five, other: Five) {
  require every name in five { other.has(name) }
  claim five == other
}

// However many events have been taken back, no total is below zero.
pub proof fn no_total_is_negative(box: BoxScore, game: [Entry], subject: Subject, stat: Stat) {
  require is_right(box, game)
  claim box.views.total(subject, stat) >= 0
}

// Whatever one lineup scores, the lineup that it's facing allows.
pub proof fn every_point_is_allowed(on: Court, event: Event, side: Side) {
  require court.allows(on, event), event is :team(_, :play(_, _, _))
  claim on.five(side) is some(ours)
    and on.five(side.opponent) is some(theirs)
    and credit(on, event, :lineup(side, ours), :scored)
      == credit(on, event, :lineup(side.opponent, theirs), :allowed)
}
