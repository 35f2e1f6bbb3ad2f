// What a right box score means to whoever keeps the clock. Like court_proofs.stet, this is worded
// from the play-by-play, as a check on the definitions that the code is proved against.
import ./box_score { BoxScore, court_after, is_legal, is_right, recount }
import ./court { Court }
import ./court_proofs { is_on_court }
import ./events { Entry, Five, Name, Side }
import ./game_clock { Period }
import ./stats { Stat, Subject, seconds_run }

pub spec fn periods_in(game: [Entry]) -> Int { game.count(entry => entry.event is :period(_)) }

pub spec fn has_a_play(game: [Entry]) -> Bool {
  any entry in game { entry.event is :team(_, :play(_, _, _)) }
}

// Looks back for the latest reading. It's none outside a period.
spec fn time_left(game: [Entry]) -> Int? {
  last = game.last() else return none
  match last.event {
    :period(length) => Int(length)
    :team(some(time), _) => Int(time)
    :end => none
    :team(none, _) => time_left(game[..game.size - 1])
  }
}

// The lengths of all the periods, less what's left of the last.
pub spec fn time_run(game: [Entry]) -> Int {
  game.sum(entry => if entry.event is :period(length) { length } else { 0 })
    - (time_left(game) else 0)
}

pub proof fn the_clock_follows_the_events(game: [Entry]) {
  require is_legal(Court {}, game)
  claim match court_after(Court {}, game).clock {
    :not_started => periods_in(game) == 0 and time_left(game) is none and not has_a_play(game)
    :untimed => periods_in(game) == 0 and time_left(game) is none and has_a_play(game)
    :open(period, left) => periods_in(game) == period and time_left(game) == Int(left)
    :ended(period) => periods_in(game) == period and time_left(game) is none
  }

  if game.size > 0 { the_clock_follows_the_events(game[..game.size - 1]) }
}

// Time never runs backward, whatever has been corrected.
pub proof fn time_only_passes(game: [Entry], at: Int) {
  require is_legal(Court {}, game), 0 <= at < game.size
  claim time_run(game[..at + 1]) >= time_run(game[..at])
  claim time_run(game[..at + 1]) - time_run(game[..at])
    == seconds_run(court_after(Court {}, game[..at]), game[at].event)

  box_score.a_game_can_be_cut(Court {}, game[..at + 1], game[at + 1..])
  the_clock_follows_the_events(game[..at])
}

// The time up to an event goes to each player who was on the court just before it, and to no other.
pub proof fn time_counts_for_the_players_on_court(game: [Entry], at: Int, side: Side, name: Name) {
  require is_legal(Court {}, game), 0 <= at < game.size
  claim recount(Court {}, game[..at + 1], :player(side, name), :seconds)
    == recount(Court {}, game[..at], :player(side, name), :seconds)
      + if is_on_court(game[..at], side, name) {
        time_run(game[..at + 1]) - time_run(game[..at])
      } else {
        0
      }

  court_proofs.the_court_follows_the_events(game[..at], side, name)
  time_only_passes(game, at)
}

// It goes to their lineup too.
pub proof fn time_counts_for_the_five_on_court(game: [Entry], at: Int, side: Side, five: Five) {
  require is_legal(Court {}, game), 0 <= at < game.size
  require every name in five { is_on_court(game[..at], side, name) }
  claim recount(Court {}, game[..at + 1], :lineup(side, five), :seconds)
    == recount(Court {}, game[..at], :lineup(side, five), :seconds)
      + time_run(game[..at + 1])
      - time_run(game[..at])

  on = court_after(Court {}, game[..at])
  prove every name in five { on.has(side, name) } by {
    court_proofs.the_court_follows_the_events(game[..at], side, name)
  }

  if on.five(side) is some(playing) { court_proofs.a_lineup_has_one_spelling(five, playing) }
  time_only_passes(game, at)
}

// The points that an event is worth to a side.
pub spec fn points_for(team: Side, entry: Entry) -> Int {
  if entry.event is :team(_, :play(side, _, :made(shot, _))) and side == team {
    shot.points
  } else {
    0
  }
}

// A basket counts for its side in the latest period to have begun, and nothing else changes a
// period's score.
pub proof fn a_basket_counts_in_its_period(game: [Entry], at: Int, side: Side, period: Period) {
  require is_legal(Court {}, game), 0 <= at < game.size
  claim recount(Court {}, game[..at + 1], :period(side, period), :points)
    == recount(Court {}, game[..at], :period(side, period), :points)
      + if period == periods_in(game[..at]) { points_for(side, game[at]) } else { 0 }

  box_score.a_game_can_be_cut(Court {}, game[..at + 1], game[at + 1..])
  the_clock_follows_the_events(game[..at])
}

// A game that was saved before there were clocks gets the one that its events would leave.
pub proof fn an_old_game_gets_the_right_clock(box: BoxScore, game: [Entry]) {
  require is_right(box, game), periods_in(game) == 0
  claim box_score.clock_of_old_game(box.views) == box.court.clock

  the_clock_follows_the_events(game)
  only_plays_leave_totals(game)
}

proof fn only_plays_leave_totals(game: [Entry]) {
  require is_legal(Court {}, game), periods_in(game) == 0
  claim has_a_play(game)
    == any subject: Subject, stat: Stat { recount(Court {}, game, subject, stat) != 0 }

  if game.last() is some(last) {
    earlier = game[..game.size - 1]
    only_plays_leave_totals(earlier)
    the_clock_follows_the_events(earlier)
    if last.event is :team(_, :play(side, player, action)) {
      stat: Stat = match action {
        :made(:free_throw, _) | :missed(:free_throw) => :free_throws_tried
        :made(_, _) | :missed(_) => :field_goals_tried
        :rebound => :rebounds
        :steal => :steals
        :block => :blocks
        :turnover => :turnovers
        :foul => :fouls
      }

      prove recount(Court {}, game, :player(side, player), stat) > 0
    }
  }
}
