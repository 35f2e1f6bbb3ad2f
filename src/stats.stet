// The statistics, and what each event is worth to each player and lineup. The code in views.stet is
// proved against `credit`, and shares none of it.
import ./court { Court }
import ./events { Action, Event, Five, Name, Side }
import ./game_clock { Period }

// Whose totals a row of a view holds. A side's row for a period has only its points.
pub type Subject =
  | player(side: Side, name: Name)
  | lineup(side: Side, five: Five)
  | period(side: Side, period: Period)

// `scored` and `allowed` are each team's points while the subject was on the court, and `seconds`
// is how far the clock ran meanwhile.
pub type Stat =
  | points
  | field_goals_made
  | field_goals_tried
  | threes_made
  | threes_tried
  | free_throws_made
  | free_throws_tried
  | rebounds
  | assists
  | steals
  | blocks
  | turnovers
  | fouls
  | scored
  | allowed
  | seconds

// How much an event adds to one total, when `court` is as it was just before it.
pub spec fn credit(court: Court, event: Event, subject: Subject, stat: Stat) -> Int {
  if stat is :seconds {
    is_playing = is_playing_for(:home, court, subject) or is_playing_for(:away, court, subject)
    return if is_playing { seconds_run(court, event) } else { 0 }
  }

  :team(_, :play(side, player, action)) = event else return 0
  if subject is :period(team, period) {
    is_in_period = court.clock is :open(current, _) and current == period
    return if stat is :points and team == side and is_in_period { worth(action, stat) } else { 0 }
  }

  match stat {
    :scored => if is_playing_for(side, court, subject) { worth(action, :points) } else { 0 }
    :allowed => if is_playing_for(side.opponent, court, subject) {
      worth(action, :points)
    } else {
      0
    }
    :assists => Int(action is :made(_, some(passer)) and answers_for(side, passer, court, subject))
    else => if answers_for(side, player, court, subject) { worth(action, stat) } else { 0 }
  }
}

// How far an event runs the clock down.
pub spec fn seconds_run(court: Court, event: Event) -> Int {
  :open(_, left) = court.clock else return 0
  match event {
    :team(some(time), _) if time <= left => left - time
    :end => left
    else => 0
  }
}

pub spec fn is_playing_for(team: Side, court: Court, subject: Subject) -> Bool {
  match subject {
    :player(side, name) => side == team and court.has(side, name)
    :lineup(side, five) => side == team and court.five(side) == five
    :period(_, _) => false
  }
}

// A player's own play counts for them, and for their side's lineup.
pub spec fn answers_for(team: Side, player: Name, court: Court, subject: Subject) -> Bool {
  match subject {
    :player(side, name) => side == team and name == player
    :lineup(_, _) => is_playing_for(team, court, subject)
    :period(_, _) => false
  }
}

// What an action adds to the totals of whoever made it.
pub spec fn worth(action: Action, stat: Stat) -> Int {
  match stat {
    :points => if action is :made(shot, _) { shot.points } else { 0 }
    :field_goals_made => Int(action is :made(:two | :three, _))
    :field_goals_tried => Int(action is :made(:two | :three, _) | :missed(:two | :three))
    :threes_made => Int(action is :made(:three, _))
    :threes_tried => Int(action is :made(:three, _) | :missed(:three))
    :free_throws_made => Int(action is :made(:free_throw, _))
    :free_throws_tried => Int(action is :made(:free_throw, _) | :missed(:free_throw))
    :rebounds => Int(action is :rebound)
    :steals => Int(action is :steal)
    :blocks => Int(action is :block)
    :turnovers => Int(action is :turnover)
    :fouls => Int(action is :foul)
    :assists | :scored | :allowed | :seconds => 0
  }
}
