// The materialized views: a row of totals for each player, each lineup, and each side in a period.
import bytes { Bytes }
import ./court { Court }
import ./events { Action, Event, Name, Side }
import ./stats { Stat, Subject, credit, answers_for, is_playing_for, worth }

// A total of zero isn't stored, and nor is an empty row. So an event that's taken back leaves
// nothing behind, and views with the same totals are equal.
pub type Views { pub readonly rows: Map<Subject, Map<Stat, Int>> = Map() }
  claim every _, row in @rows {
    not row.is_empty() and every _, total in row { total != 0 }
  }

pub Views is Bytes

pub table Direction | sign: Int {
  count             | 1
  take_back         | -1
}

pub fn Views.new() -> Views { Views {} }

pub fn Views.total(self, subject: Subject, stat: Stat) -> Int {
  row = @rows.get(subject) else return 0
  row.get(stat) else 0
}

// A side's score is its players' points, since a game needn't have periods.
pub fn Views.score(self, side: Side) -> Int {
  @rows.keys()
    .filter(subject => subject is :player(team, _) and team == side)
    .sum(player => @total(player, :points))
}

// Counts an event that happened while `court` was playing, or takes it back.
pub fn Views.post(edit self, court: Court, event: Event, direction: Direction) {
  claim every subject: Subject, stat: Stat {
    @total(subject, stat)
      == (old self).total(subject, stat) + direction.sign * credit(court, event, subject, stat)
  }

  seconds = court.clock.seconds_until(event)
  if seconds > 0 {
    @add_for_team(court, :home, :seconds, direction.sign * seconds)
    @add_for_team(court, :away, :seconds, direction.sign * seconds)
  }

  :team(_, :play(side, player, action)) = event else return
  @add_tallies(court, side, player, action, direction.sign)
  :made(shot, assist) = action else return
  if assist is some(passer) {
    @add_for_player(court, side, passer, :assists, direction.sign)
  }

  points = direction.sign * shot.points
  @add_for_player(court, side, player, :points, points)
  @add_for_team(court, side, :scored, points)
  @add_for_team(court, side.opponent, :allowed, points)
  if court.clock is :open(period, _) { @add(:period(side, period), :points, points) }
}

fn Views.add_tallies(edit self, court: Court, side: Side, name: Name, action: Action, sign: Int) {
  claim every who: Subject, what: Stat {
    @total(who, what)
      == (old self).total(who, what)
        + if what is not :points and answers_for(side, name, court, who) {
          sign * worth(action, what)
        } else {
          0
        }
  }

  raised = tallies(action)
  for at, stat in raised {
    invariant every who: Subject, what: Stat {
      @total(who, what)
        == (old self).total(who, what)
          + if answers_for(side, name, court, who) { sign * raised[..at].count_of(what) } else { 0 }
    }

    @add_for_player(court, side, name, stat, sign)
  }
}

// The totals that an action raises by one.
fn tallies(action: Action) -> List<Stat> {
  claim every stat: Stat {
    stat is :points or result.count_of(stat) == worth(action, stat)
  }

  claim not result.has(:points)

  match action {
    :made(:free_throw, _) => [:free_throws_made, :free_throws_tried]
    :made(:two, _) => [:field_goals_made, :field_goals_tried]
    :made(:three, _) => [:field_goals_made, :field_goals_tried, :threes_made, :threes_tried]
    :missed(:free_throw) => [:free_throws_tried]
    :missed(:two) => [:field_goals_tried]
    :missed(:three) => [:field_goals_tried, :threes_tried]
    :rebound => [:rebounds]
    :steal => [:steals]
    :block => [:blocks]
    :turnover => [:turnovers]
    :foul => [:fouls]
  }
}

// Adds to one player's total, and to their lineup's.
fn Views.add_for_player(edit self, court: Court, side: Side, name: Name, stat: Stat, amount: Int) {
  claim every who: Subject, what: Stat {
    @total(who, what)
      == (old self).total(who, what)
        + if what == stat and answers_for(side, name, court, who) { amount } else { 0 }
  }

  @add(:player(side, name), stat, amount)
  if court.five(side) is some(five) { @add(:lineup(side, five), stat, amount) }
}

// Adds to the total of each of a side's five players, and to their lineup's.
fn Views.add_for_team(edit self, court: Court, side: Side, stat: Stat, amount: Int) {
  claim every who: Subject, what: Stat {
    @total(who, what)
      == (old self).total(who, what)
        + if what == stat and is_playing_for(side, court, who) { amount } else { 0 }
  }

  five = court.five(side) else return
  for at, name in five {
    invariant every who: Subject, what: Stat {
      @total(who, what)
        == (old self).total(who, what)
          + if what == stat
              and who is :player(team, member)
              and team == side
              and five[..at].has(member) {
                amount
              } else {
                0
              }
    }

    @add(:player(side, name), stat, amount)
  }

  @add(:lineup(side, five), stat, amount)
}

fn Views.add(edit self, subject: Subject, stat: Stat, amount: Int) {
  claim every who: Subject, what: Stat {
    @total(who, what)
      == (old self).total(who, what) + if who == subject and what == stat { amount } else { 0 }
  }

  edit row = @rows.get_or_insert(subject, Map())
  total = (row.get(stat) else 0) + amount
  if total == 0 { row.swap_remove(stat) } else { row[stat] = total }
  if row.is_empty() { @rows.swap_remove(subject) }
}
