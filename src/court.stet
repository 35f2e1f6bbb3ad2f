// Who is playing, what the clock reads, and which events that allows.
import ./events { Event, Five, Name, Side, TeamEvent, Time }
import ./game_clock { GameClock, Period }

// A side has none until its first lineup has been recorded.
pub data Court { home: Five? = none, away: Five? = none, clock: GameClock = :not_started }

pub type Fault =
  | no_lineup(Side)
  | off_court(Side, Name)
  | already_on_court(Side, Name)
  | clock_goes_up(from: Time)
  | outside_period
  | period_still_open(Period)
  | plays_before_period

pub fn Court.five(self, side: Side) -> read Five? {
  match side {
    :home => @home
    :away => @away
  }
}

pub fn Court.has(self, side: Side, name: Name) -> Bool {
  @five(side) is some(five) and five.has(name)
}

// Whether the event can come next.
pub spec fn allows(court: Court, event: Event) -> Bool {
  match event {
    // Once there has been a play outside a period, the game can't have any.
    :period(_) => court.clock is :not_started | :ended(_)
    :end => can_run_down(court, to: 0)
    :team(time, what) => has_the_players(court, what)
      and (if time is some(reading) { can_run_down(court, to: reading) })
      and if what is :play(_, _, _) { court.clock is not :ended(_) }
  }
}

// The clock only runs with both lineups known, so that every second is played by ten people.
pub spec fn can_run_down(court: Court, to: Time) -> Bool {
  court.clock is :open(_, left)
    and to <= left
    and if to < left { court.home is not none and court.away is not none }
}

pub spec fn has_the_players(court: Court, event: TeamEvent) -> Bool {
  match event {
    :lineup(_, _) => true
    :substitution(side, entering, leaving) =>
      court.has(side, leaving) and not court.has(side, entering)
    // A play needs both lineups, so that every point that's scored is also allowed by somebody.
    :play(side, player, action) => court.has(side, player)
      and court.five(side.opponent) is not none
      and if action is :made(_, some(passer)) { court.has(side, passer) }
  }
}

// Returns the reason why the event can't come next, if there is one.
pub fn Court.fault(self, event: Event) -> Fault? {
  claim (result is none) == allows(self, event)

  match event {
    :period(_) => match @clock {
      :not_started | :ended(_) => none
      :untimed => :plays_before_period
      :open(period, _) => :period_still_open(period)
    }
    :end => @clock_fault(to: 0)
    :team(time, what) => {
      if time is some(reading) and @clock_fault(to: reading) is some(fault) { return fault }
      if what is :play(_, _, _) and @clock is :ended(_) { return :outside_period }
      @player_fault(what)
    }
  }
}

fn Court.clock_fault(self, to: Time) -> Fault? {
  :open(_, left) = @clock else return :outside_period
  if to > left { return :clock_goes_up(from: left) }
  if to < left { @missing_lineup() } else { none }
}

fn Court.missing_lineup(self) -> Fault? {
  if @home is none { return :no_lineup(:home) }
  if @away is none { return :no_lineup(:away) }
  none
}

fn Court.player_fault(self, event: TeamEvent) -> Fault? {
  match event {
    :lineup(_, _) => {}
    :substitution(side, entering, leaving) => {
      if @five(side) is none { return :no_lineup(side) }
      if not @has(side, leaving) { return :off_court(side, leaving) }
      if @has(side, entering) { return :already_on_court(side, entering) }
    }
    :play(side, player, action) => {
      if @missing_lineup() is some(fault) { return fault }
      if not @has(side, player) { return :off_court(side, player) }
      if action is :made(_, some(passer)) and not @has(side, passer) {
        return :off_court(side, passer)
      }
    }
  }

  none
}

// Returns the court after the event. A substitution of the wrong players moves nobody.
pub fn Court.after(take self, event: Event) -> Court {
  // Only a `period` can reach the one panic that's allowed, so no other event crashes at all.
  claim never panics except [game_clock.out_of_period_numbers]
  claim before game_clock.out_of_period_numbers() { event is :period(_) }
  claim every team: Side, name: Name {
    result.has(team, name) == match event {
      :team(_, :lineup(side, five)) if side == team => five.has(name)
      :team(_, :substitution(side, entering, leaving))
        if side == team and has_the_players(old self, :substitution(side, entering, leaving)) =>
          name == entering or (name != leaving and (old self).has(team, name))
      else => (old self).has(team, name)
    }
  }

  @clock = @clock.after(event)
  match event {
    :team(_, :lineup(side, five)) => @with_five(side, five)
    :team(_, :substitution(side, entering, leaving)) => {
      five = @five(side) else return self
      if not five.has(leaving) or five.has(entering) { return self }
      next = substituted(five, entering, leaving)
      @with_five(side, next)
    }
    :team(_, :play(_, _, _)) | :period(_) | :end => self
  }
}

fn Court.with_five(take self, side: Side, take five: Five) -> Court {
  match side {
    :home => Court { ..self, home: five }
    :away => Court { ..self, away: five }
  }
}

fn substituted(five: Five, entering: Name, leaving: Name) -> Five {
  require five.has(leaving), not five.has(entering)
  claim never panics
  claim every name: Name {
    result.has(name) == (name == entering or (name != leaving and five.has(name)))
  }

  five.map(name => if name == leaving { entering } else { name }).sorted()
}
