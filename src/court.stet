// Who is playing, and which events that allows.
import ./events { Event, Five, Name, Side }

// A side has none until its first lineup has been recorded.
pub data Court { home: Five? = none, away: Five? = none }

pub type Fault = no_lineup(Side) | off_court(Side, Name) | already_on_court(Side, Name)

pub fn Court.five(self, side: Side) -> read Five? {
  match side {
    :home => @home
    :away => @away
  }
}

pub fn Court.has(self, side: Side, name: Name) -> Bool {
  @five(side) is some(five) and five.has(name)
}

// Whether the event can come next.
pub spec fn allows(court: Court, event: Event) -> Bool {
  match event {
    :lineup(_, _) => true
    :substitution(side, entering, leaving) =>
      court.has(side, leaving) and not court.has(side, entering)
    // A play needs both lineups, so that every point that's scored is also allowed by somebody.
    :play(side, player, action) => court.has(side, player)
      and court.five(side.opponent) is not none
      and if action is :made(_, some(passer)) { court.has(side, passer) }
  }
}

// Returns the reason why the event can't come next, if there is one.
pub fn Court.fault(self, event: Event) -> Fault? {
  claim (result is none) == allows(self, event)

  match event {
    :lineup(_, _) => {}
    :substitution(side, entering, leaving) => {
      if @five(side) is none { return :no_lineup(side) }
      if not @has(side, leaving) { return :off_court(side, leaving) }
      if @has(side, entering) { return :already_on_court(side, entering) }
    }
    :play(side, player, action) => {
      if @home is none { return :no_lineup(:home) }
      if @away is none { return :no_lineup(:away) }
      if not @has(side, player) { return :off_court(side, player) }
      if action is :made(_, some(passer)) and not @has(side, passer) {
        return :off_court(side, passer)
      }
    }
  }

  none
}

// Returns the court after the event. One that isn't allowed moves nobody.
pub fn Court.after(take self, event: Event) -> Court {
  claim never panics
  claim every team: Side, name: Name {
    result.has(team, name) == match event {
      :lineup(side, five) if side == team => five.has(name)
      :substitution(side, entering, leaving) if side == team and allows(old self, event) =>
        name == entering or (name != leaving and (old self).has(team, name))
      else => (old self).has(team, name)
    }
  }

  match event {
    :lineup(side, five) => @with_five(side, five)
    :substitution(side, entering, leaving) => {
      five = @five(side) else return self
      if not five.has(leaving) or five.has(entering) { return self }
      next = substituted(five, entering, leaving)
      @with_five(side, next)
    }
    :play(_, _, _) => self
  }
}

fn Court.with_five(take self, side: Side, take five: Five) -> Court {
  match side {
    :home => Court { home: five, away: @away }
    :away => Court { home: @home, away: five }
  }
}

fn substituted(five: Five, entering: Name, leaving: Name) -> Five {
  require five.has(leaving), not five.has(entering)
  claim never panics
  claim every name: Name {
    result.has(name) == (name == entering or (name != leaving and five.has(name)))
  }

  five.map(name => if name == leaving { entering } else { name }).sorted()
}
