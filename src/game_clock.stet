// Which period it is, and how much of it is left.
import ./events { Event, Time }

// Periods are numbered by their place in the game.
pub type Period = Int where it >= 1

pub type GameClock =
  | not_started  // no period and no play yet
  | untimed      // plays, but no period
  | open(period: Period, left: Time)
  | ended(period: Period)

// How many periods have begun.
pub fn GameClock.periods(self) -> Int {
  match self {
    :not_started | :untimed => 0
    :open(period, _) | :ended(period) => period
  }
}

// The seconds from this reading to the event's. It's 0 unless both are in the same open period.
pub fn GameClock.seconds_until(self, event: Event) -> Int {
  match (event, self) {
    (:end, :open(_, left)) => left
    (:team(some(time), _), :open(_, left)) => left - time
    else => 0
  }
}

// Returns the clock after the event.
pub fn GameClock.after(self, event: Event) -> GameClock {
  match (event, self) {
    (:period(length), _) => :open(@periods().checked_add(1) else out_of_period_numbers(), length)
    (:end, :open(period, _)) => :ended(period)
    (:team(some(time), _), :open(period, _)) => :open(period, time)
    (:team(_, :play(_, _, _)), :not_started) => :untimed
    else => self
  }
}

// Each period is an event with an id, so a game would run out of ids first.
pub fn out_of_period_numbers() -> never { panic("there are more periods than an Int can count") }
