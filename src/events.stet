// What a scorekeeper records.
import bytes { Bytes }

pub table Side | opponent: Side {
  home         | :away
  away         | :home
}

// A player's name or number. The same one on the other side is another player.
pub type Name = Text where is_name(it)

fn is_name(text: Str) -> Bool {
  not text.is_empty() and text.chars.all(c => not c.is_space() and not c.is_unsafe_to_print())
}

// Five different teammates. They're in order, so that a lineup has only one spelling.
pub type Five = List<Name> where it.size == 5 and it[0] < it[1] < it[2] < it[3] < it[4]

// Returns none unless there are five names, all different.
pub fn five_of(names: [Name]) -> Five? { Five.of(names.sorted()) }

pub table Shot | points: Int {
  free_throw   | 1
  two          | 2
  three        | 3
}

pub type Action =
  | made(shot: Shot, assist: Name?)
  | missed(shot: Shot)
  | rebound
  | steal
  | block
  | turnover
  | foul

pub type TeamEvent =
  | lineup(side: Side, five: Five)
  | substitution(side: Side, entering: Name, leaving: Name)
  | play(side: Side, player: Name, action: Action)

// A reading of the clock, in seconds. It goes up to 99:59.
pub type Time = Int where 0 <= it < 100 * 60

pub type PeriodLength = Time where it >= 1

// A team's event that has no time happens at the latest reading before it.
pub type Event = team(time: Time?, what: TeamEvent) | period(length: PeriodLength) | end

// An event keeps its id for good, wherever it stands in the game, and no id is used twice.
pub type Id = Int where it >= 1

pub data Entry { id: Id, event: Event }

pub Entry is Bytes {
  version = 2
  fn upgrade(take old: EntryV1) -> Entry { Entry { id: old.id, event: :team(none, old.event) } }
}

// An entry as it was saved before games had a clock.
data EntryV1 { id: Id, event: TeamEvent }

pub EntryV1 is Bytes
