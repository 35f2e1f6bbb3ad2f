// What a scorekeeper records.

pub table Side | opponent: Side {
  home         | :away
  away         | :home
}

// A player's name or number. The same one on the other side is another player.
pub type Name = Text where is_name(it)

fn is_name(text: Str) -> Bool {
  not text.is_empty() and text.chars.all(c => not c.is_space() and not c.is_unsafe_to_print())
}

// Five different teammates. They're in order, so that a lineup has only one spelling.
pub type Five = List<Name> where it.size == 5 and it[0] < it[1] < it[2] < it[3] < it[4]

// Returns none unless there are five names, all different.
pub fn five_of(names: [Name]) -> Five? { Five.of(names.sorted()) }

pub table Shot | points: Int {
  free_throw   | 1
  two          | 2
  three        | 3
}

pub type Action =
  | made(shot: Shot, assist: Name?)
  | missed(shot: Shot)
  | rebound
  | steal
  | block
  | turnover
  | foul

pub type Event =
  | lineup(side: Side, five: Five)
  | substitution(side: Side, entering: Name, leaving: Name)
  | play(side: Side, player: Name, action: Action)

// An event keeps its id for good, wherever it stands in the game, and no id is used twice.
pub type Id = Int where it >= 1

pub data Entry { id: Id, event: Event }
