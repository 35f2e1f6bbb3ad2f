// Helpers that several modules' tests share.
import ./events { Entry, Event }
import ./notation

pub fn event(line: Str) -> Event {
  notation.parse_event(line.words().list()) catch e { panic("{line}: {e.message}") }
}

pub const starters: List<Text> = ["home lineup a b c d e", "away lineup v w x y z"]

// A game of the starters and then these lines, with ids from 1.
pub fn game_of(lines: [Text]) -> List<Entry> {
  all = starters + lines
  List.filled_by(all.size, at => Entry { id: at + 1, event: event(all[at]) })
}
