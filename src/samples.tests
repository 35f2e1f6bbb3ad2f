// Helpers that several modules' tests share.
import ./events { Event }
import ./notation

pub fn event(line: Str) -> Event {
  notation.parse_event(line.words().list()) catch e { panic("{line}: {e.message}") }
}

pub const starters: List<Text> = ["home lineup a b c d e", "away lineup v w x y z"]
