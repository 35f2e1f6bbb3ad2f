// The ways to change a game's sequence of events.
import bytes { Bytes }
import ./events { Entry, Event, Id }

// What a scorekeeper asks for.
pub type Request =
  | add(Event)
  | insert(before: Id, event: Event)
  | amend(id: Id, event: Event)
  | delete(id: Id)

// The same, once any new event has its id. This is what the log holds.
pub type Change = added(Entry) | inserted(before: Id, entry: Entry) | amended(Entry) | deleted(Id)

pub Change is Bytes { is_saved = true }

pub data NoSuchEvent { id: Id }

// Gives each new event the next id.
pub fn number(requests: [Request], edit next_id: Id) -> List<Change> {
  requests.map(request => match request {
    :add(event) => Change.added(new_entry(event, edit next_id))
    :insert(before, event) => :inserted(before, new_entry(event, edit next_id))
    :amend(id, event) => :amended(Entry { id, event })
    :delete(id) => :deleted(id)
  })
}

fn new_entry(event: Event, edit next_id: Id) -> Entry {
  next_id += 1
  Entry { id: next_id - 1, event }
}

pub fn apply(edit game: List<Entry>, take change: Change) {
  // A change touches only the event that it names, and keeps the others in order.
  claim if fails { game == old game }
  claim match old change {
    :added(entry) => succeeds and game == old game + [entry]
    :inserted(before, entry) => if place_of(old game, before) is some(at) {
      succeeds and game == (old game)[..at] + [entry] + (old game)[at..]
    } else {
      fails
    }
    :amended(entry) => if place_of(old game, entry.id) is some(at) {
      succeeds and game == (old game).with_item_at(at, entry)
    } else {
      fails
    }
    :deleted(id) => if place_of(old game, id) is some(at) {
      succeeds and game == (old game).without(at)
    } else {
      fails
    }
  }

  match take change {
    :added(entry) => game.push(entry)
    :inserted(before, entry) => game.insert(find(game, before), entry)
    :amended(entry) => {
      at = find(game, entry.id)
      game[at] = entry
    }
    :deleted(id) => _ = game.remove(find(game, id))
  }
}

spec fn place_of(game: [Entry], id: Id) -> Int? { game.find_last_where(entry => entry.id == id) }

// It looks from the end, since most corrections are of recent events.
fn find(game: [Entry], id: Id) -> Int {
  game.find_last_where(entry => entry.id == id) else fail NoSuchEvent { id }
}
