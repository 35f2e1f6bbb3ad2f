// The ways to change a game's sequence of events.
import bytes { Bytes }
import ./events { Entry, Event, Id }
import ./id_proofs { has_distinct_ids }

// What a scorekeeper asks for.
pub type Request =
  | add(Event)
  | insert(before: Id, event: Event)
  | amend(id: Id, event: Event)
  | delete(id: Id)

// The same, once any new event has its id. This is what the log holds.
pub type Change = added(Entry) | inserted(before: Id, entry: Entry) | amended(Entry) | deleted(Id)

pub Change is Bytes { is_saved = true }

// The event that the change makes, replaces or removes.
pub fn Change.id(self) -> Id {
  match self {
    :added(entry) | :inserted(_, entry) | :amended(entry) => entry.id
    :deleted(id) => id
  }
}

pub data NoSuchEvent { id: Id }

// What was asked for, whichever id it got.
pub spec fn request_for(change: Change) -> Request {
  match change {
    :added(entry) => :add(entry.event)
    :inserted(before, entry) => :insert(before, entry.event)
    :amended(entry) => :amend(entry.id, entry.event)
    :deleted(id) => :delete(id)
  }
}

// Whether these are the changes that were asked for, in order.
pub spec fn carries_out(batch: [Change], requests: [Request]) -> Bool {
  batch.size == requests.size
    and every at in 0..batch.size { request_for(batch[at]) == requests[at] }
}

// The id that a change gives to a new event, if it makes one.
pub spec fn given_id(change: Change) -> Id? {
  match change {
    :added(entry) | :inserted(_, entry) => entry.id
    :amended(_) | :deleted(_) => none
  }
}

// Whether the changes give out the ids `from..to`, one after another.
pub spec fn gives_ids(history: [Change], from: Int, to: Int) -> Bool {
  claim if result { from <= to }

  last = history.last() else return from == to
  earlier = history[..history.size - 1]
  id = given_id(last) else return gives_ids(earlier, from, to)
  id == to - 1 and gives_ids(earlier, from, to - 1)
}

// Gives each new event the next id.
pub fn number(requests: [Request], edit next_id: Id) -> List<Change> {
  claim carries_out(result, requests)
  claim gives_ids(result, old next_id, next_id)

  requests.map(request => match request {
    :add(event) => Change.added(new_entry(event, edit next_id))
    :insert(before, event) => :inserted(before, new_entry(event, edit next_id))
    :amend(id, event) => :amended(Entry { id, event })
    :delete(id) => :deleted(id)
  })
}

fn new_entry(event: Event, edit next_id: Id) -> Entry {
  next_id += 1
  Entry { id: next_id - 1, event }
}

// Whether the game has the event that the change names.
pub spec fn can_apply(game: [Entry], change: Change) -> Bool {
  match change {
    :added(_) => true
    :inserted(id, _) | :deleted(id) => place_of(game, id) is not none
    :amended(entry) => place_of(game, entry.id) is not none
  }
}

// A change touches only the event that it names, and keeps the others in order.
pub spec fn applied(game: [Entry], change: Change) -> [Entry] {
  match change {
    :added(entry) => game + [entry]
    :inserted(before, entry) => {
      at = place_of(game, before) else return game
      game[..at] + [entry] + game[at..]
    }
    :amended(entry) => {
      at = place_of(game, entry.id) else return game
      game.with_item_at(at, entry)
    }
    :deleted(id) => {
      at = place_of(game, id) else return game
      game.without(at)
    }
  }
}

// The game that these changes make of `start`.
pub spec fn replayed(start: [Entry], history: [Change]) -> [Entry] {
  claim result.size <= start.size + history.size

  last = history.last() else return start
  applied(replayed(start, history[..history.size - 1]), last)
}

// Whether each change names an event that's there when its turn comes.
pub spec fn can_replay(start: [Entry], history: [Change]) -> Bool {
  last = history.last() else return true
  earlier = history[..history.size - 1]
  can_replay(start, earlier) and can_apply(replayed(start, earlier), last)
}

pub fn apply(edit game: List<Entry>, take change: Change) {
  claim succeeds == can_apply(old game, change)
  claim game == if succeeds { applied(old game, change) } else { old game }

  match take change {
    :added(entry) => game.push(entry)
    :inserted(before, entry) => game.insert(find(game, before), entry)
    :amended(entry) => {
      at = find(game, entry.id)
      game[at] = entry
    }
    :deleted(id) => _ = game.remove(find(game, id))
  }
}

// Makes each change in turn.
pub fn apply_all(edit game: List<Entry>, batch: [Change]) {
  claim succeeds == can_replay(old game, batch)
  claim if succeeds { game == replayed(old game, batch) }

  for at, change in batch {
    invariant can_replay(old game, batch[..at]) and game == replayed(old game, batch[..at])

    apply(edit game, change)
  }
}

// The entries that a batch of nothing but additions puts at the end of any game.
pub fn added_entries(batch: [Change]) -> List<Entry> {
  proved require every change in batch { change is :added(_) }
  claim every game: [Entry] {
    can_replay(game, batch) and replayed(game, batch) == game + result
  } by {
    additions_append(game, batch, result)
  }

  batch.map(change => if change is :added(entry) { entry } else { never })
}

// The changes that record these entries, in order.
pub fn additions(entries: [Entry]) -> List<Change> {
  claim can_replay([], result) and replayed([], result) == entries

  added = entries.map(entry => Change.added(entry))
  proof additions_append([], added, entries)
  added
}

// The changes that turn `was` into `now`, whose events have the same ids in the same places.
pub fn amendments(was: [Entry], now: [Entry]) -> List<Change> {
  proved require now.size == was.size, every at in 0..was.size { now[at].id == was[at].id }
  claim if has_distinct_ids(was) { can_replay(was, result) and replayed(was, result) == now }
  claim result.size == range_list(0, was.size).count(at => now[at] != was[at])
  claim every next_id: Int { gives_ids(result, next_id, next_id) }

  var batch = List<Change>()
  for at, entry in now {
    invariant if has_distinct_ids(was) {
      can_replay(was, batch) and replayed(was, batch) == now[..at] + was[at..]
    }

    if entry != was[at] { batch.push(:amended(entry)) }
  }

  batch
}

proof fn additions_append(start: [Entry], batch: [Change], entries: [Entry]) {
  require batch.size == entries.size, every at in 0..batch.size { batch[at] == :added(entries[at]) }
  claim can_replay(start, batch) and replayed(start, batch) == start + entries

  if batch.size > 0 {
    additions_append(start, batch[..batch.size - 1], entries[..entries.size - 1])
  }
}

pub spec fn place_of(game: [Entry], id: Id) -> Int? {
  game.find_last_where(entry => entry.id == id)
}

// It looks from the end, since most corrections are of recent events.
fn find(game: [Entry], id: Id) -> Int {
  game.find_last_where(entry => entry.id == id) else fail NoSuchEvent { id }
}

// Whatever changes came before a batch, it carries on from the game that they left.
pub proof fn a_batch_carries_on(batch: [Change]) {
  claim every past: [Change] {
    replayed([], past + batch) == replayed(replayed([], past), batch)
      and can_replay([], past + batch)
        == (can_replay([], past) and can_replay(replayed([], past), batch))
  } by {
    a_history_can_be_cut([], past, batch)  // It's cut just before the batch.
  }
}

// So do its ids, if it starts at the one that was next.
pub proof fn numbering_carries_on(batch: [Change], from: Int, to: Int) {
  require gives_ids(batch, from, to)
  claim every past: [Change] {
    if gives_ids(past, 1, from) { gives_ids(past + batch, 1, to) }
  }
}

// A history can be cut anywhere: all that its second part needs from the first is the game.
pub proof fn a_history_can_be_cut(start: [Entry], first: [Change], second: [Change]) {
  claim replayed(start, first + second) == replayed(replayed(start, first), second)
  claim can_replay(start, first + second)
    == (can_replay(start, first) and can_replay(replayed(start, first), second))

  if second.size > 0 {
    a_history_can_be_cut(start, first, second[..second.size - 1])
  }
}
