// What numbering a game's changes in order means to whoever corrects it by an event's id.
import ./changes { Change, applied, can_apply, given_id, gives_ids, replayed }
import ./events { Entry, Id }

// No id is given twice, even if its event has been deleted since.
pub proof fn no_id_is_given_twice(history: [Change], next_id: Int, first: Int, second: Int) {
  require gives_ids(history, 1, next_id), 0 <= first < second < history.size
  claim given_id(history[first]) is none or given_id(history[first]) != given_id(history[second])

  earlier = history[..history.size - 1]
  earlier_next = if given_id(history[history.size - 1]) is none { next_id } else { next_id - 1 }
  given_ids_are_spent(earlier, earlier_next, first)
  if second < earlier.size { no_id_is_given_twice(earlier, earlier_next, first, second) }
}

proof fn given_ids_are_spent(history: [Change], next_id: Int, at: Int) {
  require gives_ids(history, 1, next_id), 0 <= at < history.size
  claim if given_id(history[at]) is some(id) { id < next_id }

  earlier = history[..history.size - 1]
  earlier_next = if given_id(history[history.size - 1]) is none { next_id } else { next_id - 1 }
  if at < earlier.size { given_ids_are_spent(earlier, earlier_next, at) }
}

pub spec fn has_distinct_ids(game: [Entry]) -> Bool {
  every second in 0..game.size {
    every first in 0..second { game[first].id != game[second].id }
  }
}

// No two events of a game share an id, and none has an id that's still to be given.
pub proof fn no_two_events_share_an_id(history: [Change], next_id: Int) {
  require gives_ids(history, 1, next_id)
  claim has_distinct_ids(replayed([], history))
  claim every entry in replayed([], history) { entry.id < next_id }

  if history.last() is some(last) {
    earlier = history[..history.size - 1]
    earlier_next = if given_id(last) is none { next_id } else { next_id - 1 }
    no_two_events_share_an_id(earlier, earlier_next)
  }
}

// So once an event is amended or deleted, what it used to say is gone from the game.
pub proof fn a_corrected_event_is_gone(game: [Entry], change: Change) {
  require has_distinct_ids(game)
  claim every entry in applied(game, change) {
    match change {
      :amended(amended) => entry.id != amended.id or entry == amended
      :deleted(id) => entry.id != id
      else => true
    }
  }
}

// No change loses an event that it doesn't name, or gives it another id.
pub proof fn other_events_are_kept(game: [Entry], change: Change, entry: Entry) {
  require game.has(entry)
  require change != :deleted(entry.id), not (change is :amended(other) and other.id == entry.id)
  claim applied(game, change).has(entry)
}

// An event that no change of a batch names is just as it was.
pub proof fn only_named_events_are_new(game: [Entry], batch: [Change]) {
  claim every entry in replayed(game, batch) {
    game.has(entry) or any change in batch { change.id() == entry.id }
  }

  if batch.size > 0 { only_named_events_are_new(game, batch[..batch.size - 1]) }
}
