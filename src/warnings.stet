// What a scorekeeper should be told about a change that was saved all the same.
import ./changes { Change }
import ./events { Entry, Id, Time }
import ./renames { Rename }

pub type Warning =
  | not_compacted(obstacle: Text)
  | dropped_time(id: Id, time: Time)
  | joined(rename: Rename, ids: List<Id>)

// Warns, in game order, of the times that the batch dropped as it turned `was` into `now`.
pub fn dropped_times(was: [Entry], batch: [Change], now: [Entry]) -> List<Warning> {
  changed = Set.of(batch.map(change => change.id()))
  var times = Map<Id, Time>()
  for entry in was {
    if entry.event is :team(some(time), _) and changed.has(entry.id) { times[entry.id] = time }
  }

  var dropped = List<Warning>()
  for entry in now {
    if entry.event is :team(none, _) and times.get(entry.id) is some(time) {
      dropped.push(:dropped_time(entry.id, time))
    }
  }

  dropped
}
