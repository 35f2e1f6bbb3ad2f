// What a scorekeeper should be told about a change that was saved all the same.
import io
import ./changes { Change, replayed }
import ./events { Entry, Id, Time }
import ./id_proofs { has_distinct_ids }
import ./renames { Rename }

pub type Warning =
  | old_log_remains(error: io.Error)
  | not_compacted(obstacle: Text)
  | dropped_time(id: Id, time: Time)
  | joined(rename: Rename, ids: List<Id>)

// Whether the event began with that time, and is now a home or away event with none.
spec fn loses_time(was: [Entry], now: [Entry], id: Id, time: Time) -> Bool {
  (any entry in was {
    entry.id == id and entry.event is :team(had, _) and had == time
  }) and any entry in now { entry.id == id and entry.event is :team(none, _) }
}

// Warns, in game order, of the times that the batch dropped as it turned `was` into `now`.
pub fn dropped_times(was: [Entry], batch: [Change], now: [Entry]) -> List<Warning> {
  claim every warning in result {
    warning is :dropped_time(id, time) and loses_time(was, now, id, time)
  }

  claim every id: Id, time: Time {
    if has_distinct_ids(was) and now == replayed(was, batch) and loses_time(was, now, id, time) {
      result.has(:dropped_time(id, time))
    }
  }

  proof id_proofs.only_named_events_are_new(was, batch)
  changed = Set.of(batch.map(change => change.id()))
  var times = Map<Id, Time>()
  for at, entry in was {
    invariant every id, time in times {
      any seen in was {
        seen.id == id and seen.event is :team(had, _) and had == time
      }
    }

    invariant every done in 0..at {
      if has_distinct_ids(was)
          and was[done].event is :team(some(time), _)
          and changed.has(was[done].id) {
        times.get(was[done].id) == time
      }
    }

    if entry.event is :team(some(time), _) and changed.has(entry.id) { times[entry.id] = time }
  }

  var dropped = List<Warning>()
  for at, entry in now {
    invariant every seen in now[..at] {
      if seen.event is :team(none, _) and times.get(seen.id) is some(time) {
        dropped.has(:dropped_time(seen.id, time))
      }
    }

    if entry.event is :team(none, _) and times.get(entry.id) is some(time) {
      dropped.push(:dropped_time(entry.id, time))
    }
  }

  dropped
}
