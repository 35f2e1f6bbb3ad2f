// What the command prints.
import ./box_score { Illegal }
import ./changes { Change }
import ./events { Entry }
import ./notation { event_text }

pub fn acknowledgments(batch: [Change]) -> Text {
  batch
    .map(change => match change {
      :added(entry) => "added {entry.id}\n"
      :inserted(_, entry) => "inserted {entry.id}\n"
      :amended(entry) => "amended {entry.id}\n"
      :deleted(id) => "deleted {id}\n"
    })
    .join("")
}

pub fn play_by_play(game: [Entry]) -> Text {
  var text = ""
  for entry in game { text.add("{entry.id} {event_text(entry.event)}\n") }
  text
}

pub fn why_illegal(illegal: Illegal) -> Text {
  reason = match illegal.fault {
    :no_lineup(side) => "{side.name} would have no lineup"
    :off_court(_, name) => "{name} would be off the court"
    :already_on_court(_, name) => "{name} would already be on the court"
  }

  "{reason} at event {illegal.entry.id} ({event_text(illegal.entry.event)})"
}
