// What the command prints.
import unicode
import ./audit { Finding }
import ./box_score { BoxScore, Illegal }
import ./changes { Change }
import ./events { Entry, Side }
import ./notation { event_text, time_text }
import ./renames { Meeting, Rename }
import ./stats { Subject }
import ./views { Views }
import ./warnings { Warning }

pub fn acknowledgments(batch: [Change]) -> Text {
  batch
    .map(change => match change {
      :added(entry) => "added {entry.id}\n"
      :inserted(_, entry) => "inserted {entry.id}\n"
      :amended(entry) => "amended {entry.id}\n"
      :deleted(id) => "deleted {id}\n"
    })
    .join("")
}

pub fn renamed(rename: Rename, count: Size) -> Text {
  "renamed {rename.from} to {rename.to} in {count} {if count == 1 { "event" } else { "events" }}\n"
}

pub fn warning_text(warning: Warning) -> Text {
  match warning {
    :old_log_remains(error) => "an old log remains: {error}"
    :not_compacted(obstacle) => "the log wasn't compacted, because {obstacle} is in the way"
    :dropped_time(id, time) => "event {id} had the time {time_text(time)}, and now has none"
    :joined(rename, ids) => {
      listed = ids.map(id => "{id}").join(" ")
      "{rename.to} was already a player; events that named {rename.from}: {listed}"
    }
  }
}

pub fn play_by_play(game: [Entry]) -> Text {
  var text = ""
  for entry in game { text.add("{entry.id} {event_text(entry.event)}\n") }
  text
}

pub fn why_illegal(illegal: Illegal) -> Text {
  reason = match illegal.fault {
    :no_lineup(side) => "{side.name} would have no lineup"
    :off_court(_, name) => "{name} would be off the court"
    :already_on_court(_, name) => "{name} would already be on the court"
    :clock_goes_up(from) => "the clock would go up from {time_text(from)}"
    :outside_period => "no period would be open"
    :period_still_open(period) => "period {period} would still be open"
    :plays_before_period => "there would be plays before the first period"
  }

  "{reason} {at_event(illegal.entry)}"
}

pub fn why_not_one_player(meeting: Meeting) -> Text {
  reason = match meeting.kind {
    :in_lineup => "are both in the lineup"
    :on_court => "are both on the court"
    :swapped => "change places"
  }

  "{meeting.rename.from} and {meeting.rename.to} {reason} {at_event(meeting.entry)}"
}

fn at_event(entry: Entry) -> Text { "at event {entry.id} ({event_text(entry.event)})" }

pub fn finding_text(finding: Finding) -> Text {
  match finding {
    :illegal(illegal) => why_illegal(illegal)
    :wrong_court => "the saved court isn't the one that the events leave"
    :wrong_clock => "the saved clock isn't the one that the events leave"
    :wrong_total(subject, stat, saved, recomputed) =>
      "{side_of(subject).name} {names_of(subject)}: {stat.name} is {saved}, not {recomputed}"
  }
}

// The players' view, with the home side first and then by name.
pub fn players(box: BoxScore) -> Text {
  totals_table("PLAYER", box, box.views.rows.keys().filter(subject => subject is :player(_, _)))
}

// The lineups' view, in the same order.
pub fn lineups(box: BoxScore) -> Text {
  totals_table("LINEUP", box, box.views.rows.keys().filter(subject => subject is :lineup(_, _)))
}

const headings = "PTS FG 3P FT REB AST STL BLK TO PF FOR AGAINST +/-"

fn totals_table(title: Str, box: BoxScore, take subjects: List<Subject>) -> Text {
  has_minutes = box.court.clock.periods() > 0
  minutes = if has_minutes { "MIN" } else { "" }
  var rows: List<List<Text>> = ["SIDE {title} {minutes} {headings}".words().map(word => "{word}")]
  subjects.sort_by(subject => (Int(side_of(subject)), names_of(subject)))
  for subject in subjects { rows.push(totals_row(box.views, subject, has_minutes)) }
  laid_out(rows, text_columns: 2)
}

fn totals_row(views: Views, subject: Subject, has_minutes: Bool) -> List<Text> {
  scored = views.total(subject, :scored)
  allowed = views.total(subject, :allowed)
  var cells: List<Text> = [side_of(subject).name, names_of(subject)]
  if has_minutes { cells.push(time_text(views.total(subject, :seconds))) }
  cells + [
    "{views.total(subject, :points)}",
    "{views.total(subject, :field_goals_made)}-{views.total(subject, :field_goals_tried)}",
    "{views.total(subject, :threes_made)}-{views.total(subject, :threes_tried)}",
    "{views.total(subject, :free_throws_made)}-{views.total(subject, :free_throws_tried)}",
    "{views.total(subject, :rebounds)}",
    "{views.total(subject, :assists)}",
    "{views.total(subject, :steals)}",
    "{views.total(subject, :blocks)}",
    "{views.total(subject, :turnovers)}",
    "{views.total(subject, :fouls)}",
    "{scored}",
    "{allowed}",
    if scored > allowed { "+{scored - allowed}" } else { "{scored - allowed}" },
  ]
}

// Each side's points in each period and in all, and then the clock.
pub fn score(box: BoxScore) -> Text {
  periods = List.filled_by(box.court.clock.periods(), at => at + 1)
  var rows: List<List<Text>> = [["SIDE"] + periods.map(period => "{period}") + ["TOTAL"]]
  for side in Side.all {
    points = periods.map(period => "{box.views.total(:period(side, period), :points)}")
    rows.push([side.name] + points + ["{box.views.score(side)}"])
  }

  clock = match box.court.clock {
    :not_started | :untimed => "no period yet"
    :open(period, left) => "period {period}, {time_text(left)} left"
    :ended(period) => "period {period} ended"
  }

  "{laid_out(rows, text_columns: 1)}{clock}\n"
}

// The columns of text come first, and those of numbers are aligned right.
fn laid_out(rows: [List<Text>], text_columns: Int) -> Text {
  unicode.format_table(rows, List.filled_by(rows[0].size, at => if at < text_columns {
    :left
  } else {
    :right
  }))
}

fn side_of(subject: Subject) -> Side {
  match subject {
    :player(side, _) | :lineup(side, _) | :period(side, _) => side
  }
}

fn names_of(subject: Subject) -> Text {
  match subject {
    :player(_, name) => name
    :lineup(_, five) => five.join(" ")
    :period(_, period) => "period {period}"
  }
}
