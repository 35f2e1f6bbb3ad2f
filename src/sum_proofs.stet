// The columns of a right box score add up.
import ./box_score { BoxScore, court_after, is_legal, is_right, recount }
import ./clock_proofs { periods_in, points_for, time_run }
import ./court { Court, allows }
import ./events { Entry, Side }
import ./game_clock { Period }
import ./stats { Stat, Subject, credit, seconds_run }

pub proof fn the_minutes_add_up(box: BoxScore, game: [Entry], side: Side) {
  require is_right(box, game)

  spec rows = box.views.rows.keys()
  claim rows
      .filter(row => row is :lineup(team, _) and team == side)
      .sum(row => box.views.total(row, :seconds))
    == time_run(game)
  claim rows
      .filter(row => row is :player(team, _) and team == side)
      .sum(row => box.views.total(row, :seconds))
    == 5 * time_run(game)

  saved_rows_add_up(
    box,
    game,
    :lineup_minutes,
    side,
    rows.filter(row => row is :lineup(team, _) and team == side),
  )
  saved_rows_add_up(
    box,
    game,
    :player_minutes,
    side,
    rows.filter(row => row is :player(team, _) and team == side),
  )
}

// A side's total is what its baskets are worth, and so is the sum of its periods, if there are any.
pub proof fn the_scores_add_up(box: BoxScore, game: [Entry], side: Side) {
  require is_right(box, game)

  spec points = game.sum(entry => points_for(side, entry))
  claim if box.views.score(side) returns total { total == points }
  claim if periods_in(game) > 0 {
    period_rows(side, box.court.clock.periods()).sum(row => box.views.total(row, :points)) == points
  }

  saved_rows_add_up(
    box,
    game,
    :player_points,
    side,
    box.views.rows.keys().filter(row => row is :player(team, _) and team == side),
  )
  clock_proofs.the_clock_follows_the_events(game)
  prove every period: Period {
    period <= periods_in(game) or recount(Court {}, game, :period(side, period), :points) == 0
  } by {
    later_periods_are_empty(game, side, period)
  }

  saved_rows_add_up(box, game, :period_points, side, period_rows(side, box.court.clock.periods()))
}

// A side's rows for the periods from 1 to `last`.
spec fn period_rows(side: Side, last: Int) -> [Subject] {
  require last <= Int.max_value()
  claim are_distinct(result)
  claim every row: Subject {
    result.has(row) == (row is :period(team, period) and team == side and period <= last)
  }

  if last < 1 { [] } else { period_rows(side, last - 1) + [:period(side, last)] }
}

proof fn later_periods_are_empty(game: [Entry], side: Side, period: Period) {
  require is_legal(Court {}, game), period > periods_in(game)
  claim recount(Court {}, game, :period(side, period), :points) == 0

  if game.size > 0 {
    later_periods_are_empty(game[..game.size - 1], side, period)
    clock_proofs.a_basket_counts_in_its_period(game, game.size - 1, side, period)
  }
}

table Column     | stat: Stat {
  lineup_minutes | :seconds
  player_minutes | :seconds
  player_points  | :points
  period_points  | :points
}

spec fn is_in(column: Column, side: Side, row: Subject) -> Bool {
  match row {
    :lineup(team, _) => team == side and column is :lineup_minutes
    :player(team, _) => team == side and column is :player_minutes | :player_points
    :period(team, _) => team == side and column is :period_points
  }
}

// What a column should add up to.
spec fn expected(column: Column, side: Side, game: [Entry]) -> Int {
  match column {
    :lineup_minutes => time_run(game)
    :player_minutes => 5 * time_run(game)
    :period_points if periods_in(game) == 0 => 0
    :player_points | :period_points => game.sum(entry => points_for(side, entry))
  }
}

spec fn are_distinct(rows: [Subject]) -> Bool {
  every second in 0..rows.size {
    every first in 0..second { rows[first] != rows[second] }
  }
}

// Whether these rows are in the column, once each, and the rest of it is zero.
spec fn covers(rows: [Subject], column: Column, side: Side, game: [Entry]) -> Bool {
  are_distinct(rows) and (every row in rows { is_in(column, side, row) }) and every row: Subject {
    if is_in(column, side, row) and recount(Court {}, game, row, column.stat) != 0 { rows.has(row) }
  }
}

proof fn saved_rows_add_up(
  box: BoxScore,
  game: [Entry],
  column: Column,
  side: Side,
  rows: [Subject],
) {
  require is_right(box, game), covers(rows, column, side, game)
  claim rows.sum(row => box.views.total(row, column.stat)) == expected(column, side, game)

  recounts_add_up(game, column, side, rows)
}

proof fn recounts_add_up(game: [Entry], column: Column, side: Side, rows: [Subject]) {
  require is_legal(Court {}, game), covers(rows, column, side, game)
  claim rows.sum(row => recount(Court {}, game, row, column.stat)) == expected(column, side, game)

  if game.last() is some(last) {
    earlier = game[..game.size - 1]
    on = court_after(Court {}, earlier)
    recounts_add_up(earlier, column, side, rows)
    the_last_event_adds(game, rows, column.stat)
    sums_agree(rows, in_play(column, side, on), row => credit(on, last.event, row, column.stat))
    the_rows_in_play_add_up(game, column, side)
  }
}

proof fn the_last_event_adds(game: [Entry], rows: [Subject], stat: Stat) {
  require game.size > 0

  spec earlier = game[..game.size - 1]
  claim rows.sum(row => recount(Court {}, game, row, stat))
    == rows.sum(row => recount(Court {}, earlier, row, stat)) + rows.sum(
      row => credit(court_after(Court {}, earlier), game[game.size - 1].event, row, stat)
    )

  if rows.size > 0 { the_last_event_adds(game, rows[..rows.size - 1], stat) }
}

// The only rows of a column that the next event can add to.
spec fn in_play(column: Column, side: Side, on: Court) -> [Subject] {
  claim are_distinct(result)

  if column is :period_points {
    return if on.clock is :open(period, _) { [:period(side, period)] } else { [] }
  }

  five = on.five(side) else return []
  if column is :lineup_minutes {
    [:lineup(side, five)]
  } else {
    [
      :player(side, five[0]),
      :player(side, five[1]),
      :player(side, five[2]),
      :player(side, five[3]),
      :player(side, five[4]),
    ]
  }
}

proof fn the_rows_in_play_add_up(game: [Entry], column: Column, side: Side) {
  require is_legal(Court {}, game), game.size > 0

  spec earlier = game[..game.size - 1]
  spec on = court_after(Court {}, earlier)
  claim in_play(column, side, on)
      .sum(row => credit(on, game[game.size - 1].event, row, column.stat))
    == expected(column, side, game) - expected(column, side, earlier)

  clock_proofs.the_clock_follows_the_events(earlier)
  one_event_adds_up(on, game[game.size - 1], column, side)
}

proof fn one_event_adds_up(on: Court, entry: Entry, column: Column, side: Side) {
  require allows(on, entry.event)
  claim in_play(column, side, on).sum(row => credit(on, entry.event, row, column.stat))
      == match column {
        :lineup_minutes => seconds_run(on, entry.event)
        :player_minutes => 5 * seconds_run(on, entry.event)
        :player_points => points_for(side, entry)
        :period_points => if on.clock is :open(_, _) { points_for(side, entry) } else { 0 }
      } by {
    cases column
  }
}

// A sum doesn't depend on the order of its rows, or on those that are zero.
proof fn sums_agree(rows: [Subject], others: [Subject], value: fn(Subject) -> Int) {
  require are_distinct(rows), are_distinct(others)
  require every row in rows { value(row) == 0 or others.has(row) }
  require every row in others { value(row) == 0 or rows.has(row) }
  claim rows.sum(value) == others.sum(value)

  if rows.last() is some(last) {
    rest = if others.find(last) is some(at) { others.without(at) } else { others }
    sums_agree(rows[..rows.size - 1], rest, value)
  }
}
