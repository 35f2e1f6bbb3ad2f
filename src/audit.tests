import ./samples { game_of }

test "a total that's too high, or missing, is found" {
  expect findings(box_score.recompute(game_of(["home foul a"])), game_of(["home foul b"])) == [
    :wrong_total(:player(:home, "a"), :fouls, saved: 1, recomputed: 0),
    :wrong_total(:player(:home, "b"), :fouls, saved: 0, recomputed: 1),
  ]
}

test "a wrong court and an illegal game are found" {
  saved = box_score.recompute(game_of([]))
  expect findings(saved, game_of([])).is_empty()
  expect findings(saved, game_of(["home sub f for a"])) == [:wrong_court]
  expect findings(saved, game_of(["home foul f"])) is [:illegal(_)]
}

test "a wrong clock is found" {
  saved = box_score.recompute(game_of(["period 10:00"]))
  expect findings(saved, game_of(["period 10:00"])).is_empty()
  expect findings(saved, game_of(["period 12:00"])) == [:wrong_clock]
  expect findings(saved, game_of([])) == [:wrong_clock]
}

test "wrong minutes are found" {
  saved = box_score.recompute(game_of(["period 10:00", "6:00 home sub f for a", "end"]))
  found = findings(saved, game_of(["period 10:00", "7:00 home sub f for a", "end"]))
  expect found.size == 4  // Two players, and two lineups.
  expect found.has(:wrong_total(:player(:home, "a"), :seconds, saved: 240, recomputed: 180))
}
