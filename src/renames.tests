import ./samples { event, game_of }

const a_to_q = Rename { side: :home, from: "a", to: "q" }

test "the name changes wherever an event of that side has it" {
  (was, now) = each(
    ("home lineup a b c d z", "home lineup b c d q z"),
    ("6:42 home sub a for b", "6:42 home sub q for b"),
    ("home sub b for a", "home sub b for q"),
    ("home made a 2", "home made q 2"),
    ("home made a 3 assist b", "home made q 3 assist b"),
    ("0:00 home made b 2 assist a", "0:00 home made b 2 assist q"),
    ("home missed a 1", "home missed q 1"),
    ("home foul a", "home foul q"),
  )
  expect a_to_q.rewrite_event(event(was)) == event(now)
}

test "other names, the other side and the clock's events are left alone" {
  line = each(
    "home lineup A aa ab ba q",
    "home made A 2 assist aa",
    "away lineup a b c d q",
    "away sub a for b",
    "away made b 2 assist a",
    "away foul a",
    "period 10:00",
    "end",
  )
  expect a_to_q.rewrite_event(event(line)) == event(line)
}

test "a lineup that has both names is refused, unless an earlier event is at fault" {
  a_to_f = Rename { side: :home, from: "a", to: "f" }
  both = "home lineup a c d e f"
  expect a_to_f.applied_to(game_of(["home foul a", both])) fails Meeting {
    kind: :in_lineup,
    entry: Entry { id: 4, .. },
    ..,
  }

  expect a_to_f.applied_to(game_of(["home sub f for b", both])) fails Meeting {
    kind: :on_court,
    entry: Entry { id: 3, .. },
    ..,
  }
}
