import ./samples { event, game_of }

fn ids_after(requests: [Request]) -> List<Int> {
  var game = game_of(["home foul a"]), next_id: Id = 4
  for change in number(requests, edit next_id) { apply(edit game, change) }
  game.map(entry => Int(entry.id))
}

test "events keep their ids, and a deleted one's isn't used again" {
  steal = event("away steal v")
  expect ids_after([:insert(3, steal), :add(steal)]) == [1, 2, 4, 3, 5]
  expect ids_after([:insert(1, steal), :amend(2, steal)]) == [4, 1, 2, 3]
  expect ids_after([:delete(3), :add(steal)]) == [1, 2, 4]
}

test "a change to an event that isn't there is refused" {
  steal = event("away steal v")
  expect ids_after([:insert(4, steal)]) fails NoSuchEvent { id: 4 }
  expect ids_after([:amend(9, steal)]) fails NoSuchEvent { id: 9 }
  expect ids_after([:delete(3), :delete(3)]) fails NoSuchEvent { id: 3 }
}
