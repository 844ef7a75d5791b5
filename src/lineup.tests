fn offer(to: Str, priority: Int, turns: Int, id: Int) -> Offer {
  Offer { to, candidate: Candidate { message: ("+639170000001", priority, id), turns } }
}

test "offers rank by priority, then by turns, and then by age" {
  var lineup = Lineup()
  for (priority, turns, id) in [(1, 1, 2), (1, 1, 1), (1, 0, 3), (0, 9, 4)] {
    _ = lineup.set_offer("+{id}", offer("palo", priority, turns, id))
    expect lineup.best_at("palo")?.message.2 == id
  }

  expect lineup.best_at("pal") is none
}

test "an offer that moves affects the node that it left as well" {
  var lineup = Lineup()
  expect lineup.set_offer("palo", offer("leyte", 1, 0, 1)) == ["leyte"]
  expect lineup.set_offer("palo", offer("leyte", 1, 0, 1)) == []
  expect lineup.set_offer("palo", offer("satellite", 1, 0, 1)) == ["leyte", "satellite"]
  expect lineup.best_at("leyte") is none

  expect lineup.set_offer("palo", none) == ["satellite"]
  expect lineup.best_at("satellite") is none
}
