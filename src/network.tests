fn link(parent: Str) -> Node { Node { kind: :link, parent, capacity: 10 } }

fn tower(parent: Str) -> Node { Node { kind: :tower, parent, capacity: 10 } }

fn visayas() -> Network {
  var network = Network()
  network.place("cebu", link(root))
  network.place("leyte", link("cebu"))
  network.place("palo", tower("leyte"))
  network
}

test "moving a link reroutes the towers below it" {
  var network = visayas()
  expect network.route_to("palo") == ["palo", "leyte", "cebu"]

  network.place("satellite", link(root))
  network.place("leyte", link("satellite"))
  expect network.route_to("palo") == ["palo", "leyte", "satellite"]
}

test "the network stays a tree whose towers are leaves" {
  var network = visayas()
  expect network.place("cebu", link("leyte")) fails :cycle
  expect network.place("cebu", link("cebu")) fails :cycle
  expect network.place("samar", link("samar")) fails :missing
  expect network.place("tanauan", tower("palo")) fails :kind
  expect network.place("leyte", tower("cebu")) fails :kind
  expect network.nodes.all().to_list() == visayas().nodes.all().to_list()
}

test "no route grows past the limit, even when a whole branch is moved" {
  var network = visayas()
  network.place("hop-1", link(root))
  for depth in 2..=32 { network.place("hop-{depth}", link("hop-{depth - 1}")) }

  expect network.place("far", tower("hop-32")) fails :deep
  expect network.place("cebu", link("hop-30")) fails :deep
  network.place("cebu", link("hop-29"))
  expect network.route_to("palo").size == 32
}

test "the network takes 200,000 links and towers, and when it's full they can still be changed" {
  set_time_limit(120s)
  var network = visayas()
  for i in 3..200_000 { network.place("tower-{i}", tower(root)) }

  expect network.place("samar", link(root)) fails :full
  expect network.place("guiuan", tower("leyte")) fails :full
  network.place("palo", tower("cebu"))
  expect network.route_to("palo") == ["palo", "cebu"]
  expect network.nodes.size() == 200_000
}
