// The center's behavior, as its clients see it, with no disk or sockets.
const ana = "+639170000001"
const ben = "+639170000002"

type Bench { center: Center = Center() }

fn Bench.send(edit self, client: Client, line: Str) -> Text { respond(edit @center, client, line) }

fn Bench.operator(edit self, line: Str) -> Text {
  @send(Client { name: "ops", role: :operator }, line)
}

fn Bench.agent(edit self, tower: Str, line: Str) -> Text {
  @send(Client { name: tower, role: :tower }, line)
}

// Starts with two connected towers that share a link, and then runs the operator's lines.
fn leyte(capacity: Int, lines: [Str]) -> Bench {
  var bench = Bench {}
  expect bench.operator("LINK leyte - {capacity}") == "OK"
  for tower in ["palo", "tanauan"] {
    expect bench.operator("TOWER {tower} leyte 10") == "OK"
    bench.center.call_in(tower, 1)
  }

  for line in lines { expect bench.operator(line).starts_with("OK") }

  bench
}

test "a rejected change to the network is told why" {
  var bench = leyte(5, ["CAPACITY leyte 0", "CAPACITY palo 1000000000"])
  for (line, reason) in [
    ("CAPACITY samar 5", "missing"),
    ("CAPACITY leyte -1", "bad"),
    ("CAPACITY leyte 1000000001", "bad"),
    ("CAPACITY leyte 5 5", "bad"),
    ("LINK - - 5", "bad"),
    ("LINK Samar - 5", "bad"),
    ("LINK leyte leyte 5", "cycle"),
    ("TOWER guiuan samar 5", "missing"),
    ("TOWER guiuan palo 5", "kind"),
  ] {
    expect bench.operator(line) == "ERR {reason}"
  }
}

test "a phone is at the tower that reported it last, and only that tower can lose it" {
  var bench = leyte(5, [])
  expect bench.agent("palo", "REACH {ana} {ben}") == "OK"
  expect bench.agent("tanauan", "REACH {ana}") == "OK"
  expect bench.agent("palo", "LOST {ana} {ben}") == "OK"
  expect bench.operator("PHONE {ana}") == "OK held=0 tower=tanauan"
  expect bench.operator("PHONE {ben}") == "OK held=0 tower=-"
}
