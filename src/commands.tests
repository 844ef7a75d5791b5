// The center's behavior, as its clients see it, with no disk or sockets.
type Bench { center: Center = Center() }

fn Bench.operator(edit self, line: Str) -> Text { respond(edit @center, :operator, line) }

// Starts with two towers that share a link, and then runs the operator's lines.
fn leyte(capacity: Int, lines: [Str]) -> Bench {
  var bench = Bench {}
  expect bench.operator("LINK leyte - {capacity}") == "OK"
  for tower in ["palo", "tanauan"] { expect bench.operator("TOWER {tower} leyte 10") == "OK" }
  for line in lines { expect bench.operator(line).starts_with("OK") }

  bench
}

test "a rejected change to the network is told why" {
  var bench = leyte(5, ["CAPACITY leyte 0", "CAPACITY palo 1000000000"])
  for (line, reason) in [
    ("CAPACITY samar 5", "missing"),
    ("CAPACITY leyte -1", "bad"),
    ("CAPACITY leyte 1000000001", "bad"),
    ("CAPACITY leyte 5 5", "bad"),
    ("LINK - - 5", "bad"),
    ("LINK Samar - 5", "bad"),
    ("LINK leyte leyte 5", "cycle"),
    ("TOWER guiuan samar 5", "missing"),
    ("TOWER guiuan palo 5", "kind"),
  ] {
    expect bench.operator(line) == "ERR {reason}"
  }
}
