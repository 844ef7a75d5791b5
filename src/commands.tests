// Commands that are refused. The tests of each rule are in src/tests/.
import ./tests/support/bench { Bench, leyte }
import ./tests/support/phones { ana }

test "a rejected change to the network is told why" {
  var bench = leyte(5, ["CAPACITY leyte 0", "CAPACITY ta 1000000000"])
  for (line, reason) in [
    ("CAPACITY samar 5", "missing"),
    ("CAPACITY leyte -1", "bad"),
    ("CAPACITY leyte 1000000001", "bad"),
    ("CAPACITY leyte 5 5", "bad"),
    ("LINK - - 5", "bad"),
    ("LINK Samar - 5", "bad"),
    ("LINK leyte leyte 5", "cycle"),
    ("TOWER tc samar 5", "missing"),
    ("TOWER tc ta 5", "kind"),
  ] {
    expect bench.operator(line) == "ERR {reason}"
  }
}

test "a body with one of Unicode's line breaks is refused, and uses up no id" {
  var bench = Bench {}
  for verb in ["TEXT", "NOTICE"] {
    for body in ["a\u{85}b", "a\u{2028}b", "a\u{2029}b"] {
      expect bench.operator("{verb} {ana} x {body}") == "ERR bad"
    }
  }

  // The first two of these share bytes with a line break.
  for at, body in ["a…b", "aÅb", "añb"] {
    expect bench.operator("TEXT {ana} x {body}") == "OK {at + 1}"
  }
}

test "a delivery can be acknowledged only once, and only by its own tower" {
  var bench = leyte(5, ["TEXT {ana} x one", "TEXT {ana} x two"])
  _ = bench.agent("ta", "REACH {ana}")
  expect bench.agent("tb", "ACK 1") == "ERR stale"
  expect bench.agent("ta", "ACK 1") == "OK"
  expect bench.agent("ta", "ACK 1") == "ERR stale"
  expect bench.in_flight() == ["two"]
}
