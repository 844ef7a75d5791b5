// The center's behavior, as its clients see it, with no disk or sockets.
import ./tests/support/bench { Bench, leyte }
import ./tests/support/model { quiet_time }
import ./tests/support/phones { ana, ben, cora }

test "a rejected change to the network is told why" {
  var bench = leyte(5, ["CAPACITY leyte 0", "CAPACITY ta 1000000000"])
  for (line, reason) in [
    ("CAPACITY samar 5", "missing"),
    ("CAPACITY leyte -1", "bad"),
    ("CAPACITY leyte 1000000001", "bad"),
    ("CAPACITY leyte 5 5", "bad"),
    ("LINK - - 5", "bad"),
    ("LINK Samar - 5", "bad"),
    ("LINK leyte leyte 5", "cycle"),
    ("TOWER tc samar 5", "missing"),
    ("TOWER tc ta 5", "kind"),
  ] {
    expect bench.operator(line) == "ERR {reason}"
  }
}

test "a body with one of Unicode's line breaks is refused, and uses up no id" {
  var bench = Bench {}
  for verb in ["TEXT", "NOTICE"] {
    for body in ["a\u{85}b", "a\u{2028}b", "a\u{2029}b"] {
      expect bench.operator("{verb} {ana} x {body}") == "ERR bad"
    }
  }

  // The first two of these share bytes with a line break.
  for at, body in ["a…b", "aÅb", "añb"] {
    expect bench.operator("TEXT {ana} x {body}") == "OK {at + 1}"
  }
}

test "a phone is at the tower that reported it last, and only that tower can lose it" {
  var bench = leyte(5, [])
  expect bench.agent("ta", "REACH {ana} {ben}") == "OK"
  expect bench.agent("tb", "REACH {ana}") == "OK"
  expect bench.agent("ta", "LOST {ana} {ben}") == "OK"
  expect bench.operator("PHONE {ana}") == "OK held=0 tower=tb"
  expect bench.operator("PHONE {ben}") == "OK held=0 tower=-"
}

test "an ended call's phones are unreachable at once, before they're all forgotten" {
  calls_anew = each(false, true)
  var bench = leyte(0, ["TEXT {ana} x one", "TEXT {ben} x two"])
  _ = bench.agent("ta", "REACH {ana} {ben} {cora}")
  if calls_anew { bench.center.call_in("ta", 2) } else { bench.center.hang_up("ta", 1) }
  bench.center.forget_phones("ta", each(0..=3))
  for line in ["ALERT - 60 x surge", "CAPACITY leyte 5"] { _ = bench.operator(line) }

  expect bench.operator("NODE ta").ends_with(" phones=0")
  expect bench.operator("PHONE {cora}") == "OK held=0 tower=-"
  expect bench.in_flight() == []

  _ = bench.agent("tb", "REACH {ben}")
  bench.center.forget_phones("ta", 3)
  expect bench.operator("PHONE {ben}") == "OK held=2 tower=tb"
  expect bench.center.coverage.total_contacts() == 1
}

test "texts are held until the phone is reachable, and then go one at a time, in order" {
  var bench = leyte(5, ["TEXT {ana} Nanay one", "TEXT {ana} Tatay two"])
  expect bench.in_flight() == []

  _ = bench.agent("ta", "REACH {ana}")
  expect bench.in_flight() == ["one"]
  _ = bench.agent("tb", "REACH {ana}")
  expect bench.in_flight() == ["one"]
  bench.answer("ACK", "one")
  expect bench.in_flight() == ["two"]
}

test "across towers, a shared link carries notices first, and then everyone's first text" {
  var bench = leyte(0, [
    "TEXT {ana} x ana-1",
    "TEXT {ana} x ana-2",
    "TEXT {ben} x ben-1",
    "NOTICE {cora} x surge",
  ])
  _ = bench.agent("ta", "REACH {ana}")
  _ = bench.agent("tb", "REACH {ben} {cora}")
  _ = bench.operator("CAPACITY leyte 1")
  for body in ["surge", "ana-1", "ben-1", "ana-2"] {
    expect bench.in_flight() == [body]
    bench.answer("ACK", body)
  }
}

test "a phone's turns are kept, whether or not it has run out of messages" {
  has_run_out = each(true, false)
  var bench = leyte(1, ["TEXT {ana} x ana-1"])
  _ = bench.agent("ta", "REACH {ana} {ben}")
  _ = bench.operator("CAPACITY leyte 0")
  if has_run_out { bench.answer("ACK", "ana-1") }
  _ = bench.operator("TEXT {ana} x ana-2")
  if not has_run_out { bench.answer("ACK", "ana-1") }

  _ = bench.operator("TEXT {ben} x ben-1")
  _ = bench.operator("CAPACITY leyte 1")
  expect bench.in_flight() == ["ben-1"]
}

test "turns are forgotten just as the quiet time ends, even if the timer is behind" {
  time = each(quiet_time - 1ms, quiet_time)
  has_timer_run = each(true, false)
  var bench = leyte(1, ["TEXT {ana} x ana-1"])
  _ = bench.agent("ta", "REACH {ana} {ben}")
  bench.answer("ACK", "ana-1")
  _ = bench.operator("CAPACITY leyte 0")
  if has_timer_run { bench.wait(time) } else { bench.now += time }
  expect bench.center.backlog.quiet.has(ana) == (time < quiet_time or not has_timer_run)

  for line in ["TEXT {ana} x ana-2", "TEXT {ben} x ben-1"] { _ = bench.operator(line) }

  bench.wait(quiet_time * 2)  // This doesn't count, since they have texts held.
  _ = bench.operator("CAPACITY leyte 1")
  expect bench.in_flight() == [if time < quiet_time { "ben-1" } else { "ana-2" }]
}

test "phones that keep getting single new texts don't hold back someone's second" {
  var bench = leyte(1, [
    "TEXT {ana} x ana-1",
    "TEXT {ana} x ana-2",
    "TEXT {ana} x ana-3",
    "TEXT {ben} x ben-1",
    "TEXT {cora} x cora-1",
  ])
  _ = bench.agent("ta", "REACH {ana} {ben} {cora}")
  for round in 1..=3 {
    for (name, phone) in [("ana", ana), ("ben", ben), ("cora", cora)] {
      expect bench.in_flight() == ["{name}-{round}"]
      bench.answer("ACK", "{name}-{round}")
      if phone != ana { _ = bench.operator("TEXT {phone} x {name}-{round + 1}") }
    }
  }
}

test "a phone's texts don't put its notices back, nor its notices its texts" {
  var bench = leyte(1, ["TEXT {ana} x ana-1", "TEXT {ana} x ana-2", "TEXT {ana} x ana-3"])
  _ = bench.agent("ta", "REACH {ana} {ben}")
  _ = bench.operator("CAPACITY leyte 0")
  bench.answer("ACK", "ana-1")
  for line in [
    "NOTICE {ana} x ana-surge",
    "NOTICE {ana} x ana-flood",
    "NOTICE {ben} x ben-surge",
    "TEXT {ben} x ben-1",
    "CAPACITY leyte 1",
  ] {
    _ = bench.operator(line)
  }

  for body in ["ana-surge", "ben-surge", "ana-flood", "ben-1", "ana-2", "ana-3"] {
    expect bench.in_flight() == [body]
    bench.answer("ACK", body)
  }
}

test "a phone that keeps dropping out doesn't keep a link to itself" {
  verb = each("MISS", "FAIL")
  var bench = leyte(1, ["TEXT {ana} x ana-1", "TEXT {ben} x ben-1"])
  _ = bench.agent("ta", "REACH {ana} {ben}")
  _ = bench.operator("CAPACITY leyte 0")
  if verb == "FAIL" { _ = bench.agent("ta", "LOST {ana}") }
  bench.answer(verb, "ana-1")
  _ = bench.agent("ta", "REACH {ana}")
  _ = bench.operator("CAPACITY leyte 1")
  expect bench.in_flight() == ["ben-1"]
}

test "an answer after a timeout isn't a second turn" {
  verb = each("ACK", "FAIL", "MISS")
  var bench = leyte(1, ["TEXT {ana} x ana-1"])
  _ = bench.agent("ta", "REACH {ana}")
  _ = bench.operator("CAPACITY leyte 0")
  bench.wait(30s)
  bench.answer(verb, "ana-1")
  expect bench.center.backlog.turns_of(ana, :text) == 1
}

test "a link whose capacity is cut takes nothing new until it's back under it" {
  var bench = leyte(2, ["TEXT {ana} x a", "TEXT {ben} x b", "TEXT {cora} x c"])
  _ = bench.agent("ta", "REACH {ana} {ben}")
  _ = bench.agent("tb", "REACH {cora}")
  _ = bench.operator("CAPACITY leyte 1")
  bench.answer("ACK", "a")
  expect bench.in_flight() == ["b"]
  bench.answer("ACK", "b")
  expect bench.in_flight() == ["c"]
}

test "a delivery can be acknowledged only once, and only by its own tower" {
  var bench = leyte(5, ["TEXT {ana} x one", "TEXT {ana} x two"])
  _ = bench.agent("ta", "REACH {ana}")
  expect bench.agent("tb", "ACK 1") == "ERR stale"
  expect bench.agent("ta", "ACK 1") == "OK"
  expect bench.agent("ta", "ACK 1") == "ERR stale"
  expect bench.in_flight() == ["two"]
}

test "a notice doesn't wait out the retry delay of a text" {
  var bench = leyte(1, ["TEXT {ana} x hello"])
  _ = bench.agent("ta", "REACH {ana}")
  bench.wait(30s)
  _ = bench.operator("NOTICE {ana} x surge")
  expect bench.in_flight() == ["surge"]
}

test "an allowance grows to the tower's capacity, halves with each timeout, and never runs out" {
  var bench = leyte(100, [])
  for i in 0..30 {
    _ = bench.operator("TEXT {ana}{i} x {i}")
    _ = bench.agent("ta", "REACH {ana}{i}")
  }

  expect bench.operator("NODE ta") == "OK parent=leyte capacity=10 load=2 allowance=2 phones=30"
  bench.wait(10s)
  bench.answer("ACK", "1")
  expect bench.operator("NODE ta").contains("load=3 allowance=3 ")
  for i in 2..15 { bench.answer("ACK", "{i}") }
  expect bench.operator("NODE ta").contains("load=10 allowance=10 ")
  expect bench.operator("NODE leyte") == "OK parent=- capacity=100 load=10"

  bench.wait(20s)  // Only the first delivery times out.
  expect bench.operator("NODE ta").contains("load=9 allowance=5 ")
  bench.wait(10s)
  expect bench.operator("NODE ta").contains("load=1 allowance=1 ")
  bench.answer("ACK", "0")  // A late success earns nothing.
  expect bench.operator("NODE ta").contains("load=1 allowance=1 ")
  expect bench.operator("NODE tb").contains("load=0 allowance=2 ")
}
