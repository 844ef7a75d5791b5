// The center's behavior, as its clients see it, with no disk or sockets.
import ./tests/support/bench { Bench, leyte }
import ./tests/support/model { quiet_time }
import ./tests/support/phones { ana, ben, cora }

test "a rejected change to the network is told why" {
  var bench = leyte(5, ["CAPACITY leyte 0", "CAPACITY ta 1000000000"])
  for (line, reason) in [
    ("CAPACITY samar 5", "missing"),
    ("CAPACITY leyte -1", "bad"),
    ("CAPACITY leyte 1000000001", "bad"),
    ("CAPACITY leyte 5 5", "bad"),
    ("LINK - - 5", "bad"),
    ("LINK Samar - 5", "bad"),
    ("LINK leyte leyte 5", "cycle"),
    ("TOWER tc samar 5", "missing"),
    ("TOWER tc ta 5", "kind"),
  ] {
    expect bench.operator(line) == "ERR {reason}"
  }
}

test "a body with one of Unicode's line breaks is refused, and uses up no id" {
  var bench = Bench {}
  for verb in ["TEXT", "NOTICE"] {
    for body in ["a\u{85}b", "a\u{2028}b", "a\u{2029}b"] {
      expect bench.operator("{verb} {ana} x {body}") == "ERR bad"
    }
  }

  // The first two of these share bytes with a line break.
  for at, body in ["a…b", "aÅb", "añb"] {
    expect bench.operator("TEXT {ana} x {body}") == "OK {at + 1}"
  }
}

test "a phone is at the tower that reported it last, and only that tower can lose it" {
  var bench = leyte(5, [])
  expect bench.agent("ta", "REACH {ana} {ben}") == "OK"
  expect bench.agent("tb", "REACH {ana}") == "OK"
  expect bench.agent("ta", "LOST {ana} {ben}") == "OK"
  expect bench.operator("PHONE {ana}") == "OK held=0 tower=tb"
  expect bench.operator("PHONE {ben}") == "OK held=0 tower=-"
}

test "an ended call's phones are unreachable at once, before they're all forgotten" {
  calls_anew = each(false, true)
  var bench = leyte(0, ["TEXT {ana} x one", "TEXT {ben} x two"])
  _ = bench.agent("ta", "REACH {ana} {ben} {cora}")
  if calls_anew { bench.center.call_in("ta", 2) } else { bench.center.hang_up("ta", 1) }
  bench.center.forget_phones("ta", each(0..=3))
  for line in ["ALERT - 60 x surge", "CAPACITY leyte 5"] { _ = bench.operator(line) }

  expect bench.operator("NODE ta").ends_with(" phones=0")
  expect bench.operator("PHONE {cora}") == "OK held=0 tower=-"
  expect bench.in_flight() == []

  _ = bench.agent("tb", "REACH {ben}")
  bench.center.forget_phones("ta", 3)
  expect bench.operator("PHONE {ben}") == "OK held=2 tower=tb"
  expect bench.center.coverage.total_contacts() == 1
}

test "with no room, nothing joins the network, but what's there can still move" {
  var bench = leyte(5, [])
  bench.limits.network_size = 4
  expect bench.agent("ta", "REACH {ana} {ben}") == "ERR full"
  expect bench.agent("ta", "REACH {ana}") == "OK"

  bench.limits.network_size = each(4, 0)
  expect bench.operator("LINK samar - 5") == "ERR full"
  expect bench.operator("TOWER tc leyte 5") == "ERR full"
  expect bench.agent("tb", "REACH {ana} {ben}") == "ERR full"
  expect bench.operator("NODE tb").ends_with("phones=0")

  expect bench.operator("TOWER tb - 5") == "OK"
  expect bench.agent("tb", "REACH {ana}") == "OK"
  expect bench.operator("NODE tb") == "OK parent=- capacity=5 load=0 allowance=2 phones=1"
}

test "texts are held until the phone is reachable, and then go one at a time, in order" {
  var bench = leyte(5, ["TEXT {ana} Nanay one", "TEXT {ana} Tatay two"])
  expect bench.in_flight() == []

  _ = bench.agent("ta", "REACH {ana}")
  expect bench.in_flight() == ["one"]
  _ = bench.agent("tb", "REACH {ana}")
  expect bench.in_flight() == ["one"]
  bench.answer("ACK", "one")
  expect bench.in_flight() == ["two"]
}

test "across towers, a shared link carries notices first, and then everyone's first text" {
  var bench = leyte(0, [
    "TEXT {ana} x ana-1",
    "TEXT {ana} x ana-2",
    "TEXT {ben} x ben-1",
    "NOTICE {cora} x surge",
  ])
  _ = bench.agent("ta", "REACH {ana}")
  _ = bench.agent("tb", "REACH {ben} {cora}")
  _ = bench.operator("CAPACITY leyte 1")
  for body in ["surge", "ana-1", "ben-1", "ana-2"] {
    expect bench.in_flight() == [body]
    bench.answer("ACK", body)
  }
}

test "a phone's turns are kept, whether or not it has run out of messages" {
  has_run_out = each(true, false)
  var bench = leyte(1, ["TEXT {ana} x ana-1"])
  _ = bench.agent("ta", "REACH {ana} {ben}")
  _ = bench.operator("CAPACITY leyte 0")
  if has_run_out { bench.answer("ACK", "ana-1") }
  _ = bench.operator("TEXT {ana} x ana-2")
  if not has_run_out { bench.answer("ACK", "ana-1") }

  _ = bench.operator("TEXT {ben} x ben-1")
  _ = bench.operator("CAPACITY leyte 1")
  expect bench.in_flight() == ["ben-1"]
}

test "turns are forgotten just as the quiet time ends, even if the timer is behind" {
  time = each(quiet_time - 1ms, quiet_time)
  has_timer_run = each(true, false)
  var bench = leyte(1, ["TEXT {ana} x ana-1"])
  _ = bench.agent("ta", "REACH {ana} {ben}")
  bench.answer("ACK", "ana-1")
  _ = bench.operator("CAPACITY leyte 0")
  if has_timer_run { bench.wait(time) } else { bench.now += time }
  expect bench.center.backlog.quiet.has(ana) == (time < quiet_time or not has_timer_run)

  for line in ["TEXT {ana} x ana-2", "TEXT {ben} x ben-1"] { _ = bench.operator(line) }

  bench.wait(quiet_time * 2)  // This doesn't count, since they have texts held.
  _ = bench.operator("CAPACITY leyte 1")
  expect bench.in_flight() == [if time < quiet_time { "ben-1" } else { "ana-2" }]
}

test "phones that keep getting single new texts don't hold back someone's second" {
  var bench = leyte(1, [
    "TEXT {ana} x ana-1",
    "TEXT {ana} x ana-2",
    "TEXT {ana} x ana-3",
    "TEXT {ben} x ben-1",
    "TEXT {cora} x cora-1",
  ])
  _ = bench.agent("ta", "REACH {ana} {ben} {cora}")
  for round in 1..=3 {
    for (name, phone) in [("ana", ana), ("ben", ben), ("cora", cora)] {
      expect bench.in_flight() == ["{name}-{round}"]
      bench.answer("ACK", "{name}-{round}")
      if phone != ana { _ = bench.operator("TEXT {phone} x {name}-{round + 1}") }
    }
  }
}

test "a phone's texts don't put its notices back, nor its notices its texts" {
  var bench = leyte(1, ["TEXT {ana} x ana-1", "TEXT {ana} x ana-2", "TEXT {ana} x ana-3"])
  _ = bench.agent("ta", "REACH {ana} {ben}")
  _ = bench.operator("CAPACITY leyte 0")
  bench.answer("ACK", "ana-1")
  for line in [
    "NOTICE {ana} x ana-surge",
    "NOTICE {ana} x ana-flood",
    "NOTICE {ben} x ben-surge",
    "TEXT {ben} x ben-1",
    "CAPACITY leyte 1",
  ] {
    _ = bench.operator(line)
  }

  for body in ["ana-surge", "ben-surge", "ana-flood", "ben-1", "ana-2", "ana-3"] {
    expect bench.in_flight() == [body]
    bench.answer("ACK", body)
  }
}

test "a phone that keeps dropping out doesn't keep a link to itself" {
  verb = each("MISS", "FAIL")
  var bench = leyte(1, ["TEXT {ana} x ana-1", "TEXT {ben} x ben-1"])
  _ = bench.agent("ta", "REACH {ana} {ben}")
  _ = bench.operator("CAPACITY leyte 0")
  if verb == "FAIL" { _ = bench.agent("ta", "LOST {ana}") }
  bench.answer(verb, "ana-1")
  _ = bench.agent("ta", "REACH {ana}")
  _ = bench.operator("CAPACITY leyte 1")
  expect bench.in_flight() == ["ben-1"]
}

test "an answer after a timeout isn't a second turn" {
  verb = each("ACK", "FAIL", "MISS")
  var bench = leyte(1, ["TEXT {ana} x ana-1"])
  _ = bench.agent("ta", "REACH {ana}")
  _ = bench.operator("CAPACITY leyte 0")
  bench.wait(30s)
  bench.answer(verb, "ana-1")
  expect bench.center.backlog.turns_of(ana, :text) == 1
}

test "a link whose capacity is cut takes nothing new until it's back under it" {
  var bench = leyte(2, ["TEXT {ana} x a", "TEXT {ben} x b", "TEXT {cora} x c"])
  _ = bench.agent("ta", "REACH {ana} {ben}")
  _ = bench.agent("tb", "REACH {cora}")
  _ = bench.operator("CAPACITY leyte 1")
  bench.answer("ACK", "a")
  expect bench.in_flight() == ["b"]
  bench.answer("ACK", "b")
  expect bench.in_flight() == ["c"]
}

test "with room for one text's delivery, the next waits until that's over, but notices don't" {
  ending = each("ACK", "FAIL", "MISS", "timeout")
  var bench = leyte(5, ["TEXT {ana} x one", "TEXT {ben} x two", "NOTICE {cora} x surge"])
  bench.text_room = 1
  _ = bench.agent("ta", "REACH {ana}")
  _ = bench.agent("tb", "REACH {ben} {cora}")
  expect bench.in_flight() == ["one", "surge"]
  bench.answer("ACK", "surge")
  expect not bench.center.needs_tending(bench.timing(bench.now), bench.now)

  if ending == "timeout" { bench.time_out() } else { bench.answer(ending, "one") }
  if ending is "FAIL" | "timeout" {
    expect bench.in_flight() == []
    bench.wait(1m)
  }

  expect bench.in_flight() == ["two"]
}

test "a delivery can be acknowledged only once, and only by its own tower" {
  var bench = leyte(5, ["TEXT {ana} x one", "TEXT {ana} x two"])
  _ = bench.agent("ta", "REACH {ana}")
  expect bench.agent("tb", "ACK 1") == "ERR stale"
  expect bench.agent("ta", "ACK 1") == "OK"
  expect bench.agent("ta", "ACK 1") == "ERR stale"
  expect bench.in_flight() == ["two"]
}

test "a notice doesn't wait out the retry delay of a text" {
  var bench = leyte(1, ["TEXT {ana} x hello"])
  _ = bench.agent("ta", "REACH {ana}")
  bench.wait(30s)
  _ = bench.operator("NOTICE {ana} x surge")
  expect bench.in_flight() == ["surge"]
}

test "an allowance grows to the tower's capacity, halves with each timeout, and never runs out" {
  var bench = leyte(100, [])
  for i in 0..30 {
    _ = bench.operator("TEXT {ana}{i} x {i}")
    _ = bench.agent("ta", "REACH {ana}{i}")
  }

  expect bench.operator("NODE ta") == "OK parent=leyte capacity=10 load=2 allowance=2 phones=30"
  bench.wait(10s)
  bench.answer("ACK", "1")
  expect bench.operator("NODE ta").contains("load=3 allowance=3 ")
  for i in 2..15 { bench.answer("ACK", "{i}") }
  expect bench.operator("NODE ta").contains("load=10 allowance=10 ")
  expect bench.operator("NODE leyte") == "OK parent=- capacity=100 load=10"

  bench.wait(20s)  // Only the first delivery times out.
  expect bench.operator("NODE ta").contains("load=9 allowance=5 ")
  bench.wait(10s)
  expect bench.operator("NODE ta").contains("load=1 allowance=1 ")
  bench.answer("ACK", "0")  // A late success earns nothing.
  expect bench.operator("NODE ta").contains("load=1 allowance=1 ")
  expect bench.operator("NODE tb").contains("load=0 allowance=2 ")
}

// ## Alerts

test "a copy in its retry delay is dropped as its alert ends, and its late answer is stale" {
  (verb, is_cancelled) = (each("ACK", "FAIL", "MISS"), each(true, false))
  var bench = leyte(1, ["ALERT leyte 40 x surge", "TEXT {ana} x hi"])
  _ = bench.agent("ta", "REACH {ana}")
  bench.wait(40s - 1ms)
  expect bench.operator("STATUS 1") == "OK state=live held=1 delivered=0 abandoned=0 dropped=0"
  if is_cancelled { _ = bench.operator("CANCEL 1") } else { bench.now += 1ms }

  expect bench.agent("ta", "{verb} 1") == "ERR stale"
  expect bench.in_flight() == ["hi"]
  expect bench.operator("STATUS 1").ends_with("held=0 delivered=0 abandoned=0 dropped=1")
  expect bench.center.backlog.turns_of(ana, :notice) == 1
}

test "a fifth failure drops a copy whose alert has ended, and doesn't abandon it" {
  var bench = leyte(1, ["ALERT leyte 3600 x surge"])
  _ = bench.agent("ta", "REACH {ana}")
  for _ in 0..4 {
    bench.answer("FAIL", "surge")
    bench.wait(1m)
  }

  _ = bench.operator("CANCEL 1")
  bench.answer("FAIL", "surge")
  expect bench.operator("STATUS 1") == "OK state=cancelled held=0 delivered=0 abandoned=0 dropped=1"
}

test "an ended alert leaves only its counts, and the turns of the phones that it was sent to" {
  var bench = leyte(1, ["ALERT leyte 3600 x surge"])
  _ = bench.agent("ta", "REACH {ana} {ben} {cora}")
  _ = bench.operator("CANCEL 1")
  bench.answer("ACK", "surge")
  bench.finish_alert_work()
  center = bench.center
  expect center.alerts.recipients.size() == 0 and center.alerts.notices.size() == 0
  expect center.backlog.held() == 0 and center.backlog.quiet.all().keys() == [ana]
}

fn crowd(number: Int) -> Text { "+63918{number.zero_pad(7)}" }

// The tower ta reaches more phones than one change deals with, and its round comes before tb's.
fn crowded_leyte() -> Bench {
  var bench = leyte(5, ["CAPACITY ta 0"])
  expect bench.agent("ta", "REACH {List.filled_by(2_500, crowd).join(" ")}") == "OK"
  expect bench.agent("tb", "REACH {ana}") == "OK"
  bench
}

fn Bench.finish_alert_work(edit self) {
  while @center.has_alert_work() { @center.work_on_alerts(@now, @now - quiet_time) }
}

test "a message doesn't slip ahead of a copy that a large alert has yet to make" {
  verb = each("TEXT", "NOTICE")
  var bench = crowded_leyte()
  _ = bench.operator("ALERT leyte 60 x surge")
  expect bench.in_flight() == []
  _ = bench.operator("{verb} {ana} x hi")
  expect bench.in_flight() == ["surge"]

  bench.answer("ACK", "surge")
  bench.finish_alert_work()
  expect bench.operator("STATUS 1") == "OK state=live held=2500 delivered=1 abandoned=0 dropped=0"
}

test "a copy that a large alert has yet to drop is neither sent nor answered late" {
  var bench = crowded_leyte()
  _ = bench.operator("ALERT leyte 60 x surge")
  bench.finish_alert_work()
  _ = bench.operator("TEXT {crowd(2_499)} x hi")
  bench.wait(30s)
  if each(true, false) { _ = bench.operator("CANCEL 1") } else { bench.now += 30s }

  expect bench.agent("tb", "ACK 1") == "ERR stale"
  _ = bench.operator("CAPACITY ta 5")
  while bench.center.needs_tending(bench.timing(bench.now), bench.now) { bench.wait(0s) }
  expect bench.in_flight() == ["hi"]

  bench.finish_alert_work()
  expect bench.operator("STATUS 1").ends_with("held=0 delivered=0 abandoned=0 dropped=2501")
}

test "a fifth timeout doesn't abandon a copy that a large alert has yet to drop" {
  var bench = crowded_leyte()
  _ = bench.operator("ALERT leyte 450 x surge")
  bench.finish_alert_work()
  _ = bench.center.dispatch(bench.now)
  for _ in 0..5 {
    expect bench.in_flight() == ["surge"]
    bench.wait(30s)
    _ = bench.agent("tb", "PING")
    bench.wait(1m)
  }

  bench.finish_alert_work()
  expect bench.operator("STATUS 1")
    == "OK state=expired held=0 delivered=0 abandoned=0 dropped=2501"
}

test "a round stops if its alert ends or its tower leaves, and misses nobody if it starts again" {
  var bench = crowded_leyte()
  for line in ["ALERT leyte 60 x a", "TOWER ta - 0"] { _ = bench.operator(line) }
  _ = bench.agent("ta", "REACH {crowd(5_000)}")
  bench.finish_alert_work()
  expect bench.operator("PHONE {crowd(5_000)}") == "OK held=0 tower=ta"

  for line in ["TOWER ta leyte 0", "ALERT - 60 x b", "ALERT ta 60 x c", "CANCEL 2"] {
    _ = bench.operator(line)
  }

  bench.finish_alert_work()
  for (id, held) in [(1, 2_502), (2, 0), (3, 2_501)] {
    expect bench.operator("STATUS {id}").contains(" held={held} ")
  }
}

test "with no room for copies, a command that would make one has no effect, and others work" {
  var bench = leyte(0, ["TOWER tb - 0", "ALERT leyte 60 x surge"])
  _ = bench.agent("ta", "REACH {ana}")
  _ = bench.agent("tb", "REACH {ben}")
  bench.limits.copy_meter = each(0, bench.center.copy_meter())
  expect bench.operator("ALERT - 60 x flood") == "ERR full"
  expect bench.operator("TOWER tb leyte 5") == "ERR full"
  expect bench.operator("TOWER tb ta 5") == "ERR kind"
  expect bench.operator("TOWER tb samar 5") == "ERR missing"
  expect bench.agent("ta", "REACH {ana} {ben} {cora}") == "ERR full"
  expect bench.operator("NODE tb") == "OK parent=- capacity=0 load=0 allowance=2 phones=1"
  expect bench.operator("PHONE {cora}") == "OK held=0 tower=-"

  for line in ["TOWER ta - 0", "TOWER ta leyte 0", "LINK samar leyte 1"] {
    expect bench.operator(line) == "OK"
  }

  expect bench.agent("tb", "REACH {ana} {cora}") == "OK"
  expect bench.agent("ta", "REACH {ana}") == "OK"
  expect bench.operator("ALERT samar 60 x flood") == "OK 2"
  expect bench.operator("TOTALS") == "OK held=1 delivered=0 abandoned=0"
}

test "the room for copies that have yet to be made isn't given out again" {
  var bench = crowded_leyte()
  _ = bench.operator("ALERT leyte 60 x surge")
  reserved = bench.center.rounds.reserved_memory()
  expect reserved > 1_500 * 80

  bench.limits.copy_meter = bench.center.copy_meter()
  expect bench.agent("tb", "REACH {ben}") == "ERR full"
  bench.finish_alert_work()
  expect bench.center.rounds.reserved_memory() == 0
  expect bench.operator("TOTALS") == "OK held=2501 delivered=0 abandoned=0"
}
