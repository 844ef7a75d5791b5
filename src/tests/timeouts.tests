// Rules 4 and 5 of NOTES.md: what a timeout costs a message, while its agent keeps talking.
import server/scenarios { checkpoint, close, move_clock, set_disk_fault, wait, write_bytes }
import ./support/bench { Absence, Bench, leyte }
import ./support/phones { ana, ben, cora }
import ./support/pinging {
  expect_no_more_deliveries, expect_tries, receive_pinging, wait_for_timeout, with_quick_times,
}
import ./support/scene { receive, restart, send, sign_in, with_network }

with scenarios

// Lets the deliveries in flight time out, and their retry delays end.
fn Bench.leave_unanswered(edit self) {
  @time_out()
  @wait(1m)
}

// ## On the bench

test "a timeout frees the link, and the text is retried later with nothing overtaking it" {
  var bench = leyte(1, ["TEXT {ana} x ana-1", "TEXT {ana} x ana-2", "TEXT {ben} x ben-1"])
  _ = bench.agent("ta", "REACH {ana} {ben}")
  bench.wait(30s - 1ms)
  expect bench.in_flight() == ["ana-1"]
  bench.wait(1ms)
  expect bench.in_flight() == ["ben-1"]

  bench.answer("ACK", "ben-1")
  bench.wait(1m - 1ms)
  expect bench.in_flight() == []
  bench.wait(1ms)
  expect bench.in_flight() == ["ana-1"]
  expect bench.agent("ta", "ACK 1") == "ERR stale"
}

test "a late acknowledgment saves the phone a second copy" {
  var bench = leyte(1, ["TEXT {ana} x one", "TEXT {ana} x two"])
  _ = bench.agent("ta", "REACH {ana}")
  bench.wait(40s)
  bench.answer("ACK", "one")
  expect bench.in_flight() == ["two"]
}

test "a message is abandoned just as its fifth timeout's retry delay ends, and the next one goes" {
  first = each("TEXT {ana}", "NOTICE {ana}", "ALERT ta 3600")
  var bench = leyte(1, ["{first} x one", "TEXT {ana} x two"])
  for _ in 0..5 {
    _ = bench.agent("ta", "REACH {ana}")  // Reporting it again doesn't make a timeout free.
    expect bench.in_flight() == ["one"]
    bench.time_out()
    bench.wait(1m - 1ms)
    expect bench.in_flight() == []
    expect bench.operator("TOTALS") == "OK held=2 delivered=0 abandoned=0"
    bench.wait(1ms)
  }

  expect bench.in_flight() == ["two"]
  expect bench.operator("TOTALS") == "OK held=1 delivered=0 abandoned=1"
}

test "a timeout is free if the phone was away before its retry delay ended, even though it's back" {
  absence = each(Absence.all)
  is_late = each(false, true)
  var bench = leyte(1, ["TEXT {ana} x one", "TEXT {ana} x two"])
  _ = bench.agent("ta", "REACH {ana}")
  for _ in 0..6 {
    if not is_late { bench.drop_out(absence) }
    bench.time_out()
    if is_late { bench.drop_out(absence) }
    bench.wait(1m)
    expect bench.in_flight() == ["one"]
  }

  bench.fail_five_times()
}

test "a timeout is free if its agent's call has ended, even before that's recorded" {
  ended_call = each(1, 2)  // The agent of ta is on call 1.
  var bench = leyte(1, ["TEXT {ana} x one"])
  _ = bench.agent("ta", "REACH {ana}")
  bench.time_out()
  bench.wait(1m, [ended_call])
  expect bench.center.message((ana, 1, 1)).retries_left == if ended_call == 1 { 4 } else { 3 }
}

test "a text's timeout is free if a notice misses its phone during the retry delay" {
  var bench = leyte(1, ["TEXT {ana} x one"])
  _ = bench.agent("ta", "REACH {ana}")
  bench.wait(30s)
  _ = bench.operator("NOTICE {ana} x surge")
  bench.answer("MISS", "surge")
  _ = bench.agent("ta", "REACH {ana}")
  expect bench.agent("ta", "ACK 3") == "OK"
  bench.wait(1m)
  expect bench.center.message((ana, 1, 1)).retries_left == 4
}

test "a fifth timeout that's answered with a late MISS uses nothing" {
  var bench = leyte(1, ["TEXT {ana} x one"])
  _ = bench.agent("ta", "REACH {ana}")
  for _ in 0..4 { bench.leave_unanswered() }

  bench.wait(30s)
  bench.answer("MISS", "one")
  bench.wait(1m)
  _ = bench.agent("ta", "REACH {ana}")
  expect bench.in_flight() == ["one"]
  bench.leave_unanswered()
  expect bench.operator("TOTALS") == "OK held=0 delivered=0 abandoned=1"
}

// ## Through the server

test "a text that's never answered is abandoned and logged, and the next goes with no command" {
  with_quick_times(() => {
    since = checkpoint()
    expect send("ops", "TEXT {ana} Nanay one\nTEXT {ana} Nanay two") == "OK 1\nOK 2"
    expect_tries([1, 2, 3, 4, 5])
    wait_for_timeout()
    expect send("ops", "NODE ta\nTOTALS").lines() == [
      "OK parent=leyte capacity=5 load=0 allowance=1 phones=4",
      "OK held=2 delivered=0 abandoned=0",
    ]
    expect not since.was_logged("abandoned")

    expect receive_pinging() == "DELIVER 6 2 text {ana} Nanay two"
    expect since.was_logged("message 1 is out of retries, and was abandoned")
    expect send("ta", "ACK 6") == "OK"
    expect send("ops", "TOTALS") == "OK held=0 delivered=1 abandoned=1"
  })
}

test "failures and timeouts use the same four retries" {
  with_quick_times(() => {
    expect send("ops", "TEXT {ana} Nanay one") == "OK 1"
    for id in 1..=5 {
      expect_tries([id])
      if id is not 3..=4 { expect send("ta", "FAIL {id}") == "OK" }
    }

    expect send("ops", "TOTALS") == "OK held=0 delivered=0 abandoned=1"
  })
}

test "a fifth timeout can be acknowledged during its retry delay, and no later" {
  is_too_late = each(false, true)
  with_quick_times(() => {
    expect send("ops", "TEXT {ana} Nanay one") == "OK 1"
    expect_tries([1, 2, 3, 4, 5])
    wait_for_timeout()
    if is_too_late {
      expect receive_pinging(400ms) == ""
      expect send("ta", "ACK 5") == "ERR stale"
      expect send("ops", "TOTALS") == "OK held=0 delivered=0 abandoned=1"
    } else {
      expect send("ta", "ACK 5") == "OK"
      expect send("ops", "TOTALS") == "OK held=0 delivered=1 abandoned=0"
    }
  })
}

test "a delivery that times out and then fails uses just one retry" {
  with_quick_times(() => {
    expect send("ops", "TEXT {ana} Nanay one") == "OK 1"
    for id in 1..=5 {
      expect_tries([id])
      wait_for_timeout()
      expect send("ta", "FAIL {id}") == "OK"
    }

    expect_no_more_deliveries()
    expect send("ops", "TOTALS") == "OK held=0 delivered=0 abandoned=1"
  })
}

test "a retry that a timeout used survives a restart, but a delivery that spans one is free" {
  // Delivery 2 is over, in flight or in its retry delay as the server is killed.
  (pause, last_id) = each((2s, 5), (0s, 6), (300ms, 6))
  with_quick_times(() => {
    expect send("ops", "TEXT {ana} Nanay one") == "OK 1"
    expect_tries([1, 2])
    expect send("ops", "CAPACITY ta 0") == "OK"
    expect receive_pinging(pause) == ""
    restart(["ops", "ta"])
    expect send("ta", "REACH {ana}") == "OK"
    expect send("ops", "CAPACITY ta 1") == "OK"
    for id in 3..=last_id { expect_tries([id]) }

    expect_no_more_deliveries()
    expect send("ops", "TOTALS") == "OK held=0 delivered=0 abandoned=1"
  })
}

test "a timeout is free if its agent hung up, even if the disk was failing just then" {
  set_time_limit(120s)

  // This decides whether the timer or the hang-up is tried first.
  outage = 1s + 300ms * each(0..24)
  fault = each(scenarios.DiskFault.error, :full)
  with_quick_times(() => {
    expect send("ops", "TEXT {ana} Nanay one") == "OK 1"
    expect_tries([1, 2, 3, 4, 5])
    wait_for_timeout()
    set_disk_fault(fault)
    _ = send("ops", "TEXT {ben} Nanay hi")
    close("ta")
    wait(outage)
    set_disk_fault(:ok)
    wait(30s)
    sign_in("later", "ops")
    expect send("later", "PHONE {ana}") == "OK held=1 tower=-"
  })
}

test "what an agent does during a retry delay still counts if the disk stalls past its end" {
  set_time_limit(120s)
  action = each("ACK 5", "LOST {ana}", "hang up")
  with_quick_times(() => {
    since = checkpoint()
    expect send("ops", "TEXT {ana} Nanay one") == "OK 1"
    expect_tries([1, 2, 3, 4, 5])

    // Ben's delivery keeps the timer at work, so one of its changes waits through the stall.
    expect send("ops", "TEXT {ben} Nanay hi") == "OK 2"
    expect receive_pinging() == "DELIVER 6 2 text {ben} Nanay hi"
    set_disk_fault(:slow(3s))
    _ = write_bytes("ops", "TEXT {cora} Nanay hi\n", 150ms)
    if action == "hang up" { close("ta") } else { _ = send("ta", action) }
    set_disk_fault(:ok)
    wait(10s)
    expect not since.was_logged("message 1 is out of retries")
  })
}

test "setting the clock back doesn't hold up a retry" {
  with_network(() => {
    expect send("ops", "TEXT {ana} Nanay hi") == "OK 1"
    expect send("ta", "REACH {ana}") == "OK\nDELIVER 1 1 text {ana} Nanay hi"
    move_clock(-24h)
    wait(45s)
    expect send("ta", "PING") == "OK"
    wait(46s)
    expect receive("ta") == "DELIVER 2 1 text {ana} Nanay hi"
  })
}
