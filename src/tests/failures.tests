// Rules 4 and 5 of NOTES.md: what a FAIL or a MISS costs a message.
import server/scenarios { power_loss, start }
import ./support/bench { Absence, leyte }
import ./support/phones { ana }
import ./support/scene { send, sign_in, with_network }

with scenarios

// ## On the bench

test "a text that keeps failing at a reachable phone is abandoned, and the next one goes" {
  var bench = leyte(5, ["TEXT {ana} x one", "TEXT {ana} x two"])
  _ = bench.agent("ta", "REACH {ana}")
  bench.fail_five_times()
}

test "a failure that's reported twice counts once" {
  var bench = leyte(5, ["TEXT {ana} x one"])
  _ = bench.agent("ta", "REACH {ana}")
  expect bench.agent("ta", "FAIL 1") == "OK"
  expect bench.agent("ta", "FAIL 1") == "ERR stale"
}

test "however a phone is unreachable, and however often, its text keeps every retry" {
  (absence, ending) = each(
    (none, "MISS"),
    (some(Absence.lost), "FAIL"),
    (some(Absence.moved), "FAIL"),
    (some(Absence.lost), "timeout"),
    (some(Absence.hung_up), "timeout"),
  )
  var bench = leyte(5, ["TEXT {ana} x one", "TEXT {ana} x two"])
  for _ in 0..10 {
    _ = bench.agent("ta", "REACH {ana}")
    expect bench.in_flight() == ["one"]
    if absence is some(way) { bench.leave(way) }
    if ending == "timeout" { bench.wait(30s) } else { bench.answer(ending, "one") }
    if absence == :moved { bench.answer("MISS", "one") }  // It has been sent again, to tb.
    if absence == :hung_up { bench.center.call_in("ta", 1) }

    expect bench.in_flight() == []
    bench.wait(1m)
  }

  _ = bench.agent("ta", "REACH {ana}")
  bench.fail_five_times()
}

test "a failure is free if the phone was away during the delivery, even though it's back" {
  absence = each(Absence.all)
  is_late = each(false, true)
  var bench = leyte(1, ["TEXT {ana} x one", "TEXT {ana} x two"])
  _ = bench.agent("ta", "REACH {ana}")
  for _ in 0..6 {
    if is_late { bench.wait(30s) }
    bench.drop_out(absence)
    bench.answer("FAIL", "one")
    expect bench.in_flight() == ["one"]
  }

  expect bench.operator("TOTALS") == "OK held=2 delivered=0 abandoned=0"
  bench.fail_five_times()
}

test "reporting a reachable phone again doesn't make a failure free" {
  var bench = leyte(1, ["TEXT {ana} x one"])
  _ = bench.agent("ta", "REACH {ana}")
  for _ in 0..5 {
    _ = bench.agent("ta", "REACH {ana}")
    bench.answer("FAIL", "one")
    expect bench.in_flight() == []
    bench.wait(1m)
  }

  expect bench.operator("TOTALS") == "OK held=0 delivered=0 abandoned=1"
}

// ## Through the server

test "a failure is free if the server restarted during the delivery" {
  with_network(() => {
    expect send("ops", "TEXT {ana} Nanay hi") == "OK 1"
    expect send("ta", "REACH {ana}") == "OK\nDELIVER 1 1 text {ana} Nanay hi"
    for id in 1..=6 {
      power_loss()
      start([])
      sign_in("{id}", "ta")
      expect send("{id}", "REACH {ana}") == "OK"
      expect send("{id}", "FAIL {id}") == "OK\nDELIVER {id + 1} 1 text {ana} Nanay hi"
    }
  })
}
