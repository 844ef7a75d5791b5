// Rules 9 to 11 of NOTES.md, when an alert has more copies than one change can make or drop.
import tasks
import server/scenarios
import ./support/bench { crowd, crowded_leyte }
import ./support/phones { ana }
import ./support/scene { report_crowd, send, send_all, sign_in, the_alert, with_network }

with scenarios

// ## On the bench

test "a message doesn't slip ahead of a copy that a large alert has yet to make" {
  verb = each("TEXT", "NOTICE")
  var bench = crowded_leyte()
  _ = bench.operator("ALERT leyte 60 x surge")
  expect bench.in_flight() == []
  _ = bench.operator("{verb} {ana} x hi")
  expect bench.in_flight() == ["surge"]

  bench.answer("ACK", "surge")
  bench.finish_alert_work()
  expect bench.operator("STATUS 1") == "OK state=live held=2500 delivered=1 abandoned=0 dropped=0"
}

test "a copy that a large alert has yet to drop is neither sent nor answered late" {
  var bench = crowded_leyte()
  _ = bench.operator("ALERT leyte 60 x surge")
  bench.finish_alert_work()
  _ = bench.operator("TEXT {crowd(2_499)} x hi")
  bench.wait(30s)
  if each(true, false) { _ = bench.operator("CANCEL 1") } else { bench.now += 30s }

  expect bench.agent("tb", "ACK 1") == "ERR stale"
  _ = bench.operator("CAPACITY ta 5")
  while bench.needs_tending() { bench.wait(0s) }
  expect bench.in_flight() == ["hi"]

  bench.finish_alert_work()
  expect bench.operator("STATUS 1").ends_with("held=0 delivered=0 abandoned=0 dropped=2501")
}

test "a fifth timeout doesn't abandon a copy that a large alert has yet to drop" {
  var bench = crowded_leyte()
  _ = bench.operator("ALERT leyte 450 x surge")
  bench.finish_alert_work()
  _ = bench.center.dispatch(bench.now)
  for _ in 0..5 {
    expect bench.in_flight() == ["surge"]
    bench.wait(30s)
    _ = bench.agent("tb", "PING")
    bench.wait(1m)
  }

  bench.finish_alert_work()
  expect bench.operator("STATUS 1")
    == "OK state=expired held=0 delivered=0 abandoned=0 dropped=2501"
}

test "a round stops if its alert ends or its tower leaves, and misses nobody if it starts again" {
  var bench = crowded_leyte()
  for line in ["ALERT leyte 60 x a", "TOWER ta - 0"] { _ = bench.operator(line) }
  _ = bench.agent("ta", "REACH {crowd(5_000)}")
  bench.finish_alert_work()
  expect bench.operator("PHONE {crowd(5_000)}") == "OK held=0 tower=ta"

  for line in ["TOWER ta leyte 0", "ALERT - 60 x b", "ALERT ta 60 x c", "CANCEL 2"] {
    _ = bench.operator(line)
  }

  bench.finish_alert_work()
  for (id, held) in [(1, 2_502), (2, 0), (3, 2_501)] {
    expect bench.operator("STATUS {id}").contains(" held={held} ")
  }
}

// ## Through the server

test "a reply, and the lines that came with it, wait until its copies are made or dropped" {
  with_network(() => {
    expect send("ops", "CAPACITY leyte 0") == "OK"
    for prefix, tower in ["ta", "tc"] { expect report_crowd(tower, prefix).count("OK") == 5 }
    lines: List<Text> = [
      the_alert,
      "STATUS 1",
      "TOWER tc leyte 5",
      "STATUS 1",
      "CANCEL 1",
      "STATUS 1",
    ]
    expect send_all("ops", lines).lines() == [
      "OK 1",
      "OK state=live held=1250 delivered=0 abandoned=0 dropped=0",
      "OK",
      "OK state=live held=2500 delivered=0 abandoned=0 dropped=0",
      "OK",
      "OK state=cancelled held=0 delivered=0 abandoned=0 dropped=2500",
    ]
  })
}

test "when alerts, reports and a move come at once, each phone gets one copy of each" {
  set_time_limit(120s)
  with_network(() => {
    expect send("ops", "CAPACITY leyte 0") == "OK"
    expect report_crowd("tc", 0).count("OK") == 5
    for name in ["second", "third"] { sign_in(name, "ops") }
    replies = simulate(only: [], () => tasks.map_index(4, i => match i {
      0 => send("ops", the_alert)
      1 => send("second", the_alert)
      2 => send("third", "TOWER tc leyte 5")
      else => send("ta", "REACH {ana} +639000000 +639040249")
    }))

    expect replies.sorted() == ["OK", "OK", "OK 1", "OK 2"]
    for id in 1..=2 {
      expect send("ops", "STATUS {id}")
        == "OK state=live held=1251 delivered=0 abandoned=0 dropped=0"
    }
  })
}

test "towers that report crowds at once under an alert each get all their replies and copies" {
  set_time_limit(120s)
  with_network(() => {
    expect send("ops", "CAPACITY leyte 0") == "OK"
    expect send("ops", the_alert) == "OK 1"
    replies = simulate(only: [], () => tasks.map_index(2, i => report_crowd(["ta", "tb"][i], i)))
    expect replies.all(text => text.lines() == ["OK"; 5])
    expect send("ops", "STATUS 1") == "OK state=live held=2500 delivered=0 abandoned=0 dropped=0"
  })
}
