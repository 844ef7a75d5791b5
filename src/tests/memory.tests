// Rule 13 of NOTES.md, and what's refused once there's no room. A scene has no memory limit, so the
// scripts in test/ do the rest.
import /src/center { Center }
import /src/room { Room }
import ./support/bench { crowded_leyte, leyte }
import ./support/phones { ana, ben, cora }

test "with room for one text's delivery, the next waits until that's over, but notices don't" {
  ending = each("ACK", "FAIL", "MISS", "timeout")
  var bench = leyte(5, ["TEXT {ana} x one", "TEXT {ben} x two", "NOTICE {cora} x surge"])
  bench.text_room = 1
  _ = bench.agent("ta", "REACH {ana}")
  _ = bench.agent("tb", "REACH {ben} {cora}")
  expect bench.in_flight() == ["one", "surge"]
  bench.answer("ACK", "surge")
  expect not bench.needs_tending()

  if ending == "timeout" { bench.time_out() } else { bench.answer(ending, "one") }
  if ending is "FAIL" | "timeout" {
    expect bench.in_flight() == []
    bench.wait(1m)
  }

  expect bench.in_flight() == ["two"]
}

test "with no room, nothing joins the network, but what's there can still move" {
  var bench = leyte(5, [])
  bench.room = Room(bench.center, entries: 1)
  expect bench.agent("ta", "REACH {ana} {ben}") == "ERR full"
  expect bench.agent("ta", "REACH {ana}") == "OK"

  // The room has just been used up, or other changes have overrun it.
  if each(false, true) { bench.room = Room(Center(), entries: 0) }
  expect bench.operator("LINK samar - 5") == "ERR full"
  expect bench.operator("TOWER tc leyte 5") == "ERR full"
  expect bench.agent("tb", "REACH {ana} {ben}") == "ERR full"
  expect bench.operator("NODE tb").ends_with("phones=0")

  expect bench.operator("TOWER tb - 5") == "OK"
  expect bench.agent("tb", "REACH {ana}") == "OK"
  expect bench.operator("NODE tb") == "OK parent=- capacity=5 load=0 allowance=2 phones=1"
}

test "with no room for copies, a command that would make one has no effect, and others work" {
  var bench = leyte(0, ["TOWER tb - 0", "ALERT leyte 60 x surge"])
  _ = bench.agent("ta", "REACH {ana}")
  _ = bench.agent("tb", "REACH {ben}")

  // Other changes have overrun the room, or there was none to begin with.
  bench.room = Room(if each(true, false) { Center() } else { copy bench.center }, copy_bytes: 0)
  expect bench.operator("ALERT - 60 x flood") == "ERR full"
  expect bench.operator("TOWER tb leyte 5") == "ERR full"
  expect bench.operator("TOWER tb ta 5") == "ERR kind"
  expect bench.operator("TOWER tb samar 5") == "ERR missing"
  expect bench.agent("ta", "REACH {ana} {ben} {cora}") == "ERR full"
  expect bench.operator("NODE tb") == "OK parent=- capacity=0 load=0 allowance=2 phones=1"
  expect bench.operator("PHONE {cora}") == "OK held=0 tower=-"

  for line in ["TOWER ta - 0", "TOWER ta leyte 0", "LINK samar leyte 1"] {
    expect bench.operator(line) == "OK"
  }

  expect bench.agent("tb", "REACH {ana} {cora}") == "OK"
  expect bench.agent("ta", "REACH {ana}") == "OK"
  expect bench.operator("ALERT samar 60 x flood") == "OK 2"
  expect bench.operator("TOTALS") == "OK held=1 delivered=0 abandoned=0"
}

test "the room for copies that have yet to be made isn't given out again" {
  var bench = crowded_leyte()
  _ = bench.operator("ALERT leyte 60 x surge")
  reserved = bench.center.rounds.reserved_memory()
  expect reserved > 1_500 * 80

  bench.room = Room(bench.center, copy_bytes: 0)
  expect bench.agent("tb", "REACH {ben}") == "ERR full"
  bench.finish_alert_work()
  expect bench.center.rounds.reserved_memory() == 0
  expect bench.operator("TOTALS") == "OK held=2501 delivered=0 abandoned=0"
}
