// Rules 2 and 3 of NOTES.md: notices go first, and a phone's texts keep their order.
import server/scenarios
import ./support/bench { leyte }
import ./support/phones { ana, ben, cora, dan }
import ./support/pinging { expect_no_more_deliveries, receive_pinging, with_quick_times }
import ./support/scene { send }

with scenarios

// ## On the bench

test "texts are held until the phone is reachable, and then go one at a time, in order" {
  var bench = leyte(5, ["TEXT {ana} Nanay one", "TEXT {ana} Tatay two"])
  expect bench.in_flight() == []

  _ = bench.agent("ta", "REACH {ana}")
  expect bench.in_flight() == ["one"]
  _ = bench.agent("tb", "REACH {ana}")
  expect bench.in_flight() == ["one"]
  bench.answer("ACK", "one")
  expect bench.in_flight() == ["two"]
}

test "across towers, a shared link carries notices first, and then everyone's first text" {
  var bench = leyte(0, [
    "TEXT {ana} x ana-1",
    "TEXT {ana} x ana-2",
    "TEXT {ben} x ben-1",
    "NOTICE {cora} x surge",
  ])
  _ = bench.agent("ta", "REACH {ana}")
  _ = bench.agent("tb", "REACH {ben} {cora}")
  _ = bench.operator("CAPACITY leyte 1")
  for body in ["surge", "ana-1", "ben-1", "ana-2"] {
    expect bench.in_flight() == [body]
    bench.answer("ACK", body)
  }
}

test "a notice doesn't wait out the retry delay of a text" {
  var bench = leyte(1, ["TEXT {ana} x hello"])
  _ = bench.agent("ta", "REACH {ana}")
  bench.wait(30s)
  _ = bench.operator("NOTICE {ana} x surge")
  expect bench.in_flight() == ["surge"]
}

// ## Through the server

test "notices that are never answered hold up their neighbor's text for just five rounds" {
  with_quick_times(() => {
    phones = [ana, ben, cora]
    lines = phones.map(phone => "NOTICE {phone} x surge") + ["TEXT {dan} Nanay hi"]
    expect send("ops", lines.join("\n")) == "OK 1\nOK 2\nOK 3\nOK 4"
    for i in 0..15 {
      expect receive_pinging() == "DELIVER {i + 1} {i % 3 + 1} notice {phones[i % 3]} x surge"
    }

    expect receive_pinging() == "DELIVER 16 4 text {dan} Nanay hi"
    expect send("ta", "ACK 16") == "OK"
    expect_no_more_deliveries()
    expect send("ops", "TOTALS") == "OK held=0 delivered=1 abandoned=3"
  })
}
