// Rule 4 of NOTES.md: a timeout uses no retry unless its agent has been heard from since.
import server/scenarios { close, wait }
import /src/access { Client }
import ./support/bench { leyte }
import ./support/phones { ana }
import ./support/pinging {
  expect_no_more_deliveries, expect_tries, receive_pinging, with_quick_times,
}
import ./support/scene { quick_times, receive, send, sign_in, with_network, with_nodes }

with scenarios

type Sequel = acknowledges | pings | calls_anew

// ## On the bench

test "a retry delay begins again until its own agent sends a line during it" {
  first = each("TEXT {ana}", "NOTICE {ana}", "ALERT ta 3600")
  line = each("PING", "HELP", "ACK 99")
  var bench = leyte(1, ["{first} x one"])
  _ = bench.agent("ta", "REACH {ana}")
  _ = bench.agent("ta", "PING")  // This is before the timeout.
  bench.wait(30s)
  for _ in 0..6 {
    _ = bench.agent("tb", "PING")
    _ = bench.send(Client { name: "ta", role: :sender }, "PING")
    bench.wait(1m)
    expect bench.in_flight() == []
  }

  _ = bench.agent("ta", line)
  bench.wait(1m - 1ms)
  expect bench.in_flight() == []
  bench.wait(1ms)
  expect bench.in_flight() == ["one"]
  expect bench.center.message((ana, if first.starts_with("TEXT") { 1 } else { 0 }, 1)).retries_left
    == 3
}

// ## Through the server

test "an agent whose connection dies without a word is dropped before a text is abandoned" {
  with_network(() => {
    expect send("ops", "TEXT {ana} Nanay hi") == "OK 1"
    expect send("ta", "REACH {ana}") == "OK\nDELIVER 1 1 text {ana} Nanay hi"
    wait(9m)
    expect receive("ta") == "BYE idle"
    sign_in("later", "ops")
    expect send("later", "PHONE {ana}") == "OK held=1 tower=-"
  })
}

test "one line from an agent that then says nothing costs one retry, and its drop costs none" {
  with_quick_times(() => {
    expect send("ops", "TEXT {ana} Nanay one") == "OK 1"
    expect receive("ta") == "DELIVER 1 1 text {ana} Nanay one"
    wait(2s)
    var heard = send("ta", "PING")
    wait(125s)
    heard.add("\n{receive("ta")}")
    expect heard == "OK\nDELIVER 2 1 text {ana} Nanay one\nBYE idle"

    close("ta")
    sign_in("ta", "ta")
    expect send("ta", "REACH {ana}") == "OK\nDELIVER 3 1 text {ana} Nanay one"
    expect_tries([4, 5, 6])
    expect_no_more_deliveries()
  })
}

test "a notice keeps its retries while its agent says nothing, and can still be answered" {
  sequel = each(Sequel.all)
  with_quick_times(() => {
    notice = "1 notice {ana} NDRRMC Lumikas na"
    expect send("ops", "NOTICE {ana} NDRRMC Lumikas na") == "OK 1"
    wait(5s)
    expect receive("ta") == "DELIVER 1 {notice}"
    expect send("ops", "TOTALS") == "OK held=1 delivered=0 abandoned=0"
    match sequel {
      :acknowledges => expect send("ta", "ACK 1") == "OK"
      :pings => {
        for id in 2..=5 { expect receive_pinging() == "DELIVER {id} {notice}" }
        expect receive_pinging(5s) == ""
      }
      :calls_anew => {
        sign_in("again", "ta")
        var reply = send("again", "REACH {ana}")
        for id in 2..=6 {
          if reply == "OK" { reply.add("\n{receive("again")}") }
          expect reply == "OK\nDELIVER {id} {notice}"
          reply = send("again", "FAIL {id}")
        }
      }
    }

    delivered = if sequel is :acknowledges { 1 } else { 0 }
    expect send("ops", "TOTALS") == "OK held=0 delivered={delivered} abandoned={1 - delivered}"
  })
}

test "a notice follows its phone from an agent that says nothing, and has all its retries" {
  with_nodes(["TOWER ta - 1", "TOWER tb - 1"], quick_times, () => {
    notice = "1 notice {ana} NDRRMC Lumikas na"
    expect send("ta", "REACH {ana}") == "OK"
    expect send("ops", "NOTICE {ana} NDRRMC Lumikas na") == "OK 1"
    wait(2s)

    var line = "REACH {ana}"
    for id in 2..=6 {
      sent_at = Clock.monotonic()
      var reply = send("tb", line)
      if reply == "OK" { reply.add("\n{receive("tb")}") }
      expect reply == "OK\nDELIVER {id} {notice}"
      expect Clock.monotonic() - sent_at < 1s
      line = "FAIL {id}"
    }

    expect send("tb", line) == "OK"
    expect receive("ta") == "DELIVER 1 {notice}"
    expect send("ta", "ACK 1") == "ERR stale"
    expect send("ops", "TOTALS") == "OK held=0 delivered=0 abandoned=1"
  })
}

test "a copy is held while its agent says nothing, until a cancel frees the text behind it" {
  with_nodes(["TOWER ta - 1"], quick_times, () => {
    expect send("ta", "REACH {ana}") == "OK"
    expect send("ops", "ALERT ta 3600 NDRRMC Lumikas na") == "OK 1"
    expect send("ops", "TEXT {ana} x hi") == "OK 2"
    wait(2s)
    expect receive("ta") == "DELIVER 1 1 notice {ana} NDRRMC Lumikas na"
    expect send("ops", "STATUS 1") == "OK state=live held=1 delivered=0 abandoned=0 dropped=0"

    expect send("ops", "CANCEL 1") == "OK"
    expect send("ops", "STATUS 1") == "OK state=cancelled held=0 delivered=0 abandoned=0 dropped=1"
    expect receive("ta") == "DELIVER 2 2 text {ana} x hi"
    expect send("ta", "ACK 1\nACK 2") == "ERR stale\nOK"
  })
}
