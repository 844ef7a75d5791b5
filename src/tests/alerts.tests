// Rules 9 to 11 of NOTES.md: who gets a copy of an alert, and what becomes of it.
import tasks
import server/scenarios { close, move_clock, wait, write_bytes }
import ./support/bench { leyte }
import ./support/phones { ana, ben, cora, dan }
import ./support/pinging { receive_pinging, wait_for_timeout, with_quick_times }
import ./support/scene { Meanwhile, receive, restart, send, sign_in, the_alert, with_network }

with scenarios

// ## On the bench

test "a copy in its retry delay is dropped as its alert ends, and its late answer is stale" {
  (verb, is_cancelled) = (each("ACK", "FAIL", "MISS"), each(true, false))
  var bench = leyte(1, ["ALERT leyte 40 x surge", "TEXT {ana} x hi"])
  _ = bench.agent("ta", "REACH {ana}")
  bench.wait(40s - 1ms)
  expect bench.operator("STATUS 1") == "OK state=live held=1 delivered=0 abandoned=0 dropped=0"
  if is_cancelled { _ = bench.operator("CANCEL 1") } else { bench.now += 1ms }

  expect bench.agent("ta", "{verb} 1") == "ERR stale"
  expect bench.in_flight() == ["hi"]
  expect bench.operator("STATUS 1").ends_with("held=0 delivered=0 abandoned=0 dropped=1")
  expect bench.center.backlog.turns_of(ana, :notice) == 1
}

test "a fifth failure drops a copy whose alert has ended, and doesn't abandon it" {
  var bench = leyte(1, ["ALERT leyte 3600 x surge"])
  _ = bench.agent("ta", "REACH {ana}")
  for _ in 0..4 {
    bench.answer("FAIL", "surge")
    bench.wait(1m)
  }

  _ = bench.operator("CANCEL 1")
  bench.answer("FAIL", "surge")
  expect bench.operator("STATUS 1") == "OK state=cancelled held=0 delivered=0 abandoned=0 dropped=1"
}

test "an ended alert leaves only its counts, and the turns of the phones that it was sent to" {
  var bench = leyte(1, ["ALERT leyte 3600 x surge"])
  _ = bench.agent("ta", "REACH {ana} {ben} {cora}")
  _ = bench.operator("CANCEL 1")
  bench.answer("ACK", "surge")
  bench.finish_alert_work()
  center = bench.center
  expect center.alerts.recipients.size() == 0 and center.alerts.notices.size() == 0
  expect center.backlog.held() == 0 and center.backlog.quiet.all().keys() == [ana]
}

// ## Through the server

test "an alert that's malformed, denied or one too many is refused, and uses no id" {
  with_network(() => {
    for rest in ["0 x hi", "604801 x hi", "1h x hi", "60 x", "60 x ", "60 x a\u{2028}b"] {
      expect send("ops", "ALERT leyte {rest}") == "ERR bad"
    }

    expect send("ops", "ALERT Leyte 60 x hi\nCANCEL one\nSTATUS") == "ERR bad\nERR bad\nERR bad"
    expect send("ops", "ALERT samar 3600 NDRRMC Lumikas na") == "ERR missing"
    sign_in("gateway", "gateway")
    for line in [the_alert, "CANCEL 1", "STATUS 1"] {
      for client in ["gateway", "ta"] { expect send(client, line) == "ERR denied" }
    }

    expect send("ops", "NOTICE {ana} NDRRMC hi") == "OK 1"
    expect send("ops", "CANCEL 1") == "ERR missing"
    expect send("ops", "STATUS 1") == "ERR missing"

    longest = "ALERT leyte 604800 NDRRMC Lumikas na"
    for id in 2..=101 { expect send("ops", longest) == "OK {id}" }
    expect send("ops", longest) == "ERR full"
    expect send("ops", "CANCEL 2") == "OK"
    expect send("ops", longest) == "OK 102"
  })
}

test "an alert expires whatever happens meanwhile, and an ending is final" {
  meanwhile = each(Meanwhile.all)
  with_network(() => {
    for id in 1..=2 { expect send("ops", "ALERT - 5 x hi") == "OK {id}" }
    expect send("ops", "CANCEL 2") == "OK"
    expect send("ops", "STATUS 1") == "OK state=live held=0 delivered=0 abandoned=0 dropped=0"
    if meanwhile is :clock_set_back { move_clock(-24h) }
    if meanwhile is :down { restart(["ops"], 6s) } else { wait(6s) }

    move_clock(-1h)
    restart(["ops"])
    expect send("ops", "CANCEL 1") == "OK"
    expect send("ops", "STATUS 1").starts_with("OK state=expired ")
    expect send("ops", "STATUS 2").starts_with("OK state=cancelled ")
  })
}

test "each phone in an alert's area gets a copy, and copies that tie go by their phones" {
  with_network(() => {
    for (tower, phone) in [("ta", ben), ("tb", ana), ("tc", cora)] {
      expect send(tower, "REACH {phone}") == "OK"
    }

    expect send("ops", the_alert) == "OK 1"
    expect receive("tb") == "DELIVER 1 1 notice {ana} NDRRMC Lumikas na"
    expect receive("ta") == "" and receive("tc") == ""
    expect send("ops", "STATUS 1") == "OK state=live held=2 delivered=0 abandoned=0 dropped=0"

    expect send("ops", "ALERT - 60 PAGASA Signal 4") == "OK 2"
    expect send("ops", "PHONE {ben}") == "OK held=2 tower=ta"
    expect send("ops", "TOTALS") == "OK held=5 delivered=0 abandoned=0"
    expect receive("tc") == "DELIVER 2 2 notice {cora} PAGASA Signal 4"
    expect send("tc", "ACK 2") == "OK"
    expect send("tb", "ACK 1") == "OK"
    expect receive("ta") == "DELIVER 3 1 notice {ben} NDRRMC Lumikas na"
    expect send("ta", "ACK 3") == "OK"
    expect receive("tb") == "DELIVER 4 2 notice {ana} PAGASA Signal 4"
    expect send("tb", "ACK 4") == "OK"
    expect receive("ta") == "DELIVER 5 2 notice {ben} PAGASA Signal 4"
    expect send("ta", "ACK 5") == "OK"
    expect send("ops", "TOTALS") == "OK held=0 delivered=5 abandoned=0"
  })
}

test "a phone that's reported later gets a copy with the alert's age, and never another" {
  with_network(() => {
    expect send("ops", "TEXT {ana} x hi") == "OK 1"
    expect send("ops", the_alert) == "OK 2"
    expect send("ops", "NOTICE {ana} x surge") == "OK 3"
    expect send("ta", "REACH {ana}") == "OK\nDELIVER 1 2 notice {ana} NDRRMC Lumikas na"
    expect send("ta", "ACK 1") == "OK\nDELIVER 2 3 notice {ana} x surge"
    expect send("ta", "ACK 2") == "OK\nDELIVER 3 1 text {ana} x hi"
    expect send("ta", "ACK 3\nLOST {ana}") == "OK\nOK"
    expect send("tb", "REACH {ana}") == "OK"

    restart(["ops", "ta"])
    expect send("ta", "REACH {ana}") == "OK"
    expect send("ta", "REACH {ben}") == "OK\nDELIVER 4 2 notice {ben} NDRRMC Lumikas na"
    expect send("ops", "STATUS 2") == "OK state=live held=1 delivered=1 abandoned=0 dropped=0"
  })
}

test "a copy follows its phone out of the area, and a tower that's moved in gets copies" {
  with_network(() => {
    expect send("ops", "CAPACITY leyte 0") == "OK"
    expect send("ta", "REACH {ana}") == "OK"
    expect send("tc", "REACH {cora}") == "OK"
    expect send("ops", the_alert) == "OK 1"
    expect send("tc", "REACH {ana}") == "OK\nDELIVER 1 1 notice {ana} NDRRMC Lumikas na"
    expect send("tc", "ACK 1") == "OK"
    expect send("ops", "CAPACITY leyte 1") == "OK"
    expect receive("ta") == "" and receive("tc") == ""

    expect send("ops", "TOWER tc leyte 5") == "OK"
    expect receive("tc") == "DELIVER 2 1 notice {cora} NDRRMC Lumikas na"
    expect send("tc", "ACK 2") == "OK"
    expect send("ops", "STATUS 1") == "OK state=live held=0 delivered=2 abandoned=0 dropped=0"
  })
}

test "a copy has its own retries, and isn't made again once it's abandoned" {
  with_network(["--retry-delay", "200ms"], () => {
    expect send("ta", "REACH {ana} {ben}") == "OK"
    expect send("ops", the_alert) == "OK 1"
    expect receive("ta") == "DELIVER 1 1 notice {ana} NDRRMC Lumikas na"
    expect send("ta", "FAIL 1") == "OK\nDELIVER 2 1 notice {ben} NDRRMC Lumikas na"
    expect send("ta", "ACK 2") == "OK"
    for id in 3..=6 {
      expect receive("ta") == "DELIVER {id} 1 notice {ana} NDRRMC Lumikas na"
      expect send("ta", "FAIL {id}") == "OK"
    }

    expect send("ta", "LOST {ana}\nREACH {ana}") == "OK\nOK"
    expect receive("ta") == ""
    expect send("ops", "STATUS 1") == "OK state=live held=0 delivered=1 abandoned=1 dropped=0"
    expect send("ops", "TOTALS") == "OK held=0 delivered=1 abandoned=1"
  })
}

test "a copy that's never answered is abandoned, or dropped if its alert ends first" {
  is_cancelled = each(false, true)
  with_quick_times(() => {
    expect send("ops", "ALERT ta 3600 NDRRMC Lumikas na") == "OK 1"
    expect receive_pinging() == "DELIVER 1 1 notice {ana} NDRRMC Lumikas na"
    expect send("ops", "TEXT {ana} Nanay one") == "OK 2"

    expect receive_pinging() == "DELIVER 2 1 notice {ben} NDRRMC Lumikas na"
    expect send("ta", "ACK 2") == "OK\nDELIVER 3 1 notice {cora} NDRRMC Lumikas na"
    expect send("ta", "ACK 3") == "OK\nDELIVER 4 1 notice {dan} NDRRMC Lumikas na"
    expect send("ta", "ACK 4") == "OK\nDELIVER 5 1 notice {ana} NDRRMC Lumikas na"
    for id in 6..=8 {
      expect receive_pinging() == "DELIVER {id} 1 notice {ana} NDRRMC Lumikas na"
    }

    text = "DELIVER 9 2 text {ana} Nanay one"
    wait_for_timeout()
    if is_cancelled {
      expect send("ops", "CANCEL 1") == "OK"
      expect write_bytes("ta", "", 10ms).bytes() == "{text}\n"
      expect send("ops", "STATUS 1")
        == "OK state=cancelled held=0 delivered=3 abandoned=0 dropped=1"
    } else {
      expect receive_pinging() == text
      expect send("ops", "STATUS 1") == "OK state=live held=0 delivered=3 abandoned=1 dropped=0"
    }
  })
}

test "a cancel drops the waiting copies, and leaves one in flight until it ends" {
  ending = each("ACK", "FAIL", "MISS", "timeout")
  with_network(() => {
    expect send("ta", "REACH {ana} {ben}") == "OK"
    expect send("ops", the_alert) == "OK 1"
    expect receive("ta") == "DELIVER 1 1 notice {ana} NDRRMC Lumikas na"
    expect send("ops", "TEXT {ben} x hi") == "OK 2"
    expect send("ops", "CANCEL 1") == "OK"
    expect receive("ta") == ""
    expect send("ops", "NODE leyte") == "OK parent=- capacity=1 load=1"
    expect send("ops", "STATUS 1") == "OK state=cancelled held=1 delivered=0 abandoned=0 dropped=1"

    text = "DELIVER 2 2 text {ben} x hi"
    if ending == "timeout" {
      wait(30s)
      expect receive("ta") == text
      expect send("ta", "ACK 1") == "ERR stale"
    } else {
      expect send("ta", "{ending} 1") == "OK\n{text}"
    }

    delivered = if ending == "ACK" { 1 } else { 0 }
    expect send("ops", "STATUS 1")
      == "OK state=cancelled held=0 delivered={delivered} abandoned=0 dropped={2 - delivered}"
  })
}

test "an expiry frees the text behind a copy's retry delay, even if the server was down for it" {
  is_killed = each(false, true)
  with_network(() => {
    expect send("ta", "REACH {ana}") == "OK"
    expect send("ops", "ALERT ta 2 NDRRMC Lumikas na") == "OK 1"
    expect send("ops", "TEXT {ana} x hi") == "OK 2"
    expect receive("ta") == "DELIVER 1 1 notice {ana} NDRRMC Lumikas na"
    expect send("ta", "FAIL 1") == "OK"
    expect receive("ta") == ""

    text = "DELIVER 2 2 text {ana} x hi"
    if is_killed {
      restart(["ops", "ta"], 3s)
      expect send("ta", "REACH {ana}") == "OK\n{text}"
    } else {
      wait(1s)
      expect receive("ta") == text
    }

    expect send("ta", "ACK 2\nREACH {ben}") == "OK\nOK"
    expect send("ops", "CANCEL 1") == "OK"
    expect send("ops", "STATUS 1") == "OK state=expired held=0 delivered=0 abandoned=0 dropped=1"
  })
}

// This runs many times, with a crash, a power loss or a bad disk at each write in turn.
test "whatever fails, an alert's counts add up, and no copy comes twice or after a cancel" {
  set_time_limit(120s)
  with_network(() => {
    expect send("ta", "REACH {ana} {ben}") == "OK"
    expect send("ops", the_alert) == "OK 1"
    expect receive("ta") == "DELIVER 1 1 notice {ana} NDRRMC Lumikas na"
    (acknowledged, cancelled) = simulate(() => (send("ta", "ACK 1"), send("ops", "CANCEL 1")))

    // Any delivery at ta times out, and its retry delay ends.
    close("ta")
    wait(36s)
    move_clock(1m)
    wait(6s)

    sign_in("again", "tb")
    var phones = List<Text>(), reply = send("again", "REACH {ana} {ben}")
    while reply.words().list() is ["OK", "DELIVER", id, _, _, phone, ..] {
      expect not phones.has(phone)
      phones.push(phone)
      reply = send("again", "ACK {id}")
    }

    if acknowledged.starts_with("OK") { expect not phones.has(ana) }
    sign_in("later", "ops")
    status = send("later", "STATUS 1")
    if cancelled == "OK" or status.contains("cancelled") {
      expect phones == []
      delivered = if acknowledged.starts_with("OK") or status.contains("delivered=1") {
        1
      } else {
        0
      }

      expect status
        == "OK state=cancelled held=0 delivered={delivered} abandoned=0 dropped={2 - delivered}"
    } else {
      expect status == "OK state=live held=0 delivered=2 abandoned=0 dropped=0"
    }
  })
}

test "when a cancel races an answer and a report, only the copies that were sent stay held" {
  with_network(() => {
    expect send("ta", "REACH {ana}") == "OK"
    expect send("ops", the_alert) == "OK 1"
    expect receive("ta") == "DELIVER 1 1 notice {ana} NDRRMC Lumikas na"
    replies = simulate(only: [], () => tasks.map_index(3, i => match i {
      0 => send("ops", "CANCEL 1")
      1 => send("ta", "FAIL 1")
      else => send("tb", "REACH {ben}")
    }))

    sent = (replies + [receive("ta"), receive("tb")]).sum(text => text.count("DELIVER"))
    expect send("ops", "STATUS 1").starts_with("OK state=cancelled held={sent} delivered=0 ")
    expect send("ops", "PHONE {ana}") == "OK held=0 tower=ta"
    expect send("ops", "PHONE {ben}") == "OK held={sent} tower=tb"
  })
}
