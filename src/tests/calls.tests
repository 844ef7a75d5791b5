// Which phones are reachable, as agents report them, hang up and call in again.
import tasks
import server/scenarios { close, set_disk_fault, wait, write_bytes }
import ./support/bench { leyte }
import ./support/phones { ana, ben, cora }
import ./support/scene {
  receive, report_crowd, send, send_all, sign_in, with_network, with_nodes, with_server,
}

with scenarios

type Ending = closed | too_long | silent

// ## On the bench

test "a phone is at the tower that reported it last, and only that tower can lose it" {
  var bench = leyte(5, [])
  expect bench.agent("ta", "REACH {ana} {ben}") == "OK"
  expect bench.agent("tb", "REACH {ana}") == "OK"
  expect bench.agent("ta", "LOST {ana} {ben}") == "OK"
  expect bench.operator("PHONE {ana}") == "OK held=0 tower=tb"
  expect bench.operator("PHONE {ben}") == "OK held=0 tower=-"
}

test "an ended call's phones are unreachable at once, before they're all forgotten" {
  calls_anew = each(false, true)
  var bench = leyte(0, ["TEXT {ana} x one", "TEXT {ben} x two"])
  _ = bench.agent("ta", "REACH {ana} {ben} {cora}")
  if calls_anew { bench.center.call_in("ta", 2) } else { bench.center.hang_up("ta", 1) }
  bench.center.forget_phones("ta", each(0..=3))
  for line in ["ALERT - 60 x surge", "CAPACITY leyte 5"] { _ = bench.operator(line) }

  expect bench.operator("NODE ta").ends_with(" phones=0")
  expect bench.operator("PHONE {cora}") == "OK held=0 tower=-"
  expect bench.in_flight() == []

  _ = bench.agent("tb", "REACH {ben}")
  bench.center.forget_phones("ta", 3)
  expect bench.operator("PHONE {ben}") == "OK held=2 tower=tb"
  expect bench.center.coverage.total_contacts() == 1
}

// ## Through the server

test "an agent can't call in for a tower that isn't in the network" {
  with_server(() => {
    expect send("ta", "HELLO secret-token-of-ta") == "BYE missing"
  })
}

test "an agent can't call in for a link" {
  with_nodes(["LINK ta - 1"], () => {
    reply = write_bytes("ta", "HELLO secret-token-of-ta\n", 1s)
    expect reply.bytes() == "BYE kind\n"
    expect reply.is_closed()
    expect send("ops", "NODE ta") == "OK parent=- capacity=1 load=0"
  })
}

test "a tower's phones become unreachable when its agent hangs up" {
  with_network(() => {
    expect send("ta", "REACH {ana}") == "OK"
    close("ta")
    wait(1s)
    expect send("ops", "PHONE {ana}") == "OK held=0 tower=-"
  })
}

test "a hang-up that comes while the disk is failing takes effect once it works again" {
  with_network(() => {
    expect send("ta", "REACH {ana}") == "OK"
    sign_in("gateway", "gateway")
    set_disk_fault(:error)
    expect send("gateway", "TEXT {ana}1 Nanay hi") == "BYE unsure"
    close("ta")
    wait(10s)
    set_disk_fault(:ok)
    wait(30s)

    expect send("ops", "NOTICE {ana} NDRRMC Lumikas na") == "OK 1"
    expect send("ops", "NODE ta") == "OK parent=leyte capacity=5 load=0 allowance=0 phones=0"
  })
}

test "however a call ends and whatever the disk does, only a connected agent reaches phones" {
  set_time_limit(120s)
  ending = each(Ending.all)
  fault = each(scenarios.DiskFault.ok, :full, :error, :slow(8s))
  calls_again = each(false, true)
  with_network(() => {
    expect send("ta", "REACH {ana}") == "OK"
    if ending is :silent { wait(115s) }
    set_disk_fault(fault)
    _ = send("ops", "TEXT {ana}1 Nanay hi")
    match ending {
      :closed => close("ta")
      :too_long => _ = send("ta", "x".repeat(4_097))
      :silent => {}
    }

    wait(10s)
    set_disk_fault(:ok)
    if calls_again {
      while send("again", "HELLO secret-token-of-ta") == "BYE unsaved" { close("again") }
      expect send("again", "REACH {ana}") == "OK"
    }

    wait(30s)
    sign_in("later", "ops")
    tower = if calls_again { "ta" } else { "-" }
    expect send("later", "PHONE {ana}") == "OK held=0 tower={tower}"
  })
}

test "an agent's new call replaces its old one, and starts with no phones" {
  with_network(() => {
    expect send("ta", "REACH {ana}") == "OK"
    sign_in("again", "ta")
    expect receive("ta") == "BYE replaced"
    expect send("ops", "PHONE {ana}") == "OK held=0 tower=-"

    expect send("again", "REACH {ana}") == "OK"
    expect send("ops", "PHONE {ana}") == "OK held=0 tower=ta"
  })
}

test "when a call is replaced as its phones move, each is left where it was reported since" {
  set_time_limit(120s)
  with_network(() => {
    expect report_crowd("ta", 0).count("OK") == 5
    _ = simulate(only: [], () => tasks.map_index(3, i => match i {
      0 => send_all("again", ["HELLO secret-token-of-ta", "REACH +639000000 {ana}"])
      1 => send("tb", "REACH +639040249")
      else => send("ops", "PING")
    }))

    expect send("ops", "NODE ta").ends_with(" phones=2")
    expect send("ops", "PHONE +639000000\nPHONE +639000001\nPHONE +639040249").lines()
      == ["OK held=0 tower=ta", "OK held=0 tower=-", "OK held=0 tower=tb"]
  })
}
