// Rules 1 and 7 of NOTES.md: a new delivery fits every capacity, and its tower's allowance.
import tasks
import server/scenarios { power_loss, set_disk_fault, start, wait }
import ./support/bench { leyte }
import ./support/phones { ana, ben, cora }
import ./support/scene { receive, send, sign_in, with_network, with_nodes }

with scenarios

// ## On the bench

test "a link whose capacity is cut takes nothing new until it's back under it" {
  var bench = leyte(2, ["TEXT {ana} x a", "TEXT {ben} x b", "TEXT {cora} x c"])
  _ = bench.agent("ta", "REACH {ana} {ben}")
  _ = bench.agent("tb", "REACH {cora}")
  _ = bench.operator("CAPACITY leyte 1")
  bench.answer("ACK", "a")
  expect bench.in_flight() == ["b"]
  bench.answer("ACK", "b")
  expect bench.in_flight() == ["c"]
}

test "an allowance grows to the tower's capacity, halves with each timeout, and never runs out" {
  var bench = leyte(100, [])
  for i in 0..30 {
    _ = bench.operator("TEXT {ana}{i} x {i}")
    _ = bench.agent("ta", "REACH {ana}{i}")
  }

  expect bench.operator("NODE ta") == "OK parent=leyte capacity=10 load=2 allowance=2 phones=30"
  bench.wait(10s)
  bench.answer("ACK", "1")
  expect bench.operator("NODE ta").contains("load=3 allowance=3 ")
  for i in 2..15 { bench.answer("ACK", "{i}") }
  expect bench.operator("NODE ta").contains("load=10 allowance=10 ")
  expect bench.operator("NODE leyte") == "OK parent=- capacity=100 load=10"

  bench.wait(20s)  // Only the first delivery times out.
  expect bench.operator("NODE ta").contains("load=9 allowance=5 ")
  bench.wait(10s)
  expect bench.operator("NODE ta").contains("load=1 allowance=1 ")
  bench.answer("ACK", "0")  // A late success earns nothing.
  expect bench.operator("NODE ta").contains("load=1 allowance=1 ")
  expect bench.operator("NODE tb").contains("load=0 allowance=2 ")
}

// ## Through the server

test "when two towers report at once, only one gets the last place on their link" {
  with_network(() => {
    for i in 0..2 { expect send("ops", "TEXT {ana}{i} Nanay hi") == "OK {i + 1}" }
    replies =
      simulate(only: [], () => tasks.map_index(2, i => send(["ta", "tb"][i], "REACH {ana}{i}")))
    everything = replies + [receive("ta"), receive("tb")]
    expect everything.sum(text => text.count("DELIVER")) == 1
  })
}

test "a delivery keeps its place on the link through a power loss, until it times out" {
  with_network(() => {
    for i in 0..2 { expect send("ops", "TEXT {ana}{i} Nanay hi") == "OK {i + 1}" }
    expect send("ta", "REACH {ana}0") == "OK\nDELIVER 1 1 text {ana}0 Nanay hi"

    power_loss()
    start([])
    sign_in("again", "tb")
    expect send("again", "REACH {ana}1") == "OK"
    wait(30s)
    expect receive("again") == "DELIVER 2 2 text {ana}1 Nanay hi"
  })
}

test "a delivery that was slow to be saved still keeps its place on the link once it's sent" {
  with_network(() => {
    for i in 0..2 { expect send("ops", "TEXT {ana}{i} Nanay hi") == "OK {i + 1}" }
    set_disk_fault(:slow(30s))
    expect send("ta", "REACH {ana}0 {ana}1") == ""
    set_disk_fault(:ok)
    wait(27s)
    expect receive("ta") == ""

    wait(3s)
    expect receive("ta") == "OK\nDELIVER 1 1 text {ana}0 Nanay hi"
  })
}

test "a delivery counts against the link that it was sent through, even once its tower has moved" {
  with_nodes(["LINK la - 1", "LINK lb - 1", "TOWER ta la 5", "TOWER tb la 5"], () => {
    expect send("ta", "REACH {ana}") == "OK"
    expect send("tb", "REACH {ben}") == "OK"
    expect send("ops", "TEXT {ana} x one\nTEXT {ben} x two") == "OK 1\nOK 2"
    expect receive("ta") == "DELIVER 1 1 text {ana} x one"

    expect send("ops", "TOWER ta lb 5") == "OK"
    expect send("ops", "NODE la") == "OK parent=- capacity=1 load=1"
    expect send("ops", "NODE lb") == "OK parent=- capacity=1 load=0"
    expect receive("tb") == ""
    expect send("ta", "ACK 1") == "OK"
    expect receive("tb") == "DELIVER 2 2 text {ben} x two"
  })
}

test "a tower keeps its allowance through a capacity of 0" {
  with_nodes(["TOWER ta - 5"], () => {
    phones = List.filled_by(10, i => "{ana}{i}")
    expect send("ta", "REACH {phones.join(" ")}") == "OK"
    for id in 1..=3 {
      expect send("ops", "TEXT {phones[id - 1]} x hi") == "OK {id}"
      expect receive("ta") == "DELIVER {id} {id} text {phones[id - 1]} x hi"
      expect send("ta", "ACK {id}") == "OK"
    }

    expect send("ops", "CAPACITY ta 0") == "OK"
    for id in 4..=10 {
      expect send("ops", "TEXT {phones[id - 1]} x hi") == "OK {id}"
    }

    expect send("ops", "NODE ta") == "OK parent=- capacity=0 load=0 allowance=5 phones=10"

    expect send("ops", "CAPACITY ta 9") == "OK"
    expect receive("ta").lines().map(line => line.words().list()[1]) == ["4", "5", "6", "7", "8"]
    expect receive("ta") == ""
  })
}
