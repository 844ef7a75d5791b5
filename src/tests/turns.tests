// Rule 6 of NOTES.md: phones take turns, which are kept for the quiet time.
import server/scenarios { kill, move_clock, start, wait }
import ./support/bench { leyte }
import ./support/model { quiet_time }
import ./support/phones { ana, ben, cora }
import ./support/scene { Meanwhile, receive, send, sign_in, with_network }

with scenarios

// Delivers Ana's only text, and then takes the link down.
fn serve_ana_once() {
  expect send("ops", "TEXT {ana} Nanay hi") == "OK 1"
  expect send("ta", "REACH {ana}") == "OK\nDELIVER 1 1 text {ana} Nanay hi"
  expect send("ta", "ACK 1") == "OK"
  expect send("ops", "CAPACITY leyte 0") == "OK"
}

// Sends a text to Ana and then one to Ben, and returns the phone that's served first.
fn first_served() -> Text {
  sign_in("later", "ops")
  expect send("later", "TEXT {ana} x hi\nTEXT {ben} x hi") == "OK 2\nOK 3"
  sign_in("again", "ta")
  expect send("again", "REACH {ana} {ben}") == "OK"
  expect send("later", "CAPACITY leyte 1") == "OK"
  receive("again").words().get(4) else panic("nothing was delivered")
}

// ## On the bench

test "a phone's turns are kept, whether or not it has run out of messages" {
  has_run_out = each(true, false)
  var bench = leyte(1, ["TEXT {ana} x ana-1"])
  _ = bench.agent("ta", "REACH {ana} {ben}")
  _ = bench.operator("CAPACITY leyte 0")
  if has_run_out { bench.answer("ACK", "ana-1") }
  _ = bench.operator("TEXT {ana} x ana-2")
  if not has_run_out { bench.answer("ACK", "ana-1") }

  _ = bench.operator("TEXT {ben} x ben-1")
  _ = bench.operator("CAPACITY leyte 1")
  expect bench.in_flight() == ["ben-1"]
}

test "turns are forgotten just as the quiet time ends, even if the timer is behind" {
  time = each(quiet_time - 1ms, quiet_time)
  has_timer_run = each(true, false)
  var bench = leyte(1, ["TEXT {ana} x ana-1"])
  _ = bench.agent("ta", "REACH {ana} {ben}")
  bench.answer("ACK", "ana-1")
  _ = bench.operator("CAPACITY leyte 0")
  if has_timer_run { bench.wait(time) } else { bench.now += time }
  expect bench.center.backlog.quiet.has(ana) == (time < quiet_time or not has_timer_run)

  for line in ["TEXT {ana} x ana-2", "TEXT {ben} x ben-1"] { _ = bench.operator(line) }

  bench.wait(quiet_time * 2)  // This doesn't count, since they have texts held.
  _ = bench.operator("CAPACITY leyte 1")
  expect bench.in_flight() == [if time < quiet_time { "ben-1" } else { "ana-2" }]
}

test "phones that keep getting single new texts don't hold back someone's second" {
  var bench = leyte(1, [
    "TEXT {ana} x ana-1",
    "TEXT {ana} x ana-2",
    "TEXT {ana} x ana-3",
    "TEXT {ben} x ben-1",
    "TEXT {cora} x cora-1",
  ])
  _ = bench.agent("ta", "REACH {ana} {ben} {cora}")
  for round in 1..=3 {
    for (name, phone) in [("ana", ana), ("ben", ben), ("cora", cora)] {
      expect bench.in_flight() == ["{name}-{round}"]
      bench.answer("ACK", "{name}-{round}")
      if phone != ana { _ = bench.operator("TEXT {phone} x {name}-{round + 1}") }
    }
  }
}

test "a phone's texts don't put its notices back, nor its notices its texts" {
  var bench = leyte(1, ["TEXT {ana} x ana-1", "TEXT {ana} x ana-2", "TEXT {ana} x ana-3"])
  _ = bench.agent("ta", "REACH {ana} {ben}")
  _ = bench.operator("CAPACITY leyte 0")
  bench.answer("ACK", "ana-1")
  for line in [
    "NOTICE {ana} x ana-surge",
    "NOTICE {ana} x ana-flood",
    "NOTICE {ben} x ben-surge",
    "TEXT {ben} x ben-1",
    "CAPACITY leyte 1",
  ] {
    _ = bench.operator(line)
  }

  for body in ["ana-surge", "ben-surge", "ana-flood", "ben-1", "ana-2", "ana-3"] {
    expect bench.in_flight() == [body]
    bench.answer("ACK", body)
  }
}

test "a phone that keeps dropping out doesn't keep a link to itself" {
  verb = each("MISS", "FAIL")
  var bench = leyte(1, ["TEXT {ana} x ana-1", "TEXT {ben} x ben-1"])
  _ = bench.agent("ta", "REACH {ana} {ben}")
  _ = bench.operator("CAPACITY leyte 0")
  if verb == "FAIL" { _ = bench.agent("ta", "LOST {ana}") }
  bench.answer(verb, "ana-1")
  _ = bench.agent("ta", "REACH {ana}")
  _ = bench.operator("CAPACITY leyte 1")
  expect bench.in_flight() == ["ben-1"]
}

test "an answer after a timeout isn't a second turn" {
  verb = each("ACK", "FAIL", "MISS")
  var bench = leyte(1, ["TEXT {ana} x ana-1"])
  _ = bench.agent("ta", "REACH {ana}")
  _ = bench.operator("CAPACITY leyte 0")
  bench.wait(30s)
  bench.answer(verb, "ana-1")
  expect bench.center.backlog.turns_of(ana, :text) == 1
}

// ## Through the server

test "the turns of a phone with nothing held survive a restart" {
  with_network(() => {
    serve_ana_once()
    kill()
    start([])
    expect first_served() == ben
  })
}

test "turns are kept for an hour, unless another quiet time is given" {
  has_passed = each(false, true)
  with_network(() => {
    serve_ana_once()
    move_clock(if has_passed { 1h } else { 59m })
    expect first_served() == if has_passed { ana } else { ben }
  })
}

test "turns are forgotten after the quiet time, whatever happens meanwhile" {
  meanwhile = each(Meanwhile.all)
  with_network(["--quiet-time", "2s"], () => {
    serve_ana_once()
    if meanwhile is :down { kill() }
    if meanwhile is :clock_set_back { move_clock(-24h) }
    wait(3s)
    if meanwhile is :down { start([]) }
    expect first_served() == ana
  })
}
