// The center's behavior, as its clients see it, with no disk or sockets.
import random
import system
import server/saved_state
import ./center { Timing }
import ./deliveries { Cutoff }
import ./model { Model, quiet_time }
import ./stopwatch { Stopwatch }

const ana = "+639170000001"
const ben = "+639170000002"
const cora = "+639170000003"

type Bench {
  center: Center = Center(),
  now: Moment = Moment.epoch(),
  stopwatch: Stopwatch = Stopwatch(30s),
  limits: Limits = Limits {},
  text_room: Int = system.no_limit,
}

fn Bench.send(edit self, client: Client, line: Str) -> Text {
  var tx = saved_state.fake_tx("", @now)
  @center.expire_alerts(@now)
  if line.starts_with("REACH ") { @center.forget_phones(client.name, 50_000) }
  replies = respond_to_batch(edit @center, edit tx, client, [copy line.bytes], @limits, quiet_time)
  _ = @center.dispatch(@now, @text_room)
  replies.text.trim_end()
}

fn Bench.operator(edit self, line: Str) -> Text {
  @send(Client { name: "ops", role: :operator }, line)
}

fn Bench.agent(edit self, tower: Str, line: Str) -> Text {
  @send(Client { name: tower, role: :tower }, line)
}

// Every agent's call has caught up.
fn Bench.timing(self, now: Moment) -> Timing {
  cutoff = Cutoff { last_overdue: @stopwatch.last_overdue, at: now }
  due = @center.deliveries.towers_due(cutoff, 1m).keys()
  cutoffs = Map.of(due, tower => (tower, cutoff))
  Timing { cutoffs, retry_delay: 1m, quiet_time, text_room: @text_room }
}

fn Bench.wait(edit self, time: Duration) {
  @now += time
  @stopwatch.start(@center.deliveries.last_id)
  @stopwatch.advance(time)
  @center.expire_alerts(@now)
  timing = @timing(@now)
  var tx = saved_state.fake_tx("", @now)
  @center.tend(timing, @now)
  @center.end_retry_delays(edit tx, timing, Set())
  @center.forget_turns(@now - quiet_time)
  _ = @center.dispatch(@now, @text_room)
}

// Lets the deliveries in flight time out, and then has Palo show that it's still there.
fn Bench.time_out(edit self) {
  @wait(30s)
  expect @agent("palo", "PING") == "OK"
}

// Returns the bodies of the messages in flight, in the order that they were sent.
fn Bench.in_flight(self) -> List<Text> {
  rows = @center.deliveries.latest.all().to_list().filter(row => row.1.stage is :in_flight)
  rows.sorted_by(row => row.1.id).map(row => Text(@center.message(row.0).body))
}

// Has a tower answer the latest delivery of the message with this body.
fn Bench.answer(edit self, verb: Str, body: Str) {
  rows = @center.deliveries.latest.all().to_list()
  (_, delivery) = rows.first_where(row => @center.message(row.0).body == body)
    else panic("that message hasn't been sent")
  expect @agent(delivery.tower, "{verb} {delivery.id}") == "OK"
}

// Starts with two connected towers that share a link, and then runs the operator's lines.
fn leyte(capacity: Int, lines: [Str]) -> Bench {
  var bench = Bench {}
  expect bench.operator("LINK leyte - {capacity}") == "OK"
  for tower in ["palo", "tanauan"] {
    expect bench.operator("TOWER {tower} leyte 10") == "OK"
    bench.center.call_in(tower, 1)
  }

  for line in lines { expect bench.operator(line).starts_with("OK") }

  bench
}

test "a rejected change to the network is told why" {
  var bench = leyte(5, ["CAPACITY leyte 0", "CAPACITY palo 1000000000"])
  for (line, reason) in [
    ("CAPACITY samar 5", "missing"),
    ("CAPACITY leyte -1", "bad"),
    ("CAPACITY leyte 1000000001", "bad"),
    ("CAPACITY leyte 5 5", "bad"),
    ("LINK - - 5", "bad"),
    ("LINK Samar - 5", "bad"),
    ("LINK leyte leyte 5", "cycle"),
    ("TOWER guiuan samar 5", "missing"),
    ("TOWER guiuan palo 5", "kind"),
  ] {
    expect bench.operator(line) == "ERR {reason}"
  }
}

test "a body with one of Unicode's line breaks is refused, and uses up no id" {
  var bench = Bench {}
  for verb in ["TEXT", "NOTICE"] {
    for body in ["a\u{85}b", "a\u{2028}b", "a\u{2029}b"] {
      expect bench.operator("{verb} {ana} x {body}") == "ERR bad"
    }
  }

  // The first two of these share bytes with a line break.
  for at, body in ["a…b", "aÅb", "añb"] {
    expect bench.operator("TEXT {ana} x {body}") == "OK {at + 1}"
  }
}

test "a phone is at the tower that reported it last, and only that tower can lose it" {
  var bench = leyte(5, [])
  expect bench.agent("palo", "REACH {ana} {ben}") == "OK"
  expect bench.agent("tanauan", "REACH {ana}") == "OK"
  expect bench.agent("palo", "LOST {ana} {ben}") == "OK"
  expect bench.operator("PHONE {ana}") == "OK held=0 tower=tanauan"
  expect bench.operator("PHONE {ben}") == "OK held=0 tower=-"
}

test "an ended call's phones are unreachable at once, before they're all forgotten" {
  calls_anew = each(false, true)
  var bench = leyte(0, ["TEXT {ana} x one", "TEXT {ben} x two"])
  _ = bench.agent("palo", "REACH {ana} {ben} {cora}")
  if calls_anew { bench.center.call_in("palo", 2) } else { bench.center.hang_up("palo", 1) }
  bench.center.forget_phones("palo", each(0..=3))
  for line in ["ALERT - 60 x surge", "CAPACITY leyte 5"] { _ = bench.operator(line) }

  expect bench.operator("NODE palo").ends_with(" phones=0")
  expect bench.operator("PHONE {cora}") == "OK held=0 tower=-"
  expect bench.in_flight() == []

  _ = bench.agent("tanauan", "REACH {ben}")
  bench.center.forget_phones("palo", 3)
  expect bench.operator("PHONE {ben}") == "OK held=2 tower=tanauan"
  expect bench.center.coverage.total_contacts() == 1
}

test "with no room, nothing joins the network, but what's there can still move" {
  var bench = leyte(5, [])
  bench.limits.network_size = 4
  expect bench.agent("palo", "REACH {ana} {ben}") == "ERR full"
  expect bench.agent("palo", "REACH {ana}") == "OK"

  bench.limits.network_size = each(4, 0)
  expect bench.operator("LINK samar - 5") == "ERR full"
  expect bench.operator("TOWER guiuan leyte 5") == "ERR full"
  expect bench.agent("tanauan", "REACH {ana} {ben}") == "ERR full"
  expect bench.operator("NODE tanauan").ends_with("phones=0")

  expect bench.operator("TOWER tanauan - 5") == "OK"
  expect bench.agent("tanauan", "REACH {ana}") == "OK"
  expect bench.operator("NODE tanauan") == "OK parent=- capacity=5 load=0 allowance=2 phones=1"
}

test "texts are held until the phone is reachable, and then go one at a time, in order" {
  var bench = leyte(5, ["TEXT {ana} Nanay one", "TEXT {ana} Tatay two"])
  expect bench.in_flight() == []

  _ = bench.agent("palo", "REACH {ana}")
  expect bench.in_flight() == ["one"]
  _ = bench.agent("tanauan", "REACH {ana}")
  expect bench.in_flight() == ["one"]
  bench.answer("ACK", "one")
  expect bench.in_flight() == ["two"]
}

test "across towers, a shared link carries notices first, and then everyone's first text" {
  var bench = leyte(0, [
    "TEXT {ana} x ana-1",
    "TEXT {ana} x ana-2",
    "TEXT {ben} x ben-1",
    "NOTICE {cora} x surge",
  ])
  _ = bench.agent("palo", "REACH {ana}")
  _ = bench.agent("tanauan", "REACH {ben} {cora}")
  _ = bench.operator("CAPACITY leyte 1")
  for body in ["surge", "ana-1", "ben-1", "ana-2"] {
    expect bench.in_flight() == [body]
    bench.answer("ACK", body)
  }
}

test "a phone's turns are kept, whether or not it has run out of messages" {
  has_run_out = each(true, false)
  var bench = leyte(1, ["TEXT {ana} x ana-1"])
  _ = bench.agent("palo", "REACH {ana} {ben}")
  _ = bench.operator("CAPACITY leyte 0")
  if has_run_out { bench.answer("ACK", "ana-1") }
  _ = bench.operator("TEXT {ana} x ana-2")
  if not has_run_out { bench.answer("ACK", "ana-1") }

  _ = bench.operator("TEXT {ben} x ben-1")
  _ = bench.operator("CAPACITY leyte 1")
  expect bench.in_flight() == ["ben-1"]
}

test "turns are forgotten just as the quiet time ends, even if the timer is behind" {
  time = each(quiet_time - 1ms, quiet_time)
  has_timer_run = each(true, false)
  var bench = leyte(1, ["TEXT {ana} x ana-1"])
  _ = bench.agent("palo", "REACH {ana} {ben}")
  bench.answer("ACK", "ana-1")
  _ = bench.operator("CAPACITY leyte 0")
  if has_timer_run { bench.wait(time) } else { bench.now += time }
  expect bench.center.backlog.quiet.has(ana) == (time < quiet_time or not has_timer_run)

  for line in ["TEXT {ana} x ana-2", "TEXT {ben} x ben-1"] { _ = bench.operator(line) }

  bench.wait(quiet_time * 2)  // This doesn't count, since they have texts held.
  _ = bench.operator("CAPACITY leyte 1")
  expect bench.in_flight() == [if time < quiet_time { "ben-1" } else { "ana-2" }]
}

test "phones that keep getting single new texts don't hold back someone's second" {
  var bench = leyte(1, [
    "TEXT {ana} x ana-1",
    "TEXT {ana} x ana-2",
    "TEXT {ana} x ana-3",
    "TEXT {ben} x ben-1",
    "TEXT {cora} x cora-1",
  ])
  _ = bench.agent("palo", "REACH {ana} {ben} {cora}")
  for round in 1..=3 {
    for (name, phone) in [("ana", ana), ("ben", ben), ("cora", cora)] {
      expect bench.in_flight() == ["{name}-{round}"]
      bench.answer("ACK", "{name}-{round}")
      if phone != ana { _ = bench.operator("TEXT {phone} x {name}-{round + 1}") }
    }
  }
}

test "a phone's texts don't put its notices back, nor its notices its texts" {
  var bench = leyte(1, ["TEXT {ana} x ana-1", "TEXT {ana} x ana-2", "TEXT {ana} x ana-3"])
  _ = bench.agent("palo", "REACH {ana} {ben}")
  _ = bench.operator("CAPACITY leyte 0")
  bench.answer("ACK", "ana-1")
  for line in [
    "NOTICE {ana} x ana-surge",
    "NOTICE {ana} x ana-flood",
    "NOTICE {ben} x ben-surge",
    "TEXT {ben} x ben-1",
    "CAPACITY leyte 1",
  ] {
    _ = bench.operator(line)
  }

  for body in ["ana-surge", "ben-surge", "ana-flood", "ben-1", "ana-2", "ana-3"] {
    expect bench.in_flight() == [body]
    bench.answer("ACK", body)
  }
}

test "a phone that keeps dropping out doesn't keep a link to itself" {
  verb = each("MISS", "FAIL")
  var bench = leyte(1, ["TEXT {ana} x ana-1", "TEXT {ben} x ben-1"])
  _ = bench.agent("palo", "REACH {ana} {ben}")
  _ = bench.operator("CAPACITY leyte 0")
  if verb == "FAIL" { _ = bench.agent("palo", "LOST {ana}") }
  bench.answer(verb, "ana-1")
  _ = bench.agent("palo", "REACH {ana}")
  _ = bench.operator("CAPACITY leyte 1")
  expect bench.in_flight() == ["ben-1"]
}

test "an answer after a timeout isn't a second turn" {
  verb = each("ACK", "FAIL", "MISS")
  var bench = leyte(1, ["TEXT {ana} x ana-1"])
  _ = bench.agent("palo", "REACH {ana}")
  _ = bench.operator("CAPACITY leyte 0")
  bench.wait(30s)
  bench.answer(verb, "ana-1")
  expect bench.center.backlog.turns_of(ana, :text) == 1
}

test "a link whose capacity is cut takes nothing new until it's back under it" {
  var bench = leyte(2, ["TEXT {ana} x a", "TEXT {ben} x b", "TEXT {cora} x c"])
  _ = bench.agent("palo", "REACH {ana} {ben}")
  _ = bench.agent("tanauan", "REACH {cora}")
  _ = bench.operator("CAPACITY leyte 1")
  bench.answer("ACK", "a")
  expect bench.in_flight() == ["b"]
  bench.answer("ACK", "b")
  expect bench.in_flight() == ["c"]
}

test "with room for one text's delivery, the next waits until that's over, but notices don't" {
  ending = each("ACK", "FAIL", "MISS", "timeout")
  var bench = leyte(5, ["TEXT {ana} x one", "TEXT {ben} x two", "NOTICE {cora} x surge"])
  bench.text_room = 1
  _ = bench.agent("palo", "REACH {ana}")
  _ = bench.agent("tanauan", "REACH {ben} {cora}")
  expect bench.in_flight() == ["one", "surge"]
  bench.answer("ACK", "surge")
  expect not bench.center.needs_tending(bench.timing(bench.now), bench.now)

  if ending == "timeout" { bench.time_out() } else { bench.answer(ending, "one") }
  if ending is "FAIL" | "timeout" {
    expect bench.in_flight() == []
    bench.wait(1m)
  }

  expect bench.in_flight() == ["two"]
}

test "a delivery can be acknowledged only once, and only by its own tower" {
  var bench = leyte(5, ["TEXT {ana} x one", "TEXT {ana} x two"])
  _ = bench.agent("palo", "REACH {ana}")
  expect bench.agent("tanauan", "ACK 1") == "ERR stale"
  expect bench.agent("palo", "ACK 1") == "OK"
  expect bench.agent("palo", "ACK 1") == "ERR stale"
  expect bench.in_flight() == ["two"]
}

test "a timeout frees the link, and the text is retried later with nothing overtaking it" {
  var bench = leyte(1, ["TEXT {ana} x ana-1", "TEXT {ana} x ana-2", "TEXT {ben} x ben-1"])
  _ = bench.agent("palo", "REACH {ana} {ben}")
  bench.wait(30s - 1ms)
  expect bench.in_flight() == ["ana-1"]
  bench.wait(1ms)
  expect bench.in_flight() == ["ben-1"]

  bench.answer("ACK", "ben-1")
  bench.wait(1m - 1ms)
  expect bench.in_flight() == []
  bench.wait(1ms)
  expect bench.in_flight() == ["ana-1"]
  expect bench.agent("palo", "ACK 1") == "ERR stale"
}

test "a late acknowledgment saves the phone a second copy" {
  var bench = leyte(1, ["TEXT {ana} x one", "TEXT {ana} x two"])
  _ = bench.agent("palo", "REACH {ana}")
  bench.wait(40s)
  bench.answer("ACK", "one")
  expect bench.in_flight() == ["two"]
}

test "a notice doesn't wait out the retry delay of a text" {
  var bench = leyte(1, ["TEXT {ana} x hello"])
  _ = bench.agent("palo", "REACH {ana}")
  bench.wait(30s)
  _ = bench.operator("NOTICE {ana} x surge")
  expect bench.in_flight() == ["surge"]
}

test "an allowance grows to the tower's capacity, halves with each timeout, and never runs out" {
  var bench = leyte(100, [])
  for i in 0..30 {
    _ = bench.operator("TEXT {ana}{i} x {i}")
    _ = bench.agent("palo", "REACH {ana}{i}")
  }

  expect bench.operator("NODE palo") == "OK parent=leyte capacity=10 load=2 allowance=2 phones=30"
  bench.wait(10s)
  bench.answer("ACK", "1")
  expect bench.operator("NODE palo").contains("load=3 allowance=3 ")
  for i in 2..15 { bench.answer("ACK", "{i}") }
  expect bench.operator("NODE palo").contains("load=10 allowance=10 ")
  expect bench.operator("NODE leyte") == "OK parent=- capacity=100 load=10"

  bench.wait(20s)  // Only the first delivery times out.
  expect bench.operator("NODE palo").contains("load=9 allowance=5 ")
  bench.wait(10s)
  expect bench.operator("NODE palo").contains("load=1 allowance=1 ")
  bench.answer("ACK", "0")  // A late success earns nothing.
  expect bench.operator("NODE palo").contains("load=1 allowance=1 ")
  expect bench.operator("NODE tanauan").contains("load=0 allowance=2 ")
}

// Expects Ana's text "one" to have all its retries, and uses them up.
fn Bench.fail_five_times(edit self) {
  for _ in 0..4 {
    @answer("FAIL", "one")
    expect @in_flight() == []
    @wait(1m)
    expect @in_flight() == ["one"]
  }

  @answer("FAIL", "one")
  expect @in_flight() == ["two"]
  expect @operator("TOTALS") == "OK held=1 delivered=0 abandoned=1"
}

test "a text that keeps failing at a reachable phone is abandoned, and the next one goes" {
  var bench = leyte(5, ["TEXT {ana} x one", "TEXT {ana} x two"])
  _ = bench.agent("palo", "REACH {ana}")
  bench.fail_five_times()
}

test "a failure that's reported twice counts once" {
  var bench = leyte(5, ["TEXT {ana} x one"])
  _ = bench.agent("palo", "REACH {ana}")
  expect bench.agent("palo", "FAIL 1") == "OK"
  expect bench.agent("palo", "FAIL 1") == "ERR stale"
}

type Absence = missed | lost | moved | lost_in_silence | tower_down

test "however a phone is unreachable, and however often, its text keeps every retry" {
  absence = each(Absence.all)
  var bench = leyte(5, ["TEXT {ana} x one", "TEXT {ana} x two"])
  for _ in 0..10 {
    _ = bench.agent("palo", "REACH {ana}")
    expect bench.in_flight() == ["one"]
    match absence {
      :missed => bench.answer("MISS", "one")
      :lost => {
        _ = bench.agent("palo", "LOST {ana}")
        bench.answer("FAIL", "one")
      }
      :moved => {
        _ = bench.agent("tanauan", "REACH {ana}")
        bench.answer("FAIL", "one")
        bench.answer("MISS", "one")
      }
      :lost_in_silence => {
        _ = bench.agent("palo", "LOST {ana}")
        bench.wait(30s)
      }
      :tower_down => {
        bench.center.hang_up("palo", 1)
        bench.wait(30s)
        bench.center.call_in("palo", 1)
      }
    }

    expect bench.in_flight() == []
    bench.wait(1m)
  }

  _ = bench.agent("palo", "REACH {ana}")
  bench.fail_five_times()
}

type Lapse = lost | moved | hung_up | called_anew

// Has Ana be away from Palo for a moment.
fn Bench.drop_out(edit self, lapse: Lapse) {
  match lapse {
    :lost => _ = @agent("palo", "LOST {ana}")
    :moved => _ = @agent("tanauan", "REACH {ana}")
    :hung_up => {
      @center.hang_up("palo", 1)
      @center.call_in("palo", 1)
    }
    :called_anew => @center.call_in("palo", 1)
  }

  _ = @agent("palo", "REACH {ana}")
}

test "a failure is free if the phone was away during the delivery, even though it's back" {
  lapse = each(Lapse.all)
  is_late = each(false, true)
  var bench = leyte(1, ["TEXT {ana} x one", "TEXT {ana} x two"])
  _ = bench.agent("palo", "REACH {ana}")
  for _ in 0..6 {
    if is_late { bench.wait(30s) }
    bench.drop_out(lapse)
    bench.answer("FAIL", "one")
    expect bench.in_flight() == ["one"]
  }

  expect bench.operator("TOTALS") == "OK held=2 delivered=0 abandoned=0"
  bench.fail_five_times()
}

test "reporting a reachable phone again doesn't make a failure free" {
  var bench = leyte(1, ["TEXT {ana} x one"])
  _ = bench.agent("palo", "REACH {ana}")
  for _ in 0..5 {
    _ = bench.agent("palo", "REACH {ana}")
    bench.answer("FAIL", "one")
    expect bench.in_flight() == []
    bench.wait(1m)
  }

  expect bench.operator("TOTALS") == "OK held=0 delivered=0 abandoned=1"
}

// ## Timeouts that are never answered

// Lets the deliveries in flight time out, and their retry delays end.
fn Bench.leave_unanswered(edit self) {
  @time_out()
  @wait(1m)
}

test "a message is abandoned just as its fifth timeout's retry delay ends, and the next one goes" {
  first = each("TEXT {ana}", "NOTICE {ana}", "ALERT palo 3600")
  var bench = leyte(1, ["{first} x one", "TEXT {ana} x two"])
  for _ in 0..5 {
    _ = bench.agent("palo", "REACH {ana}")  // Reporting it again doesn't make a timeout free.
    expect bench.in_flight() == ["one"]
    bench.time_out()
    bench.wait(1m - 1ms)
    expect bench.in_flight() == []
    expect bench.operator("TOTALS") == "OK held=2 delivered=0 abandoned=0"
    bench.wait(1ms)
  }

  expect bench.in_flight() == ["two"]
  expect bench.operator("TOTALS") == "OK held=1 delivered=0 abandoned=1"
}

test "a retry delay begins again until its own agent sends a line during it" {
  first = each("TEXT {ana}", "NOTICE {ana}", "ALERT palo 3600")
  line = each("PING", "HELP", "ACK 99")
  var bench = leyte(1, ["{first} x one"])
  _ = bench.agent("palo", "REACH {ana}")
  _ = bench.agent("palo", "PING")  // This is before the timeout.
  bench.wait(30s)
  for _ in 0..6 {
    _ = bench.agent("tanauan", "PING")
    _ = bench.send(Client { name: "palo", role: :sender }, "PING")
    bench.wait(1m)
    expect bench.in_flight() == []
  }

  _ = bench.agent("palo", line)
  bench.wait(1m - 1ms)
  expect bench.in_flight() == []
  bench.wait(1ms)
  expect bench.in_flight() == ["one"]
  expect bench.center.message((ana, if first.starts_with("TEXT") { 1 } else { 0 }, 1)).retries_left
    == 3
}

test "a timeout is free if the phone was away before its retry delay ended, even though it's back" {
  lapse = each(Lapse.all)
  is_late = each(false, true)
  var bench = leyte(1, ["TEXT {ana} x one", "TEXT {ana} x two"])
  _ = bench.agent("palo", "REACH {ana}")
  for _ in 0..6 {
    if not is_late { bench.drop_out(lapse) }
    bench.time_out()
    if is_late { bench.drop_out(lapse) }
    bench.wait(1m)
    expect bench.in_flight() == ["one"]
  }

  bench.fail_five_times()
}

test "a timeout is free if its agent's call has ended, even before that's recorded" {
  ended_call = each(1, 2)  // Palo is on call 1.
  var bench = leyte(1, ["TEXT {ana} x one"])
  _ = bench.agent("palo", "REACH {ana}")
  bench.time_out()
  var tx = saved_state.fake_tx("", bench.now + 1m)
  bench.center.end_retry_delays(edit tx, bench.timing(tx.now), Set.of([ended_call]))
  expect bench.center.message((ana, 1, 1)).retries_left == if ended_call == 1 { 4 } else { 3 }
}

test "a text's timeout is free if a notice misses its phone during the retry delay" {
  var bench = leyte(1, ["TEXT {ana} x one"])
  _ = bench.agent("palo", "REACH {ana}")
  bench.wait(30s)
  _ = bench.operator("NOTICE {ana} x surge")
  bench.answer("MISS", "surge")
  _ = bench.agent("palo", "REACH {ana}")
  expect bench.agent("palo", "ACK 3") == "OK"
  bench.wait(1m)
  expect bench.center.message((ana, 1, 1)).retries_left == 4
}

test "a fifth timeout that's answered with a late MISS uses nothing" {
  var bench = leyte(1, ["TEXT {ana} x one"])
  _ = bench.agent("palo", "REACH {ana}")
  for _ in 0..4 { bench.leave_unanswered() }

  bench.wait(30s)
  bench.answer("MISS", "one")
  bench.wait(1m)
  _ = bench.agent("palo", "REACH {ana}")
  expect bench.in_flight() == ["one"]
  bench.leave_unanswered()
  expect bench.operator("TOTALS") == "OK held=0 delivered=0 abandoned=1"
}

// ## Alerts

test "a copy in its retry delay is dropped as its alert ends, and its late answer is stale" {
  (verb, is_cancelled) = (each("ACK", "FAIL", "MISS"), each(true, false))
  var bench = leyte(1, ["ALERT leyte 40 x surge", "TEXT {ana} x hi"])
  _ = bench.agent("palo", "REACH {ana}")
  bench.wait(40s - 1ms)
  expect bench.operator("STATUS 1") == "OK state=live held=1 delivered=0 abandoned=0 dropped=0"
  if is_cancelled { _ = bench.operator("CANCEL 1") } else { bench.now += 1ms }

  expect bench.agent("palo", "{verb} 1") == "ERR stale"
  expect bench.in_flight() == ["hi"]
  expect bench.operator("STATUS 1").ends_with("held=0 delivered=0 abandoned=0 dropped=1")
  expect bench.center.backlog.turns_of(ana, :notice) == 1
}

test "a fifth failure drops a copy whose alert has ended, and doesn't abandon it" {
  var bench = leyte(1, ["ALERT leyte 3600 x surge"])
  _ = bench.agent("palo", "REACH {ana}")
  for _ in 0..4 {
    bench.answer("FAIL", "surge")
    bench.wait(1m)
  }

  _ = bench.operator("CANCEL 1")
  bench.answer("FAIL", "surge")
  expect bench.operator("STATUS 1") == "OK state=cancelled held=0 delivered=0 abandoned=0 dropped=1"
}

test "an ended alert leaves only its counts, and the turns of the phones that it was sent to" {
  var bench = leyte(1, ["ALERT leyte 3600 x surge"])
  _ = bench.agent("palo", "REACH {ana} {ben} {cora}")
  _ = bench.operator("CANCEL 1")
  bench.answer("ACK", "surge")
  bench.finish_alert_work()
  center = bench.center
  expect center.alerts.recipients.size() == 0 and center.alerts.notices.size() == 0
  expect center.backlog.held() == 0 and center.backlog.quiet.all().keys() == [ana]
}

fn crowd(number: Int) -> Text { "+63918{number.zero_pad(7)}" }

// Palo reaches more phones than one change deals with, and its round comes before Tanauan's.
fn crowded_leyte() -> Bench {
  var bench = leyte(5, ["CAPACITY palo 0"])
  expect bench.agent("palo", "REACH {List.filled_by(2_500, crowd).join(" ")}") == "OK"
  expect bench.agent("tanauan", "REACH {ana}") == "OK"
  bench
}

fn Bench.finish_alert_work(edit self) {
  while @center.has_alert_work() { @center.work_on_alerts(@now, @now - quiet_time) }
}

test "a message doesn't slip ahead of a copy that a large alert has yet to make" {
  verb = each("TEXT", "NOTICE")
  var bench = crowded_leyte()
  _ = bench.operator("ALERT leyte 60 x surge")
  expect bench.in_flight() == []
  _ = bench.operator("{verb} {ana} x hi")
  expect bench.in_flight() == ["surge"]

  bench.answer("ACK", "surge")
  bench.finish_alert_work()
  expect bench.operator("STATUS 1") == "OK state=live held=2500 delivered=1 abandoned=0 dropped=0"
}

test "a copy that a large alert has yet to drop is neither sent nor answered late" {
  var bench = crowded_leyte()
  _ = bench.operator("ALERT leyte 60 x surge")
  bench.finish_alert_work()
  _ = bench.operator("TEXT {crowd(2_499)} x hi")
  bench.wait(30s)
  if each(true, false) { _ = bench.operator("CANCEL 1") } else { bench.now += 30s }

  expect bench.agent("tanauan", "ACK 1") == "ERR stale"
  _ = bench.operator("CAPACITY palo 5")
  while bench.center.needs_tending(bench.timing(bench.now), bench.now) { bench.wait(0s) }
  expect bench.in_flight() == ["hi"]

  bench.finish_alert_work()
  expect bench.operator("STATUS 1").ends_with("held=0 delivered=0 abandoned=0 dropped=2501")
}

test "a fifth timeout doesn't abandon a copy that a large alert has yet to drop" {
  var bench = crowded_leyte()
  _ = bench.operator("ALERT leyte 450 x surge")
  bench.finish_alert_work()
  _ = bench.center.dispatch(bench.now)
  for _ in 0..5 {
    expect bench.in_flight() == ["surge"]
    bench.wait(30s)
    _ = bench.agent("tanauan", "PING")
    bench.wait(1m)
  }

  bench.finish_alert_work()
  expect bench.operator("STATUS 1")
    == "OK state=expired held=0 delivered=0 abandoned=0 dropped=2501"
}

test "a round stops if its alert ends or its tower leaves, and misses nobody if it starts again" {
  var bench = crowded_leyte()
  for line in ["ALERT leyte 60 x a", "TOWER palo - 0"] { _ = bench.operator(line) }
  _ = bench.agent("palo", "REACH {crowd(5_000)}")
  bench.finish_alert_work()
  expect bench.operator("PHONE {crowd(5_000)}") == "OK held=0 tower=palo"

  for line in ["TOWER palo leyte 0", "ALERT - 60 x b", "ALERT palo 60 x c", "CANCEL 2"] {
    _ = bench.operator(line)
  }

  bench.finish_alert_work()
  for (id, held) in [(1, 2_502), (2, 0), (3, 2_501)] {
    expect bench.operator("STATUS {id}").contains(" held={held} ")
  }
}

test "with no room for copies, a command that would make one has no effect, and others work" {
  var bench = leyte(0, ["TOWER tanauan - 0", "ALERT leyte 60 x surge"])
  _ = bench.agent("palo", "REACH {ana}")
  _ = bench.agent("tanauan", "REACH {ben}")
  bench.limits.copy_meter = each(0, bench.center.copy_meter())
  expect bench.operator("ALERT - 60 x flood") == "ERR full"
  expect bench.operator("TOWER tanauan leyte 5") == "ERR full"
  expect bench.operator("TOWER tanauan palo 5") == "ERR kind"
  expect bench.operator("TOWER tanauan samar 5") == "ERR missing"
  expect bench.agent("palo", "REACH {ana} {ben} {cora}") == "ERR full"
  expect bench.operator("NODE tanauan") == "OK parent=- capacity=0 load=0 allowance=2 phones=1"
  expect bench.operator("PHONE {cora}") == "OK held=0 tower=-"

  for line in ["TOWER palo - 0", "TOWER palo leyte 0", "LINK samar leyte 1"] {
    expect bench.operator(line) == "OK"
  }

  expect bench.agent("tanauan", "REACH {ana} {cora}") == "OK"
  expect bench.agent("palo", "REACH {ana}") == "OK"
  expect bench.operator("ALERT samar 60 x flood") == "OK 2"
  expect bench.operator("TOTALS") == "OK held=1 delivered=0 abandoned=0"
}

test "the room for copies that have yet to be made isn't given out again" {
  var bench = crowded_leyte()
  _ = bench.operator("ALERT leyte 60 x surge")
  reserved = bench.center.rounds.reserved_memory()
  expect reserved > 1_500 * 80

  bench.limits.copy_meter = bench.center.copy_meter()
  expect bench.agent("tanauan", "REACH {ben}") == "ERR full"
  bench.finish_alert_work()
  expect bench.center.rounds.reserved_memory() == 0
  expect bench.operator("TOTALS") == "OK held=2501 delivered=0 abandoned=0"
}

// ## Random storms, compared with a plain model

const links: [Str] = ["cebu", "leyte", "samar"]
const towers: [Str] = ["palo", "tanauan", "guiuan"]

type Storm { rng: random.Rng, bench: Bench = Bench {}, model: Model = Model {} }

// A node goes below the root or one of `parents`.
fn Storm.place(edit self, verb: Str, name: Str, parents: [Str]) {
  parent = parents.get(@rng.below(parents.size + 1)) else "-"
  capacity = @rng.below(6)
  expect @bench.operator("{verb} {name} {parent} {capacity}") == "OK"
  @model.parents[name] = parent
  @model.capacities[name] = capacity
}

fn Storm.call_in(edit self, tower: Str) {
  @bench.center.call_in(tower, 1)
  @model.call_in(tower)
}

fn Storm.say(edit self, tower: Str, line: Str) -> Text {
  @model.hear(tower)
  @bench.agent(tower, line)
}

fn Storm.answer(edit self, tower: Str, failure_percent: Int) {
  verb = if @rng.below(100) < failure_percent {
    "FAIL"
  } else {
    ["ACK", "ACK", "MISS"][@rng.below(3)]
  }

  // Most answers are to one of the tower's deliveries in flight, and the rest to any recent one.
  open = @model.in_flight().filter(sent => sent.2 == tower)
  id = open.get(@rng.below(open.size + 1))?.0 else (@model.attempt_count - @rng.below(6))
  reply = if @model.answer(tower, verb, id) { "OK" } else { "ERR stale" }
  expect @say(tower, "{verb} {id}") == reply
}

fn Storm.take_step(edit self, failure_percent: Int) {
  (tower, phone) = (towers[@rng.below(3)], "{ana}{@rng.below(12)}")
  if not @model.allowances.has(tower) and @rng.below(4) == 0 { @call_in(tower) }
  match @rng.below(100) {
    0..=11 => {
      verb = if @rng.below(4) == 0 { "NOTICE" } else { "TEXT" }
      @model.submit(phone, verb == "NOTICE")
      expect @bench.operator("{verb} {phone} x hi") == "OK {@model.message_count}"
    }
    12..=14 => {
      at = @rng.below(3)
      @place("LINK", links[at], links[..at])
    }
    15..=17 => @place("TOWER", tower, links)
    18..=27 => {
      time = 10s * @rng.below(5)
      @bench.wait(time)
      @model.wait(time)
    }
    28 => {
      @bench.center.hang_up(tower, 1)
      @model.hang_up(tower)
    }
    29 => @call_in(tower)
    30 => @bench.center.forget_phones(tower, 1)
    _ if not @model.allowances.has(tower) => {}
    31..=47 => {
      expect @say(tower, "REACH {phone}") == "OK"
      @model.towers[phone] = tower
    }
    48..=52 => {
      expect @say(tower, "LOST {phone}") == "OK"
      @model.lose(tower, phone)
    }
    53 => expect @say(tower, "PING") == "OK"
    54 => expect @say(tower, "HELP") == "ERR unknown"
    else => @answer(tower, failure_percent)
  }
}

fn Storm.raise_or_cancel_alert(edit self) {
  if @rng.below(3) == 0 {
    id = @model.alerts.keys().last_items(3).get(@rng.below(4)) else @model.message_count
    reply = if @model.alerts.has(id) { "OK" } else { "ERR missing" }
    expect @bench.operator("CANCEL {id}") == reply
    return @model.cancel(id)
  }

  area = (links + towers).get(@rng.below(7)) else "-"
  seconds = [10, 40, 150, 1_500][@rng.below(4)]
  @model.alert(area, 1s * seconds)
  expect @bench.operator("ALERT {area} {seconds} x hi") == "OK {@model.message_count}"
}

fn Storm.expect_agreement(edit self) {
  _ = @bench.center.dispatch(@bench.now)
  @model.look_for_absences()
  @model.make_and_drop_copies()
  @model.dispatch()
  rows = @bench.center.deliveries.latest.all().to_list().filter(row => row.1.stage is :in_flight)
  in_flight =
    rows.map((((phone, _, id), delivery)) => (delivery.id, id, Text(phone), delivery.tower))
  expect in_flight.sorted() == @model.in_flight().sorted()
  expect @bench.operator("TOTALS")
    == "OK held={@model.held.size} delivered={@model.delivered} abandoned={@model.abandoned}"
  phone = "{ana}{@rng.below(12)}"
  expect @bench.operator("PHONE {phone}").ends_with(" tower={@model.towers.get(phone) else "-"}")
  for id in @model.alerts.keys() { expect @bench.operator("STATUS {id}") == @model.status(id) }
}

test "the center starts exactly the deliveries that a plain model does" {
  set_time_limit(120s)
  failure_percent = each(15, 85)
  has_alerts = each(false, true)
  var storm = Storm { rng: random.new(each(0..15)) }
  for at, link in links { storm.place("LINK", link, links[..at]) }
  for tower in towers { storm.place("TOWER", tower, links) }
  for _ in 0..1_500 {
    before = copy storm.bench.center.deliveries
    if has_alerts and storm.rng.below(60) == 0 {
      storm.raise_or_cancel_alert()
    } else {
      storm.take_step(failure_percent)
    }

    storm.expect_agreement()

    // This rule of the store's isn't proved to pass.
    expect storm.bench.center.deliveries.loads_add_up(before)
  }

  // A storm in which nothing gets through would show nothing.
  expect storm.model.delivered > 0
  expect storm.model.abandoned > 0 or failure_percent == 15
  expect storm.bench.center.alerts.tallies.all().values().any(tally => tally.dropped > 0)
    == has_alerts
}
