// Runs the center's commands and its timer by hand, with no disk or sockets.
import system
import server/saved_state
import /src/access { Client }
import /src/center { Center, batch_size }
import /src/commands { respond_to_batch }
import /src/cutoffs { Cutoff, Cutoffs, RetryClock }
import /src/room { Room }
import /src/stopwatch { Stopwatch }
import ./model { quiet_time }
import ./phones { ana }

pub data Bench {
  center: Center = Center(),
  now: Moment = Moment.epoch(),
  stopwatch: Stopwatch = Stopwatch(30s),
  room: Room = Room(Center()),
  text_room: Int = system.no_limit,
}

pub fn Bench.send(edit self, client: Client, line: Str) -> Text {
  var tx = saved_state.fake_tx("", @now)
  @center.expire_alerts(@now)
  if line.starts_with("REACH ") { @center.forget_phones(client.name, 50_000) }
  replies = respond_to_batch(edit @center, edit tx, client, [copy line.bytes], @room, quiet_time)
  _ = @center.dispatch(@now, @text_room)
  replies.text.trim_end()
}

pub fn Bench.operator(edit self, line: Str) -> Text {
  @send(Client { name: "ops", role: :operator }, line)
}

pub fn Bench.agent(edit self, tower: Str, line: Str) -> Text {
  @send(Client { name: tower, role: :tower }, line)
}

// Every agent's call has caught up.
fn Bench.cutoffs(self) -> Cutoffs {
  cutoff = Cutoff { last_overdue: @stopwatch.last_overdue, at: @now }
  Map.of(@center.deliveries.towers_due(cutoff, 1m).keys(), tower => (tower, cutoff))
}

pub fn Bench.needs_tending(self) -> Bool {
  cutoffs = @cutoffs()
  @center.needs_tending(RetryClock { delay: 1m, now: @now, cutoffs }, quiet_time, @text_room)
}

// `ended_calls` are the hang-ups that have yet to be recorded.
pub fn Bench.wait(edit self, time: Duration, ended_calls: [Int] = []) {
  @now += time
  @stopwatch.start(@center.deliveries.last_id)
  @stopwatch.advance(time)
  @center.expire_alerts(@now)
  cutoffs = @cutoffs()
  clock = RetryClock { delay: 1m, now: @now, cutoffs }
  var tx = saved_state.fake_tx("", @now)
  @center.time_out_overdue(cutoffs, batch_size, @now)
  @center.restart_future_dates(@now)
  @center.end_retry_delays(edit tx, clock, Set.of(ended_calls), batch_size)
  @center.forget_turns(@now - quiet_time)
  _ = @center.dispatch(@now, @text_room)
}

// Lets the deliveries in flight time out, and then has ta show that it's still there.
pub fn Bench.time_out(edit self) {
  @wait(30s)
  expect @agent("ta", "PING") == "OK"
}

// Returns the bodies of the messages in flight, in the order that they were sent.
pub fn Bench.in_flight(self) -> List<Text> {
  rows = @center.deliveries.latest.all().to_list().filter(row => row.1.stage is :in_flight)
  rows.sorted_by(row => row.1.id).map(row => Text(@center.message(row.0).body))
}

// Has a tower answer the latest delivery of the message with this body.
pub fn Bench.answer(edit self, verb: Str, body: Str) {
  rows = @center.deliveries.latest.all().to_list()
  (_, delivery) = rows.first_where(row => @center.message(row.0).body == body)
    else panic("that message hasn't been sent")
  expect @agent(delivery.tower, "{verb} {delivery.id}") == "OK"
}

// Starts with two connected towers that share a link, and then runs the operator's lines.
pub fn leyte(capacity: Int, lines: [Str]) -> Bench {
  var bench = Bench {}
  expect bench.operator("LINK leyte - {capacity}") == "OK"
  for tower in ["ta", "tb"] {
    expect bench.operator("TOWER {tower} leyte 10") == "OK"
    bench.center.call_in(tower, 1)
  }

  for line in lines { expect bench.operator(line).starts_with("OK") }

  bench
}

// ## Failures and absences

// Expects Ana's text "one" to have all its retries, and uses them up.
pub fn Bench.fail_five_times(edit self) {
  for _ in 0..4 {
    @answer("FAIL", "one")
    expect @in_flight() == []
    @wait(1m)
    expect @in_flight() == ["one"]
  }

  @answer("FAIL", "one")
  expect @in_flight() == ["two"]
  expect @operator("TOTALS") == "OK held=1 delivered=0 abandoned=1"
}

// The ways that Ana can stop being reachable at ta.
pub type Absence = lost | moved | hung_up | called_anew

pub fn Bench.leave(edit self, absence: Absence) {
  match absence {
    :lost => _ = @agent("ta", "LOST {ana}")
    :moved => _ = @agent("tb", "REACH {ana}")
    :hung_up => @center.hang_up("ta", 1)
    :called_anew => @center.call_in("ta", 1)
  }
}

// Has Ana be away from ta for a moment.
pub fn Bench.drop_out(edit self, absence: Absence) {
  @leave(absence)
  if absence is :hung_up { @center.call_in("ta", 1) }
  _ = @agent("ta", "REACH {ana}")
}

// ## Large alerts

pub fn crowd(number: Int) -> Text { "+63918{number.zero_pad(7)}" }

// The tower ta reaches more phones than one change deals with, and its round comes before tb's.
pub fn crowded_leyte() -> Bench {
  var bench = leyte(5, ["CAPACITY ta 0"])
  expect bench.agent("ta", "REACH {List.filled_by(2_500, crowd).join(" ")}") == "OK"
  expect bench.agent("tb", "REACH {ana}") == "OK"
  bench
}

pub fn Bench.finish_alert_work(edit self) {
  while @center.has_alert_work() { @center.work_on_alerts(@now, @now - quiet_time) }
}
