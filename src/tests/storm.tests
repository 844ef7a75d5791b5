// Compares the center with a plain model over random storms, which try most of the rules together.
import random
import ./support/bench { Bench }
import ./support/model { Model }
import ./support/phones { ana }

const links: [Str] = ["cebu", "leyte", "samar"]
const towers: [Str] = ["ta", "tb", "tc"]

type Storm { rng: random.Rng, bench: Bench = Bench {}, model: Model = Model {} }

// A node goes below the root or one of `parents`.
fn Storm.place(edit self, verb: Str, name: Str, parents: [Str]) {
  parent = parents.get(@rng.below(parents.size + 1)) else "-"
  capacity = @rng.below(6)
  expect @bench.operator("{verb} {name} {parent} {capacity}") == "OK"
  @model.parents[name] = parent
  @model.capacities[name] = capacity
}

fn Storm.call_in(edit self, tower: Str) {
  @bench.center.call_in(tower, 1)
  @model.call_in(tower)
}

fn Storm.say(edit self, tower: Str, line: Str) -> Text {
  @model.hear(tower)
  @bench.agent(tower, line)
}

fn Storm.answer(edit self, tower: Str, failure_percent: Int) {
  verb = if @rng.below(100) < failure_percent {
    "FAIL"
  } else {
    ["ACK", "ACK", "MISS"][@rng.below(3)]
  }

  // Most answers are to one of the tower's deliveries in flight, and the rest to any recent one.
  open = @model.in_flight().filter(sent => sent.2 == tower)
  id = open.get(@rng.below(open.size + 1))?.0 else (@model.attempt_count - @rng.below(6))
  reply = if @model.answer(tower, verb, id) { "OK" } else { "ERR stale" }
  expect @say(tower, "{verb} {id}") == reply
}

fn Storm.take_step(edit self, failure_percent: Int) {
  (tower, phone) = (towers[@rng.below(3)], "{ana}{@rng.below(12)}")
  if not @model.allowances.has(tower) and @rng.below(4) == 0 { @call_in(tower) }
  match @rng.below(100) {
    0..=11 => {
      verb = if @rng.below(4) == 0 { "NOTICE" } else { "TEXT" }
      @model.submit(phone, verb == "NOTICE")
      expect @bench.operator("{verb} {phone} x hi") == "OK {@model.message_count}"
    }
    12..=14 => {
      at = @rng.below(3)
      @place("LINK", links[at], links[..at])
    }
    15..=17 => @place("TOWER", tower, links)
    18..=27 => {
      time = 10s * @rng.below(5)
      @bench.wait(time)
      @model.wait(time)
    }
    28 => {
      @bench.center.hang_up(tower, 1)
      @model.hang_up(tower)
    }
    29 => @call_in(tower)
    30 => @bench.center.forget_phones(tower, 1)
    _ if not @model.allowances.has(tower) => {}
    31..=47 => {
      expect @say(tower, "REACH {phone}") == "OK"
      @model.towers[phone] = tower
    }
    48..=52 => {
      expect @say(tower, "LOST {phone}") == "OK"
      @model.lose(tower, phone)
    }
    53 => expect @say(tower, "PING") == "OK"
    54 => expect @say(tower, "HELP") == "ERR unknown"
    else => @answer(tower, failure_percent)
  }
}

fn Storm.raise_or_cancel_alert(edit self) {
  if @rng.below(3) == 0 {
    id = @model.alerts.keys().last_items(3).get(@rng.below(4)) else @model.message_count
    reply = if @model.alerts.has(id) { "OK" } else { "ERR missing" }
    expect @bench.operator("CANCEL {id}") == reply
    return @model.cancel(id)
  }

  area = (links + towers).get(@rng.below(7)) else "-"
  seconds = [10, 40, 150, 1_500][@rng.below(4)]
  @model.alert(area, 1s * seconds)
  expect @bench.operator("ALERT {area} {seconds} x hi") == "OK {@model.message_count}"
}

fn Storm.expect_agreement(edit self) {
  _ = @bench.center.dispatch(@bench.now)
  @model.look_for_absences()
  @model.make_and_drop_copies()
  @model.dispatch()
  rows = @bench.center.deliveries.latest.all().to_list().filter(row => row.1.stage is :in_flight)
  in_flight =
    rows.map((((phone, _, id), delivery)) => (delivery.id, id, Text(phone), delivery.tower))
  expect in_flight.sorted() == @model.in_flight().sorted()
  expect @bench.operator("TOTALS")
    == "OK held={@model.held.size} delivered={@model.delivered} abandoned={@model.abandoned}"
  phone = "{ana}{@rng.below(12)}"
  expect @bench.operator("PHONE {phone}").ends_with(" tower={@model.towers.get(phone) else "-"}")
  for id in @model.alerts.keys() { expect @bench.operator("STATUS {id}") == @model.status(id) }
}

test "the center starts exactly the deliveries that a plain model does" {
  set_time_limit(120s)
  failure_percent = each(15, 85)
  has_alerts = each(false, true)
  var storm = Storm { rng: random.new(each(0..15)) }
  for at, link in links { storm.place("LINK", link, links[..at]) }
  for tower in towers { storm.place("TOWER", tower, links) }
  for _ in 0..1_500 {
    before = copy storm.bench.center.deliveries
    if has_alerts and storm.rng.below(60) == 0 {
      storm.raise_or_cancel_alert()
    } else {
      storm.take_step(failure_percent)
    }

    storm.expect_agreement()

    // This rule of the store's isn't proved to pass.
    expect storm.bench.center.deliveries.loads_add_up(before)
  }

  // A storm in which nothing gets through would show nothing.
  expect storm.model.delivered > 0
  expect storm.model.abandoned > 0 or failure_percent == 15
  expect storm.bench.center.alerts.tallies.all().values().any(tally => tally.dropped > 0)
    == has_alerts
}
