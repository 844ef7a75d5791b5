// These tests break each of the store's rules on purpose, which dispatch never does.

fn phone(number: Int) -> Phone { "+63917{number.zero_pad(7)}" }

// Phones 0 to 3 each have two texts, and Palo reaches all but the last. Nothing has been sent.
fn waiting_center() -> Center {
  var center = Center()
  center.place("cebu", Node { kind: :link, parent: root, capacity: 9 })
  center.place("leyte", Node { kind: :link, parent: "cebu", capacity: 9 })
  for tower in ["palo", "tanauan"] {
    center.place(tower, Node { kind: :tower, parent: "leyte", capacity: 9 })
  }

  center.call_in("palo", 1)
  center.reach("palo", [phone(0), phone(1), phone(2)])
  for i in 0..8 {
    _ = center.submit(phone(i % 4), Message { kind: :text, sender: "x", body: "hi" })
  }

  center
}

fn text(id: MessageId) -> MessageKey { (phone((id - 1) % 4), 1, id) }

const palo_route: List<Text> = ["palo", "leyte", "cebu"]

// Forces messages into flight at Palo, and returns the rule that this breaks.
fn rule_broken_by(before: Center, messages: [MessageKey], route: [Text] = palo_route) -> Text {
  var after = copy before, tx = saved_state.fake_tx("", Moment.epoch())
  for message in messages { after.deliveries.start(message, "palo", route, tx.now) }

  saved_state.run_rules(before, after, edit tx)
  tx.broken_rule?.text() else ""
}

test "the rules allow a fair delivery, and refuse each unfair one" {
  center = waiting_center()
  expect rule_broken_by(center, [text(1), text(2)]) == ""
  expect rule_broken_by(center, [text(1), text(2), text(3)]).contains("allowance")
  expect rule_broken_by(center, [text(5)]).contains("first message")
  expect rule_broken_by(center, [text(4)]).contains("reaches it")
}

test "the rules hold a tower, and each link above it, to its own capacity" {
  node: Name = each("palo", "leyte", "cebu")
  var center = waiting_center()
  center.set_capacity(node, 1)
  expect rule_broken_by(center, [text(1)]) == ""
  expect rule_broken_by(center, [text(1), text(2)]).contains("every link")

  center.set_capacity(node, 0)
  expect rule_broken_by(center, [text(1)]).contains("every link")
}

test "the rules refuse a route that isn't the tower's, though it has room" {
  route = each("", "palo leyte", "palo cebu", "leyte cebu", "tanauan leyte cebu")
  hops = route.words().map(hop => Text(hop))
  expect rule_broken_by(waiting_center(), [text(1)], hops).contains("every link")
}

test "the rules refuse a notice while its phone has a text in flight, but not in a retry delay" {
  var center = waiting_center()
  center.deliveries.start(text(1), "palo", palo_route, Moment.epoch())
  id = center.submit(phone(0), Message { kind: :notice, sender: "x", body: "surge" })
  expect rule_broken_by(center, [(phone(0), 0, id)]).contains("one at a time")

  center.deliveries.begin_retry_delay(text(1), :timed_out, Moment.epoch())
  expect rule_broken_by(center, [(phone(0), 0, id)]) == ""
}

test "the rules refuse a delivery that's counted twice in a load" {
  route = palo_route + ["cebu"]
  expect rule_broken_by(waiting_center(), [text(1)], route).contains("a node's load")
}

test "what doesn't fit in one batch is left for the timer" {
  cutoffs = Cutoffs()
  clock = RetryClock { delay: 1m, now: Moment.epoch(), cutoffs }
  var center = Center()
  for i in 0..=batch_size {
    center.place("tower-{i}", Node { kind: :tower, parent: root, capacity: 1 })
    center.call_in("tower-{i}", 1)
    center.reach("tower-{i}", [phone(i)])
    _ = center.submit(phone(i), Message { kind: :text, sender: "x", body: "hi" })
  }

  _ = center.dispatch(Moment.epoch())
  expect center.needs_tending(clock, 1h, system.no_limit)
  _ = center.dispatch(Moment.epoch())
  expect not center.needs_tending(clock, 1h, system.no_limit)
  expect center.deliveries.latest.size() == batch_size + 1
}

test "the rules refuse a copy whose alert is cancelled, or is past its time" {
  age = each(59s, 60s)
  var center = waiting_center()
  notice = Message { kind: :notice, sender: "x", body: "surge" }
  since = Moment.epoch() - age
  id = center.raise_alert(NewAlert { area: root, seconds: 60, notice }, 1_000, since, since)
  expect rule_broken_by(center, [copy_key(phone(0), id)]).contains("has ended") == (age == 60s)

  center.alerts.end(id, :cancelled)
  expect rule_broken_by(center, [copy_key(phone(0), id)]).contains("has ended")
}
