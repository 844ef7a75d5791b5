// These tests break each of the store's rules on purpose, which dispatch never does.

fn phone(number: Int) -> Phone { "+63917{number.zero_pad(7)}" }

// Phones 0 to 3 each have two texts, and Palo reaches all but the last. Nothing has been sent.
fn waiting_center(link_capacity: Capacity) -> Center {
  var center = Center()
  center.place("leyte", Node { kind: :link, parent: root, capacity: link_capacity })
  center.place("palo", Node { kind: :tower, parent: "leyte", capacity: 10 })
  center.call_in("palo", 1)
  center.reach("palo", [phone(0), phone(1), phone(2)])
  for i in 0..8 {
    _ = center.submit(phone(i % 4), Message { kind: :text, sender: "x", body: "hi" })
  }

  center
}

// Forces the messages with these ids into flight, and returns the rule that this breaks.
fn rule_broken_by(ids: [MessageId], link_capacity: Capacity) -> Text {
  before = waiting_center(link_capacity)
  var after = copy before, tx = saved_state.fake_tx("", Moment.epoch())
  for id in ids {
    message = (phone((id - 1) % 4), 1, id)
    after.deliveries.start(message, "palo", ["palo", "leyte"], tx.now)
  }

  saved_state.run_rules(before, after, edit tx)
  tx.broken_rule?.text() else ""
}

test "the rules allow a fair delivery, and refuse each unfair one" {
  expect rule_broken_by([1, 2], 2) == ""
  expect rule_broken_by([1, 2], 1).contains("every link")
  expect rule_broken_by([1, 2, 3], 9).contains("allowance")
  expect rule_broken_by([5], 9).contains("first message")
  expect rule_broken_by([4], 9).contains("reaches it")
}

test "what doesn't fit in one batch is left for the timer" {
  timing = Timing { timeout: 30s, retry_delay: 1m }
  var center = Center()
  for i in 0..=batch_size {
    center.place("tower-{i}", Node { kind: :tower, parent: root, capacity: 1 })
    center.call_in("tower-{i}", 1)
    center.reach("tower-{i}", [phone(i)])
    _ = center.submit(phone(i), Message { kind: :text, sender: "x", body: "hi" })
  }

  _ = center.dispatch(Moment.epoch())
  expect center.needs_tending(timing, Moment.epoch())
  _ = center.dispatch(Moment.epoch())
  expect not center.needs_tending(timing, Moment.epoch())
  expect center.deliveries.latest.size() == batch_size + 1
}
