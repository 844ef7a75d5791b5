// The store checks these after every change, and saves nothing if one is broken. Deliveries are
// only sent once they're saved, so a bug in the lineup can't reach a tower.
part of center

pub Center is saved_state.Stored {
  fn rules(before: Center, after: Center, edit tx: saved_state.Tx) {
    tx.guard_rule(
      "a node's load is the number of deliveries in flight through it",
      after.deliveries.loads_add_up(before.deliveries),
    )

    tx.guard_rule(
      "a new delivery fits every link on its way",
      all_started(before, after, (_, delivery) => fits_network(after, delivery)),
    )

    tx.guard_rule(
      "a new delivery fits its tower's allowance",
      all_started(before, after, (_, delivery) => {
        after.deliveries.load_on(delivery.tower) <= after.coverage.allowance_of(delivery.tower)
      }),
    )

    tx.guard_rule(
      "a phone is only sent its first message, and one at a time",
      all_started(before, after, (message, _) => {
        (phone, _, _) = message
        after.backlog.next_for(phone) == message and after.deliveries.in_flight_to(phone) == 1
      }),
    )

    tx.guard_rule(
      "a phone is only sent a message through the tower that reaches it",
      all_started(before, after, ((phone, _, _), delivery) => {
        after.coverage.tower_of(phone) == delivery.tower
      }),
    )
  }
}

// Tests each delivery that a change put in flight.
fn all_started(before: Center, after: Center, rule: fn(MessageKey, Delivery) -> Bool) -> Bool {
  after.deliveries.latest.all_changes(before.deliveries.latest, (message, earlier, later) => {
    delivery = later else return true
    was_in_flight = earlier is some(was) and was.id == delivery.id and was.stage is :in_flight
    was_in_flight or delivery.stage is not :in_flight or rule(message, delivery)
  })
}

fn fits_network(center: Center, delivery: Delivery) -> Bool {
  delivery.route == center.network.route_to(delivery.tower)
    and delivery.route.all(
      hop => center.deliveries.load_on(hop) <= center.network.node(hop).capacity
    )
}
