// The store checks these after every change, and saves nothing if one is broken. Deliveries are
// only sent once they're saved, so a bug in the lineup can't reach a tower.
part of center

pub Center is saved_state.Stored {
  fn rules(before: Center, after: Center, edit tx: saved_state.Tx) {
    tx.guard_rule(
      "a node's load is the number of deliveries in flight through it",
      after.deliveries.loads_add_up(before.deliveries),
    )

    fits_links = all_started(before, after, (_, delivery) => fits_network(after, delivery))
    tx.guard_rule("a new delivery fits every link on its way", fits_links)

    fits_allowance = all_started(before, after, (_, sent) => is_within_allowance(after, sent.tower))
    tx.guard_rule("a new delivery fits its tower's allowance", fits_allowance)

    is_in_order = all_started(before, after, (message, _) => is_first_and_alone(after, message))
    tx.guard_rule("a phone is only sent its first message, and one at a time", is_in_order)

    is_reachable = all_started(before, after, ((phone, _, _), delivery) => {
      after.coverage.tower_of(phone) == delivery.tower
    })

    tx.guard_rule("a phone is only sent a message through the tower that reaches it", is_reachable)

    is_timely = all_started(before, after, ((_, _, id), _) => not after.alerts.is_over(id, tx.now))
    tx.guard_rule("no delivery of an alert starts after it has ended", is_timely)

    // Every change dispatches, so a dispatch that broke a rule would have every later change
    // refused too. These lines prove that none breaks the four that they name. Only the tests that
    // break a rule on purpose skip them.
    if not tx.skips_proof {
      proved require if before.is_valid() { after.is_valid() and after.has_started_fairly(before) }
      proved require if before.is_valid() { fits_links }
      proved require if before.is_valid() { fits_allowance }
      proved require if before.is_valid() { is_in_order }
      proved require if before.is_valid() { is_reachable }
    }
  }
}

// Tests each delivery that a change put in flight.
fn all_started(before: Center, after: Center, rule: fn(MessageKey, Delivery) -> Bool) -> Bool {
  after.deliveries.latest.all_changes(before.deliveries.latest, (message, earlier, later) => {
    delivery = later else return true
    was_in_flight = earlier is some(was) and was.id == delivery.id and was.stage is :in_flight
    was_in_flight or delivery.stage is not :in_flight or rule(message, delivery)
  })
}

fn fits_network(center: Center, delivery: Delivery) -> Bool {
  claim result
    == (center.network.is_route(delivery.tower, delivery.route) and every hop in delivery.route {
      center.network.nodes.row(hop) is some(node)
        and center.deliveries.load_on(hop) <= node.capacity
    })

  route = center.network.route_to(delivery.tower)
  proof {
    if center.network.is_route(delivery.tower, delivery.route) {
      route_is_unique(center.network, delivery.tower, delivery.route, route)
    }
  }

  delivery.route == route
    and route.all(hop => center.deliveries.load_on(hop) <= center.network.node(hop).capacity)
}

fn is_within_allowance(center: Center, tower: Text) -> Bool {
  claim every key: MessageKey {
    if center.is_valid()
        and center.is_fair(key)
        and center.deliveries.flight_of(key)?.tower == tower {
      result
    }
  }

  center.deliveries.load_on(tower) <= center.coverage.allowance_of(tower)
}

fn is_first_and_alone(center: Center, message: MessageKey) -> Bool {
  claim if center.is_fair(message) { result }

  (phone, _, _) = message
  center.backlog.next_for(phone) == message and center.deliveries.in_flight_to(phone) == 1
}
