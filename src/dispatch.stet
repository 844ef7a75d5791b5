// Decides what to send next. Whatever changes the facts that `phone_offer` or `node_offer` reads
// has to refresh that phone or node, or the lineup goes stale.
part of center

// Starts deliveries, best first, until there's no room for any that are waiting, and returns their
// towers. If there's room for more than a batch, `needs_tending` stays true.
pub fn Center.dispatch(edit self, now: Moment) -> Set<Text> {
  claim @backlog.keeps_all_of(old @backlog)

  var towers = Set<Text>()
  for _ in 0..batch_size {
    message = @lineup.best_at(root)?.message else break
    (phone, _, _) = message
    tower = @coverage.tower_of(phone) else panic("only a reachable phone makes an offer")
    route = @network.route_to(tower)
    @deliveries.start(message, tower, route, now)
    @refresh_route(phone, route)
    towers.add(tower)
  }

  towers
}

// A phone is sent one message at a time, and only its first, which keeps its texts in order.
fn Center.phone_offer(self, phone: Phone) -> Offer? {
  tower = try @coverage.tower_of(phone)
  message = try @backlog.next_for(phone)
  is_resting = @deliveries.latest.has(message)
  if is_resting or @deliveries.in_flight_to(phone) > 0 { return none }
  Offer { to: tower, candidate: Candidate { message, turns: @backlog.turns_of(phone) } }
}

fn Center.node_offer(self, name: Str) -> Offer? {
  candidate = try @lineup.best_at(name)
  node = @network.node(name)
  load = @deliveries.load_on(name)
  if load >= node.capacity { return none }
  if node.kind is :tower and load >= @coverage.allowance_of(name) { return none }
  Offer { to: node.parent, candidate }
}

fn Center.refresh_phone(edit self, phone: Phone) {
  for tower in @lineup.set_offer(phone, @phone_offer(phone)) { @refresh_node(tower) }
}

fn Center.refresh_node(edit self, name: Str) {
  if name == root { return }

  // allow(may-not-terminate): it climbs a tree, whose depth `Network.place` limits.
  for parent in @lineup.set_offer(name, @node_offer(name)) { @refresh_node(parent) }
}

// For when a delivery starts or stops being in flight.
fn Center.refresh_route(edit self, phone: Phone, route: [Text]) {
  @refresh_phone(phone)
  for hop in route { @refresh_node(hop) }
}
