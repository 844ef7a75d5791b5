// Decides what to send next. Whatever changes the facts that `phone_offer` or `node_offer` reads
// has to refresh that phone or node, or its offer is left out of date.
part of center

// The most copies that one dispatch makes or drops. It's far less than a batch, since every change
// dispatches, and hundreds of agents' changes may be in line.
const max_copies_settled = 50

// Starts deliveries, best first, until there's no room for any that are waiting, and returns their
// towers. If it has to stop sooner, `needs_tending` stays true. No text starts once texts'
// deliveries take `text_room` bytes.
pub fn Center.dispatch(edit self, now: Moment, text_room: Int = system.no_limit) -> Set<Text> {
  claim if (old self).is_valid() { @is_valid() and @has_started_fairly(old self) }
  claim @backlog.keeps_all_of(old @backlog)

  claim if (old self).is_valid() { @overloads_nothing(old self) }

  // It leaves each earlier delivery, and its phone's stay, as it was.
  claim every key: MessageKey {
    if (old @deliveries).latest.row(key) is some(sent) {
      @deliveries.latest.row(key) == sent and @has_stayed(key) == (old self).has_stayed(key)
    }
  }

  // Each message that's sent has room on its whole route, and is first in line of all that do.
  claim before Center.send(center, message, route, _) {
    if (old self).is_valid() {
      center.is_next(message) and center.leads_to(message.0, route) and center.is_open(route)
    }
  }

  // No copy is sent once its alert has ended.
  claim before Center.send(center, message, _, _) { not center.has_outlived_alert(message) }

  // A text only goes into a live alert's area if its phone has had a copy, and no longer holds it.
  claim before Center.send(center, message, route, _) {
    if (old self).is_valid() and center.kind_held(message) == :text {
      center.has_had_all_copies(message.0, route)
    }
  }

  // No text is sent once texts' deliveries have used up their room.
  claim before Center.send(center, message, _, _) {
    if (old self).is_valid() { not center.waits_for_memory(message, text_room) }
  }

  // Nothing else that could be sent is left waiting, short of a whole batch, unless there are
  // copies to make or drop.
  claim if (old self).is_valid()
      and (old self).has_settled_copies()
      and @deliveries.last_id < (old @deliveries).last_id + batch_size {
    every key: MessageKey { not @can_send(key) or @waits_for_memory(key, text_room) }
  }

  var towers = Set<Text>(), copies_settled = 0
  for sent in 0..batch_size {
    invariant if (old self).is_valid() { @is_valid() and @has_started_fairly(old self) }
    invariant if (old self).is_valid() { @overloads_nothing(old self) }
    invariant if (old self).is_valid() and (old self).has_settled_copies() {
      @has_settled_copies() and @deliveries.last_id == (old @deliveries).last_id + sent
    }

    (message, route) = @choose() else break
    if @settle_copies_for(message, route, now) {
      copies_settled += 1
      if copies_settled == max_copies_settled { break }
      continue
    }

    // Notices are ahead of texts, so none is left waiting.
    if @is_held_back(message, text_room) { break }

    @send(message, route, now)
    towers.add(route[0])
  }

  towers
}

fn Center.is_held_back(self, message: MessageKey, text_room: Int) -> Bool {
  kind_of(message) is :text and @deliveries.text_memory() >= text_room
}

// Returns the next message to send, and its route.
fn Center.choose(self) -> (MessageKey, List<Text>)? {
  claim if result is some((message, route)) { @leads_to(message.0, route) }
  claim if @is_valid() {
    match result {
      some((message, route)) =>
        @is_next(message) and @leads_to(message.0, route) and @is_open(route)
      none => every key: MessageKey { not @can_send(key) }
    }
  }

  best = @lineup.best_at(root)
  proof {
    if @is_valid() { nothing_is_overlooked(self, best) }
  }

  winner = try best
  (phone, _, _) = winner.message
  tower = @coverage.tower_of(phone) else panic("only a reachable phone makes an offer")
  route = @network.route_to(tower)
  proof {
    if @is_valid() { winner_has_room(self, winner, route) }
  }

  (winner.message, route)
}

fn Center.send(edit self, message: MessageKey, route: [Text], now: Moment) {
  spec was_valid = (old self).is_valid() and (old self).leads_to(message.0, route)
  claim if was_valid { @is_valid() }
  claim every name: Text {
    @deliveries.true_load(name)
      == (old @deliveries).true_load(name) + if route.has(name) { 1 } else { 0 }
  }

  claim every key: MessageKey {
    if was_valid
        and (old self).is_ready(message)
        and (old self).is_open(route)
        and (key == message or (old self).is_fair(key)) {
      @is_fair(key)
    }
  }

  claim @deliveries.latest.differs_only_at((old @deliveries).latest, message)

  (phone, _, _) = message
  proof {
    if was_valid { route_has_no_repeats(@network, hop_at(route, 0), route) }
  }

  @deliveries.start(message, route[0], route, now)
  proof stays_current(old self, self)

  @refresh_route(phone, route)
}

// A phone is sent one message at a time, and only its first, which keeps its texts in order.
fn Center.phone_offer(self, phone: Phone) -> Offer? {
  claim @is_phone_offer(phone, result)

  tower = try @coverage.tower_of(phone)
  message = try @backlog.next_for(phone)
  has_delivery = @deliveries.latest.has(message)
  if has_delivery or @deliveries.in_flight_to(phone) > 0 { return none }
  Offer { to: tower, candidate: Candidate { message, turns: @backlog.turns_for(message) } }
}

fn Center.node_offer(self, name: Str) -> Offer? {
  candidate = try @lineup.best_at(name)
  node = @network.node(name)
  load = @deliveries.load_on(name)
  if load >= node.capacity { return none }
  if node.kind is :tower and load >= @coverage.allowance_of(name) { return none }
  if @coverage.leftovers.has(name) { return none }  // Its phones' offers have yet to be withdrawn.
  Offer { to: node.parent, candidate }
}

fn Center.refresh_phone(edit self, phone: Phone) {
  claim if (old self).names_are_known() { @is_as_current_as(old self) and @is_current(phone) }

  towers = @lineup.set_offer(phone, @phone_offer(phone))
  prove every source: Text {
    if (old self).names_are_known() and (old self).is_current(source) and not towers.has(source) {
      @is_current(source)
    }
  }

  @refresh_nodes(towers)
}

fn Center.refresh_phones(edit self, phones: [Phone]) {
  claim if (old self).names_are_known() {
    @is_as_current_as(old self) and every phone in phones { @is_current(phone) }
  }

  for phone in phones { @refresh_phone(phone) }
}

fn Center.refresh_node(edit self, name: Str) {
  claim if (old self).names_are_known() and @network.knows(name) {
    @is_as_current_as(old self) and (name == root or @is_current(name))
  }

  if name == root { return }

  parents = @lineup.set_offer(name, @node_offer(name))
  prove if (old self).names_are_known() and @network.knows(name) {
    @names_are_known() and (parents.has(name) or @is_current(name))
  }

  prove every source: Text {
    if source != name and (old self).is_current(source) and not parents.has(source) {
      @is_current(source)
    }
  }

  // allow(may-not-terminate): it climbs a tree, whose depth `Network.place` limits.
  @refresh_nodes(parents)
}

fn Center.refresh_nodes(edit self, names: [Text]) {
  spec is_known = (old self).names_are_known()
    and every name in names { (old @network).knows(name) }
  claim if is_known {
    @is_as_current_as(old self) and every name in names { name == root or @is_current(name) }
  }

  for name in names { @refresh_node(name) }
}

// For when a delivery starts or stops being in flight.
fn Center.refresh_route(edit self, phone: Phone, route: [Text]) {
  claim if (old self).is_valid_but_for(phone, route) { @is_valid() }

  @refresh_phone(phone)
  @refresh_nodes(route)
}
