// What's true of the center between events. Every event is proved to keep it true, and the proofs
// about dispatch start from it. None of this runs.
part of center

pub spec fn Center.is_valid(self) -> Bool {
  @has_valid_records() and every source: Text { @is_current(source) }
}

// What each event claims: the center stays valid, nothing is put in flight, a delivery that's over
// stays over, and a phone that left during a delivery isn't taken to have stayed.
pub spec fn Center.follows_event(self, earlier: Center) -> Bool {
  if not earlier.is_valid() { return true }
  @is_valid()
    and @mends_no_stay(earlier)
    and @deliveries.reopens_nothing(earlier.deliveries)
    and every key: MessageKey { not @deliveries.has_started(key, earlier.deliveries) }
}

pub proof fn new_center_is_valid() { claim Center().is_valid() }

// The coverage and the lineup aren't saved.
pub proof fn restarted_center_is_valid(center: Center) {
  require center.is_valid()

  spec restarted = Center { ..center, coverage: Coverage(), lineup: Lineup() }
  claim restarted.is_valid() and every key: MessageKey { not restarted.has_stayed(key) }
}

spec fn Center.has_valid_records(self) -> Bool {
  @backlog.is_valid() and @deliveries.is_valid() and @routes_are_known() and @names_are_known()
}

spec fn Center.routes_are_known(self) -> Bool {
  every key: MessageKey {
    if @deliveries.latest.row(key) is some(sent) {
      sent.route.has(sent.tower) and every hop in sent.route { @network.nodes.row(hop) is not none }
    }
  }
}

spec fn Center.names_are_known(self) -> Bool {
  @network.is_valid()
    and every name: Text {
      if @coverage.agents.row(name) is not none { @network.is_tower(name) }
    }
    and every name: Text {
      if @coverage.leftovers.row(name) is not none { @network.is_tower(name) }
    }
    and every phone: Phone {
      if @coverage.contact_of(phone) is some(name) { @network.is_tower(name) }
    }
    and every source: Text {
      if @lineup.offer_from(source) is some(offer) { @network.knows(offer.to) }
    }
}

// ## The lineup is always current

// Whether the lineup has just the offer that a phone or a node should be making.
spec fn Center.is_current(self, source: Str) -> Bool {
  match (@network.nodes.row(source), @lineup.offer_from(source)) {
    (some(node), some(offer)) =>
      @has_room(source) and offer.to == node.parent and @lineup.is_best_at(source, offer.candidate)
    (some(_), none) => not @has_room(source) or @lineup.is_best_at(source, none)
    (none, offer) => @is_phone_offer(source, offer) or @is_left_over(source, offer)
  }
}

// A phone's offer may outlast its tower's call, since a tower with leftovers passes nothing on.
spec fn Center.is_left_over(self, phone: Str, offer: Offer?) -> Bool {
  made = offer else return false
  key = made.candidate.message
  key.0 == phone
    and @coverage.contact_of(key.0) == made.to
    and @coverage.leftovers.row(made.to) is not none
}

spec fn Center.is_phone_offer(self, phone: Str, offer: Offer?) -> Bool {
  made = offer else return every key: MessageKey { key.0 != phone or not @is_ready(key) }
  key = made.candidate.message
  key.0 == phone
    and @is_ready(key)
    and made.to == @coverage.tower_of(key.0)
    and made.candidate.turns == @backlog.turns_for(key)
}

// Partway through an event, one phone and the nodes on its route have yet to be refreshed.
spec fn Center.is_valid_but_for(self, phone: Phone, route: [Text]) -> Bool {
  @has_valid_records()
    and every hop in route { @network.nodes.row(hop) is not none }
    and every source: Text { source == phone or route.has(source) or @is_current(source) }
}

// Whether nothing that a source's offer depends on has changed.
spec fn Center.agrees_on(self, earlier: Center, source: Str) -> Bool {
  @has_room(source) == earlier.has_room(source) and every key: MessageKey {
    if key.0 == source {
      @backlog.messages.row(key) == earlier.backlog.messages.row(key)
        and @backlog.copies.row(key) == earlier.backlog.copies.row(key)
        and @backlog.turns_for(key) == earlier.backlog.turns_for(key)
        and @coverage.tower_of(key.0) == earlier.coverage.tower_of(key.0)
        and @coverage.contact_of(key.0) == earlier.coverage.contact_of(key.0)
        and @deliveries.latest.row(key) == earlier.deliveries.latest.row(key)
    }
  }
}

proof fn stays_current(before: Center, after: Center) {
  require identical(after.lineup, before.lineup), identical(after.network, before.network)
  claim every source: Text {
    if before.is_current(source) and after.agrees_on(before, source) { after.is_current(source) }
  }
}

// A refresh leaves every other offer current.
spec fn Center.is_as_current_as(self, earlier: Center) -> Bool {
  @names_are_known() and every source: Text {
    if earlier.is_current(source) { @is_current(source) }
  }
}

spec fn Center.has_room(self, name: Str) -> Bool { @deliveries.load_on(name) < @limit_of(name) }

proof fn one_route_decides(center: Center, name: Str, route: [Text]) {
  require center.network.is_route(name, route)
  claim every id: MessageId {
    if center.alerts.covers(id, route) { center.is_under(name, id) }
  }

  prove every other: List<Text> {
    if center.network.is_route(name, other) { other == route }
  } by {
    route_is_unique(center.network, name, other, route)
  }
}
