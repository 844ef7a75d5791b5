// What's true of the center between events. Every event is proved to keep it true, and the proofs
// about dispatch start from it. None of this runs.
part of center

pub spec fn Center.is_valid(self) -> Bool {
  @backlog.is_valid()
    and @deliveries.is_valid()
    and @routes_are_known()
    and @names_are_known()
    and every source: Text { @is_current(source) }
}

spec fn Center.routes_are_known(self) -> Bool {
  every key: MessageKey {
    if @deliveries.latest.row(key) is some(sent) {
      sent.route.has(sent.tower) and every hop in sent.route { @network.knows(hop) }
    }
  }
}

spec fn Center.names_are_known(self) -> Bool {
  @network.is_valid()
    and every name: Text {
      if @coverage.agents.row(name) is not none { @network.is_tower(name) }
    }
    and every phone: Phone {
      if @coverage.tower_of(phone) is some(name) { @network.is_tower(name) }
    }
    and every source: Text {
      if @lineup.offer_from(source) is some(offer) { @network.knows(offer.to) }
    }
}

// ## The lineup is never stale

// Whether the lineup has just the offer that a phone or a node should be making.
spec fn Center.is_current(self, source: Str) -> Bool {
  match (@network.nodes.row(source), @lineup.offer_from(source)) {
    (some(node), some(offer)) =>
      @has_room(source) and offer.to == node.parent and @lineup.is_best_at(source, offer.candidate)
    (some(_), none) => not @has_room(source) or @lineup.is_best_at(source, none)
    (none, offer) => @is_phone_offer(source, offer)
  }
}

spec fn Center.is_phone_offer(self, phone: Str, offer: Offer?) -> Bool {
  made = offer else return every key: MessageKey { key.0 != phone or not @is_ready(key) }
  key = made.candidate.message
  key.0 == phone
    and @is_ready(key)
    and made.to == @coverage.tower_of(key.0)
    and made.candidate.turns == @backlog.turns_of(key.0)
}

// A refresh makes nothing else stale.
spec fn Center.is_as_current_as(self, earlier: Center) -> Bool {
  @names_are_known() and every source: Text {
    if earlier.is_current(source) { @is_current(source) }
  }
}

// Whether a message could be sent, if the network had room for it.
pub spec fn Center.is_ready(self, key: MessageKey) -> Bool {
  @backlog.messages.row(key) is not none
    and @coverage.tower_of(key.0) is not none
    and @deliveries.latest.row(key) is none
    and every other: MessageKey {
      if other.0 == key.0 {
        @deliveries.flight_of(other) is none
          and (@backlog.messages.row(other) is none or key <= other)
      }
    }
}

pub spec fn Center.has_room(self, name: Str) -> Bool {
  load = @deliveries.load_on(name)
  @network.nodes.row(name) is some(node)
    and load < node.capacity
    and (node.kind is :link or load < @coverage.allowance_of(name))
}
