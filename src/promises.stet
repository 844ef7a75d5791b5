// What may be sent, and in what order, in the terms of NOTES.md. Nothing here reads the lineup or
// the running loads, so dispatch's claims don't share a mistake in those. None of this runs.
part of center

// Whether the phone holds nothing that has to reach it before this message.
pub spec fn Center.is_first(self, key: MessageKey) -> Bool {
  @backlog.holds(key) and every other: MessageKey {
    if other.0 == key.0 and @backlog.holds(other) { key <= other }
  }
}

// Whether a message could be sent, if the network had room for it.
pub spec fn Center.is_ready(self, key: MessageKey) -> Bool {
  @is_first(key)
    and @coverage.tower_of(key.0) is not none
    and @deliveries.latest.row(key) is none
    and every other: MessageKey { other.0 != key.0 or @deliveries.flight_of(other) is none }
}

// Whether the center takes the phone to have been at this message's tower ever since its delivery
// began. That's false while the phone is anywhere else, and no event makes it true again.
pub spec fn Center.has_stayed(self, key: MessageKey) -> Bool {
  @deliveries.latest.row(key) is some(sent)
    and @coverage.tower_of(key.0) == sent.tower
    and not sent.was_interrupted
}

pub spec fn Center.mends_no_stay(self, earlier: Center) -> Bool {
  every key: MessageKey {
    if @has_stayed(key) { earlier.has_stayed(key) }
  }
}

// Whether the message's delivery has timed out and had no answer, at a phone that stayed, and isn't
// a copy of an alert that has ended.
pub spec fn Center.went_unanswered(self, key: MessageKey, ended_calls: Set<CallId>) -> Bool {
  @deliveries.latest.row(key) is some(sent)
    and sent.stage is :timed_out
    and @has_stayed(key)
    and not (@coverage.agents.row(sent.tower) is some(agent) and ended_calls.has(agent.call))
    and not @has_outlived_alert(key)
}

// Whether the message's delivery has timed out since its agent's last line.
pub spec fn Center.has_silent_agent(self, key: MessageKey) -> Bool {
  @deliveries.latest.row(key) is some(sent)
    and sent.stage is :timed_out
    and @coverage.is_silent_from(sent.tower, sent.id)
}

// Whether the message has lost one try if such a delivery has ended, and none otherwise.
pub spec fn Center.has_charged_unanswered(
  self,
  key: MessageKey,
  earlier: Center,
  ended_calls: Set<CallId>,
) -> Bool {
  is_charged = earlier.went_unanswered(key, ended_calls) and @deliveries.latest.row(key) is none
  @backlog.tries_left(key) == earlier.backlog.tries_left(key) - if is_charged { 1 } else { 0 }
}

// The most that a link or a tower may be given to carry.
pub spec fn Center.limit_of(self, name: Str) -> Int {
  node = @network.nodes.row(name) else return 0
  if @coverage.leftovers.row(name) is not none { return 0 }
  if node.kind is :link { node.capacity } else { min(node.capacity, @coverage.allowance_of(name)) }
}

pub spec fn Center.leads_to(self, phone: Phone, route: [Text]) -> Bool {
  @coverage.tower_of(phone) is some(tower) and @network.is_route(tower, route)
}

pub spec fn Center.is_open(self, route: [Text]) -> Bool {
  every hop in route { @deliveries.true_load(hop) < @limit_of(hop) }
}

// Whether the message is a text, and texts' deliveries have used up their room in the memory.
pub spec fn Center.waits_for_memory(self, key: MessageKey, text_room: Int) -> Bool {
  @kind_held(key) == :text and @deliveries.text_memory() >= text_room
}

pub spec fn Center.can_send(self, key: MessageKey) -> Bool {
  @is_ready(key) and any route: List<Text> { @leads_to(key.0, route) and @is_open(route) }
}

// Whether a delivery that's now in flight is within every rule.
pub spec fn Center.is_fair(self, key: MessageKey) -> Bool {
  sent = @deliveries.flight_of(key) else return false
  @is_first(key)
    and @has_stayed(key)
    and @network.is_route(sent.tower, sent.route)
    and every hop in sent.route { @deliveries.true_load(hop) <= @limit_of(hop) }
    and every other: MessageKey {
      other.0 != key.0 or other == key or @deliveries.flight_of(other) is none
    }
}

pub spec fn Center.has_started_fairly(self, earlier: Center) -> Bool {
  every key: MessageKey {
    if @deliveries.has_started(key, earlier.deliveries) { @is_fair(key) }
  }
}

// A link or a tower is only over its capacity if that was cut, and then it's given nothing more.
pub spec fn Center.overloads_nothing(self, earlier: Center) -> Bool {
  every name: Text {
    if @network.nodes.row(name) is some(node) {
      @deliveries.true_load(name) <= max(node.capacity, earlier.deliveries.true_load(name))
    }
  }
}

pub spec fn Center.has_outlived_alert(self, key: MessageKey) -> Bool {
  @backlog.copies.row(key) is not none and @alerts.live.row(key.2) is none
}

// Whether the phone is reachable in a live alert's area, and has never had a copy of it.
pub spec fn Center.is_owed(self, phone: Phone, id: MessageId) -> Bool {
  @alerts.recipients.row((id, phone)) is none
    and @coverage.tower_of(phone) is some(tower)
    and @is_under(tower, id)
}

pub spec fn Center.is_under(self, name: Str, id: MessageId) -> Bool {
  @alerts.live.row(id) is not none and every route: List<Text> {
    if @network.is_route(name, route) { @alerts.covers(id, route) }
  }
}

// Whether the phone has had a copy of each alert that covers the route, and holds none of them.
pub spec fn Center.has_had_all_copies(self, phone: Phone, route: [Text]) -> Bool {
  every id: MessageId {
    if @alerts.covers(id, route) {
      @alerts.recipients.row((id, phone)) is not none and not @backlog.holds(copy_key(phone, id))
    }
  }
}

// Whether no copy is waiting to be made or dropped.
pub spec fn Center.has_settled_copies(self) -> Bool {
  every key: MessageKey {
    not @has_outlived_alert(key) or @deliveries.flight_of(key) is not none
  }
    and every phone: Phone {
      every id: MessageId { not @is_owed(phone, id) }
    }
}

// A copy of an alert is a notice.
pub spec fn Center.kind_held(self, key: MessageKey) -> Kind? {
  if @backlog.copies.row(key) is not none {
    some(:notice)
  } else {
    @backlog.messages.row(key)?.kind
  }
}

// Notices go first, then the phones that have had the fewest turns of that kind, and then older
// messages. Copies of one alert go by their phones.
pub spec fn Center.place_in_line(self, key: MessageKey) -> (Int, Int, Int, Text) {
  if @kind_held(key) == :notice {
    (0, @backlog.turns_of(key.0, :notice), key.2, key.0)
  } else {
    (1, @backlog.turns_of(key.0, :text), key.2, "")
  }
}

// Whether this message can be sent, and no other that can be is ahead of it.
pub spec fn Center.is_next(self, key: MessageKey) -> Bool {
  @can_send(key) and every other: MessageKey {
    if @can_send(other) { @place_in_line(key) <= @place_in_line(other) }
  }
}

// What that rules out, from the side of the person whose `other` message is kept waiting.
pub proof fn nobody_is_passed_over(
  center: Center,
  key: MessageKey,
  sent: Kind,
  other: MessageKey,
  waiting: Kind,
) {
  require center.is_valid(), center.is_next(key)
  require center.kind_held(key) == sent, center.kind_held(other) == waiting

  // A text doesn't go ahead of a notice that could be sent, or of any notice for the same phone.
  claim if sent is :text and waiting is :notice { other.0 != key.0 and not center.can_send(other) }

  // A message doesn't overtake an older one of its kind to the same phone.
  claim if sent == waiting and other.0 == key.0 { key.2 <= other.2 }

  // Nobody gets a turn while someone who has had fewer of that kind could be sent one.
  claim if sent == waiting and center.can_send(other) {
    center.backlog.turns_of(key.0, sent) <= center.backlog.turns_of(other.0, sent)
  }
}
