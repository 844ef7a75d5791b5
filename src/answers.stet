// What a tower's answer does to its delivery, its message and its allowance.
part of center

// What a tower says of a delivery.
pub type Answer = delivered | failed | unreachable

pub fn Center.answer(
  edit self,
  edit tx: saved_state.Tx,
  tower: Name,
  id: DeliveryId,
  answer: Answer,
) {
  claim @follows_event(old self)

  // An answer only touches a message that this tower was sent, in this delivery. Unless it arrived,
  // that takes a failure at a phone that stayed.
  claim every key: MessageKey {
    if @backlog.messages.row(key) != (old @backlog).messages.row(key) {
      (old @deliveries).latest.row(key) is some(sent)
        and sent.id == id
        and sent.tower == tower
        and (answer is :delivered or (answer is :failed and (old self).has_stayed(key)))
    }
  }

  // A message that hasn't arrived is never dropped while it has a retry, and loses one at most.
  claim every key: MessageKey {
    if answer is not :delivered
        and (old @backlog).messages.row(key) is some(was)
        and was.retries_left > 0 {
      @backlog.messages.row(key) is some(kept) and kept.retries_left >= was.retries_left - 1
    }
  }

  // A message that's still held has its kind, its sender and its body, and has gained no retry.
  claim every key: MessageKey {
    if @backlog.messages.row(key) is some(kept) {
      (old @backlog).messages.row(key) is some(was)
        and kept == Message { ..was, retries_left: kept.retries_left }
        and kept.retries_left <= was.retries_left
    }
  }

  // An answer that's awaited is taken. An acknowledgment removes its message, and a failure at a
  // phone that stayed spends a retry, or removes a message that has none.
  claim every key: MessageKey {
    if (old @deliveries).awaits(key, tower, id) and not (old self).has_outlived_alert(key) {
      succeeds and @deliveries.flight_of(key) is none and match answer {
        :delivered => not @backlog.holds(key)
        :failed if (old self).has_stayed(key) =>
          @backlog.tries_left(key) == (old @backlog).tries_left(key) - 1
        :failed | :unreachable => @backlog.messages.row(key) == (old @backlog).messages.row(key)
          and @backlog.copies.row(key) == (old @backlog).copies.row(key)
      }
    }
  }

  // Once its alert has ended, a copy goes at any answer in time, and a late one is refused.
  claim every key: MessageKey {
    if (old @deliveries).awaits(key, tower, id) and (old self).has_outlived_alert(key) {
      if (old @deliveries).flight_of(key) is none {
        fails
      } else {
        succeeds and @deliveries.flight_of(key) is none and @backlog.copies.row(key) is none
      }
    }
  }

  // No other copy is touched.
  claim every key: MessageKey {
    (old @deliveries).awaits(key, tower, id)
      or @backlog.copies.row(key) == (old @backlog).copies.row(key)
  }

  // A delivery that has been answered is over, so it can't use a second retry.
  claim every key: MessageKey { fails or not @deliveries.awaits(key, tower, id) }

  // It frees no other delivery's place on a link.
  claim every key: MessageKey {
    (old @deliveries).awaits(key, tower, id)
      or @deliveries.latest.row(key) == (old @deliveries).latest.row(key)
  }

  claim if fails { identical(self, old self) }

  // A timely acknowledgment raises its tower's allowance, up to its capacity. No other moves.
  spec answered = (old @deliveries).find(tower, id)
  spec is_timely = answered is some((_, sent)) and sent.stage is :in_flight
  claim every name: Text {
    (was, now) = ((old @coverage).allowance_of(name), @coverage.allowance_of(name))
    capacity = @network.nodes.row(name)?.capacity else 0
    if name == tower and is_timely and answer is :delivered and was < capacity {
      was < now <= capacity
    } else {
      now == was
    }
  }

  // A delivery costs one turn of its kind as it stops being in flight, whatever the answer. No
  // other count moves.
  claim every key: MessageKey {
    (was, now) = ((old @backlog).turns_for(key), @backlog.turns_for(key))
    if answered is some((sent, _))
        and (old @deliveries).flight_of(sent) is not none
        and @deliveries.flight_of(sent) is none
        and sent.0 == key.0
        and kind_of(sent) == kind_of(key) {
      now == was + 1
    } else {
      now == was
    }
  }

  // A phone's quiet time is never backdated.
  claim every phone: Phone {
    @backlog.quiet.row(phone) == (old @backlog).quiet.row(phone)
      or @backlog.quiet.row(phone) == tx.now
  }

  (message, delivery) = @deliveries.find(tower, id) else fail Rejection.stale
  if delivery.stage is :timed_out and @is_withdrawn(message) { fail Rejection.stale }

  (phone, _, _) = message

  // A late answer's turn was counted when it timed out.
  is_in_time = delivery.stage is :in_flight
  if is_in_time { @backlog.count_turn(message) }

  match answer {
    :delivered => {
      if is_in_time {
        @coverage.record_success(tower, @network.node(tower).capacity)
      }

      @deliveries.remove(message)
      @backlog.record_delivery(message, tx.now)
      @alerts.record_outcome(message.2, :delivered)
    }
    :failed if @counts_against(message, delivery) => match @use_retry(edit tx, message) {
      :kept => @deliveries.begin_retry_delay(message, :failed, tx.now)
      :abandoned => @deliveries.remove(message)
    }
    :failed => @deliveries.remove(message)
    :unreachable => {
      @coverage.lose(tower, phone)
      @deliveries.remove(message)
    }
  }

  prove @deliveries.latest.differs_only_at((old @deliveries).latest, message)
  prove @deliveries.flight_of(message) is none
  prove @mends_no_stay(old self)
  proof stays_current(old self, self)
  prove every source: Text {
    if (old self).is_valid() and source != phone and not delivery.route.has(source) {
      @agrees_on(old self, source)
    }
  }

  // Only this phone and its route can have outdated offers.
  prove if (old self).is_valid() { @is_valid_but_for(phone, delivery.route) }
  @refresh_route(phone, delivery.route)
  if @is_withdrawn(message) { @drop_copy(message, tx.now) }
}

// A failure or a timeout is free if the phone had left the tower, since that may be what caused it.
// A copy of an alert that has ended is dropped, and never abandoned.
fn Center.counts_against(self, message: MessageKey, delivery: Delivery) -> Bool {
  (phone, _, _) = message
  @coverage.tower_of(phone) == delivery.tower
    and not delivery.was_interrupted
    and not @is_withdrawn(message)
}

// Abandons a message that has no retry left.
fn Center.use_retry(edit self, edit tx: saved_state.Tx, message: MessageKey) -> Fate {
  fate = @backlog.record_failure(message, tx.now)
  if fate is :abandoned {
    (_, _, id) = message
    @alerts.record_outcome(id, :abandoned)
    tx.log_after_commit("message {id} is out of retries, and was abandoned")
  }

  fate
}
