// The events that time deliveries out, and end their retry delays. timers.stet says when.
part of center

// Each delivery that was in flight, and no longer is, has cost its phone a turn and lowered its
// tower's allowance, unless that was down to 1. No allowance has grown, or fallen to nothing.
pub spec fn Center.has_charged_timeouts(self, earlier: Center) -> Bool {
  every key: MessageKey {
    if earlier.deliveries.flight_of(key) is some(sent) and @deliveries.flight_of(key) is none {
      @backlog.turns_for(key) > earlier.backlog.turns_for(key)
        and @coverage.allowance_of(sent.tower) < max(earlier.coverage.allowance_of(sent.tower), 2)
    }
  }
    and every tower: Text {
      was = earlier.coverage.allowance_of(tower)
      min(was, 1) <= @coverage.allowance_of(tower) <= was
    }
    and every key: MessageKey { @backlog.turns_for(key) >= earlier.backlog.turns_for(key) }
}

// Times out at most `limit` of the overdue deliveries.
pub fn Center.time_out_overdue(edit self, cutoffs: Cutoffs, limit: Int, now: Moment) {
  claim @follows_event(old self)
  claim @backlog.keeps_all_of(old @backlog)
  claim @has_charged_timeouts(old self)

  // A delivery only times out once its tower's cutoff has passed it, and its agent is then silent.
  claim every key: MessageKey {
    if (old @deliveries).flight_of(key) is some(sent) and @deliveries.flight_of(key) is none {
      sent.is_overdue(cutoffs) and @coverage.is_silent_from(sent.tower, sent.id)
    }
  }

  overdue = @deliveries.overdue(cutoffs, limit)
  for (message, delivery) in overdue {
    invariant every (key, sent) in overdue { @deliveries.goes_as(key, sent) }
    invariant @has_charged_timeouts(old self)

    @time_out(message, delivery, now)
  }

  for (message, _) in overdue { @drop_if_withdrawn(message, now) }
}

// A timeout costs the phone a turn, or a few phones that never answer could keep a tower to
// themselves.
fn Center.time_out(edit self, message: MessageKey, delivery: Delivery, now: Moment) {
  claim @backlog.turns_for(message) == (old @backlog).turns_for(message) + 1
  spec was_valid = (old self).is_valid() and (old @deliveries).goes_as(message, delivery)
  claim if was_valid { @follows_event(old self) }

  (phone, _, _) = message
  @deliveries.begin_retry_delay(message, :timed_out, now)
  @coverage.record_timeout(delivery.tower, delivery.id)
  @backlog.count_turn(message)
  proof stays_current(old self, self)
  prove if was_valid { @has_valid_records() }
  prove every source: Text {
    if was_valid and source != phone and not delivery.route.has(source) {
      @agrees_on(old self, source)
    }
  }

  prove if was_valid { @is_valid_but_for(phone, delivery.route) }
  @refresh_route(phone, delivery.route)
}

// Ends at most `limit` of the retry delays that are over, or begins them again if their agents have
// said nothing. `ended_calls` are the hang-ups that have yet to be recorded, whose phones are
// unreachable all the same.
pub fn Center.end_retry_delays(
  edit self,
  edit tx: saved_state.Tx,
  clock: RetryClock,
  ended_calls: Set<CallId>,
  limit: Int,
) {
  require clock.now == tx.now
  claim @follows_event(old self)

  // Only a delivery whose whole delay has passed is ended, and no other is touched.
  claim @deliveries.has_only_ended_retry_delays(old @deliveries, clock)

  // A timeout uses no retry unless its agent has been heard from since.
  claim every key: MessageKey {
    if (old self).is_valid() and (old self).has_silent_agent(key) {
      @backlog.tries_left(key) == (old @backlog).tries_left(key)
    }
  }

  // A message loses just one try if its unanswered delivery has ended, and otherwise none.
  claim every key: MessageKey {
    if (old self).is_valid() { @has_charged_unanswered(key, old self, ended_calls) }
  }

  // Nothing is abandoned while it has a retry left, or while its delivery can still be answered.
  claim every key: MessageKey {
    if (old self).is_valid() and (old @backlog).holds(key) and not @backlog.holds(key) {
      (old @backlog).tries_left(key) == 1 and @deliveries.latest.row(key) is none
    }
  }

  claim @backlog.alters_nothing_in(old @backlog)

  // The turn was counted at the timeout, and no allowance moves either.
  claim every key: MessageKey { @backlog.turns_for(key) == (old @backlog).turns_for(key) }
  claim identical(@coverage, old @coverage)

  for message in @deliveries.past_retry_delay(clock, limit) {
    @end_or_restart_retry_delay(edit tx, message, ended_calls)
  }
}

// A timeout only uses its retry once it can't be answered, since a late answer takes its place.
fn Center.end_or_restart_retry_delay(
  edit self,
  edit tx: saved_state.Tx,
  message: MessageKey,
  ended_calls: Set<CallId>,
) {
  claim @follows_event(old self)
  claim every key: MessageKey {
    if (old self).is_valid() { @has_charged_unanswered(key, old self, ended_calls) }
  }

  claim (old @deliveries).latest.row(message) is not none
  claim @backlog.alters_nothing_in(old @backlog)
  claim @backlog.copies.differs_only_at((old @backlog).copies, message)
  claim @deliveries.latest.differs_only_at((old @deliveries).latest, message)

  // The delay begins again just if it would cost a retry, and the agent hasn't been heard from.
  spec begins_again =
    (old self).went_unanswered(message, ended_calls) and (old self).has_silent_agent(message)
  claim if (old @deliveries).latest.row(message) is some(sent) {
    @deliveries.latest.row(message)
      == if begins_again { some(Delivery { ..sent, since: tx.now }) } else { none }
  }

  claim every key: MessageKey {
    @deliveries.latest.row(key) is none
      or @went_unanswered(key, ended_calls) == (old self).went_unanswered(key, ended_calls)
  }

  delivery = @deliveries.latest.get(message) else panic("only a delivery has a retry delay")
  uses_retry = delivery.stage is :timed_out
    and @counts_against(message, delivery)
    and not @coverage.is_on_any(delivery.tower, ended_calls)

  // The agent's connection may have died, and then its phones can't be reached.
  if uses_retry and not @coverage.has_heard_since(delivery.tower, delivery.id) {
    return @restart_retry_delay(message, tx.now)
  }

  if uses_retry { _ = @use_retry(edit tx, message) }
  proof stays_current(old self, self)
  prove every source: Text { source == message.0 or @agrees_on(old self, source) }
  @end_retry_delay(message)
}

// Its phone's offer may be outdated, as when the message has just been abandoned.
fn Center.end_retry_delay(edit self, message: MessageKey) {
  claim @follows_event(old self)
  claim if (old self).is_valid_but_for(message.0, []) { @is_valid() }

  (phone, _, _) = message
  @deliveries.end_retry_delay(message)
  proof stays_current(old self, self)
  prove every source: Text { source == phone or @agrees_on(old self, source) }
  @refresh_phone(phone)
}

fn Center.restart_retry_delay(edit self, message: MessageKey, now: Moment) {
  claim @follows_event(old self)

  @deliveries.restart_retry_delay(message, now)
  prove every key: MessageKey { @is_ready(key) == (old self).is_ready(key) }
}
