// The message center's whole state, and the events that change it.
part alerting, dispatch, promises, proofs/tournament, rules, validity

import system
import server/saved_state
import server/store
import ./alerts { Alerts, NewAlert, is_in_area, max_live_alerts }
import ./backlog {
  Backlog, Fate, Kind, Message, MessageId, MessageKey, NewMessage, copy_key, kind_of,
}
import ./coverage { CallId, Coverage }
import ./deliveries { Cutoff, Deliveries, Delivery, DeliveryId }
import ./footprint
import ./lineup { Candidate, Lineup, Offer }
import ./network { Network, Node, hop_at, root, route_has_no_repeats, route_is_unique }
import ./rounds { Round, Rounds }
import ./terms { Capacity, Name, Phone, Rejection }

// The most deliveries that one change starts or times out, phones that it forgets, or copies of an
// alert that it makes or drops, since other changes wait for it.
pub const batch_size = 1_000

pub data Timing {
  // A tower that has none keeps its deliveries, apart from failed ones.
  cutoffs: Map<Text, Cutoff>,
  retry_delay: Duration,
  quiet_time: Duration,
  text_room: Int = system.no_limit,  // As for `dispatch`.
  limit: Int = batch_size,  // The most that one change times out, and retry delays that it ends.
}

// Only `answer` and `end_retry_delays` can remove a message or spend a retry. Every other event
// claims to keep them all. A copy of an alert can also go by `drop_copy`, once its alert has ended.
pub type Center {
  pub readonly backlog: Backlog = Backlog(),
  pub readonly alerts: Alerts = Alerts(),
  pub readonly network: Network = Network(),
  pub readonly coverage: Coverage = Coverage(),
  pub readonly deliveries: Deliveries = Deliveries(),
  pub readonly rounds: Rounds = Rounds(),
  pub readonly lineup: Lineup = Lineup(),
}

pub Center is store.Tables

pub const database = saved_state.Database<Center>.new()

pub fn Center.new() -> Center { Center {} }

// ## Messages

pub fn Center.submit(edit self, phone: Phone, take message: NewMessage) -> MessageId {
  claim @follows_event(old self)
  claim @backlog.keeps_all_of(old @backlog)

  // It's held as it was given, under the id that its sender is told, and nothing else is added.
  spec added = (phone, (old message).kind.priority, result)
  claim @backlog.messages.row(added) == old message
  claim every key: MessageKey {
    key == added or @backlog.messages.row(key) == (old @backlog).messages.row(key)
  }

  // It's newer than every held message, and sorts after the phone's others of its kind.
  claim every key: MessageKey {
    if (old @backlog).is_valid() and (old @backlog).messages.row(key) is some(earlier) {
      key.2 < result and (key.0 != phone or earlier.kind != (old message).kind or key < added)
    }
  }

  id = @backlog.add(phone, message)
  proof stays_current(old self, self)
  @refresh_phone(phone)
  id
}

// Returns a held message, which may be a copy of an alert.
pub fn Center.message(self, key: MessageKey) -> Message {
  retries_left = @backlog.copies.get(key) else return @backlog.message(key)
  notice = @alerts.notices.get(key.2) else panic("an alert's body is kept while it has copies")
  Message { ..notice, retries_left }
}

// ## The network

// Counts the links, the towers and the phones that they have reported.
pub fn Center.network_size(self) -> Int { @network.nodes.size() + @coverage.total_contacts() }

pub fn Center.place(edit self, name: Name, take node: Node) {
  claim @follows_event(old self)
  claim @backlog.keeps_all_of(old @backlog)
  claim every other: Text {
    @network.nodes.row(other)
      == if succeeds and other == name { some(old node) } else { (old @network).nodes.row(other) }
  }

  @network.place(name, node)
  @refresh_node(name)
}

pub fn Center.set_capacity(edit self, name: Name, capacity: Capacity) {
  claim @follows_event(old self)
  claim @backlog.keeps_all_of(old @backlog)
  claim if (old @network).nodes.row(name) is some(was) {
    succeeds and @network.nodes.row(name) == Node { ..was, capacity }
  }

  node = @network.nodes.get(name) else fail Rejection.missing
  @place(name, Node { ..node, capacity })
}

// ## Agents and their phones

// A new call replaces the tower's last one, whose connection may have died without a word.
pub fn Center.call_in(edit self, tower: Name, call: CallId) {
  claim @follows_event(old self)
  claim @backlog.keeps_all_of(old @backlog)
  claim every phone: Phone { fails or @coverage.tower_of(phone) != tower }

  node = @network.nodes.get(tower) else fail Rejection.missing
  if node.kind is not :tower { fail Rejection.kind }
  @disconnect(tower)
  @coverage.connect(tower, call)
  @refresh_node(tower)
}

pub fn Center.hang_up(edit self, tower: Name, call: CallId) {
  claim @follows_event(old self)
  claim @backlog.keeps_all_of(old @backlog)
  claim if (old @coverage).is_on_call(tower, call) {
    every phone: Phone { @coverage.tower_of(phone) != tower }
  }

  if @coverage.is_on_call(tower, call) { @disconnect(tower) }
}

fn Center.disconnect(edit self, tower: Name) {
  claim if @network.is_tower(tower) { @follows_event(old self) }

  @coverage.disconnect(tower)
  @refresh_node(tower)
}

// Forgets at most `limit` of the phones that an ended call left at this tower. The tower can't
// report any until they're all gone.
pub fn Center.forget_phones(edit self, tower: Text, limit: Int) {
  claim @follows_event(old self)
  claim @backlog.keeps_all_of(old @backlog)

  if not @coverage.stale.has(tower) { return }

  phones = @coverage.forget(tower, limit)
  prove if (old self).is_valid() { @has_valid_records() }
  prove every source: Text {
    if (old self).is_valid() and source != tower and not phones.any(phone => phone == source) {
      @is_current(source)
    }
  }

  @refresh_phones(phones)
  @refresh_node(tower)
}

// Any line shows that an agent's connection is alive, even one that's refused.
pub fn Center.hear_from(edit self, tower: Name) {
  claim @follows_event(old self)
  claim @backlog.keeps_all_of(old @backlog)

  @coverage.record_line(tower)
}

pub fn Center.reach(edit self, tower: Name, phones: [Phone]) {
  claim @follows_event(old self)
  claim @backlog.keeps_all_of(old @backlog)

  // Reporting a phone where it already is doesn't break its stay, and nor does reporting others.
  claim every key: MessageKey {
    if (old self).has_stayed(key) and @coverage.tower_of(key.0) == (old @coverage).tower_of(key.0) {
      @has_stayed(key)
    }
  }

  claim every phone in phones { fails or @coverage.tower_of(phone) == tower }

  arrivals = @coverage.reach(tower, phones)
  @deliveries.interrupt(arrivals)
  proof stays_current(old self, self)
  prove if (old self).is_valid() { @has_valid_records() }
  prove every source: Text {
    phones.any(phone => phone == source) or @agrees_on(old self, source)
  }

  @refresh_phones(phones)
}

pub fn Center.lose(edit self, tower: Name, phones: [Phone]) {
  claim @follows_event(old self)
  claim @backlog.keeps_all_of(old @backlog)
  claim every phone in phones { @coverage.tower_of(phone) != tower }

  for phone in phones {
    @coverage.lose(tower, phone)
    @refresh_phone(phone)
  }
}

// ## How a delivery ends

// What a tower says of a delivery.
pub type Answer = delivered | failed | unreachable

pub fn Center.answer(
  edit self,
  edit tx: saved_state.Tx,
  tower: Name,
  id: DeliveryId,
  answer: Answer,
) {
  claim @follows_event(old self)

  // An answer only touches a message that this tower was sent, in this delivery. Unless it arrived,
  // that takes a failure at a phone that stayed.
  claim every key: MessageKey {
    if @backlog.messages.row(key) != (old @backlog).messages.row(key) {
      (old @deliveries).latest.row(key) is some(sent)
        and sent.id == id
        and sent.tower == tower
        and (answer is :delivered or (answer is :failed and (old self).has_stayed(key)))
    }
  }

  // A message that hasn't arrived is never dropped while it has a retry, and loses one at most.
  claim every key: MessageKey {
    if answer is not :delivered
        and (old @backlog).messages.row(key) is some(was)
        and was.retries_left > 0 {
      @backlog.messages.row(key) is some(kept) and kept.retries_left >= was.retries_left - 1
    }
  }

  // A message that's still held has its kind, its sender and its body, and has gained no retry.
  claim every key: MessageKey {
    if @backlog.messages.row(key) is some(kept) {
      (old @backlog).messages.row(key) is some(was)
        and kept == Message { ..was, retries_left: kept.retries_left }
        and kept.retries_left <= was.retries_left
    }
  }

  // An answer that's awaited is taken. An acknowledgment removes its message, and a failure at a
  // phone that stayed spends a retry, or removes a message that has none.
  claim every key: MessageKey {
    if (old @deliveries).awaits(key, tower, id) and not (old self).has_outlived_alert(key) {
      succeeds and @deliveries.flight_of(key) is none and match answer {
        :delivered => not @backlog.holds(key)
        :failed if (old self).has_stayed(key) =>
          @backlog.tries_left(key) == (old @backlog).tries_left(key) - 1
        :failed | :unreachable => @backlog.messages.row(key) == (old @backlog).messages.row(key)
          and @backlog.copies.row(key) == (old @backlog).copies.row(key)
      }
    }
  }

  // Once its alert has ended, a copy goes at any answer in time, and a late one is refused.
  claim every key: MessageKey {
    if (old @deliveries).awaits(key, tower, id) and (old self).has_outlived_alert(key) {
      if (old @deliveries).flight_of(key) is none {
        fails
      } else {
        succeeds and @deliveries.flight_of(key) is none and @backlog.copies.row(key) is none
      }
    }
  }

  // No other copy is touched.
  claim every key: MessageKey {
    (old @deliveries).awaits(key, tower, id)
      or @backlog.copies.row(key) == (old @backlog).copies.row(key)
  }

  // A delivery that has been answered is over, so it can't use a second retry.
  claim every key: MessageKey { fails or not @deliveries.awaits(key, tower, id) }

  // It frees no other delivery's place on a link.
  claim every key: MessageKey {
    (old @deliveries).awaits(key, tower, id)
      or @deliveries.latest.row(key) == (old @deliveries).latest.row(key)
  }

  claim if fails { identical(self, old self) }

  // A timely acknowledgment raises its tower's allowance, up to its capacity. No other moves.
  spec answered = (old @deliveries).find(tower, id)
  spec is_timely = answered is some((_, sent)) and sent.stage is :in_flight
  claim every name: Text {
    (was, now) = ((old @coverage).allowance_of(name), @coverage.allowance_of(name))
    capacity = @network.nodes.row(name)?.capacity else 0
    if name == tower and is_timely and answer is :delivered and was < capacity {
      was < now <= capacity
    } else {
      now == was
    }
  }

  // A delivery costs one turn of its kind as it stops being in flight, whatever the answer. No
  // other count moves.
  claim every key: MessageKey {
    (was, now) = ((old @backlog).turns_for(key), @backlog.turns_for(key))
    if answered is some((sent, _))
        and (old @deliveries).flight_of(sent) is not none
        and @deliveries.flight_of(sent) is none
        and sent.0 == key.0
        and kind_of(sent) == kind_of(key) {
      now == was + 1
    } else {
      now == was
    }
  }

  // A phone's quiet time is never backdated.
  claim every phone: Phone {
    @backlog.quiet.row(phone) == (old @backlog).quiet.row(phone)
      or @backlog.quiet.row(phone) == tx.now
  }

  (message, delivery) = @deliveries.find(tower, id) else fail Rejection.stale
  if delivery.stage is :timed_out and @is_withdrawn(message) { fail Rejection.stale }

  (phone, _, _) = message

  // A late answer's turn was counted when it timed out.
  is_in_time = delivery.stage is :in_flight
  if is_in_time { @backlog.count_turn(message) }

  match answer {
    :delivered => {
      if is_in_time {
        @coverage.record_success(tower, @network.node(tower).capacity)
      }

      @deliveries.remove(message)
      @backlog.record_delivery(message, tx.now)
      @alerts.record_outcome(message.2, :delivered)
    }
    :failed if @counts_against(message, delivery) => match @use_retry(edit tx, message) {
      :kept => @deliveries.rest(message, :failed, tx.now)
      :abandoned => @deliveries.remove(message)
    }
    :failed => @deliveries.remove(message)
    :unreachable => {
      @coverage.lose(tower, phone)
      @deliveries.remove(message)
    }
  }

  prove @deliveries.latest.differs_only_at((old @deliveries).latest, message)
  prove @deliveries.flight_of(message) is none
  prove @mends_no_stay(old self)
  proof stays_current(old self, self)
  prove every source: Text {
    if (old self).is_valid() and source != phone and not delivery.route.has(source) {
      @agrees_on(old self, source)
    }
  }

  // Only this phone and its route can have gone stale.
  prove if (old self).is_valid() { @is_valid_but_for(phone, delivery.route) }
  @refresh_route(phone, delivery.route)
  if @is_withdrawn(message) { @drop_copy(message, tx.now) }
}

// A failure or a timeout is free if the phone had left the tower, since that may be what caused it.
// A copy of an alert that has ended is dropped, and never abandoned.
fn Center.counts_against(self, message: MessageKey, delivery: Delivery) -> Bool {
  (phone, _, _) = message
  @coverage.tower_of(phone) == delivery.tower
    and not delivery.was_interrupted
    and not @is_withdrawn(message)
}

// Abandons a message that has no retry left.
fn Center.use_retry(edit self, edit tx: saved_state.Tx, message: MessageKey) -> Fate {
  fate = @backlog.record_failure(message, tx.now)
  if fate is :abandoned {
    (_, _, id) = message
    @alerts.record_outcome(id, :abandoned)
    tx.log_after_commit("message {id} is out of retries, and was abandoned")
  }

  fate
}

// A timeout costs the phone a turn, or a few silent phones could keep a tower to themselves.
fn Center.time_out(edit self, message: MessageKey, delivery: Delivery, now: Moment) {
  claim @backlog.turns_for(message) == (old @backlog).turns_for(message) + 1
  spec was_valid = (old self).is_valid() and (old @deliveries).goes_as(message, delivery)
  claim if was_valid { @follows_event(old self) }

  (phone, _, _) = message
  @deliveries.rest(message, :timed_out, now)
  @coverage.record_timeout(delivery.tower, delivery.id)
  @backlog.count_turn(message)
  proof stays_current(old self, self)
  prove if was_valid { @has_valid_records() }
  prove every source: Text {
    if was_valid and source != phone and not delivery.route.has(source) {
      @agrees_on(old self, source)
    }
  }

  prove if was_valid { @is_valid_but_for(phone, delivery.route) }
  @refresh_route(phone, delivery.route)
}

// ## Time

pub fn Center.needs_tending(self, timing: Timing, now: Moment) -> Bool {
  claim every key: MessageKey {
    if @is_valid() and @can_send(key) { result or @waits_for_memory(key, timing.text_room) }
  }

  (@choose() is some((message, _)) and not @is_held_back(message, timing.text_room))
    or not @deliveries.overdue(timing.cutoffs, 1).is_empty()
    or not @deliveries.rested(timing.cutoffs, timing.retry_delay, now, 1).is_empty()
    or not @deliveries.dated_after(now, 1).is_empty()
    or not @backlog.quiet_since(now - timing.quiet_time, 1).is_empty()
    or not @backlog.dated_after(now, 1).is_empty()
    or @alerts.are_out_of_date(now)
}

// Each delivery that was in flight, and no longer is, has cost its phone a turn and lowered its
// tower's allowance, unless that was down to 1. No allowance has grown, or fallen to nothing.
pub spec fn Center.has_charged_timeouts(self, earlier: Center) -> Bool {
  every key: MessageKey {
    if earlier.deliveries.flight_of(key) is some(sent) and @deliveries.flight_of(key) is none {
      @backlog.turns_for(key) > earlier.backlog.turns_for(key)
        and @coverage.allowance_of(sent.tower) < max(earlier.coverage.allowance_of(sent.tower), 2)
    }
  }
    and every tower: Text {
      was = earlier.coverage.allowance_of(tower)
      min(was, 1) <= @coverage.allowance_of(tower) <= was
    }
    and every key: MessageKey { @backlog.turns_for(key) >= earlier.backlog.turns_for(key) }
}

// Times out a batch of the overdue deliveries, and restarts waits that are dated in the future.
pub fn Center.tend(edit self, timing: Timing, now: Moment) {
  claim @follows_event(old self)
  claim @backlog.keeps_all_of(old @backlog)
  claim @has_charged_timeouts(old self)

  // A delivery only times out once its tower's cutoff has passed it, and its agent is then unheard.
  claim every key: MessageKey {
    if (old @deliveries).flight_of(key) is some(sent) and @deliveries.flight_of(key) is none {
      sent.is_overdue(timing.cutoffs) and @coverage.is_silent_from(sent.tower, sent.id)
    }
  }

  overdue = @deliveries.overdue(timing.cutoffs, timing.limit)
  for (message, delivery) in overdue {
    invariant every (key, sent) in overdue { @deliveries.goes_as(key, sent) }
    invariant @has_charged_timeouts(old self)

    @time_out(message, delivery, now)
  }

  for (message, _) in overdue { @drop_if_withdrawn(message, now) }

  // Otherwise, setting the clock back a day would hold up retries for a day.
  for message in @deliveries.dated_after(now, batch_size) {
    invariant @has_charged_timeouts(old self)

    @restart_wait(message, now)
  }

  for phone in @backlog.dated_after(now, batch_size) { @restart_quiet(phone, now) }
}

// Ends a batch of the retry delays that are over, or begins them again if their agents have said
// nothing. `ended_calls` are the hang-ups that have yet to be recorded, whose phones are
// unreachable all the same.
pub fn Center.end_retry_delays(
  edit self,
  edit tx: saved_state.Tx,
  timing: Timing,
  ended_calls: Set<CallId>,
) {
  claim @follows_event(old self)

  // Only a delivery whose whole delay has passed is ended, and no other is touched.
  claim @deliveries.has_only_ended_rests(
    old @deliveries,
    timing.cutoffs,
    timing.retry_delay,
    tx.now,
  )

  // A timeout uses no retry unless its agent has been heard from since.
  claim every key: MessageKey {
    if (old self).is_valid() and (old self).is_unheard(key) {
      @backlog.tries_left(key) == (old @backlog).tries_left(key)
    }
  }

  // A message loses just one try if its unanswered delivery has ended, and otherwise none.
  claim every key: MessageKey {
    if (old self).is_valid() { @has_charged_silence(key, old self, ended_calls) }
  }

  // Nothing is abandoned while it has a retry left, or while its delivery can still be answered.
  claim every key: MessageKey {
    if (old self).is_valid() and (old @backlog).holds(key) and not @backlog.holds(key) {
      (old @backlog).tries_left(key) == 1 and @deliveries.latest.row(key) is none
    }
  }

  claim @backlog.alters_nothing_in(old @backlog)

  // The turn was counted at the timeout, and no allowance moves either.
  claim every key: MessageKey { @backlog.turns_for(key) == (old @backlog).turns_for(key) }
  claim identical(@coverage, old @coverage)

  for message in @deliveries.rested(timing.cutoffs, timing.retry_delay, tx.now, timing.limit) {
    @end_retry_delay(edit tx, message, ended_calls)
  }
}

// A timeout only uses its retry once it can't be answered, since a late answer takes its place.
fn Center.end_retry_delay(
  edit self,
  edit tx: saved_state.Tx,
  message: MessageKey,
  ended_calls: Set<CallId>,
) {
  claim @follows_event(old self)
  claim every key: MessageKey {
    if (old self).is_valid() { @has_charged_silence(key, old self, ended_calls) }
  }

  claim (old @deliveries).latest.row(message) is not none
  claim @backlog.alters_nothing_in(old @backlog)
  claim @backlog.copies.differs_only_at((old @backlog).copies, message)
  claim @deliveries.latest.differs_only_at((old @deliveries).latest, message)

  // The delay begins again just if it would cost a retry, and the agent hasn't been heard from.
  spec begins_again =
    (old self).has_met_silence(message, ended_calls) and (old self).is_unheard(message)
  claim if (old @deliveries).latest.row(message) is some(sent) {
    @deliveries.latest.row(message)
      == if begins_again { some(Delivery { ..sent, since: tx.now }) } else { none }
  }

  claim every key: MessageKey {
    @deliveries.latest.row(key) is none
      or @has_met_silence(key, ended_calls) == (old self).has_met_silence(key, ended_calls)
  }

  (phone, _, _) = message
  delivery = @deliveries.latest.get(message) else panic("only a delivery has a retry delay")
  uses_retry = delivery.stage is :timed_out
    and @counts_against(message, delivery)
    and not @coverage.is_on_any(delivery.tower, ended_calls)

  // The agent's connection may have died, and then its phones can't be reached.
  if uses_retry and not @coverage.has_heard_since(delivery.tower, delivery.id) {
    return @restart_wait(message, tx.now)
  }

  @deliveries.end_rest(message)
  if uses_retry { _ = @use_retry(edit tx, message) }
  proof stays_current(old self, self)
  prove every source: Text { source == phone or @agrees_on(old self, source) }
  @refresh_phone(phone)
}

fn Center.end_rest(edit self, message: MessageKey) {
  claim @follows_event(old self)

  (phone, _, _) = message
  @deliveries.end_rest(message)
  proof stays_current(old self, self)
  prove every source: Text { source == phone or @agrees_on(old self, source) }
  @refresh_phone(phone)
}

fn Center.restart_wait(edit self, message: MessageKey, now: Moment) {
  claim @follows_event(old self)

  @deliveries.restart_wait(message, now)
  prove every key: MessageKey { @is_ready(key) == (old self).is_ready(key) }
}

fn Center.restart_quiet(edit self, phone: Phone, now: Moment) {
  claim @follows_event(old self)

  @backlog.restart_quiet(phone, now)
}

// ## Forgetting turns

// Forgets the turns of a batch of the phones that have had nothing held since this time.
pub fn Center.forget_turns(edit self, quiet_since: Moment) {
  claim @follows_event(old self)
  claim @backlog.keeps_all_of(old @backlog)
  claim @backlog.keeps_turns_of(old @backlog, quiet_since)

  for phone in @backlog.quiet_since(quiet_since, batch_size) {
    invariant @follows_event(old self)
    invariant @backlog.keeps_turns_of(old @backlog, quiet_since)

    @forget_turns_of(phone, quiet_since)
  }
}

// A quiet phone makes no offer, so there's nothing to refresh.
pub fn Center.forget_turns_of(edit self, phone: Phone, quiet_since: Moment) {
  claim @follows_event(old self)
  claim @backlog.keeps_all_of(old @backlog)

  if @backlog.quiet.get(phone) is some(since) and since <= quiet_since {
    @backlog.forget_turns(phone)
  }
}
