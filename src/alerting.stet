// The events that begin and end an alert, and that give out and drop its copies. Each command does
// one batch of that work, and leaves the rest to `work_on_alerts`.
part of center

// `room` is the bytes that its copies may take.
pub fn Center.raise_alert(
  edit self,
  alert: NewAlert,
  room: Int,
  now: Moment,
  quiet_since: Moment,
) -> MessageId {
  claim @follows_event(old self)
  claim @backlog.keeps_all_of(old @backlog)
  claim @has_only_warned(old self, quiet_since)
  claim if fails { identical(self, old self) }

  if alert.area != root and not @network.nodes.has(alert.area) { fail Rejection.missing }
  if @alerts.live.size() >= max_live_alerts { fail Rejection.full }

  plan = @plan_rounds(alert.area, [@backlog.accepted + 1], room)
  id = @backlog.take_id()
  @alerts.add(id, alert, now)
  @start_rounds(plan, quiet_since)
  id
}

pub fn Center.cancel_alert(edit self, id: MessageId, now: Moment) {
  claim @follows_event(old self)
  claim @backlog.keeps_all_of(old @backlog)
  claim if succeeds { @alerts.live.row(id) is none }

  if not @alerts.tallies.has(id) { fail Rejection.missing }
  @alerts.end(id, :cancelled)
  _ = @clear_alert(id, batch_size, now)
}

// Every change begins with this, so no event takes an alert to be live after its time.
pub fn Center.expire_alerts(edit self, now: Moment) {
  claim @follows_event(old self)
  claim @backlog.keeps_all_of(old @backlog)

  if not @alerts.are_out_of_date(now) { return }

  @alerts.expire(now)
  @clear_alerts(now)
}

pub fn Center.has_alert_work(self) -> Bool {
  @rounds.by_tower.size() > 0 or @alerts.next_to_clear() is not none
}

pub fn Center.work_on_alerts(edit self, now: Moment, quiet_since: Moment) {
  claim @follows_event(old self)
  claim @backlog.keeps_all_of(old @backlog)

  @continue_rounds(@rounds.by_tower.all().limit(batch_size).keys(), quiet_since)
  @clear_alerts(now)
}

// The batches may not have got to the message that's next in line. If its alert has ended, this
// drops it, and if a copy belongs ahead of it, this makes that. Returns whether it did either.
fn Center.settle_copies_for(edit self, message: MessageKey, route: [Text], now: Moment) -> Bool {
  proved require @leads_to(message.0, route)
  claim if not result {
    identical(self, old self) and not @has_outlived_alert(message)
  }

  spec was_ready = (old self).is_valid() and (old self).is_ready(message)
  claim if was_ready { @is_valid() }
  claim every key: MessageKey {
    if was_ready and (old self).is_fair(key) { @is_fair(key) }
  }

  claim if was_ready and result { not (old self).has_settled_copies() }
  claim if was_ready and not result and @kind_held(message) == :text {
    @has_had_all_copies(message.0, route)
  }

  if @is_withdrawn(message) {
    @drop_copy(message, now)
    return true
  }

  (phone, _, _) = message
  owed = @alerts.over(route).first_where(id => {
    copy_key(phone, id) < message and not @alerts.has_warned(id, phone)
  }) else return false

  proof one_route_decides(self, hop_at(route, 0), route)
  @give_copy(phone, owed)
  true
}

// ## Giving out copies

// No turns were forgotten before their time, and no phone became quiet.
pub spec fn Center.has_only_warned(self, earlier: Center, quiet_since: Moment) -> Bool {
  @backlog.keeps_turns_of(earlier.backlog, quiet_since) and every phone: Phone {
    @backlog.quiet.row(phone) is none
      or @backlog.quiet.row(phone) == earlier.backlog.quiet.row(phone)
  }
}

// Gives each phone that a tower has just reported the copies that it's owed.
pub fn Center.warn_phones(edit self, tower: Name, phones: [Phone], quiet_since: Moment) {
  proved require every phone in phones { @coverage.tower_of(phone) == tower }
  claim @follows_event(old self)
  claim @backlog.keeps_all_of(old @backlog)
  claim @has_only_warned(old self, quiet_since)
  claim every phone in phones {
    every id: MessageId { not @is_owed(phone, id) }
  }

  @warn_all(tower, phones, @alerts_at(tower), quiet_since)
}

pub fn Center.start_rounds(edit self, plan: Map<Text, Round>, quiet_since: Moment) {
  claim @follows_event(old self)
  claim @backlog.keeps_all_of(old @backlog)
  claim @has_only_warned(old self, quiet_since)

  for tower, round in plan { @rounds.start(tower, round) }

  @continue_rounds(plan.keys(), quiet_since)
}

pub fn Center.is_warning(self, area: Str) -> Bool {
  @rounds.by_tower.all().keys().any(tower => @is_in(tower, area))
}

// Returns the live alerts that placing a node would bring it under.
pub fn Center.alerts_gained(self, name: Name, node: Node) -> List<MessageId> {
  if @alerts.live.size() == 0 or not @network.is_move(name, node) { return [] }

  @network.check_place(name, node)
  had = @alerts_at(name)
  @alerts_at(node.parent).filter(id => not had.has(id))
}

fn Center.is_in(self, tower: Str, area: Str) -> Bool { is_in_area(@network.route_to(tower), area) }

// Returns the live alerts whose areas have this node.
pub fn Center.alerts_at(self, name: Str) -> List<MessageId> {
  claim every id: MessageId { result.has(id) == @is_under(name, id) }

  if @alerts.live.size() == 0 { return [] }

  route = @network.route_to(name)
  proof one_route_decides(self, name, route)
  @alerts.over(route)
}

fn Center.continue_rounds(edit self, towers: [Text], quiet_since: Moment) {
  claim @follows_event(old self)
  claim @has_only_warned(old self, quiet_since)

  var left = batch_size
  for tower in towers {
    if left <= 0 { break }
    left -= @continue_round(tower, left, quiet_since)
  }
}

// Considers about `limit` copies, and returns how many it did.
fn Center.continue_round(edit self, tower: Str, limit: Int, quiet_since: Moment) -> Int {
  claim @follows_event(old self)
  claim @has_only_warned(old self, quiet_since)

  round = @rounds.by_tower.get(tower) else return 0

  // Since the round began, an alert may have ended, or the tower may have left its area.
  ids = @alerts_at(tower).filter(id => round.alerts.has(id))
  count = if ids.is_empty() { 0 } else { limit.ceil_div(ids.size) }
  phones = @coverage.phones_at(tower, count, round.last_phone)
  (copies, offers) = (@backlog.copies.size(), @lineup.count_at(tower))
  @warn_all(tower, phones, ids, quiet_since)
  if phones.size == count and phones.last() is some(last) {
    made = @backlog.copies.size() - copies
    used = footprint.of_copies(tower, made, @lineup.count_at(tower) - offers)
    @rounds.advance(tower, last, used)
  } else {
    @rounds.finish(tower)
  }

  phones.size * ids.size
}

spec fn Center.has_warned_all(self, id: MessageId, phones: [Phone]) -> Bool {
  every phone in phones { @alerts.recipients.row((id, phone)) is not none }
}

fn Center.warn_all(edit self, tower: Str, phones: [Phone], ids: [MessageId], quiet_since: Moment) {
  proved require every phone in phones { @coverage.tower_of(phone) == tower }
  proved require every id in ids { @is_under(tower, id) }
  claim @follows_event(old self)
  claim @has_only_warned(old self, quiet_since)
  claim every id in ids { @has_warned_all(id, phones) }

  for ids_done, id in ids {
    for done, phone in phones {
      invariant every earlier in ids[..ids_done] { @has_warned_all(earlier, phones) }
      invariant @has_warned_all(id, phones[..done])

      if not @alerts.has_warned(id, phone) { @warn(phone, id, quiet_since) }
    }
  }
}

fn Center.warn(edit self, phone: Phone, id: MessageId, quiet_since: Moment) {
  proved require @is_owed(phone, id)
  claim @follows_event(old self)
  claim @has_only_warned(old self, quiet_since)
  claim @alerts.recipients.row((id, phone)) is not none
  claim @alerts.recipients.differs_only_at((old @alerts).recipients, (id, phone))

  @forget_turns_of(phone, quiet_since)  // The timer may not have got to it yet.
  @give_copy(phone, id)
}

fn Center.give_copy(edit self, phone: Phone, id: MessageId) {
  proved require @is_owed(phone, id)
  claim @follows_event(old self)
  claim @backlog.holds(copy_key(phone, id)) and @alerts.recipients.row((id, phone)) is not none
  claim @backlog.copies.differs_only_at((old @backlog).copies, copy_key(phone, id))
  claim @alerts.recipients.differs_only_at((old @alerts).recipients, (id, phone))
  claim every other: Phone {
    @backlog.quiet.row(other) == if other == phone { none } else { (old @backlog).quiet.row(other) }
  }

  @alerts.record_copy(id, phone)
  @backlog.add_copy(phone, id)
  proof stays_current(old self, self)
  prove every source: Text { source == phone or @agrees_on(old self, source) }
  @refresh_phone(phone)
}

// ## Whether new copies would fit

// Fails unless the copies that these phones would get fit in `room` bytes, all in one change.
pub fn Center.check_room_to_warn(self, tower: Name, phones: [Phone], room: Int) {
  copies = @alerts_at(tower).sum(id => phones.count(phone => not @alerts.has_warned(id, phone)))
  if copies * footprint.per_unsaved_copy > room { fail Rejection.full }
}

// Returns the rounds that would give an area its copies of these alerts, by tower. Fails unless
// those fit in `room` bytes.
pub fn Center.plan_rounds(self, area: Str, ids: [MessageId], room: Int) -> Map<Text, Round> {
  var plan = Map<Text, Round>(), total = 0
  if ids.is_empty() { return plan }

  // Only a tower whose agent is connected can have phones.
  for tower in @coverage.agents.all().keys().filter(name => @is_in(name, area)) {
    phones = @coverage.phone_count(tower)
    if phones == 0 { continue }

    idle_phones = phones - @lineup.count_at(tower)

    // Other changes would wait while each phone was looked up, so that's skipped if there's plenty.
    has_plenty = total + footprint.of_copies(tower, phones * ids.size, idle_phones) < room / 10
    var copies = 0, memory = 0
    for id in ids {
      copies += if has_plenty { phones } else { @count_unwarned_at(tower, id) }
      memory = footprint.of_copies(tower, copies, min(copies, idle_phones))
      if total + memory > room { fail Rejection.full }
    }

    total += memory
    if copies > 0 { plan[tower] = Round { alerts: ids, memory } }
  }

  plan
}

fn Center.count_unwarned_at(self, tower: Str, id: MessageId) -> Int {
  if not @alerts.has_recipients(id) { return @coverage.phone_count(tower) }
  @coverage.count_where(tower, phone => not @alerts.has_warned(id, phone))
}

// ## Dropping copies

// Whether this is a copy of an alert that has ended.
pub fn Center.is_withdrawn(self, message: MessageKey) -> Bool {
  @backlog.copies.has(message) and not @alerts.live.has(message.2)
}

fn Center.clear_alerts(edit self, now: Moment) {
  claim @follows_event(old self)

  var left = batch_size
  while left > 0 and @alerts.next_to_clear() is some(id) { left -= @clear_alert(id, left, now) }
}

// Drops the copies of at most `limit` of an ended alert's phones, and returns how many it visited.
fn Center.clear_alert(edit self, id: MessageId, limit: Int, now: Moment) -> Int {
  claim @follows_event(old self)

  phones = @alerts.recipients_of(id, limit)
  for phone in phones {
    invariant @follows_event(old self)

    @drop_if_withdrawn(copy_key(phone, id), now)
  }

  @alerts.forget_recipients(id, phones)
  phones.size
}

// A copy that's in flight is left until its delivery ends.
fn Center.drop_if_withdrawn(edit self, message: MessageKey, now: Moment) {
  claim @follows_event(old self)
  claim every key: MessageKey {
    @deliveries.flight_of(key) == (old @deliveries).flight_of(key)
  }

  if not @is_withdrawn(message) { return }
  if @deliveries.latest.get(message) is some(delivery) {
    if delivery.stage is :in_flight { return }
    @end_retry_delay(message)
  }

  @drop_copy(message, now)
}

fn Center.drop_copy(edit self, message: MessageKey, now: Moment) {
  proved require @has_outlived_alert(message)
  claim @follows_event(old self)
  claim @backlog.copies.row(message) is none
  claim @backlog.copies.differs_only_at((old @backlog).copies, message)
  claim every key: MessageKey { @backlog.turns_for(key) == (old @backlog).turns_for(key) }
  claim every other: Phone {
    @backlog.quiet.row(other) == (old @backlog).quiet.row(other) or @backlog.quiet.row(other) == now
  }

  (phone, _, id) = message
  @backlog.drop_copy(message, now)
  @alerts.record_outcome(id, :dropped)
  proof stays_current(old self, self)
  @refresh_phone(phone)
}
