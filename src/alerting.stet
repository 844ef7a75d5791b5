// The events that begin and end an alert, and that give out and drop its copies. Each command does
// one batch of that work, and leaves the rest to `work_on_alerts`.
part of center

// `room` is the bytes that its copies may take.
pub fn Center.raise_alert(
  edit self,
  alert: NewAlert,
  room: Int,
  now: Moment,
  quiet_since: Moment,
) -> MessageId {
  if alert.area != root and not @network.nodes.has(alert.area) { fail Rejection.missing }
  if @alerts.live.size() >= max_live_alerts { fail Rejection.full }

  plan = @plan_rounds(alert.area, [@backlog.accepted + 1], room)
  id = @backlog.take_id()
  @alerts.add(id, alert, now)
  @start_rounds(plan, quiet_since)
  id
}

pub fn Center.cancel_alert(edit self, id: MessageId, now: Moment) {
  if not @alerts.tallies.has(id) { fail Rejection.missing }
  @alerts.end(id, :cancelled)
  _ = @clear_alert(id, batch_size, now)
}

// Every change begins with this, so no event takes an alert to be live after its time.
pub fn Center.expire_alerts(edit self, now: Moment) {
  if not @alerts.are_out_of_date(now) { return }

  @alerts.expire(now)
  @clear_alerts(now)
}

pub fn Center.has_alert_work(self) -> Bool {
  @rounds.by_tower.size() > 0 or @alerts.next_to_clear() is not none
}

pub fn Center.work_on_alerts(edit self, now: Moment, quiet_since: Moment) {
  @continue_rounds(@rounds.by_tower.all().limit(batch_size).keys(), quiet_since)
  @clear_alerts(now)
}

// ## Giving out copies

// Gives each phone that a tower has just reported the copies that it's owed.
pub fn Center.warn_phones(edit self, tower: Name, phones: [Phone], quiet_since: Moment) {
  ids = @alerts_at(tower)
  for phone in phones { @warn(phone, ids, quiet_since) }
}

pub fn Center.start_rounds(edit self, plan: Map<Text, Round>, quiet_since: Moment) {
  for tower, round in plan { @rounds.start(tower, round) }

  @continue_rounds(plan.keys(), quiet_since)
}

pub fn Center.is_warning(self, area: Str) -> Bool {
  @rounds.by_tower.all().keys().any(tower => @is_in(tower, area))
}

// Returns the live alerts that placing a node would bring it under.
pub fn Center.alerts_gained(self, name: Name, node: Node) -> List<MessageId> {
  if @alerts.live.size() == 0 or not @network.is_move(name, node) { return [] }

  @network.check_place(name, node)
  had = @alerts_at(name)
  @alerts_at(node.parent).filter(id => not had.has(id))
}

fn Center.is_in(self, tower: Str, area: Str) -> Bool { is_in_area(@network.route_to(tower), area) }

// Returns the live alerts whose areas have this node.
pub fn Center.alerts_at(self, name: Str) -> List<MessageId> {
  if @alerts.live.size() == 0 { [] } else { @alerts.over(@network.route_to(name)) }
}

fn Center.continue_rounds(edit self, towers: [Text], quiet_since: Moment) {
  var left = batch_size
  for tower in towers {
    if left <= 0 { break }
    left -= @continue_round(tower, left, quiet_since)
  }
}

// Considers about `limit` copies, and returns how many it did.
fn Center.continue_round(edit self, tower: Str, limit: Int, quiet_since: Moment) -> Int {
  round = @rounds.by_tower.get(tower) else return 0

  // Since the round began, an alert may have ended, or the tower may have left its area.
  ids = @alerts_at(tower).filter(id => round.alerts.has(id))
  count = if ids.is_empty() { 0 } else { limit.ceil_div(ids.size) }
  phones = @coverage.phones_at(tower, count, round.last_phone)
  (copies, offers) = (@backlog.copies.size(), @lineup.count_at(tower))
  for phone in phones { @warn(phone, ids, quiet_since) }

  if phones.size == count and phones.last() is some(last) {
    used = memory_for(tower, @backlog.copies.size() - copies, @lineup.count_at(tower) - offers)
    @rounds.advance(tower, last, used)
  } else {
    @rounds.finish(tower)
  }

  phones.size * ids.size
}

fn Center.warn(edit self, phone: Phone, ids: [MessageId], quiet_since: Moment) {
  for id in ids {
    if @alerts.has_warned(id, phone) { continue }

    @forget_turns_of(phone, quiet_since)  // The timer may not have got to it yet.
    @give_copy(phone, id)
  }
}

fn Center.give_copy(edit self, phone: Phone, id: MessageId) {
  @alerts.record_copy(id, phone)
  @backlog.add_copy(phone, id)
  @refresh_phone(phone)
}

// Returns an alert whose copy belongs ahead of this message, but whose round has yet to make it.
fn Center.alert_owed_before(self, message: MessageKey, route: [Text]) -> MessageId? {
  (phone, _, _) = message
  @alerts.over(route).first_where(id => {
    copy_key(phone, id) < message and not @alerts.has_warned(id, phone)
  })
}

// ## Dropping copies

// Whether this is a copy of an alert that has ended.
pub fn Center.is_withdrawn(self, message: MessageKey) -> Bool {
  @backlog.copies.has(message) and not @alerts.live.has(message.2)
}

fn Center.clear_alerts(edit self, now: Moment) {
  var left = batch_size
  while left > 0 and @alerts.next_to_clear() is some(id) { left -= @clear_alert(id, left, now) }
}

// Drops the copies of at most `limit` of an ended alert's phones, and returns how many it visited.
fn Center.clear_alert(edit self, id: MessageId, limit: Int, now: Moment) -> Int {
  phones = @alerts.recipients_of(id, limit)
  for phone in phones { @drop_if_withdrawn(copy_key(phone, id), now) }

  @alerts.forget_recipients(id, phones)
  phones.size
}

// A copy that's in flight is left until its delivery ends.
fn Center.drop_if_withdrawn(edit self, message: MessageKey, now: Moment) {
  if not @is_withdrawn(message) or @deliveries.latest.get(message)?.stage == :in_flight { return }

  (phone, _, id) = message
  @deliveries.end_rest(message)
  @backlog.drop_copy(message, now)
  @alerts.record_outcome(id, :dropped)
  @refresh_phone(phone)
}
