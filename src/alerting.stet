// The events that begin and end an alert, and that give out and drop its copies.
part of center

pub fn Center.raise_alert(edit self, alert: NewAlert, now: Moment) -> MessageId {
  if alert.area != root and not @network.nodes.has(alert.area) { fail Rejection.missing }
  if @alerts.live.size() >= max_live_alerts { fail Rejection.full }

  id = @backlog.take_id()
  @alerts.add(id, alert, now)
  id
}

pub fn Center.cancel_alert(edit self, id: MessageId, now: Moment) {
  if not @alerts.tallies.has(id) { fail Rejection.missing }
  @alerts.end(id, :cancelled)
  @clear_alert(id, now)
}

// Every change begins with this, so no event takes an alert to be live after its time.
pub fn Center.expire_alerts(edit self, now: Moment) {
  @alerts.expire(now)
  while @alerts.next_to_clear() is some(id) { @clear_alert(id, now) }
}

// ## Giving out copies

// Gives each phone that a tower has just reported the copies that it's owed.
pub fn Center.warn_phones(edit self, tower: Name, phones: [Phone], quiet_since: Moment) {
  if @alerts.live.size() == 0 { return }

  ids = @alerts.over(@network.route_to(tower))
  for phone in phones { @warn(phone, ids, quiet_since) }
}

// Gives each phone in an area the copies that it's owed.
pub fn Center.warn_area(edit self, area: Str, quiet_since: Moment) {
  if @alerts.live.size() == 0 { return }

  for tower in @towers_in(area) {
    ids = @alerts.over(@network.route_to(tower))
    for phone in @coverage.phones_at(tower, Int.max_value()) { @warn(phone, ids, quiet_since) }
  }
}

// Only a tower whose agent is connected can have phones, so the others are left out.
fn Center.towers_in(self, area: Str) -> List<Text> {
  @coverage.agents.all().keys().filter(tower => is_in_area(@network.route_to(tower), area))
}

fn Center.warn(edit self, phone: Phone, ids: [MessageId], quiet_since: Moment) {
  @forget_turns_of(phone, quiet_since)  // The timer may not have got to it yet.
  @give_copies(phone, @alerts.new_to(phone, ids))
}

fn Center.give_copies(edit self, phone: Phone, ids: [MessageId]) {
  if ids.is_empty() { return }

  for id in ids {
    @alerts.record_copy(id, phone)
    @backlog.add_copy(phone, id)
  }

  @refresh_phone(phone)
}

// ## Dropping copies

// Whether this is a copy of an alert that has ended.
pub fn Center.is_withdrawn(self, message: MessageKey) -> Bool {
  @backlog.copies.has(message) and not @alerts.live.has(message.2)
}

// Drops an ended alert's copies. One that's in flight is left until its delivery ends.
fn Center.clear_alert(edit self, id: MessageId, now: Moment) {
  phones = @alerts.recipients_of(id, Int.max_value())
  for phone in phones { @drop_if_withdrawn(copy_key(phone, id), now) }

  @alerts.forget_recipients(id, phones)
}

fn Center.drop_if_withdrawn(edit self, message: MessageKey, now: Moment) {
  if not @is_withdrawn(message) or @deliveries.latest.get(message)?.stage == :in_flight { return }

  (phone, _, id) = message
  @deliveries.end_rest(message)
  @backlog.drop_copy(message, now)
  @alerts.record_outcome(id, :dropped)
  @refresh_phone(phone)
}
