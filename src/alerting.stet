// The events that begin and end an alert, and that give out its copies.
part of center

pub fn Center.raise_alert(edit self, alert: NewAlert, now: Moment) -> MessageId {
  if alert.area != root and not @network.nodes.has(alert.area) { fail Rejection.missing }
  if @alerts.live.size() >= max_live_alerts { fail Rejection.full }

  id = @backlog.take_id()
  @alerts.add(id, alert, now)
  id
}

pub fn Center.cancel_alert(edit self, id: MessageId) {
  if not @alerts.tallies.has(id) { fail Rejection.missing }
  @alerts.end(id, :cancelled)
}

// Every change begins with this, so no event takes an alert to be live after its time.
pub fn Center.expire_alerts(edit self, now: Moment) { @alerts.expire(now) }

// ## Giving out copies

// Gives each phone that a tower has just reported the copies that it's owed.
pub fn Center.warn_phones(edit self, tower: Name, phones: [Phone], quiet_since: Moment) {
  if @alerts.live.size() == 0 { return }

  ids = @alerts.over(@network.route_to(tower))
  for phone in phones { @warn(phone, ids, quiet_since) }
}

// Gives each phone in an area the copies that it's owed.
pub fn Center.warn_area(edit self, area: Str, quiet_since: Moment) {
  if @alerts.live.size() == 0 { return }

  for tower in @towers_in(area) {
    ids = @alerts.over(@network.route_to(tower))
    for phone in @coverage.phones_at(tower, Int.max_value()) { @warn(phone, ids, quiet_since) }
  }
}

// Only a tower whose agent is connected can have phones, so the others are left out.
fn Center.towers_in(self, area: Str) -> List<Text> {
  @coverage.agents.all().keys().filter(tower => is_in_area(@network.route_to(tower), area))
}

fn Center.warn(edit self, phone: Phone, ids: [MessageId], quiet_since: Moment) {
  @forget_turns_of(phone, quiet_since)  // The timer may not have got to it yet.
  @give_copies(phone, @alerts.new_to(phone, ids))
}

fn Center.give_copies(edit self, phone: Phone, ids: [MessageId]) {
  if ids.is_empty() { return }

  for id in ids {
    @alerts.record_copy(id, phone)
    @backlog.add_copy(phone, id)
  }

  @refresh_phone(phone)
}
