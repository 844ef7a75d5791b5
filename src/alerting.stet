// The events that begin and end an alert.
part of center

pub fn Center.raise_alert(edit self, alert: NewAlert, now: Moment) -> MessageId {
  if alert.area != root and not @network.nodes.has(alert.area) { fail Rejection.missing }
  if @alerts.live.size() >= max_live_alerts { fail Rejection.full }

  id = @backlog.take_id()
  @alerts.add(id, alert, now)
  id
}

pub fn Center.cancel_alert(edit self, id: MessageId) {
  if not @alerts.tallies.has(id) { fail Rejection.missing }
  @alerts.end(id, :cancelled)
}

// Every change begins with this, so no event takes an alert to be live after its time.
pub fn Center.expire_alerts(edit self, now: Moment) { @alerts.expire(now) }
