// The warnings to whole areas: which are live, and what has become of the others.
import server/store
import ./backlog { Message, MessageId, NewMessage }
import ./network { root }
import ./terms { Lifetime, Phone }

pub const max_live_alerts = 100

// An area is a link or a tower and everything below it, or else the root.
pub data NewAlert { area: Text, seconds: Lifetime, notice: NewMessage }

pub data LiveAlert { area: Text, seconds: Lifetime, since: Moment }

pub fn LiveAlert.is_due(self, now: Moment) -> Bool { now - @since >= 1s * @seconds }

pub type Ending = cancelled | expired

pub type Outcome = delivered | abandoned | dropped

// Each of an alert's copies is in one of these counts.
pub data Tally { held: Size = 0, delivered: Int = 0, abandoned: Int = 0, dropped: Int = 0 }

pub type Alerts {
  pub readonly live: store.Table<MessageId, LiveAlert> = store.Table(),
  pub readonly endings: store.Table<MessageId, Ending> = store.Table(),
  pub readonly tallies: store.Table<MessageId, Tally> = store.Table(),
  // What each alert says. Its copies all share this.
  pub readonly notices: store.Table<MessageId, Message> = store.Table(),
  // The phones that have had a copy, whatever became of it. Only the keys matter.
  pub readonly recipients: store.Table<(MessageId, Phone), Bool> = store.Table(),
}

pub Alerts is store.Tables

pub fn Alerts.new() -> Alerts { Alerts {} }

pub spec fn Alerts.has_ended(self, id: MessageId) -> Bool {
  @endings.row(id) is not none and @live.row(id) is none
}

// What each edit claims: an ending is final, and a live alert forgets nobody.
pub spec fn Alerts.follows(self, earlier: Alerts) -> Bool {
  every id: MessageId {
    if earlier.has_ended(id) {
      @has_ended(id) and @endings.row(id) == earlier.endings.row(id)
    }
  }
    and every key: (MessageId, Phone) {
      if earlier.recipients.row(key) is not none and @live.row(key.0) is not none {
        @recipients.row(key) is not none
      }
    }
}

pub fn Alerts.add(edit self, id: MessageId, alert: NewAlert, now: Moment) {
  require not @endings.has(id)
  claim @follows(old self)

  @live.insert(id, LiveAlert { area: alert.area, seconds: alert.seconds, since: now })
  @tallies.insert(id, Tally {})
  @notices.insert(id, alert.notice)
}

pub fn Alerts.end(edit self, id: MessageId, ending: Ending) {
  claim @follows(old self)
  claim if (old @live).row(id) is not none { @has_ended(id) and @endings.row(id) == ending }

  if not @live.has(id) { return }

  @live.remove(id)
  @endings.insert(id, ending)
}

// ## Copies

// Whether the alert is live, and its area has the node at the bottom of this route.
pub spec fn Alerts.covers(self, id: MessageId, route: [Text]) -> Bool {
  @live.row(id) is some(alert) and (alert.area == "-" or route.has(alert.area))
}

pub fn Alerts.over(self, route: [Text]) -> List<MessageId> {
  claim every id: MessageId { result.has(id) == @covers(id, route) }

  @live.all()
    .to_list()
    .filter_map(((id, alert)) => if is_in_area(route, alert.area) { some(id) } else { none })
}

pub fn is_in_area(route: [Text], area: Str) -> Bool { area == root or route.has(area) }

pub fn Alerts.has_warned(self, id: MessageId, phone: Phone) -> Bool { @recipients.has((id, phone)) }

pub fn Alerts.record_copy(edit self, id: MessageId, phone: Phone) {
  claim @follows(old self)

  @recipients.insert((id, phone), true)
  _ = @tallies.update(id, tally => { tally.held += 1 })
}

// This does nothing for a message that isn't an alert.
pub fn Alerts.record_outcome(edit self, id: MessageId, outcome: Outcome) {
  claim @follows(old self)

  _ = @tallies.update(id, tally => {
    tally.held -= 1
    match outcome {
      :delivered => tally.delivered += 1
      :abandoned => tally.abandoned += 1
      :dropped => tally.dropped += 1
    }
  })
}

// ## Clearing up after an alert

// The last in line come first, since dropping their copies seldom changes a tower's best offer.
pub fn Alerts.recipients_of(self, id: MessageId, limit: Int) -> List<Phone> {
  @recipients.all().under(id).reversed().limit(limit).keys().map(key => key.1)
}

pub fn Alerts.has_recipients(self, id: MessageId) -> Bool { not @recipients_of(id, 1).is_empty() }

// Returns an ended alert that still keeps something that it no longer needs.
pub fn Alerts.next_to_clear(self) -> MessageId? {
  if @notices.size() == @live.size() { return none }

  @notices.all().keys().first_where(id => {
    not @live.has(id) and (@tallies.get(id)?.held == 0 or @has_recipients(id))
  })
}

pub fn Alerts.forget_recipients(edit self, id: MessageId, phones: [Phone]) {
  require not @live.has(id)
  claim @follows(old self)

  for phone in phones { @recipients.remove((id, phone)) }

  // A copy that's in flight may have yet to be written to its agent.
  if @tallies.get(id)?.held == 0 and not @has_recipients(id) { @notices.remove(id) }
}

// ## Time

// Whether this is an alert that has ended, or is past its time.
pub fn Alerts.is_over(self, id: MessageId, now: Moment) -> Bool {
  @endings.has(id) or (@live.get(id) is some(alert) and alert.is_due(now))
}

pub fn Alerts.are_out_of_date(self, now: Moment) -> Bool {
  @live.all().values().any(alert => alert.is_due(now) or alert.since > now)
}

// An expiry is saved, so that setting the clock back can't revive the alert.
pub fn Alerts.expire(edit self, now: Moment) {
  claim @follows(old self)

  for (id, alert) in @live.all().to_list() {
    if alert.is_due(now) {
      @end(id, :expired)
    } else if alert.since > now {
      // Otherwise, putting right a clock that was a year fast would keep it live for a year.
      _ = @live.update(id, early => { early.since = now })
    }
  }
}
