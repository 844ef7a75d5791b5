// Whether the timer has anything to do, and what it does after a change of date.
part of center

// `text_room` is as for `dispatch`.
pub fn Center.needs_tending(self, clock: RetryClock, quiet_time: Duration, text_room: Int) -> Bool {
  claim every key: MessageKey {
    if @is_valid() and @can_send(key) { result or @waits_for_memory(key, text_room) }
  }

  (@choose() is some((message, _)) and not @is_held_back(message, text_room))
    or not @deliveries.overdue(clock.cutoffs, 1).is_empty()
    or not @deliveries.past_retry_delay(clock, 1).is_empty()
    or not @deliveries.dated_after(clock.now, 1).is_empty()
    or not @backlog.quiet_since(clock.now - quiet_time, 1).is_empty()
    or not @backlog.dated_after(clock.now, 1).is_empty()
    or @alerts.are_out_of_date(clock.now)
}

// Restarts a batch of the retry delays and quiet times that are dated in the future. Otherwise,
// setting the date back a day would hold up retries for a day.
pub fn Center.restart_future_dates(edit self, now: Moment) {
  claim @follows_event(old self)
  claim @backlog.keeps_all_of(old @backlog)

  // Nothing stops being in flight, and no turn or allowance moves.
  claim every key: MessageKey {
    (old @deliveries).flight_of(key) is none or @deliveries.flight_of(key) is not none
  }

  claim every key: MessageKey { @backlog.turns_for(key) == (old @backlog).turns_for(key) }
  claim identical(@coverage, old @coverage)

  for message in @deliveries.dated_after(now, batch_size) { @restart_retry_delay(message, now) }
  for phone in @backlog.dated_after(now, batch_size) { @restart_quiet(phone, now) }
}

fn Center.restart_quiet(edit self, phone: Phone, now: Moment) {
  claim @follows_event(old self)

  @backlog.restart_quiet(phone, now)
}
