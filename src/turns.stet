// The events that forget the turns of phones with nothing held.
part of center

// Forgets the turns of a batch of the phones that have had nothing held since this time.
pub fn Center.forget_turns(edit self, quiet_since: Moment) {
  claim @follows_event(old self)
  claim @backlog.keeps_all_of(old @backlog)
  claim @backlog.keeps_turns_of(old @backlog, quiet_since)

  for phone in @backlog.quiet_since(quiet_since, batch_size) {
    invariant @follows_event(old self)
    invariant @backlog.keeps_turns_of(old @backlog, quiet_since)

    @forget_turns_of(phone, quiet_since)
  }
}

// A quiet phone makes no offer, so there's nothing to refresh.
pub fn Center.forget_turns_of(edit self, phone: Phone, quiet_since: Moment) {
  claim @follows_event(old self)
  claim @backlog.keeps_all_of(old @backlog)

  if @backlog.quiet.get(phone) is some(since) and since <= quiet_since {
    @backlog.forget_turns(phone)
  }
}
