// Estimates the memory for an alert's copies, so that a command can be refused before it makes any,
// and the memory that the texts in line will need.
part of center

// These are in bytes, and a little over what README.md gives as measured.
const bytes_per_copy = 45
const bytes_per_offer = 60  // A phone's place in the lineup takes this, and its tower's name.
const bytes_per_unsaved_copy = 400
const bytes_to_drain_text = 40  // Its phone's turns take 16, and the rest is toward deliveries.

// What has to be left free, if the texts that are in line are to be drained.
pub fn Center.memory_to_drain(self) -> Int {
  min(@lineup.size(), @backlog.messages.size()) * bytes_to_drain_text
}

// What the alerts take of the notices' room, or have reserved.
pub fn Center.alert_memory(self) -> Int {
  @alerts.recipients.size() * bytes_per_copy
    + @alerts.notices.size() * max_body_size
    + @rounds.reserved_memory()
}

// A meter that rises by the most that new copies could take. Only the difference between two
// readings means anything, since it counts every copy as if it had yet to be saved.
pub fn Center.copy_meter(self) -> Int {
  @alerts.recipients.size() * bytes_per_unsaved_copy + @rounds.reserved_memory()
}

fn memory_for(tower: Str, copies: Int, offers: Int) -> Int {
  copies * bytes_per_copy + offers * (bytes_per_offer + tower.size)
}

// Fails unless the copies that these phones would get fit in `room` bytes, all in one change.
pub fn Center.check_room_to_warn(self, tower: Name, phones: [Phone], room: Int) {
  copies = @alerts_at(tower).sum(id => phones.count(phone => not @alerts.has_warned(id, phone)))
  if copies * bytes_per_unsaved_copy > room { fail Rejection.full }
}

// Returns the rounds that would give an area its copies of these alerts, by tower. Fails unless
// those fit in `room` bytes.
pub fn Center.plan_rounds(self, area: Str, ids: [MessageId], room: Int) -> Map<Text, Round> {
  var plan = Map<Text, Round>(), total = 0
  if ids.is_empty() { return plan }

  // Only a tower whose agent is connected can have phones.
  for tower in @coverage.agents.all().keys().filter(name => @is_in(name, area)) {
    phones = @coverage.phone_count(tower)
    if phones == 0 { continue }

    idle_phones = phones - @lineup.count_at(tower)

    // Other changes would wait while each phone was looked up, so that's skipped if there's plenty.
    has_plenty = total + memory_for(tower, phones * ids.size, idle_phones) < room / 10
    var copies = 0, memory = 0
    for id in ids {
      copies += if has_plenty { phones } else { @count_unwarned_at(tower, id) }
      memory = memory_for(tower, copies, min(copies, idle_phones))
      if total + memory > room { fail Rejection.full }
    }

    total += memory
    if copies > 0 { plan[tower] = Round { alerts: ids, memory } }
  }

  plan
}

fn Center.count_unwarned_at(self, tower: Str, id: MessageId) -> Int {
  if not @alerts.has_recipients(id) { return @coverage.phone_count(tower) }
  @coverage.count_where(tower, phone => not @alerts.has_warned(id, phone))
}
