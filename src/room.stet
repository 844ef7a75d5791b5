// What may still be added as memory fills. Draining needs memory too, so if anything could fill it,
// the backlog would never be delivered. footprint.stet has the estimates of what each thing takes.
import runtime
import system
import ./backlog { Kind }
import ./center { Center, batch_size, database }
import ./footprint

// How full the memory may be before each thing gives way. Quiet phones' turns give way to anything,
// and the network is above the messages, which can't drain without phones. The store begins to
// refuse changes at 75%.
table Ceiling | percent: Int {
  quiet_turns | 45
  texts       | 50
  notices     | 60
  network     | 65
  everything  | 70
}

// ## Reading the memory

// Every rule here goes by one of these readings, which is in bytes.
type Memory { limit: Size, used: Int }

// This counts what's reserved for the copies that have yet to be made as used.
fn read_memory() -> Memory {
  memory = read_memory_in_use()
  Memory { ..memory, used: memory.used + database.state().rounds.reserved_memory() }
}

fn read_memory_in_use() -> Memory {
  limit = runtime.read(:memory_limit) else system.no_limit
  Memory { limit, used: runtime.read(:memory_long_lived) else 0 }
}

fn Memory.share(self, percent: Int) -> Int { @limit * percent / 100 }

// This is negative once the memory is past that ceiling.
fn Memory.free_below(self, ceiling: Ceiling) -> Int { @share(ceiling.percent) - @used }

// ## Messages

pub fn has_room_for_message(kind: Kind) -> Bool {
  memory = read_memory()
  match kind {
    :text => memory.free_below(:texts) > 0
    :notice => memory.free_for_notices(database.state()) > 0
  }
}

// The network can take the notices' room, so they may pass their ceiling until they hold this
// percentage.
const notice_reserve = 5

// What notices and copies may still take between them. `giving_way` is the bytes that would be
// freed for their sake.
fn Memory.free_for_notices(self, center: Center, giving_way: Int = 0) -> Int {
  usual = @free_below(:notices) + @taken_by_drain(center) + giving_way
  reserve_left = @share(notice_reserve) - center.backlog.notice_memory() - alert_memory(center)
  max(usual, min(reserve_left, @free_below(:everything)))
}

// What the alerts take of the notices' room, or have reserved.
fn alert_memory(center: Center) -> Int {
  center.alerts.recipients.size() * footprint.per_copy
    + center.alerts.notices.size() * footprint.per_alert
    + center.rounds.reserved_memory()
}

// ## Draining texts

// Texts' deliveries may take this percentage without its counting against the notices' ceiling.
const delivery_share = Ceiling.everything.percent - Ceiling.notices.percent

// The bytes that texts' deliveries may take in all, by `Deliveries.text_memory`.
pub fn for_text_deliveries() -> Int {
  memory = read_memory()
  others = memory.used + memory.excess_of_connections() - database.state().deliveries.text_memory()
  delivery_room(memory.limit, others)
}

// `others` is the bytes that everything else takes.
fn delivery_room(limit: Size, others: Int) -> Int {
  // Only a drain frees the memory, so it never quite stops.
  spec trickle = limit / 200
  claim result >= trickle

  // Beyond that, it leaves the notices their reserve, and only has its share of their other room.
  claim result == trickle
    or others + result <= limit * (Ceiling.everything.percent - notice_reserve) / 100
  claim result <= limit * delivery_share / 100
    or others + result <= limit * Ceiling.notices.percent / 100

  memory = Memory { limit, used: others }
  within_share = min(memory.free_below(:network), memory.share(delivery_share))
  max(max(memory.free_below(:notices), within_share), limit / 200)
}

// What the connections take beyond their share, which only texts' deliveries make way for. Tasks
// are stopped at 87% in all.
fn Memory.excess_of_connections(self) -> Int {
  connection_share = 10
  total = runtime.read(:memory) else return 0
  max(total - read_memory_in_use().used - @share(connection_share), 0)
}

// How much of `delivery_share` is in use.
fn Memory.taken_by_drain(self, center: Center) -> Int {
  // In a drain, and for a few seconds after it, the store itself takes up to this percentage.
  churn_share = 3
  churn = min(RecentDrain.peak(), @share(churn_share))
  min(center.deliveries.text_memory() + churn, @share(delivery_share))
}

pub shared port RecentDrain = FadingPeak { record, peak }

default RecentDrain = FadingPeak {}

pub type FadingPeak { bytes: Int = 0 }

// The timer calls this at each tick, so a peak halves in about seven seconds.
fn FadingPeak.record(edit self, bytes: Int) { @bytes = max(bytes, @bytes * 99 / 100) }

fn FadingPeak.peak(self) -> Int { @bytes }

// ## Adding to the network, and making copies

// What a change may add. It's measured before the change is made, so it keeps how large the center
// was then, and whatever has been added since comes off.
pub type Room {
  entries: Int,  // Links, towers and reachable phones.
  copy_bytes: Int,
  entries_then: Int,
  copy_bytes_then: Int,
}

pub fn Room.new(
  center: Center,
  entries: Int = system.no_limit,
  copy_bytes: Int = system.no_limit,
) -> Room {
  Room {
    entries,
    copy_bytes,
    entries_then: center.network_size(),
    copy_bytes_then: most_bytes_in_copies(center),
  }
}

pub fn measure() -> Room {
  memory = read_memory()
  center = database.state()
  texts_in_line = min(center.lineup.size(), center.backlog.messages.size())
  for_network = memory.free_below(:network) - texts_in_line * footprint.per_text_in_line

  // Quiet phones are forgotten as a large alert's copies are made, so their memory counts as free.
  // For a single notice it doesn't, since `changes.make_room` has just forgotten all that it could.
  quiet = center.backlog.quiet.size() * footprint.per_quiet_phone
  for_copies = memory.free_for_notices(center, giving_way: quiet)
  Room(center, max(for_network, 0) / footprint.per_network_entry, for_copies)
}

pub fn Room.entries_left(self, center: Center) -> Int { max(@entries - @entries_taken(center), 0) }

pub fn Room.copy_bytes_left(self, center: Center) -> Int {
  max(@copy_bytes - @copy_bytes_taken(center), 0)
}

// Changes that wait for the store together were all told of the same room. Once others have taken
// half of it, it's measured again, since what they add ends up far smaller than it's taken to be.
pub fn Room.is_half_taken(self, center: Center) -> Bool {
  0 < @entries < 2 * @entries_taken(center) or 0 < @copy_bytes < 2 * @copy_bytes_taken(center)
}

fn Room.entries_taken(self, center: Center) -> Int { center.network_size() - @entries_then }

fn Room.copy_bytes_taken(self, center: Center) -> Int {
  most_bytes_in_copies(center) - @copy_bytes_then
}

// This counts every copy as if it had yet to be saved, as a new one has.
fn most_bytes_in_copies(center: Center) -> Int {
  center.alerts.recipients.size() * footprint.per_unsaved_copy + center.rounds.reserved_memory()
}

// ## Freeing memory

// Whether the turns of phones with nothing held should be forgotten before their time.
pub fn is_short(counts_reserved: Bool = false) -> Bool {
  memory = if counts_reserved { read_memory() } else { read_memory_in_use() }
  memory.free_below(:quiet_turns) <= 0
}

// Using a retry saves the whole message again. If the timer's batch didn't fit, it would be refused
// at every try, and nothing would time out or be retried.
pub fn timer_batch_size() -> Int {
  has_room = read_memory_in_use().free_below(:everything) > footprint.per_timer_batch
  if has_room { batch_size } else { batch_size / 10 }
}

// Forgetting a phone edits less than half as many rows as timing a delivery out.
pub fn phones_to_forget() -> Int { 2 * timer_batch_size() }
