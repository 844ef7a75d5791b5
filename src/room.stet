// What clients may still add as memory fills. Draining needs memory too, so if anything could fill
// it, the backlog would never be delivered.
import runtime
import system
import server/config
import ./backlog { Kind }
import ./center { Center, batch_size, database }
import ./footprint

// Each is a percentage of the memory limit. The store begins to refuse changes at 75.
const quiet_ceiling = 45  // This is below the rest, since quiet phones' turns give way to anything.
const text_ceiling = 50
const notice_ceiling = 60
const network_ceiling = 65  // This is above the messages', which can't drain without phones.
const library_ceiling = 70  // Where `config.has_memory_for_growth` turns false.

// The network can take the notices' room, so they may pass their ceiling until they hold this much.
const notice_reserve = 5

// Texts' deliveries may take this much without its counting against the notices' ceiling.
const delivery_share = library_ceiling - notice_ceiling

// In a drain, the store takes up to this much more of that share, and for a few seconds after it.
const churn_share = 3

// What connections may take before texts make way for them. Tasks are stopped at 87 in all.
const connection_share = 10

pub fn has_room_for_message(kind: Kind) -> Bool {
  limit = runtime.read(:memory_limit) else return config.has_memory_for_growth()
  match kind {
    :text => is_below(limit, text_ceiling, reserved())
    :notice if reserve_left(limit) > 0 => is_below(limit, library_ceiling, reserved())
    :notice => is_below(limit, notice_ceiling, reserved() - share_in_use(limit))
  }
}

// Whether the turns of phones with nothing held should be forgotten before their time.
pub fn is_short(extra_bytes: Int = 0) -> Bool {
  limit = runtime.read(:memory_limit) else return not config.has_memory_for_growth()
  not is_below(limit, quiet_ceiling, extra_bytes)
}

// Using a retry saves the whole message again. If the timer's batch didn't fit, it would be refused
// at every try, and nothing would time out or be retried.
pub fn timer_batch_size() -> Int {
  if config.has_memory_for_growth(footprint.per_timer_batch) { batch_size } else { batch_size / 10 }
}

// Forgetting a phone edits less than half as many rows as timing a delivery out.
pub fn phones_to_forget() -> Int { 2 * timer_batch_size() }

// The memory for copies that have yet to be made counts as used.
pub fn reserved() -> Int { database.state().rounds.reserved_memory() }

fn is_below(limit: Int, ceiling: Int, extra_bytes: Int) -> Bool {
  config.has_memory_for_growth(limit * (library_ceiling - ceiling) / 100 + extra_bytes)
}

fn reserve_left(limit: Int) -> Int {
  center = database.state()
  limit * notice_reserve / 100 - center.backlog.notice_memory() - alert_memory(center)
}

// ## Draining texts

// The bytes that texts' deliveries may take in all, by `Deliveries.text_memory`.
pub fn for_text_deliveries() -> Int {
  limit = runtime.read(:memory_limit) else return system.no_limit
  held = runtime.read(:memory_long_lived) else return system.no_limit
  used = max(held, (runtime.read(:memory) else held) - limit * connection_share / 100)
  delivery_room(limit, used + reserved() - database.state().deliveries.text_memory())
}

// `others` is the bytes that everything else takes.
fn delivery_room(limit: Size, others: Int) -> Int {
  // Only a drain frees the memory, so it never quite stops.
  spec trickle = limit / 200
  claim result >= trickle

  // Beyond that, it leaves the notices their reserve, and only has its share of their other room.
  claim result == trickle or others + result <= limit * (library_ceiling - notice_reserve) / 100
  claim result <= limit * delivery_share / 100 or others + result <= limit * notice_ceiling / 100

  within_share = min(limit * network_ceiling / 100 - others, limit * delivery_share / 100)
  max(max(limit * notice_ceiling / 100 - others, within_share), limit / 200)
}

fn share_in_use(limit: Int) -> Int {
  churn = min(RecentDrain.peak(), limit * churn_share / 100)
  min(database.state().deliveries.text_memory() + churn, limit * delivery_share / 100)
}

pub shared port RecentDrain = FadingPeak { record, peak }

default RecentDrain = FadingPeak {}

pub type FadingPeak { bytes: Int = 0 }

// The timer calls this at each tick, so a peak halves in about seven seconds.
fn FadingPeak.record(edit self, bytes: Int) { @bytes = max(bytes, @bytes * 99 / 100) }

fn FadingPeak.peak(self) -> Int { @bytes }

// ## Adding to the network, and making copies

// How far a change may take the center's `network_size` and `copy_meter`.
pub data Limits { network_size: Int = system.no_limit, copy_meter: Int = system.no_limit }

// When one of those stood at `size`, there was room for `spare` more.
type Gauge { size: Int, spare: Int = system.no_limit }

// Changes that wait their turn together were all told of the same room. Once others have taken half
// of it, it's measured again, since what they add ends up far smaller than it's taken to be.
fn Gauge.is_stale(self, size_now: Int) -> Bool { 0 < @spare < 2 * (size_now - @size) }

pub type Room { network: Gauge, copies: Gauge }

pub fn measure() -> Room {
  center = database.state()
  var network = Gauge { size: center.network_size() }, copies = Gauge { size: copy_meter(center) }
  if runtime.read(:memory_limit) is some(limit) and runtime.read(:memory_long_lived) is some(held) {
    used = held + reserved()
    free = limit * network_ceiling / 100 - used - memory_to_drain(center)
    network.spare = max(free, 0) / footprint.per_network_entry

    // Quiet phones are forgotten to make way for a large alert.
    quiet = center.backlog.quiet.size() * footprint.per_quiet_phone
    usual = limit * notice_ceiling / 100 - used + share_in_use(limit) + quiet
    reserve = min(limit * library_ceiling / 100 - used, reserve_left(limit))
    copies.spare = max(usual, reserve)
  }

  Room { network, copies }
}

pub fn Room.limits(self) -> Limits {
  Limits { network_size: @network.size + @network.spare, copy_meter: @copies.size + @copies.spare }
}

pub fn Room.is_stale(self, center: Center) -> Bool {
  @network.is_stale(center.network_size()) or @copies.is_stale(copy_meter(center))
}

// What has to be left free, if the texts that are in line are to be drained.
fn memory_to_drain(center: Center) -> Int {
  min(center.lineup.size(), center.backlog.messages.size()) * footprint.per_text_in_line
}

// What the alerts take of the notices' room, or have reserved.
fn alert_memory(center: Center) -> Int {
  center.alerts.recipients.size() * footprint.per_copy
    + center.alerts.notices.size() * footprint.per_alert
    + center.rounds.reserved_memory()
}

// A meter that rises by the most that new copies could take. Only the difference between two
// readings means anything, since it counts every copy as if it had yet to be saved.
pub fn copy_meter(center: Center) -> Int {
  center.alerts.recipients.size() * footprint.per_unsaved_copy + center.rounds.reserved_memory()
}
