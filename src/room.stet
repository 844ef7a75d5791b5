// What clients may still add as memory fills. Draining needs memory too, so if anything could fill
// it, the backlog would never be delivered.
import runtime
import system
import server/config
import ./backlog { Kind }
import ./center { Center, batch_size, database }

// Each is a percentage of the memory limit. The store begins to refuse changes at 75.
const quiet_ceiling = 45  // This is below the rest, since quiet phones' turns give way to anything.
const text_ceiling = 50
const notice_ceiling = 60
const network_ceiling = 65  // This is above the messages', which can't drain without phones.
const library_ceiling = 70  // Where `config.has_memory_for_growth` turns false.

// The network can take the notices' room, so they may pass their ceiling until they hold this much.
const notice_reserve = 5

// The most that a link, a tower or a reachable phone is taken to need while it's being added.
const bytes_per_entry = 2_000

const bytes_per_timer_batch = 16_000_000  // The most that a whole one is taken to need.

const bytes_per_quiet_phone = 35  // The least that forgetting one is taken to free.

pub fn has_room_for_message(kind: Kind) -> Bool {
  limit = runtime.read(:memory_limit) else return config.has_memory_for_growth()
  ceiling = match kind {
    :text => text_ceiling
    :notice => if reserve_left(limit) > 0 { library_ceiling } else { notice_ceiling }
  }

  is_below(limit, ceiling, reserved())
}

// Whether the turns of phones with nothing held should be forgotten before their time.
pub fn is_short(extra_bytes: Int = 0) -> Bool {
  limit = runtime.read(:memory_limit) else return not config.has_memory_for_growth()
  not is_below(limit, quiet_ceiling, extra_bytes)
}

// Using a retry saves the whole message again. If the timer's batch didn't fit, it would be refused
// at every try, and nothing would time out or be retried.
pub fn timer_batch_size() -> Int {
  if config.has_memory_for_growth(bytes_per_timer_batch) { batch_size } else { batch_size / 10 }
}

// Forgetting a phone edits less than half as many rows as timing a delivery out.
pub fn phones_to_forget() -> Int { 2 * timer_batch_size() }

// The memory for copies that have yet to be made counts as used.
pub fn reserved() -> Int { database.state().rounds.reserved_memory() }

fn is_below(limit: Int, ceiling: Int, extra_bytes: Int) -> Bool {
  config.has_memory_for_growth(limit * (library_ceiling - ceiling) / 100 + extra_bytes)
}

fn reserve_left(limit: Int) -> Int {
  center = database.state()
  limit * notice_reserve / 100 - center.backlog.notice_memory() - center.alert_memory()
}

// How far a change may take the center's `network_size` and `copy_meter`.
pub data Limits { network_size: Int = system.no_limit, copy_meter: Int = system.no_limit }

// When one of those stood at `size`, there was room for `spare` more.
type Gauge { size: Int, spare: Int = system.no_limit }

// Changes that wait their turn together were all told of the same room. Once others have taken half
// of it, it's measured again, since what they add ends up far smaller than it's taken to be.
fn Gauge.is_stale(self, size_now: Int) -> Bool { 0 < @spare < 2 * (size_now - @size) }

pub type Room { network: Gauge, copies: Gauge }

pub fn measure() -> Room {
  center = database.state()
  var network = Gauge { size: center.network_size() }, copies = Gauge { size: center.copy_meter() }
  if runtime.read(:memory_limit) is some(limit) and runtime.read(:memory_long_lived) is some(held) {
    used = held + reserved()
    network.spare = max(limit * network_ceiling / 100 - used, 0) / bytes_per_entry

    // Quiet phones are forgotten to make way for a large alert.
    usual =
      limit * notice_ceiling / 100 - used + center.backlog.quiet.size() * bytes_per_quiet_phone
    reserve = min(limit * library_ceiling / 100 - used, reserve_left(limit))
    copies.spare = max(usual, reserve)
  }

  Room { network, copies }
}

pub fn Room.limits(self) -> Limits {
  Limits { network_size: @network.size + @network.spare, copy_meter: @copies.size + @copies.spare }
}

pub fn Room.is_stale(self, center: Center) -> Bool {
  @network.is_stale(center.network_size()) or @copies.is_stale(center.copy_meter())
}
