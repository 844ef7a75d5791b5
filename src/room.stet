// What clients may still add as memory fills. Draining needs memory too, so if anything could fill
// it, the backlog would never be delivered.
import runtime
import system
import server/config
import ./backlog { Kind }
import ./center { database }

// Each is a percentage of the memory limit. The store begins to refuse changes at 75.
const quiet_ceiling = 45  // This is below the rest, since quiet phones' turns give way to anything.
const text_ceiling = 50
const notice_ceiling = 60
const network_ceiling = 65  // This is above the messages', which can't drain without phones.
const library_ceiling = 70  // Where `config.has_memory_for_growth` turns false.

// The network can take the notices' room, so they may pass their ceiling until they hold this much.
const notice_reserve = 5

// The most that a link, a tower or a reachable phone is taken to need while it's being added.
const bytes_per_entry = 2_000

pub fn has_room_for_message(kind: Kind) -> Bool {
  limit = runtime.read(:memory_limit) else return config.has_memory_for_growth()
  has_reserve = database.state().backlog.notice_memory() < limit * notice_reserve / 100
  ceiling = match kind {
    :text => text_ceiling
    :notice => if has_reserve { library_ceiling } else { notice_ceiling }
  }

  config.has_memory_for_growth(limit * (library_ceiling - ceiling) / 100)
}

// Whether the turns of phones with nothing held should be forgotten before their time.
pub fn is_short() -> Bool {
  limit = runtime.read(:memory_limit) else return not config.has_memory_for_growth()
  not config.has_memory_for_growth(limit * (library_ceiling - quiet_ceiling) / 100)
}

// When the network had `size` links, towers and reachable phones, there was room for `spare` more.
pub type NetworkRoom { size: Int, spare: Int }

pub fn for_network() -> NetworkRoom {
  spare = match (runtime.read(:memory_limit), runtime.read(:memory_long_lived)) {
    (some(limit), some(used)) => max(limit * network_ceiling / 100 - used, 0) / bytes_per_entry
    else => system.no_limit
  }

  NetworkRoom { size: database.state().network_size(), spare }
}

pub fn NetworkRoom.max_size(self) -> Int { @size + @spare }

// Changes that wait their turn together were all told of the same room. Once others have taken half
// of it, it's measured again, since an entry ends up far smaller than `bytes_per_entry`.
pub fn NetworkRoom.is_stale(self, size_now: Int) -> Bool { 0 < @spare < 2 * (size_now - @size) }
