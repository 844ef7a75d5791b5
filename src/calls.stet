// However an agent's connection ends, its phones become unreachable. If the store can't take that
// change at once, it's tried until it can.
import tasks
import ./center { database }
import ./changes
import ./coverage { CallId }
import ./pace { Pace }
import ./terms { Name }

const retry_interval = 1s
const phones_per_change = 500

pub unique type Call { pub readonly tower: Name, pub readonly id: CallId }
  cleanup hang_up(tower, id)

pub fn Call.new(tower: Name) -> Call {
  call = Call { tower, id: Random.below(1 << 62) }
  Pace.open(call.id, tower, database.state().deliveries.last_id)
  call
}

// The calls that have ended, but that the store still takes to be open.
pub shared port EndedCalls = CallSet { add, remove, first, ids }

default EndedCalls = CallSet {}

pub type CallSet { calls: Set<(Name, CallId)> = Set() }

fn CallSet.add(edit self, tower: Name, id: CallId) { @calls.add((tower, id)) }

fn CallSet.remove(edit self, tower: Name, id: CallId) { @calls.swap_remove((tower, id)) }

fn CallSet.first(self) -> (Name, CallId)? {
  for call in @calls { return call }

  none
}

fn CallSet.ids(self) -> Set<CallId> { Set.of(@calls.map(call => call.1)) }

fn hang_up(tower: Name, id: CallId) {
  EndedCalls.add(tower, id)  // This comes first, since a limit may stop the task in the change.
  Pace.close(id)
  record_hang_up(tower, id) catch e { Log.line("can't yet record that {tower} hung up: {e}") }
}

fn record_hang_up(tower: Name, id: CallId) {
  changes.apply((center, tx) => {
    tx.allow_when_full()
    center.hang_up(tower, id)
  })

  EndedCalls.remove(tower, id)
}

// There may not be the memory to forget a large tower's phones in one change. Returns false once
// the call has none.
fn lose_some_phones(tower: Name, id: CallId) -> Bool {
  changes.apply((center, tx) => {
    if not center.coverage.is_on_call(tower, id) { return false }

    tx.allow_when_full()
    phones = center.coverage.phones_at(tower, phones_per_change)
    center.lose(tower, phones)
    not phones.is_empty()
  })
}

pub fn retry_hang_ups() {
  while tasks.sleep(retry_interval) is :woke {
    if EndedCalls.first() is none { continue }

    tasks.isolated(() => {
      while EndedCalls.first() is some((tower, id)) {
        while lose_some_phones(tower, id) {}
        record_hang_up(tower, id)
      }
    }) catch e {
      Log.line("still can't record a hang-up: {e}")
    }
  }
}
