// However an agent's connection ends, its phones become unreachable. If the store can't take that
// change at once, it's tried until it can. They're forgotten afterward, a batch at a time.
import tasks
import ./center { database }
import ./changes
import ./coverage { CallId }
import ./pace { Pace }
import ./permits { with_permit }
import ./room
import ./terms { Name }

const retry_interval = 1s

pub unique type Call { pub readonly tower: Name, pub readonly id: CallId }
  cleanup hang_up(tower, id)

pub fn Call.new(tower: Name) -> Call {
  call = Call { tower, id: Random.below(1 << 62) }
  Pace.open(call.id, tower, database.state().deliveries.last_id)
  call
}

// The calls that have ended, but that the store still takes to be open.
pub shared port EndedCalls = CallSet { add, remove, first, ids }

default EndedCalls = CallSet {}

pub type CallSet { calls: Set<(Name, CallId)> = Set() }

fn CallSet.add(edit self, tower: Name, id: CallId) { @calls.add((tower, id)) }

fn CallSet.remove(edit self, tower: Name, id: CallId) { @calls.swap_remove((tower, id)) }

fn CallSet.first(self) -> (Name, CallId)? {
  for call in @calls { return call }

  none
}

fn CallSet.ids(self) -> Set<CallId> { Set.of(@calls.map(call => call.1)) }

fn hang_up(tower: Name, id: CallId) {
  EndedCalls.add(tower, id)  // This comes first, since a limit may stop the task in the change.
  Pace.close(id)
  record_hang_up(tower, id) catch e { Log.line("can't yet record that {tower} hung up: {e}") }
}

fn record_hang_up(tower: Name, id: CallId) {
  changes.apply((center, tx) => {
    tx.allow_when_full()
    center.hang_up(tower, id)
  })

  EndedCalls.remove(tower, id)
}

pub fn retry_hang_ups() {
  while tasks.sleep(retry_interval) is :woke {
    if EndedCalls.first() is none { continue }

    tasks.isolated(() => {
      while EndedCalls.first() is some((tower, id)) { record_hang_up(tower, id) }
    }) catch e {
      Log.line("still can't record a hang-up: {e}")
    }
  }
}

// ## Forgetting an ended call's phones

fn forget_some_phones(tower: Text) {
  limit = room.phones_to_forget()
  changes.apply((center, tx) => {
    tx.allow_when_full()
    center.forget_phones(tower, limit)
  })
}

// This makes one change at a time, so other clients never wait long, however many calls have ended.
pub fn forget_leftover_phones() {
  while not tasks.is_canceled() {
    _ = changes.progress.wait_until(retry_interval, () => first_with_leftovers() is not none)
    tower = first_with_leftovers() else continue
    tasks.isolated(() => forget_some_phones(tower)) catch e {
      Log.line("can't yet forget the phones of {tower}: {e}")
      _ = tasks.sleep(retry_interval)
    }
  }
}

// The tower may be far down the list of `forget_leftover_phones`, so its report doesn't wait for
// that.
pub fn forget_earlier_phones(tower: Name) {
  while database.state().coverage.leftovers.has(tower) {
    phones = database.state().coverage.contact_count(tower)
    with_permit(phones, () => forget_some_phones(tower))
  }
}

fn first_with_leftovers() -> Text? {
  database.state().coverage.leftovers.all().limit(1).keys().first()
}
