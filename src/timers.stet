// Background work: times deliveries out, retries them, forgets turns, expires alerts, and finishes
// a large dispatch or alert.
//
// Two stopwatches time each delivery, and it's only overdue once both say so:
// - The one here starts when the delivery is on disk. It times every delivery, even one that no
//   open call has written, as after a hang-up or a restart. So it finds the towers that are due,
//   and is all that times those with no call, or whose agents have stopped reading.
// - The call's, in pace.stet, starts when the delivery is written to its agent. In a busy center
//   that can be much later, and the gap isn't the tower's time.
import tasks
import ./calls { EndedCalls }
import ./center { database }
import ./changes
import ./cutoffs { Cutoff, Cutoffs, RetryClock }
import ./pace { Pace }
import ./room
import ./stopwatch { Stopwatch }

// The server's options of these names.
pub data Times { timeout: Duration, retry_delay: Duration, quiet_time: Duration }

const tick = 100ms
const pause_after_failure = 5s

// While the server is stalled, as by its disk, it can't send a delivery or take an answer. That
// isn't the tower's time, so a tick counts for this much at most.
const longest_tick = 500ms

pub fn run(times: Times) {
  var stopwatch = Stopwatch(times.timeout), last_tick = Clock.monotonic()
  while tasks.sleep(tick) is :woke {
    now = Clock.monotonic()
    time = min(now - last_tick, longest_tick)
    stopwatch.advance(time)
    Pace.advance(time)
    last_tick = now
    room.RecentDrain.record(database.state().deliveries.text_memory())

    // A delivery is sent once it's on disk, so its time begins no sooner than that.
    stopwatch.start(database.state().deliveries.last_id)
    cutoff = Cutoff { last_overdue: stopwatch.last_overdue, at: Clock.now() }
    cutoffs = cutoffs_for_towers(cutoff, times.retry_delay)

    // While the stopwatch runs, each tick waits in line at the store, and so stalls with it.
    if stopwatch.is_running() or has_work(times, cutoffs) {
      tasks.isolated(() => tend(times, cutoffs)) catch e {
        Log.line("can't tend to deliveries: {e}")
        _ = tasks.sleep(pause_after_failure)
      }
    }
  }
}

fn cutoffs_for_towers(cutoff: Cutoff, retry_delay: Duration) -> Cutoffs {
  towers = database.state().deliveries.towers_due(cutoff, retry_delay)
  if towers.is_empty() { return Map() }

  Pace.ask(towers, cutoff)
  _ = tasks.sleep(1ms)  // A call that's idle catches up in this time. Others wait for a later tick.
  Pace.cutoffs_reached(towers, cutoff)
}

fn has_work(times: Times, cutoffs: Cutoffs) -> Bool {
  clock = RetryClock { delay: times.retry_delay, now: Clock.now(), cutoffs }
  database.state().needs_tending(clock, times.quiet_time, room.for_text_deliveries())
}

// The cutoffs hold for the whole tick. The rest is read again for each change.
fn tend(times: Times, cutoffs: Cutoffs) {
  loop {
    text_room = room.for_text_deliveries()
    limit = room.timer_batch_size()
    ended_calls = EndedCalls.ids()
    has_more = changes.apply((center, tx) => {
      tx.allow_when_full()
      clock = RetryClock { delay: times.retry_delay, now: tx.now, cutoffs }
      center.time_out_overdue(cutoffs, limit, tx.now)
      center.restart_future_dates(tx.now)
      center.end_retry_delays(edit tx, clock, ended_calls, limit)
      center.forget_turns(tx.now - times.quiet_time)
      center.needs_tending(clock, times.quiet_time, text_room)
    })

    if not has_more { return }
  }
}

// This has a task of its own, so that a large alert doesn't hold up the stopwatch.
pub fn work_on_alerts(quiet_time: Duration) {
  while not tasks.is_canceled() {
    // It looks every second regardless, since a task may be stopped between its change and its
    // wake.
    if not changes.progress.wait_until(1s, () => database.state().has_alert_work()) { continue }

    tasks.isolated(() => {
      if database.state().rounds.reserved_memory() > 0 { changes.make_room(may_add: true) }
      changes.apply((center, tx) => {
        tx.allow_when_full()
        center.work_on_alerts(tx.now, tx.now - quiet_time)
      })
    }) catch e {
      Log.line("can't make or drop an alert's copies: {e}")
      _ = tasks.sleep(pause_after_failure)
    }
  }
}
