// Background work: times deliveries out, retries them, forgets turns, expires alerts, and finishes
// a large dispatch or alert.
import tasks
import ./calls { EndedCalls }
import ./center { database, Timing }
import ./changes
import ./deliveries { Cutoff }
import ./pace { Pace }
import ./room
import ./stopwatch { Stopwatch }

const tick = 100ms
const pause_after_failure = 5s

// While the server is stalled, as by its disk, it can't send a delivery or take an answer. That
// isn't the tower's time, so a tick counts for this much at most.
const longest_tick = 500ms

pub fn run(timeout: Duration, retry_delay: Duration, quiet_time: Duration) {
  var stopwatch = Stopwatch(timeout), last_tick = Clock.monotonic()
  while tasks.sleep(tick) is :woke {
    now = Clock.monotonic()
    time = min(now - last_tick, longest_tick)
    stopwatch.advance(time)
    Pace.advance(time)
    last_tick = now
    room.RecentDrain.record(database.state().deliveries.text_memory())

    // A delivery is sent once it's on disk, so its time begins no sooner than that.
    stopwatch.start(database.state().deliveries.last_id)
    cutoff = Cutoff { last_overdue: stopwatch.last_overdue, at: Clock.now() }
    cutoffs = cutoffs_for_towers(cutoff, retry_delay)
    timing = Timing { cutoffs, retry_delay, quiet_time, text_room: room.for_text_deliveries() }

    // While the stopwatch runs, each tick waits in line at the store, and so stalls with it.
    if stopwatch.is_running() or database.state().needs_tending(timing, Clock.now()) {
      tasks.isolated(() => tend(timing)) catch e {
        Log.line("can't tend to deliveries: {e}")
        _ = tasks.sleep(pause_after_failure)
      }
    }
  }
}

fn cutoffs_for_towers(cutoff: Cutoff, retry_delay: Duration) -> Map<Text, Cutoff> {
  towers = database.state().deliveries.towers_due(cutoff, retry_delay)
  if towers.is_empty() { return Map() }

  Pace.ask(towers, cutoff)
  _ = tasks.sleep(1ms)  // A call that's idle catches up in this time. Others wait for a later tick.
  Pace.cutoffs_reached(towers, cutoff)
}

fn tend(take timing: Timing) {
  loop {
    timing.text_room = room.for_text_deliveries()
    timing.limit = room.timer_batch_size()
    ended_calls = EndedCalls.ids()
    has_more = changes.apply((center, tx) => {
      tx.allow_when_full()
      center.tend(timing, tx.now)
      center.end_retry_delays(edit tx, timing, ended_calls)
      center.forget_turns(tx.now - timing.quiet_time)
      center.needs_tending(timing, tx.now)
    })

    if not has_more { return }
  }
}

// This has a task of its own, so that a large alert doesn't hold up the stopwatch.
pub fn work_on_alerts(quiet_time: Duration) {
  while not tasks.is_canceled() {
    // It looks every second regardless, since a task may be stopped between its change and its
    // wake.
    if not changes.progress.wait_until(1s, () => database.state().has_alert_work()) { continue }

    tasks.isolated(() => {
      if database.state().rounds.reserved_memory() > 0 { changes.make_room(may_add: true) }
      changes.apply((center, tx) => {
        tx.allow_when_full()
        center.work_on_alerts(tx.now, tx.now - quiet_time)
      })
    }) catch e {
      Log.line("can't make or drop an alert's copies: {e}")
      _ = tasks.sleep(pause_after_failure)
    }
  }
}
