// Background work: times deliveries out, retries them, forgets turns and finishes a large dispatch.
import tasks
import ./center { database, Timing }
import ./changes
import ./stopwatch { Stopwatch }

const tick = 100ms
const pause_after_failure = 5s

// While the server is stalled, as by its disk, it can't send a delivery or take an answer. That
// isn't the tower's time, so a tick counts for this much at most.
const longest_tick = 500ms

pub fn run(timeout: Duration, retry_delay: Duration, quiet_time: Duration) {
  var stopwatch = Stopwatch(timeout), last_tick = Clock.monotonic()
  while tasks.sleep(tick) is :woke {
    now = Clock.monotonic()
    stopwatch.advance(min(now - last_tick, longest_tick))
    last_tick = now

    // A delivery is sent once it's on disk, so that's when its time begins.
    stopwatch.start(database.state().deliveries.last_id)
    timing = Timing { last_overdue: stopwatch.last_overdue, retry_delay, quiet_time }

    // While the stopwatch runs, each tick waits its turn at the store, and so stalls with it.
    if stopwatch.is_running() or database.state().needs_tending(timing, Clock.now()) {
      tasks.isolated(() => catch_up(timing)) catch e {
        Log.line("can't tend to deliveries: {e}")
        _ = tasks.sleep(pause_after_failure)
      }
    }
  }
}

fn catch_up(timing: Timing) {
  loop {
    has_more = changes.apply((center, tx) => {
      tx.allow_when_full()
      center.tend(timing, tx.now)
      center.forget_turns(tx.now - timing.quiet_time)
      center.needs_tending(timing, tx.now)
    })

    if not has_more { return }
  }
}
