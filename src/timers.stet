// Background work: times deliveries out, retries them, and finishes a large dispatch.
import tasks
import ./center { database, Timing }
import ./changes

const tick = 100ms
const pause_after_failure = 5s

pub fn run(timing: Timing) {
  while tasks.sleep(tick) is :woke {
    if not database.state().needs_tending(timing, Clock.now()) { continue }

    tasks.isolated(() => catch_up(timing)) catch e {
      Log.line("can't tend to deliveries: {e}")
      _ = tasks.sleep(pause_after_failure)
    }
  }
}

fn catch_up(timing: Timing) {
  loop {
    has_more = changes.apply((center, tx) => {
      tx.allow_when_full()
      center.tend(timing, tx.now)
      center.needs_tending(timing, tx.now)
    })

    if not has_more { return }
  }
}
