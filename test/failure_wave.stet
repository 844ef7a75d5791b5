// Nine texts in ten fail once, with the memory short. slow/drains.stet has larger ones.
import settings
import ./support/agents { Habits }
import ./support/drains { Drain }

fn main() {
  port = settings.port("PORT") else panic("PORT isn't set")
  drains.run(port, Drain {
    ballast: 14_000,
    texts: 80_000,
    padding: 30,
    habits: Habits { failures_in_ten: 9 },
    retry_delay: 6s,
  })
}
