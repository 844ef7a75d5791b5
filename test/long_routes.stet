// Texts fail on the longest routes, which make each delivery large, with the memory short.
import settings
import ./support/agents { Habits }
import ./support/drains { Drain }

fn main() {
  port = settings.port("PORT") else panic("PORT isn't set")
  drains.run(port, Drain {
    ballast: 15_000,
    texts: 10_000,
    links: 31,
    padding: 57,
    habits: Habits { failures_in_ten: 9 },
    retry_delay: 8s,
  })
}
