// Smaller and quicker versions of the drains in slow/drains.stet.
import settings
import ./support/agents { Habits }
import ./support/drains { Drain }

fn main() {
  port = settings.port("PORT") else panic("PORT isn't set")
  most_fail = Drain {
    memory: "64M",
    ballast: 12_000,
    texts: 150_000,
    towers: 20,
    tower_capacity: 50,
    link_capacity: 1_000,
    habits: Habits { failures_in_ten: 9 },
    waits_for_reports: true,
    retry_delay: 8s,
    notice_interval: 200ms,
  }

  slow_answers = Drain {
    ..most_fail,
    towers: 200,
    tower_capacity: 2_000,
    link_capacity: 400_000,
    habits: Habits { least_delay: 700ms },
  }

  chosen = settings.int("DRAIN", 1, 3)
  for at, drain in [most_fail, slow_answers] {
    if chosen is none or chosen == at + 1 { drains.run(port, drain) }
  }
}
