// Drains large backlogs with the memory short, at the default times. It takes about twenty minutes,
// so run it by hand in an empty folder, with PROGRAM and PORT set. Set DRAIN to run just one.
import settings
import /test/support/agents { Habits }
import /test/support/drains { Drain }

fn main() {
  port = settings.port("PORT") else panic("PORT isn't set")
  all_fail = Drain {
    memory: "128M",
    texts: 1_000_000,
    waits_for_reports: false,
    habits: Habits { failures_in_ten: 10 },
    notice_interval: 5s,
  }

  most_fail = Drain {
    ..all_fail,
    memory: "64M",
    texts: 400_000,
    habits: Habits { failures_in_ten: 9 },
    waits_for_reports: true,
  }

  slow_answers = Drain {
    ..all_fail,
    towers: 200,
    tower_capacity: 2_000,
    link_capacity: 400_000,
    habits: Habits { least_delay: 2.5s },
  }

  chosen = settings.int("DRAIN", 1, 3)
  for at, drain in [all_fail, most_fail, slow_answers] {
    if chosen is none or chosen == at + 1 { drains.run(port, drain) }
  }
}
