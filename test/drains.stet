// Drains backlogs with the memory short, in each way that deliveries can use it. The first two are
// smaller versions of those in slow/drains.stet. Set DRAIN to run just one.
import settings
import ./support/agents { Habits }
import ./support/drains { Drain }

fn main() {
  port = settings.port("PORT") else panic("PORT isn't set")
  most_fail = Drain {
    memory: "64M",
    ballast: 12_000,
    texts: 150_000,
    towers: 20,
    tower_capacity: 50,
    link_capacity: 1_000,
    habits: Habits { failures_in_ten: 9 },
    waits_for_reports: true,
    retry_delay: 8s,
    notice_interval: 200ms,
  }

  slow_answers = Drain {
    ..most_fail,
    towers: 200,
    tower_capacity: 2_000,
    link_capacity: 400_000,
    habits: Habits { least_delay: 700ms },
  }

  // Notices are past their reserve, so they need the memory to be under 60%.
  many_notices = Drain {
    ..slow_answers,
    ballast_verb: "NOTICE",
    ballast: 14_000,
    texts: 60_000,
    towers: 40,
  }

  longest_routes = Drain { ..most_fail, texts: 20_000, links: 31, padding: 57, retry_delay: 8s }

  chosen = settings.int("DRAIN", 1, 4)
  for at, drain in [most_fail, slow_answers, many_notices, longest_routes] {
    if chosen is none or chosen == at + 1 { drains.run(port, drain) }
  }
}
