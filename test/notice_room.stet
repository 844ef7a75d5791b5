// Many texts are in flight at once, while notices are past their reserve, so that their room ends
// at 60% of the memory.
import settings
import ./support/agents { Habits }
import ./support/drains { Drain }

fn main() {
  port = settings.port("PORT") else panic("PORT isn't set")
  drains.run(port, Drain {
    ballast: 14_000,
    ballast_verb: "NOTICE",
    texts: 60_000,
    towers: 40,
    tower_capacity: 2_000,
    link_capacity: 400_000,
    habits: Habits { least_delay: 700ms },
  })
}
