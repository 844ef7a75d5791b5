// Many texts are in flight at once, with the memory short. slow/drains.stet has a larger one.
import settings
import ./support/agents { Habits }
import ./support/drains { Drain }

fn main() {
  port = settings.port("PORT") else panic("PORT isn't set")
  drains.run(port, Drain {
    ballast: 14_000,
    texts: 80_000,
    towers: 200,
    tower_capacity: 2_000,
    link_capacity: 400_000,
    habits: Habits { least_delay: 500ms },
  })
}
