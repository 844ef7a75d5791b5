// Has forty agents each write a full tower's report without waiting, so that their prompt answers
// are far behind in their input. Each text has to be sent once, and its answer taken.
import net
import settings
import tasks
import ./support/agents { Habits, Seen, Tally }
import ./support/harness { Client }
import ./support/traffic { phone }

const tower_count = 40
const phones_per_tower = 50_000

fn await_delivery(port: net.Port) {
  var ops = Client(port, "ops")
  while not ops.reply_to("TOTALS").contains("held=0 ") { _ = tasks.sleep(200ms) }

  ops.check("TOTALS", "OK held=0 delivered={tower_count} abandoned=0")
}

fn report_at_once(port: net.Port) {
  var ops = Client(port, "ops")
  for tower in 0..tower_count {
    _ = ops.ask(["TOWER t{tower} - 1", "TEXT {phone(tower * phones_per_tower)} Nanay hi"])
  }

  habits = Habits { waits_for_replies: false }
  with Seen = Tally() {
    _ = tasks.cancel_when(
      () => await_delivery(port),
      () => tasks.each_index(tower_count, tower => {
        agents.play(port, tower, tower * phones_per_tower, phones_per_tower, habits)
      }),
    )

    if Seen.deliveries() != tower_count { panic("there were {Seen.deliveries()} deliveries") }
  }
}

fn main() {
  port = settings.port("PORT") else panic("PORT isn't set")
  harness.save_tokens(agents.names(tower_count))
  harness.with_server(port, harness.quick_times, () => report_at_once(port))
}
