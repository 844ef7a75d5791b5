// Has forty agents each write a full tower's report without waiting, so that their prompt answers
// are far behind in their input. Each text has to be sent once, and its answer taken.
import exec
import net
import settings
import tasks
import ./support/agents { Habits, Seen, Tally, phone }
import ./support/harness { Client, start_server }

const tower_count = 40
const phones_per_tower = 50_000

fn await_delivery(port: net.Port) {
  var ops = Client(port, "ops")
  while not ops.reply_to("TOTALS").contains("held=0 ") { _ = tasks.sleep(200ms) }

  ops.check("TOTALS", "OK held=0 delivered={tower_count} abandoned=0")
}

fn main() {
  port = settings.port("PORT") else panic("PORT isn't set")
  agents.save_tokens(tower_count)
  server = start_server(port, timeout: 300ms, retry_delay: 400ms)
  var ops = Client(port, "ops")
  for tower in 0..tower_count {
    _ = ops.ask(["TOWER t{tower} - 1", "TEXT {phone(tower * phones_per_tower)} Nanay hi"])
  }

  habits = Habits { waits_for_replies: false }
  with Seen = Tally() {
    _ = tasks.cancel_when(
      () => await_delivery(port),
      () => tasks.each_index(tower_count, tower => {
        agents.play(port, tower, tower * phones_per_tower, phones_per_tower, habits)
      }),
    )

    if Seen.deliveries() != tower_count { panic("there were {Seen.deliveries()} deliveries") }
  }

  if exec.stop(server, :kill, 30s) is :exited(_) { panic("the server had already stopped") }
}
