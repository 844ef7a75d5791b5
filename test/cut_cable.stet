// Has 400 towers hang up in the middle of a drain, while another goes on being served. Set
// PHONES_PER_TOWER for a larger backlog, such as 5000.
import net
import settings
import tasks
import ./support/agents { Habits, Seen, Tally }
import ./support/bystander
import ./support/harness { Client }
import ./support/traffic

const tower_count = 400

fn cut_cable(port: net.Port, phones_per_tower: Int) {
  var ops = Client(port, "ops")
  _ = ops.ask(["LINK cable - 0"] + List.filled_by(tower_count, i => "TOWER t{i} cable 50"))
  traffic.send_texts(port, tower_count * phones_per_tower)

  with Seen = Tally() {
    _ = tasks.all(
      () => tasks.cancel_when(
        () => bystander.cue.wait(),
        () => {
          tasks.each_index(tower_count, tower => {
            agents.play(port, tower, tower * phones_per_tower, phones_per_tower, Habits {})
          })
        },
      ),
      () => {
        while Seen.reports() < tower_count and tasks.sleep(100ms) is :woke {}

        var operator = Client(port, "ops")
        operator.check("CAPACITY cable 1000", "OK")
        _ = tasks.sleep(5s)
        bystander.expect_service(port, tower_count)
      },
    )
  }
}

fn main() {
  port = settings.port("PORT") else panic("PORT isn't set")
  phones_per_tower = settings.int("PHONES_PER_TOWER", 1, 20_000) else 1_500
  harness.save_tokens(agents.names(tower_count + 1))
  harness.with_server(port, harness.quick_times, () => cut_cable(port, phones_per_tower))
}
