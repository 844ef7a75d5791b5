// Has 400 towers hang up in the middle of a drain, while another goes on being served. Set
// PHONES_PER_TOWER for a larger backlog, such as 5000.
import exec
import settings
import tasks
import ./support/agents { Habits, Seen, Tally }
import ./support/bystander
import ./support/harness { Client, start_server }

const tower_count = 400

fn main() {
  port = settings.port("PORT") else panic("PORT isn't set")
  phones_per_tower = settings.int("PHONES_PER_TOWER", 1, 20_000) else 1_500
  agents.save_tokens(tower_count + 1)
  server = start_server(port, timeout: 300ms, retry_delay: 400ms)
  var ops = Client(port, "ops")
  _ = ops.ask(["LINK cable - 0"] + List.filled_by(tower_count, i => "TOWER t{i} cable 50"))
  agents.send_texts(port, tower_count * phones_per_tower)

  with Seen = Tally() {
    _ = tasks.all(
      () => tasks.cancel_when(
        () => bystander.cue.wait(),
        () => {
          tasks.each_index(tower_count, tower => {
            agents.play(port, tower, tower * phones_per_tower, phones_per_tower, Habits {})
          })
        },
      ),
      () => {
        while Seen.reports() < tower_count and tasks.sleep(100ms) is :woke {}

        var operator = Client(port, "ops")
        operator.check("CAPACITY cable 1000", "OK")
        _ = tasks.sleep(5s)
        bystander.expect_service(port, tower_count)
      },
    )
  }

  if exec.stop(server, :kill, 30s) is :exited(_) { panic("the server had already stopped") }
}
