// Has forty full towers hang up together, while another goes on being served.
import exec
import settings
import tasks
import ./support/agents { phone }
import ./support/bystander { Bystander }
import ./support/harness { Client, start_server }

const tower_count = 40
const phones_per_tower = 50_000

fn about_all_phones(verb: Str, tower: Int) -> List<Text> {
  phones = List.filled_by(phones_per_tower, i => phone(tower * phones_per_tower + i))
  phones.chunks(280).map(chunk => "{verb} {chunk.join(" ")}")
}

fn main() {
  port = settings.port("PORT") else panic("PORT isn't set")
  agents.save_tokens(tower_count + 1)
  server = start_server(port, timeout: 300ms, retry_delay: 400ms)
  var ops = Client(port, "ops"), towers = List<Client>()
  _ = ops.ask(["LINK cable - 1000"] + List.filled_by(tower_count, i => "TOWER t{i} cable 50"))
  for tower in 0..tower_count {
    towers.push(Client(port, "t{tower}"))
    _ = towers[tower].ask(about_all_phones("REACH", tower))
  }

  var other = Bystander(port, tower_count)
  towers.clear()
  other.expect_service()
  ops.check("TOTALS", "OK held=0 delivered=2 abandoned=0")
  if exec.stop(server, :kill, 30s) is :exited(_) { panic("the server had already stopped") }
}
