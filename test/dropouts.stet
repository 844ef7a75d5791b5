// Has many full towers lose all their phones together, in each way that they can. Their phones
// have to become unreachable, while another tower goes on being served.
import net
import settings
import tasks
import ./support/agents
import ./support/bystander
import ./support/harness { Client }
import ./support/traffic { phone }

const tower_count = 40
const phones_per_tower = 50_000

type Way = hang_up | call_anew | report_lost

fn about_all_phones(verb: Str, tower: Int) -> List<Text> {
  traffic.about_phones(verb, tower * phones_per_tower, phones_per_tower)
}

fn drop_out(port: net.Port, way: Way, edit towers: List<Client>) {
  _ = bystander.cue.wait()
  match way {
    :hang_up => towers.clear()
    :call_anew => tasks.each(edit towers, (tower, client) => { client = Client(port, "t{tower}") })
    :report_lost => tasks.each(edit towers, (tower, client) => {
      _ = client.ask(about_all_phones("LOST", tower))
    })
  }
}

fn try_way(port: net.Port, way: Way) {
  var ops = Client(port, "ops"), towers = List<Client>()
  _ = ops.ask(["LINK cable - 1000"] + List.filled_by(tower_count, i => "TOWER t{i} cable 50"))
  for tower in 0..tower_count {
    towers.push(Client(port, "t{tower}"))
    _ = towers[tower].ask(about_all_phones("REACH", tower))
  }

  Console.print("trying {way.name}")
  _ = tasks.all(
    () => drop_out(port, way, edit towers),
    () => bystander.expect_service(port, tower_count),
  )
  ops.check("TOTALS", "OK held=0 delivered=2 abandoned=0")
  for tower in 0..tower_count {
    ops.check("PHONE {phone((tower + 1) * phones_per_tower - 1)}", "OK held=0 tower=-")
  }
}

fn main() {
  port = settings.port("PORT") else panic("PORT isn't set")
  harness.save_tokens(agents.names(tower_count + 1))
  for way in Way.all {
    harness.with_server(port, harness.quick_times, () => try_way(port, way))
  }
}
