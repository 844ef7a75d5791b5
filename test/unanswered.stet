// Fills the built server's memory with the longest texts, and has hundreds of agents keep talking
// but answer no delivery. Each text has to be sent just five times and abandoned, which makes room
// for more.
import net
import settings
import tasks
import ./support/harness { Client, Setup }
import ./support/traffic { flood, longest_message, phone_at }

const tower_count = 900
const phones_per_tower = 25

fn text(id: Int) -> Text {
  longest_message("TEXT", phone_at(id % tower_count, id / tower_count % phones_per_tower))
}

fn leave_unanswered(port: net.Port, names: [Text]) {
  var ops = Client(port, "ops"), agents = List<Client>()
  _ = ops.ask(["LINK leyte - 0"] + names.map(name => "TOWER {name} leyte 5"))
  for tower, name in names {
    agents.push(Client(port, name))
    phones = List.filled_by(phones_per_tower, number => phone_at(tower, number))
    agents[tower].check("REACH {phones.join(" ")}", "OK")
  }

  count = flood(port, text)
  ops.check("CAPACITY leyte 1000000", "OK")
  var deliveries = 0, is_done = false
  deadline = Clock.monotonic() + 5m
  while not is_done and Clock.monotonic() < deadline {
    _ = tasks.sleep(1s)
    is_done = ops.reply_to("TOTALS").contains("held=0 ")
    for edit agent in agents { deliveries += agent.ask(["PING"]).size }
  }

  ops.check("TOTALS", "OK held=0 delivered=0 abandoned={count}")
  if deliveries != 5 * count { panic("{count} texts were sent {deliveries} times") }
  ops.check(text(0), "OK {count + 1}")
}

fn main() {
  port = settings.port("PORT") else panic("PORT isn't set")
  names = List.filled_by(tower_count, tower => "tower-{tower}")
  harness.save_tokens(names)
  setup = Setup { memory: "64M", timeout: 50ms, retry_delay: 50ms }
  harness.with_server(port, setup, () => leave_unanswered(port, names))
}
