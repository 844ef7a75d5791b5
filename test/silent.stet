// Fills the built server's memory with the longest texts, and has hundreds of agents answer
// nothing. Each text has to be sent just five times and abandoned, which makes room for more.
import exec
import io
import net
import settings
import tasks
import ./support/harness { Client, start_server }

const tower_count = 900
const phones_per_tower = 25

fn phone(tower: Int, number: Int) -> Text { "+639{tower.zero_pad(3)}{number.zero_pad(6)}" }

fn text(id: Int) -> Text {
  "TEXT {phone(id % tower_count, id / tower_count % phones_per_tower)} Nanay {"x".repeat(1_600)}"
}

// Returns how many texts were accepted.
fn fill(port: net.Port) -> Int {
  var ops = Client(port, "ops"), count = 0
  loop {
    ops.connection.send(List.filled_by(20, i => "{text(count + i)}\n").join(""))
    for _ in 0..20 {
      if ops.connection.read_line(4_096) == "BYE full" { return count }
      count += 1
    }
  }
}

fn main() {
  port = settings.port("PORT") else panic("PORT isn't set")
  names = List.filled_by(tower_count, tower => "tower-{tower}")
  tokens = names.map(name => "{name} 0 the-secret-token-of-{name}\n").join("")
  io.save("tokens", tokens + "ops 2 the-secret-token-of-ops\n")
  server = start_server(
    port,
    [exec.EnvVar { name: "STET_MEMORY", value: "64M" }],
    timeout: 50ms,
    retry_delay: 50ms,
  )

  var ops = Client(port, "ops"), agents = List<Client>()
  _ = ops.ask(["LINK leyte - 0"] + names.map(name => "TOWER {name} leyte 5"))
  for tower, name in names {
    agents.push(Client(port, name))
    phones = List.filled_by(phones_per_tower, number => phone(tower, number))
    agents[tower].check("REACH {phones.join(" ")}", "OK")
  }

  count = fill(port)
  ops.check("CAPACITY leyte 1000000", "OK")
  var deliveries = 0, is_done = false
  deadline = Clock.monotonic() + 5m
  while not is_done and Clock.monotonic() < deadline {
    _ = tasks.sleep(1s)
    is_done = ops.reply_to("TOTALS").contains("held=0 ")
    for edit agent in agents { deliveries += agent.ask(["PING"]).size }
  }

  ops.check("TOTALS", "OK held=0 delivered=0 abandoned={count}")
  if deliveries != 5 * count { panic("{count} texts were sent {deliveries} times") }
  ops.check(text(0), "OK {count + 1}")
  if exec.stop(server, :term, 30s) is not :exited(0) { panic("the server didn't stop cleanly") }
}
