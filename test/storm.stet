// Drains a large backlog through the built server, over real sockets, after killing it once. Set
// PHONES_PER_TOWER for a larger storm.
import net
import settings
import ./support/harness { Client, Setup }
import ./support/traffic { phone_at }

const link_count = 10
const link_capacity = 300
const tower_count = 100
const texts_per_phone = 5

fn build_backlog(port: net.Port, phones_per_tower: Int) {
  var ops = Client(port, "ops")
  _ = ops.ask(List.filled_by(link_count, link => "LINK link-{link} - {link_capacity}"))
  for tower in 0..tower_count {
    _ = ops.ask(["TOWER tower-{tower} link-{tower % link_count} 100"])
    for text in 0..texts_per_phone {
      _ = ops.ask(List.filled_by(phones_per_tower, i => "TEXT {phone_at(tower, i)} Nanay {text}"))
    }
  }
}

// In each round, every agent collects its deliveries before any acknowledges one, so all that
// they hold were in flight together.
fn drain(port: net.Port, phones_per_tower: Int) {
  var agents = List<Client>(), holding = List<List<Text>>(), received = Map<Text, Int>()
  for tower in 0..tower_count {
    agents.push(Client(port, "tower-{tower}"))
    holding.push(
      agents[tower].ask(List.filled_by(phones_per_tower, i => "REACH {phone_at(tower, i)}"))
    )
  }

  var left = tower_count * phones_per_tower * texts_per_phone
  while left > 0 {
    var loads = [0; link_count]
    for tower in 0..tower_count {
      holding[tower].append(agents[tower].ask(["PING"]))
      loads[tower % link_count] += holding[tower].size
    }

    if loads.any(load => load > link_capacity) { panic("a link was overloaded") }
    left -= loads.sum()
    for tower in 0..tower_count {
      answers = holding[tower].map(line => receive(edit received, line))
      holding[tower] = agents[tower].ask(answers)
    }
  }
}

// Records a delivery, and returns its acknowledgment. A text's body is its place in line.
fn receive(edit received: Map<Text, Int>, line: Str) -> Text {
  [_, id, _, _, to, _, body] = line.words().list() else panic("a delivery was malformed")
  if body.to_int() != (received.get(to) else 0) { panic("a text came twice or out of order") }
  received.increment(to)
  "ACK {id}"
}

fn main() {
  port = settings.port("PORT") else panic("PORT isn't set")
  phones_per_tower = settings.int("PHONES_PER_TOWER", 1, 50_000) else 200
  harness.save_tokens(List.filled_by(tower_count, tower => "tower-{tower}"))
  first_run = Setup { ends_by_kill: true, keeps_data: true }
  harness.with_server(port, first_run, () => build_backlog(port, phones_per_tower))
  harness.with_server(port, Setup {}, () => drain(port, phones_per_tower))
}
