// Runs large alerts through the built server, and checks that it stays responsive and keeps their
// copies within the notices' room.
import net
import settings
import tasks
import ./support/harness { Client, Setup }
import ./support/traffic { flood, longest_message, phone_at }

const tower_count = 8
const outsider = phone_at(tower_count, 0)  // No tower below Leyte reports this phone.

fn alert(seconds: Int = 3_600) -> Text { "ALERT leyte {seconds} NDRRMC {"x".repeat(1_600)}" }

fn report(tower: Int, part: Int) -> Text {
  "REACH {List.filled_by(250, i => phone_at(tower, part * 250 + i)).join(" ")}"
}

// Runs a new server whose towers below Leyte reach this many phones, and can't be sent anything.
fn with_area<E>(port: net.Port, memory: Setting, phones: Int, scenario: fn(edit Client) fails E) {
  harness.with_server(port, Setup { memory, ends_by_kill: true }, () => {
    var ops = Client(port, "ops"), agents = List<Client>()
    _ = ops.ask(["LINK leyte - 0", "TOWER tc - 0"])
    for tower in 0..tower_count {
      _ = ops.ask(["TOWER tower-{tower} leyte 5"])
      agents.push(Client(port, "tower-{tower}"))
      _ = agents[tower].ask(List.filled_by(phones / tower_count / 250, part => report(tower, part)))
    }

    scenario(edit ops)
  })
}

fn keep_pinging(port: net.Port) {
  var agent = Client(port, "tc")
  while tasks.sleep(20ms) is :woke {
    start = Clock.monotonic()
    tasks.uncanceled(1m, () => agent.check("PING", "OK"))
    if Clock.monotonic() - start > 2s { panic("a PING took over 2 s") }
  }
}

fn cancel_and_expire(port: net.Port) {
  var ops = Client(port, "ops")
  start = Clock.monotonic()
  ops.check(alert(), "OK 1")
  ample_seconds = 3 + ((Clock.monotonic() - start) * 3).seconds()
  ops.check("STATUS 1", "OK state=live held=200000 delivered=0 abandoned=0 dropped=0")
  ops.check("CANCEL 1", "OK")
  ops.check("STATUS 1", "OK state=cancelled held=0 delivered=0 abandoned=0 dropped=200000")

  ops.check(alert(ample_seconds), "OK 2")
  deadline = Clock.monotonic() + 2s * ample_seconds
  while Clock.monotonic() < deadline and not ops.reply_to("STATUS 2").contains("held=0 ") {
    _ = tasks.sleep(200ms)
  }

  ops.check("STATUS 2", "OK state=expired held=0 delivered=0 abandoned=0 dropped=200000")
}

fn run_out_of_room(port: net.Port, edit ops: Client) {
  var agent = Client(port, "tc")
  ops.check("LINK samar - 0", "OK")
  for id in 1..=60 { ops.check("ALERT samar 3600 PAGASA Signal 4", "OK {id}") }

  // That leaves a tenth of the memory, which is too little for a copy for each of Leyte's phones.
  _ = flood(port, _ => longest_message("TEXT"))
  ops.check("TOWER tc samar 0", "OK")
  totals = ops.reply_to("TOTALS")
  ops.check(alert(), "ERR full")
  ops.check("LINK leyte samar 0", "ERR full")
  ops.check("NODE leyte", "OK parent=- capacity=0 load=0")
  ops.check("TOTALS", totals)
  _ = ops.ask(["ALERT tower-0 3600 NDRRMC Lumikas na"])
  agent.check("REACH {outsider}", "OK")

  _ = flood(port, _ => longest_message("NOTICE"))
  agent.check(report(9, 0), "ERR full")
  agent.check("REACH {outsider}", "OK")
  ops.check("NODE tc", "OK parent=samar capacity=0 load=0 allowance=2 phones=1")

  // The memory in use wavers, so it may take a few more to stay full.
  for _ in 0..20 {
    if ops.reply_to(alert()) == "BYE full" { return }
    _ = flood(port, _ => longest_message("NOTICE"))
  }

  panic("ALERT wasn't refused as NOTICE was")
}

fn main() {
  port = settings.port("PORT") else panic("PORT isn't set")
  harness.save_tokens(List.filled_by(tower_count, tower => "tower-{tower}") + ["tc"])

  with_area(port, "128M", 200_000, _ => {
    _ = tasks.cancel_when(
      () => cancel_and_expire(port),
      () => {
        keep_pinging(port) catch _ { panic("a PING got no answer") }
      },
    )
  })

  with_area(port, "64M", 120_000, ops => run_out_of_room(port, edit ops))
}
