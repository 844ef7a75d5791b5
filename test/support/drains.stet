// Drains one text for each of many phones, with the memory short. Notices have to be accepted and
// delivered throughout, nobody may be cut off, and no text may be sent more often than it failed.
import net
import tasks
import ./agents { Habits, Seen, Tally }
import ./harness { Client, Setup }
import ./traffic { longest_message, phone }

const notice_phone = 9_000_000

pub data Drain {
  memory: Setting = "64M",
  texts: Int,  // This is a multiple of ten, and of the towers.
  // This many of the longest messages, for a phone that's never reachable, fill the memory sooner.
  ballast: Int = 0,
  ballast_verb: Text = "TEXT",
  towers: Int = 20,
  tower_capacity: Int = 50,
  links: Int = 3,  // They make a chain.
  link_capacity: Int = 1_000,
  padding: Int = 0,                // This lengthens the links' names.
  waits_for_reports: Bool = true,  // Whether the top link is down until the agents have reported.
  habits: Habits,
  retry_delay: Duration = 1m,
  notice_interval: Duration = 200ms,
}

pub fn run(port: net.Port, drain: Drain) {
  harness.save_tokens(agents.names(drain.towers + 1))
  setup = Setup {
    memory: drain.memory,
    timeout: 30s,
    retry_delay: drain.retry_delay,
    ends_by_kill: true,
  }

  harness.with_server(port, setup, () => {
    build_network(port, drain)
    add_ballast(port, drain.ballast_verb, drain.ballast)
    traffic.send_texts(port, drain.texts)
    play_everyone(port, drain)
  })
}

fn play_everyone(port: net.Port, drain: Drain) {
  phones = drain.texts / drain.towers
  with Seen = Tally() {
    notices = tasks.cancel_when(
      () => operate(port, drain),
      () => {
        tasks.each_index(drain.towers + 1, tower => {
          if tower == drain.towers { return agents.play(port, tower, notice_phone, 1, Habits {}) }

          _ = tasks.sleep(200ms)  // The notices' phone is reported first.
          agents.play(port, tower, tower * phones, phones, drain.habits)
        })
      },
    )

    failures = drain.texts / 10 * drain.habits.failures_in_ten
    if Seen.deliveries() != drain.texts + failures + notices { panic("a message was sent again") }
  }
}

fn Drain.link(self, at: Int) -> Text { "link-{at}{"x".repeat(@padding)}" }

fn build_network(port: net.Port, drain: Drain) {
  var ops = Client(port, "ops"), parent = "-"
  for at in 0..drain.links {
    capacity = if at == 0 and drain.waits_for_reports { 0 } else { drain.link_capacity }
    ops.check("LINK {drain.link(at)} {parent} {capacity}", "OK")
    parent = drain.link(at)
  }

  _ = ops.ask(List.filled_by(drain.towers, i => "TOWER t{i} {parent} {drain.tower_capacity}"))
  ops.check("TOWER t{drain.towers} - 5", "OK")
}

fn add_ballast(port: net.Port, verb: Str, count: Int) {
  var ops = Client(port, "ops")
  line = longest_message(verb)
  for first in 0..count by 20 { _ = ops.ask(List.filled(min(20, count - first), line)) }
}

// Sends notices until only the ballast is held, and returns how many.
fn operate(port: net.Port, drain: Drain) -> Int {
  var ops = Client(port, "ops"), notices = 0
  start = Clock.monotonic()
  while tasks.sleep(drain.notice_interval) is :woke {
    if Seen.reports() > drain.towers {
      ops.check("CAPACITY {drain.link(0)} {drain.link_capacity}", "OK")
    }

    totals = ops.reply_to("TOTALS")
    if totals.contains("held={drain.ballast} ") { break }
    if Clock.monotonic() - start > 20m { panic("the drain has stalled") }

    reply = ops.reply_to("NOTICE {phone(notice_phone)} NDRRMC Lumikas na")
    if not reply.starts_with("OK") { panic("a notice was refused") }
    notices += 1
  }

  ops.check("TOTALS", "OK held={drain.ballast} delivered={drain.texts + notices} abandoned=0")
  Console.print("drained {drain.texts} texts in {(Clock.monotonic() - start).seconds()} s")
  notices
}
