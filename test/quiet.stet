// Checks that the built server's memory goes to texts and to draining, before it goes to the turns
// of phones that have nothing held.
import exec
import io
import net
import settings
import ./support/harness { Client, start_server }

const wave_size = 1_000

// Runs a new server that has the tower Palo.
fn with_server<E>(port: net.Port, scenario: fn() fails E) {
  server = start_server(port, [exec.EnvVar { name: "STET_MEMORY", value: "64M" }])
  var ops = Client(port, "ops")
  _ = ops.ask(["TOWER palo - {wave_size}"])
  scenario()
  if exec.stop(server, :term, 30s) is not :exited(0) { panic("the server didn't stop cleanly") }
  io.remove_tree("data")
}

// Makes a command for each phone of a wave.
fn for_wave(wave: Int, verb: Str, ending: Str = "") -> List<Text> {
  List.filled_by(wave_size, i => "{verb} +639{(wave * wave_size + i).zero_pad(9)}{ending}")
}

fn send_texts(port: net.Port, waves: Int) {
  var ops = Client(port, "ops")
  for wave in 0..waves { _ = ops.ask(for_wave(wave, "TEXT", " Nanay hi")) }
}

// Each wave of phones is reported, served and lost, so only their turns could add up.
fn drain(port: net.Port, waves: Int) {
  var agent = Client(port, "palo")
  for wave in 0..waves {
    var deliveries = agent.ask(for_wave(wave, "REACH")), left = wave_size
    while left > 0 {
      left -= deliveries.size
      answers = deliveries.map(line => "ACK {line.words().list()[1]}")
      deliveries = agent.ask(answers + ["PING"])
    }

    _ = agent.ask(for_wave(wave, "LOST"))
  }
}

// Sends the longest messages until the server is full, and returns how many it took.
fn flood(port: net.Port, verb: Str) -> Int {
  var ops = Client(port, "ops"), count = 0
  lines = "{verb} +639999999999 Nanay {"x".repeat(1_600)}\n".repeat(20)
  loop {
    ops.connection.send(lines)
    for _ in 0..20 {
      reply = ops.connection.read_line(4_096).utf8_lossy()
      if reply == "BYE full" { return count }
      if not reply.starts_with("OK") { panic("the server said {reply}") }
      count += 1
    }
  }
}

// Wave 0 has had a turn. Returns whether its new texts wait for the newer ones of wave 1.
fn has_kept_turns(port: net.Port) -> Bool {
  send_texts(port, 2)
  var agent = Client(port, "palo"), ops = Client(port, "ops")
  _ = ops.ask(["CAPACITY palo 0"])
  _ = agent.ask(for_wave(0, "REACH") + for_wave(1, "REACH"))
  _ = ops.ask(["CAPACITY palo 1"])
  agent.connection.read_line(4_096).contains("+639000001000")
}

fn main() {
  port = settings.port("PORT") else panic("PORT isn't set")
  io.save("tokens", "palo 0 the-secret-token-of-palo\nops 2 the-secret-token-of-ops\n")

  with_server(port, () => {
    send_texts(port, 1)
    drain(port, 1)
    if not has_kept_turns(port) { panic("turns were forgotten with memory to spare") }
  })

  var usual_count = 0
  with_server(port, () => { usual_count = flood(port, "TEXT") })
  with_server(port, () => {
    send_texts(port, 75)
    drain(port, 75)
    count = flood(port, "TEXT")
    Console.print("took {count} texts after a drain, and {usual_count} before one")

    // A drain leaves about 4% less room even if no turns are kept. These phones' would take 12%
    // more.
    if count < usual_count * 92 / 100 { panic("quiet phones took the room for texts") }
  })

  // With the memory this full, no `REACH` may be refused.
  with_server(port, () => {
    send_texts(port, 125)
    for verb in ["TEXT", "NOTICE"] { _ = flood(port, verb) }
    drain(port, 125)
  })
}
