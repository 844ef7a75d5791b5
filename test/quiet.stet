// Checks that the built server's memory goes to texts and to draining, before it goes to the turns
// of phones that have nothing held.
import net
import settings
import ./support/harness { Client, Setup }
import ./support/traffic { flood, longest_message, phone, send_texts }

const wave_size = 1_000

// Runs a new server that has the tower Palo.
fn with_palo<E>(port: net.Port, scenario: fn() fails E) {
  harness.with_server(port, Setup { memory: "64M" }, () => {
    var ops = Client(port, "ops")
    _ = ops.ask(["TOWER palo - {wave_size}"])
    scenario()
  })
}

// Makes a command for each phone of a wave.
fn for_wave(wave: Int, verb: Str) -> List<Text> {
  List.filled_by(wave_size, i => "{verb} {phone(wave * wave_size + i)}")
}

// Each wave of phones is reported, served and lost, so only their turns could add up.
fn drain(port: net.Port, waves: Int) {
  var agent = Client(port, "palo")
  for wave in 0..waves {
    var deliveries = agent.ask(for_wave(wave, "REACH")), left = wave_size
    while left > 0 {
      left -= deliveries.size
      answers = deliveries.map(line => "ACK {line.words().list()[1]}")
      deliveries = agent.ask(answers + ["PING"])
    }

    _ = agent.ask(for_wave(wave, "LOST"))
  }
}

// Wave 0 has had a turn. Returns whether its new texts wait for the newer ones of wave 1.
fn has_kept_turns(port: net.Port) -> Bool {
  send_texts(port, 2 * wave_size)
  var agent = Client(port, "palo"), ops = Client(port, "ops")
  _ = ops.ask(["CAPACITY palo 0"])
  _ = agent.ask(for_wave(0, "REACH") + for_wave(1, "REACH"))
  _ = ops.ask(["CAPACITY palo 1"])
  agent.connection.read_line(4_096).contains(phone(wave_size))
}

fn main() {
  port = settings.port("PORT") else panic("PORT isn't set")
  harness.save_tokens(["palo"])

  with_palo(port, () => {
    send_texts(port, wave_size)
    drain(port, 1)
    if not has_kept_turns(port) { panic("turns were forgotten with memory to spare") }
  })

  var usual_count = 0
  with_palo(port, () => { usual_count = flood(port, _ => longest_message("TEXT")) })
  with_palo(port, () => {
    send_texts(port, 75 * wave_size)
    drain(port, 75)
    count = flood(port, _ => longest_message("TEXT"))
    Console.print("took {count} texts after a drain, and {usual_count} before one")

    // A drain leaves about 4% less room even if no turns are kept. These phones' would take 12%
    // more.
    if count < usual_count * 92 / 100 { panic("quiet phones took the room for texts") }
  })

  // With the memory this full, no `REACH` may be refused.
  with_palo(port, () => {
    send_texts(port, 125 * wave_size)
    for verb in ["TEXT", "NOTICE"] { _ = flood(port, _ => longest_message(verb)) }
    drain(port, 125)
  })
}
