// Starts the built server for a script, and talks to it.
import exec
import io
import net
import server/listener

pub type Client { socket: net.Conn, pub connection: listener.Connection }

pub fn Client.new(port: net.Port, name: Str) -> Client {
  socket = net.connect("127.0.0.1", port)
  var client = Client { connection: listener.wrap_outgoing(socket.id(), 1m), socket }
  _ = client.ask(["HELLO the-secret-token-of-{name}"])
  client
}

// Sends commands that all have to succeed, and returns the deliveries that arrive meanwhile.
pub fn Client.ask(edit self, commands: [Text]) -> List<Text> {
  @connection.send(commands.map(command => "{command}\n").join(""))
  var deliveries = List<Text>(), reply_count = 0
  while reply_count < commands.size {
    line = @connection.read_line(4_096).utf8_lossy()
    match line.cut(' ').0 {
      "OK" => reply_count += 1
      "DELIVER" => deliveries.push(line)
      else => panic("the server said {line}")
    }
  }

  deliveries
}

pub fn Client.reply_to(edit self, line: Str) -> Text {
  @connection.send("{line}\n")
  @connection.read_line(4_096).utf8_lossy()
}

pub fn Client.check(edit self, line: Str, expected: Str) {
  reply = @reply_to(line)
  if reply != expected {
    panic("{line.first_bytes(20)} got {reply}, and not {expected}")
  }
}

// Closes its sending side, and returns the lines that the server sends before it closes too.
pub fn Client.close_and_read_rest(edit self) -> List<Text> {
  @connection.flush()
  Net.shutdown(@socket)
  var lines = List<Text>()
  loop {
    line = @connection.read_line(4_096) catch :closed { return lines }
    lines.push(line.utf8_lossy())
  }
}

// Gives a token to the operator ops, the sender gateway, and each of these towers.
pub fn save_tokens(towers: [Text]) {
  clients = towers.map(tower => (tower, 0)) + [("gateway", 1), ("ops", 2)]
  lines = clients.map(((name, role)) => "{name} {role} the-secret-token-of-{name}\n")
  io.save("tokens", lines.join(""))
}

pub data Setup {
  memory: Setting? = none,
  timeout: Duration = 10m,
  retry_delay: Duration = 1m,
  ends_by_kill: Bool = false,  // Otherwise it has to stop cleanly.
  keeps_data: Bool = false,    // For the next server.
}

pub const quick_times = Setup { timeout: 300ms, retry_delay: 400ms, ends_by_kill: true }

// Runs the server for as long as the scenario takes. It has to be running still at the end.
pub fn with_server<E>(port: net.Port, setup: Setup, scenario: fn() fails E) {
  server = start_server(port, setup)
  scenario()
  if setup.ends_by_kill {
    if exec.stop(server, :kill, 30s) is :exited(_) { panic("the server had already stopped") }
  } else if exec.stop(server, :term, 30s) is not :exited(0) {
    panic("the server didn't stop cleanly")
  }

  if not setup.keeps_data { io.remove_tree("data") }
}

fn start_server(port: net.Port, setup: Setup) -> exec.Child {
  var settings = List<exec.EnvVar>()
  if setup.memory is some(value) { settings.push(exec.EnvVar { name: "STET_MEMORY", value }) }

  program = Env.get("PROGRAM") else panic("PROGRAM isn't set")
  command = exec.any_program(program, [
    "--listen",
    "127.0.0.1:{port}",
    "--data",
    "data",
    "--tokens",
    "tokens",
    "--timeout",
    "{setup.timeout}",
    "--retry-delay",
    "{setup.retry_delay}",
  ])
  :started(server) = exec.start(command, exec.Start { output: :pipe, error: :inherit, settings })
    else panic("the server didn't start")
  if Exec.stream(server, :output)?.next() is none { panic("the server didn't listen") }
  server
}
