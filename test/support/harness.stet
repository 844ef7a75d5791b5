// Starts the built server for a script, and talks to it.
import exec
import net
import server/listener

pub type Client { socket: net.Conn, pub connection: listener.Connection }

pub fn Client.new(port: net.Port, name: Str) -> Client {
  socket = net.connect("127.0.0.1", port)
  var client = Client { connection: listener.wrap_outgoing(socket.id(), 1m), socket }
  _ = client.ask(["HELLO the-secret-token-of-{name}"])
  client
}

// Sends commands that all have to succeed, and returns the deliveries that arrive meanwhile.
pub fn Client.ask(edit self, commands: [Text]) -> List<Text> {
  @connection.send(commands.map(command => "{command}\n").join(""))
  var deliveries = List<Text>(), reply_count = 0
  while reply_count < commands.size {
    line = @connection.read_line(4_096).utf8_lossy()
    match line.cut(' ').0 {
      "OK" => reply_count += 1
      "DELIVER" => deliveries.push(line)
      else => panic("the server said {line}")
    }
  }

  deliveries
}

pub fn Client.reply_to(edit self, line: Str) -> Text {
  @connection.send("{line}\n")
  @connection.read_line(4_096).utf8_lossy()
}

pub fn Client.check(edit self, line: Str, expected: Str) {
  reply = @reply_to(line)
  if reply != expected {
    panic("{line.first_bytes(20)} got {reply}, and not {expected}")
  }
}

pub fn start_server(
  port: net.Port,
  settings: [exec.EnvVar] = [],
  timeout: Duration = 10m,
  retry_delay: Duration = 1m,
) -> exec.Child {
  program = Env.get("PROGRAM") else panic("PROGRAM isn't set")
  command = exec.any_program(program, [
    "--listen",
    "127.0.0.1:{port}",
    "--data",
    "data",
    "--tokens",
    "tokens",
    "--timeout",
    "{timeout}",
    "--retry-delay",
    "{retry_delay}",
  ])
  :started(server) = exec.start(command, exec.Start { output: :pipe, error: :inherit, settings })
    else panic("the server didn't start")
  if Exec.stream(server, :output)?.next() is none { panic("the server didn't listen") }
  server
}
