// Handles one connection. Nothing is sent to a client until the change behind it is on disk.
import error
import net
import server/listener
import server/rules
import ./center { database }
import ./commands
import ./protocol

const max_line_size = 4_096

pub const options: listener.Options = listener.Options {
  idle_timeout: 2m,
  request_read_timeout: 30s,
  shutdown_timeout: 4s,
  files_per_connection: 0,
}

pub fn handle_connection(edit connection: listener.Connection) {
  loop {
    connection.mark_idle()
    line = connection.read_line(max_line_size)
    command = protocol.parse(line) catch reason { return connection.send("ERR {reason.name}\n") }
    reply = database.change(
      rules.no_caller(),
      (center, _) => commands.run(edit center, command),
    ) catch failure {
      return connection.send(report_unsaved(failure))
    }

    connection.send("{reply}\n")
  }
}

// Logs a change that the store didn't confirm, and returns the client's last line.
fn report_unsaved(failure: error.Error) -> Text {
  Log.line("can't save a change: {failure}")
  if failure.had_no_effect() { "BYE unsaved\n" } else { "BYE unsure\n" }
}

pub fn send_goodbye(socket: net.Conn, reason: listener.EndReason) {
  word = match reason {
    :full => "busy"
    :idle => "idle"
    :draining => "shutdown"
    :too_long => "long"
    :stopped(_) | :closed | :aborted => return
  }

  _ = Net.write(socket, "BYE {word}\n")
}
