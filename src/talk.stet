// Begins and ends a connection: signs its client in, hands it to the loop for its role, and says
// goodbye.
import error
import net
import server/listener
import ./access { Roster }
import ./agents
import ./batches { max_line_size }
import ./clients
import ./terms { Rejection }

pub const options: listener.Options = listener.Options {
  idle_timeout: 2m,
  request_read_timeout: 30s,
  shutdown_timeout: 4s,
  files_per_connection: 0,
}

pub fn handle_connection(
  edit connection: listener.Connection,
  roster: Roster,
  quiet_time: Duration,
) {
  connection.mark_idle()
  greeting = connection.read_line(max_line_size).utf8_lossy()
  token = greeting.strip_prefix("HELLO ") else return connection.send("BYE denied\n")
  client = match roster.sign_in(connection.socket, token) {
    :valid(client) => client
    :invalid => return connection.send("BYE denied\n")
    :try_later => return connection.send("BYE busy\n")
  }

  {
    match client.role {
      :tower => agents.serve(edit connection, client, quiet_time)
      :sender | :operator => clients.serve(edit connection, client, quiet_time)
    }
  } catch e {
    match e {
      Rejection(reason) => connection.send("BYE {reason.name}\n")
      error.Error(failure) => connection.send(report_unsaved(failure))
      listener.EndReason(reason) => fail reason
    }
  }
}

// Logs a change that the store didn't confirm, and returns the client's last line.
fn report_unsaved(failure: error.Error) -> Text {
  Log.line("can't save a change: {failure}")
  if failure.had_no_effect() { "BYE unsaved\n" } else { "BYE unsure\n" }
}

pub fn send_goodbye(socket: net.Conn, reason: listener.EndReason) {
  word = match reason {
    :full => "busy"
    :idle => "idle"
    :draining => "shutdown"
    :too_long => "long"
    :stopped(_) | :closed | :aborted => return
  }

  _ = Net.write(socket, "BYE {word}\n")
}
