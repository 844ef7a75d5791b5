// Handles one connection. Nothing is sent to a client until the change behind it is on disk.
import error
import net
import server/listener
import server/rules
import ./access { Client, Roster }
import ./center { database }
import ./commands
import ./coverage { CallId }
import ./terms { Name, Rejection }

const max_line_size = 4_096

pub const options: listener.Options = listener.Options {
  idle_timeout: 2m,
  request_read_timeout: 30s,
  shutdown_timeout: 4s,
  files_per_connection: 0,
}

pub fn handle_connection(edit connection: listener.Connection, roster: Roster) {
  connection.mark_idle()
  greeting = connection.read_line(max_line_size).utf8_lossy()
  token = greeting.strip_prefix("HELLO ") else return connection.send("BYE denied\n")
  client = match roster.sign_in(connection.socket, token) {
    :valid(client) => client
    :invalid => return connection.send("BYE denied\n")
    :try_later => return connection.send("BYE busy\n")
  }

  {
    match client.role {
      :tower => serve_agent(edit connection, client)
      :sender | :operator => serve_client(edit connection, client)
    }
  } catch e {
    match e {
      Rejection(reason) => connection.send("BYE {reason.name}\n")
      error.Error(failure) => connection.send(report_unsaved(failure))
      listener.EndReason(reason) => fail reason
    }
  }
}

fn serve_client(edit connection: listener.Connection, client: Client) {
  connection.send("OK {client.role.name} {client.name}\n")
  loop {
    connection.mark_idle()
    line = connection.read_line(max_line_size)
    reply =
      database.change(rules.no_caller(), (center, _) => commands.respond(edit center, client, line))
    connection.send("{reply}\n")
  }
}

// However an agent's connection ends, its phones become unreachable.
unique type Call { tower: Name, id: CallId } cleanup hang_up(tower, id)

fn hang_up(tower: Name, call: CallId) {
  database.change(rules.no_caller(), (center, _) => center.hang_up(tower, call)) catch e {
    Log.line("can't record that {tower} hung up: {e}")
  }
}

fn serve_agent(edit connection: listener.Connection, client: Client) {
  call = Call { tower: client.name, id: Random.below(1 << 62) }
  database.change(rules.no_caller(), (center, _) => center.call_in(call.tower, call.id))
  connection.send("OK tower {call.tower}\n")
  loop {
    if not database.state().coverage.is_on_call(call.tower, call.id) { fail Rejection.replaced }

    news = database.watch(center => not center.coverage.is_on_call(call.tower, call.id))
    connection.mark_idle()
    line = connection.read_line_or(max_line_size, news.key, () => news.is_due()) else continue
    reply = database.change(rules.no_caller(), (center, _) => {
      if not center.coverage.is_on_call(call.tower, call.id) { fail Rejection.replaced }
      commands.respond(edit center, client, line)
    })

    connection.send("{reply}\n")
  }
}

// Logs a change that the store didn't confirm, and returns the client's last line.
fn report_unsaved(failure: error.Error) -> Text {
  Log.line("can't save a change: {failure}")
  if failure.had_no_effect() { "BYE unsaved\n" } else { "BYE unsure\n" }
}

pub fn send_goodbye(socket: net.Conn, reason: listener.EndReason) {
  word = match reason {
    :full => "busy"
    :idle => "idle"
    :draining => "shutdown"
    :too_long => "long"
    :stopped(_) | :closed | :aborted => return
  }

  _ = Net.write(socket, "BYE {word}\n")
}
