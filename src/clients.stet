// The loop that serves a sender's or an operator's connection.
import server/listener
import ./access { Client }
import ./batches { max_line_size }
import ./center { database }
import ./changes
import ./commands { Replies }
import ./protocol
import ./room
import ./terms { Rejection }

pub fn serve(edit connection: listener.Connection, client: Client, quiet_time: Duration) {
  connection.send("OK {client.role.name} {client.name}\n")
  var lines = List<List<u8>>()
  loop {
    if lines.is_empty() {
      connection.mark_idle()
      lines = batches.read_from(edit connection, connection.read_line(max_line_size))
    }

    changes.make_room(lines.any(line => protocol.may_add(line)))

    // This ends the connection, so that a later text can't overtake one that was refused.
    if protocol.submitted_kind(lines[0]) is some(kind) and not room.has_room_for_message(kind) {
      fail Rejection.full
    }

    send_replies(edit connection, edit lines, batches.carry_out(client, lines, quiet_time))
  }
}

// Sends the replies once their work is done, and removes the lines that they answer.
fn send_replies(
  edit connection: listener.Connection,
  edit lines: List<List<u8>>,
  replies: Replies,
) {
  if replies.chore is some(chore) {
    connection.flush()  // Earlier replies may still be in the buffer.
    is_done = changes.progress.wait_until(forever, () => chore.is_done(database.state()))
    if not is_done { fail listener.EndReason.aborted }
  }

  connection.send(replies.text)
  lines.remove_range(0, replies.count)
  if not lines.is_empty() { connection.flush() }
}
