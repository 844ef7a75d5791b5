// The lines that arrive together on a connection, which share one change. Nothing is sent to a
// client until the change behind it is on disk.
import server/listener
import ./access { Client }
import ./changes
import ./commands { Replies }
import ./coverage { CallId }
import ./protocol
import ./room
import ./terms { Rejection }

pub const max_line_size = 4_096
const max_batch_size = 500

// Adds the lines that have already arrived to the first, so that they share one write to the disk.
// Each kind of message gets batches of its own, so that it can be refused when there's no room.
pub fn read_from(edit connection: listener.Connection, take first: List<u8>) -> List<List<u8>> {
  kind = protocol.submitted_kind(first)
  var lines: List<List<u8>> = [first]
  while lines.size < max_batch_size {
    end = connection.buffered().find('\n') else break
    if end > max_line_size or protocol.submitted_kind(connection.buffered()) != kind { break }
    lines.push(connection.read_line(max_line_size))
  }

  lines
}

// Makes one change of a batch, or of its first lines. An agent's batch comes with its call.
pub fn carry_out(
  client: Client,
  lines: [List<u8>],
  quiet_time: Duration,
  call: CallId? = none,
) -> Replies {
  may_grow = lines.any(line => protocol.may_grow_network(line) or protocol.is_alert(line))
  loop {
    measured = room.measure()
    replies = changes.apply((center, tx) => {
      if call is some(id) and not center.coverage.is_on_call(client.name, id) {
        fail Rejection.replaced
      }

      if may_grow and measured.is_half_taken(center) { return none }
      some(commands.respond_to_batch(edit center, edit tx, client, lines, measured, quiet_time))
    })

    return replies else continue
  }
}
