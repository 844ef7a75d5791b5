// The loop that serves an agent's call: it carries out the agent's lines, and writes its
// deliveries.
import server/listener
import ./access { Client }
import ./batches { max_line_size }
import ./calls { Call }
import ./center { database }
import ./changes
import ./commands { Replies }
import ./deliveries { DeliveryId }
import ./pace { Pace }
import ./permits { with_permit }
import ./protocol
import ./terms { Rejection }

pub fn serve(edit connection: listener.Connection, client: Client, quiet_time: Duration) {
  call = Call(client.name)

  // What was started before this call isn't sent again, since it may still be on its way.
  var last_sent = changes.apply((center, tx) => {
    tx.allow_when_full()
    center.call_in(call.tower, call.id)
    center.deliveries.last_id
  })

  news = changes.news_for(call.tower)
  news.wake_all()  // An earlier call has to learn that it was replaced.
  var lines = List<List<u8>>(), replies = Replies { text: "OK tower {call.tower}\n" }
  loop {
    write_out(edit connection, call, replies.text, edit last_sent)
    pace.report_progress(edit connection, call.id, lines, replies.count)
    lines.remove_range(0, replies.count)
    replies = Replies {}
    if lines.is_empty() {
      connection.mark_idle()
      line =
        connection.read_line_or(max_line_size, news, () => has_news(call, last_sent)) else continue
      lines = batches.read_from(edit connection, line)
    }

    changes.make_room(lines.any(line => protocol.may_add(line)))
    replies = carry_out(client, lines, quiet_time, call)
  }
}

fn carry_out(client: Client, lines: [List<u8>], quiet_time: Duration, call: Call) -> Replies {
  reached = lines.sum(line => protocol.most_reached(line))
  if reached > 0 { calls.forget_earlier_phones(call.tower) }

  copies = commands.most_copies(database.state(), client, lines).sum()
  phones = reached + lines.sum(line => protocol.most_lost(line))
  with_permit(max(phones, copies), () => batches.carry_out(client, lines, quiet_time, call.id))
}

fn has_news(call: Call, last_sent: DeliveryId) -> Bool {
  center = database.state()
  not center.coverage.is_on_call(call.tower, call.id)
    or center.deliveries.next_at(call.tower, last_sent) is not none
    or Pace.is_asked(call.id)
}

// Sends the replies, and then any new deliveries.
fn write_out(
  edit connection: listener.Connection,
  call: Call,
  replies: Str,
  edit last_sent: DeliveryId,
) {
  Pace.begin_write(call.id)
  connection.send(replies)
  while next_delivery(call, last_sent) is some((id, line)) {
    connection.send("{line}\n")
    last_sent = id
  }

  connection.flush()
  Pace.end_write(call.id, last_sent)
}

fn next_delivery(call: Call, after: DeliveryId) -> (DeliveryId, Text)? {
  center = database.state()
  if not center.coverage.is_on_call(call.tower, call.id) { fail Rejection.replaced }
  (key, delivery) = try center.deliveries.next_at(call.tower, after)
  (delivery.id, protocol.delivery_line(delivery.id, key, center.message(key)))
}
