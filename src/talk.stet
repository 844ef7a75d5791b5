// Handles one connection. Nothing is sent to a client until the change behind it is on disk.
import error
import net
import semaphore
import tasks
import server/listener
import ./access { Client, Roster }
import ./calls { Call }
import ./center { batch_size, database }
import ./changes
import ./commands { Replies }
import ./coverage { CallId }
import ./deliveries { DeliveryId }
import ./pace { Pace }
import ./protocol
import ./room
import ./terms { Rejection }

const max_line_size = 4_096
const max_batch_size = 500

pub const options: listener.Options = listener.Options {
  idle_timeout: 2m,
  request_read_timeout: 30s,
  shutdown_timeout: 4s,
  files_per_connection: 0,
}

pub fn handle_connection(
  edit connection: listener.Connection,
  roster: Roster,
  quiet_time: Duration,
) {
  connection.mark_idle()
  greeting = connection.read_line(max_line_size).utf8_lossy()
  token = greeting.strip_prefix("HELLO ") else return connection.send("BYE denied\n")
  client = match roster.sign_in(connection.socket, token) {
    :valid(client) => client
    :invalid => return connection.send("BYE denied\n")
    :try_later => return connection.send("BYE busy\n")
  }

  {
    match client.role {
      :tower => serve_agent(edit connection, client, quiet_time)
      :sender | :operator => serve_client(edit connection, client, quiet_time)
    }
  } catch e {
    match e {
      Rejection(reason) => connection.send("BYE {reason.name}\n")
      error.Error(failure) => connection.send(report_unsaved(failure))
      listener.EndReason(reason) => fail reason
    }
  }
}

fn serve_client(edit connection: listener.Connection, client: Client, quiet_time: Duration) {
  connection.send("OK {client.role.name} {client.name}\n")
  var lines = List<List<u8>>()
  loop {
    if lines.is_empty() {
      connection.mark_idle()
      lines = read_batch(edit connection, connection.read_line(max_line_size))
    }

    changes.make_room(lines.any(line => protocol.may_add(line)))

    // This ends the connection, so that a later text can't overtake one that was refused.
    if protocol.submitted_kind(lines[0]) is some(kind) and not room.has_room_for_message(kind) {
      fail Rejection.full
    }

    send_replies(edit connection, edit lines, carry_out(client, lines, quiet_time))
  }
}

// Adds the lines that have already arrived to the first, so that they share one write to the disk.
// Each kind of message gets batches of its own, so that it can be refused when there's no room.
fn read_batch(edit connection: listener.Connection, take first: List<u8>) -> List<List<u8>> {
  kind = protocol.submitted_kind(first)
  var lines: List<List<u8>> = [first]
  while lines.size < max_batch_size {
    end = connection.buffered().find('\n') else break
    if end > max_line_size or protocol.submitted_kind(connection.buffered()) != kind { break }
    lines.push(connection.read_line(max_line_size))
  }

  lines
}

// Makes one change of a batch, or of its first lines. An agent's batch comes with its call.
fn carry_out(
  client: Client,
  lines: [List<u8>],
  quiet_time: Duration,
  call: CallId? = none,
) -> Replies {
  may_grow = lines.any(line => protocol.may_grow_network(line) or protocol.is_alert(line))
  loop {
    measured = room.measure()
    replies = changes.apply((center, tx) => {
      if call is some(id) and not center.coverage.is_on_call(client.name, id) {
        fail Rejection.replaced
      }

      if may_grow and measured.is_half_taken(center) { return none }
      some(commands.respond_to_batch(edit center, edit tx, client, lines, measured, quiet_time))
    })

    return replies else continue
  }
}

// Sends the replies once their work is done, and removes the lines that they answer.
fn send_replies(
  edit connection: listener.Connection,
  edit lines: List<List<u8>>,
  replies: Replies,
) {
  if replies.chore is some(chore) {
    connection.flush()  // Earlier replies may still be in the buffer.
    is_done = changes.progress.wait_until(forever, () => chore.is_done(database.state()))
    if not is_done { fail listener.EndReason.aborted }
  }

  connection.send(replies.text)
  lines.remove_range(0, replies.count)
  if not lines.is_empty() { connection.flush() }
}

fn serve_agent(edit connection: listener.Connection, client: Client, quiet_time: Duration) {
  call = Call(client.name)

  // What was started before this call isn't sent again, since it may still be on its way.
  var last_sent = changes.apply((center, tx) => {
    tx.allow_when_full()
    center.call_in(call.tower, call.id)
    center.deliveries.last_id
  })

  news = changes.news_for(call.tower)
  news.wake_all()  // An earlier call has to learn that it was replaced.
  var lines = List<List<u8>>(), replies = Replies { text: "OK tower {call.tower}\n" }
  loop {
    write_to_agent(edit connection, call, replies.text, edit last_sent)
    report_progress(edit connection, call, lines, replies.count)
    lines.remove_range(0, replies.count)
    replies = Replies {}
    if lines.is_empty() {
      connection.mark_idle()
      line =
        connection.read_line_or(max_line_size, news, () => has_news(call, last_sent)) else continue
      lines = read_batch(edit connection, line)
    }

    changes.make_room(lines.any(line => protocol.may_add(line)))
    replies = carry_out_for_agent(client, lines, quiet_time, call)
  }
}

// Tells the timer that the first `count` of these lines are done, and what's still waiting.
fn report_progress(
  edit connection: listener.Connection,
  call: Call,
  lines: [List<u8>],
  count: Int,
) {
  is_all = Pace.is_asked(call.id) and buffer_all_input(edit connection)
  buffered = connection.buffered().find_last('\n').map(end => end + 1) else 0
  Pace.count_input(call.id, size_of(lines[..count]), size_of(lines[count..]) + buffered, is_all)
}

fn size_of(lines: [List<u8>]) -> Int { lines.sum(line => line.size + 1) }

// Reads what has arrived, without waiting. Returns false if there's more, as past 64 KB.
fn buffer_all_input(edit connection: listener.Connection) -> Bool {
  _ = connection.wait_for(changes.progress, 0s, () => false)
  Net.peek(connection.socket) is :quiet
}

fn carry_out_for_agent(
  client: Client,
  lines: [List<u8>],
  quiet_time: Duration,
  call: Call,
) -> Replies {
  reached = lines.sum(line => protocol.most_reached(line))
  if reached > 0 { forget_earlier_phones(call) }

  copies = if reached > 0 { reached * database.state().alerts_at(call.tower).size } else { 0 }
  phones = reached + lines.sum(line => protocol.most_lost(line))
  with_permit(max(phones, copies), () => carry_out(client, lines, quiet_time, call.id))
}

// The tower may be far down the list of `calls.forget_leftover_phones`, so its report doesn't wait
// for that.
fn forget_earlier_phones(call: Call) {
  while database.state().coverage.leftovers.has(call.tower) {
    phones = database.state().coverage.contact_count(call.tower)
    with_permit(phones, () => calls.forget_some_phones(call.tower))
  }
}

// Work on many phones or copies goes one change at a time. Otherwise, when many towers came or went
// at once, every other client would wait for all of them.
pub shared port LongWork = semaphore.Semaphore

// A change takes memory until it's saved, so hundreds of agents' at once could get some cut off.
pub shared port ShortWork = semaphore.Semaphore

pub const max_short_work = 32

fn with_permit<R: Owned, E>(items: Int, work: fn() -> R fails E) -> R {
  {
    if items < batch_size {
      semaphore.with_permit(ShortWork, () => work())
    } else {
      semaphore.with_permit(LongWork, () => work())
    }
  } catch tasks.CancelReason(_) {
    fail listener.EndReason.aborted
  }
}

fn has_news(call: Call, last_sent: DeliveryId) -> Bool {
  center = database.state()
  not center.coverage.is_on_call(call.tower, call.id)
    or center.deliveries.next_at(call.tower, last_sent) is not none
    or Pace.is_asked(call.id)
}

// Sends the replies, and then any new deliveries.
fn write_to_agent(
  edit connection: listener.Connection,
  call: Call,
  replies: Str,
  edit last_sent: DeliveryId,
) {
  Pace.begin_write(call.id)
  connection.send(replies)
  while next_delivery(call, last_sent) is some((id, line)) {
    connection.send("{line}\n")
    last_sent = id
  }

  connection.flush()
  Pace.end_write(call.id, last_sent)
}

fn next_delivery(call: Call, after: DeliveryId) -> (DeliveryId, Text)? {
  center = database.state()
  if not center.coverage.is_on_call(call.tower, call.id) { fail Rejection.replaced }
  (key, delivery) = try center.deliveries.next_at(call.tower, after)
  (delivery.id, protocol.delivery_line(delivery.id, key, center.message(key)))
}

// Logs a change that the store didn't confirm, and returns the client's last line.
fn report_unsaved(failure: error.Error) -> Text {
  Log.line("can't save a change: {failure}")
  if failure.had_no_effect() { "BYE unsaved\n" } else { "BYE unsure\n" }
}

pub fn send_goodbye(socket: net.Conn, reason: listener.EndReason) {
  word = match reason {
    :full => "busy"
    :idle => "idle"
    :draining => "shutdown"
    :too_long => "long"
    :stopped(_) | :closed | :aborted => return
  }

  _ = Net.write(socket, "BYE {word}\n")
}
