// Carries out a command, and words its reply. Nothing here waits.
import server/saved_state { Tx }
import ./access { Client }
import ./backlog { MessageId }
import ./center { Center, batch_size }
import ./protocol { Command }
import ./reports
import ./room { Room }
import ./terms { Rejection }

// Work on an alert's copies that can outlast its command's change, and that the reply waits for.
pub type Chore = warn(Text) | clear(MessageId)

pub fn Chore.is_done(self, center: Center) -> Bool {
  match self {
    :warn(area) => not center.is_warning(area)
    :clear(id) => not center.alerts.has_recipients(id)
  }
}

data Reply { text: Text, ends_change: Bool = false, chore: Chore? = none }

// The replies to the first `count` lines of a batch.
pub data Replies { text: Text = "", count: Int = 0, chore: Chore? = none }

// The lines share one change, so a command that's rejected has to fail before it edits anything.
// It stops early after work on alerts, which later lines have to see, and other clients wait for.
pub fn respond_to_batch(
  edit center: Center,
  edit tx: Tx,
  client: Client,
  lines: [List<u8>],
  room: Room,
  quiet_time: Duration,
) -> Replies {
  claim center.follows_event(old center)

  // Only its own agent's lines show that a tower is alive.
  claim before Center.hear_from(_, tower) { client.role is :tower and tower == client.name }

  // The store's last reserve is for notices and for draining, and not for more texts.
  if lines.all(line => protocol.submitted_kind(line) != :text) { tx.allow_when_full() }

  if client.role is :tower { center.hear_from(client.name) }

  copies_by_line = most_copies(center, client, lines)
  var replies = Replies {}, copies = 0
  for at, line in lines {
    reply = respond(edit center, edit tx, client, line, room, quiet_time)
    replies.text.add("{reply.text}\n")
    replies.count += 1
    replies.chore = reply.chore
    copies += copies_by_line[at]
    if reply.ends_change or copies >= batch_size { break }
  }

  replies
}

// Returns the most copies that each line could make by reporting phones.
pub fn most_copies(center: Center, client: Client, lines: [List<u8>]) -> List<Int> {
  phones = lines.map(line => protocol.most_reached(line))
  is_report = client.role is :tower and phones.any(count => count > 0)
  alert_count = if is_report { center.alerts_at(client.name).size } else { 0 }
  phones.map(count => count * alert_count)
}

fn respond(
  edit center: Center,
  edit tx: Tx,
  client: Client,
  line: [u8],
  room: Room,
  quiet_time: Duration,
) -> Reply {
  claim center.follows_event(old center)

  command = protocol.parse(line) catch reason { return Reply { text: "ERR {reason.name}" } }
  chore = chore_of(center, command)
  ends_change = chore is not none
  text = run(edit center, edit tx, client, command, room, quiet_time) catch reason {
    return Reply { text: "ERR {reason.name}", ends_change }
  }

  Reply { text, ends_change, chore }
}

fn chore_of(center: Center, command: Command) -> Chore? {
  match command {
    :alert(alert) => :warn(alert.area)
    :place(name, node) if center.alerts.live.size() > 0 and center.network.is_move(name, node) =>
      :warn(name)
    :cancel(id) => :clear(id)
    else => none
  }
}

fn run(
  edit center: Center,
  edit tx: Tx,
  client: Client,
  command: Command,
  room: Room,
  quiet_time: Duration,
) -> Text {
  claim center.follows_event(old center)

  // A text from a sender or an operator is always held, and the reply has its id.
  claim if command is :submit(phone, message)
      and (client.role is :operator or (client.role is :sender and message.kind is :text)) {
    id = center.backlog.accepted
    succeeds
      and result == "OK {id}"
      and center.backlog.messages.row((phone, message.kind.priority, id)) == message
  }

  // Turns are kept for the whole quiet time, and a message that comes after it starts afresh.
  claim center.backlog.keeps_turns_of((old center).backlog, tx.now - quiet_time)
  claim if succeeds
      and command is :submit(phone, _)
      and (old center).backlog.quiet.row(phone) is some(since)
      and since <= tx.now - quiet_time {
    center.backlog.turns_of(phone, :text) == 0 and center.backlog.turns_of(phone, :notice) == 0
  }

  // The capacity that dispatch keeps to is the one that the operator stated.
  claim if succeeds and command is :place(name, node) { center.network.nodes.row(name) == node }
  claim if succeeds and command is :set_capacity(name, capacity) {
    center.network.nodes.row(name)?.capacity == capacity
  }

  // A phone that's reported is at that tower, and so has left any other.
  claim if succeeds and command is :reach(phones) {
    every phone in phones { center.coverage.tower_of(phone) == client.name }
  }

  // By the reply, it has had a copy of every live alert over that tower.
  claim if succeeds and command is :reach(phones) {
    every phone in phones {
      every id: MessageId { not center.is_owed(phone, id) }
    }
  }

  // A tower's report of lost phones is always taken, for every one of them.
  claim if command is :lose(phones) and client.role is :tower {
    succeeds and every phone in phones { center.coverage.tower_of(phone) != client.name }
  }

  // A command that's refused has no effect, and uses no id.
  claim if fails { identical(center, old center) }

  // Only a tower's answer can cost a message anything, and it's taken as that tower's own.
  claim center.backlog.keeps_all_of((old center).backlog) or command is :answer(_, _)
  claim before Center.answer(_, _, tower, id, answer) {
    client.role is :tower and tower == client.name and command == :answer(id, answer)
  }

  if not command.is_open_to(client.role) { fail Rejection.denied }
  if network_growth(center, command) > room.entries_left(center) { fail Rejection.full }

  copy_room = room.copy_bytes_left(center)
  quiet_since = tx.now - quiet_time
  match command {
    :submit(phone, message) => {
      center.forget_turns_of(phone, quiet_since)  // The timer may not have got to it yet.
      return "OK {center.submit(phone, message)}"
    }
    :alert(alert) => return "OK {center.raise_alert(alert, copy_room, tx.now, quiet_since)}"
    :cancel(id) => center.cancel_alert(id, tx.now)
    :place(name, node) => {
      plan = center.plan_rounds(name, center.alerts_gained(name, node), copy_room)
      center.place(name, node)
      center.start_rounds(plan, quiet_since)
    }
    :set_capacity(name, capacity) => center.set_capacity(name, capacity)
    :show_phone(phone) => return "OK {reports.on_phone(center, phone)}"
    :show_node(name) => return "OK {reports.on_node(center, name)}"
    :show_alert(id) => return "OK {reports.on_alert(center, id)}"
    :show_totals => return "OK {reports.totals(center)}"
    :reach(phones) => {
      center.check_room_to_warn(client.name, phones, copy_room)
      center.reach(client.name, phones)
      center.warn_phones(client.name, phones, quiet_since)
    }
    :lose(phones) => center.lose(client.name, phones)
    :answer(id, answer) => center.answer(edit tx, client.name, id, answer)
    :ping => {}
  }

  "OK"
}

// Counts what a command would add to `network_size`.
fn network_growth(center: Center, command: Command) -> Int {
  match command {
    :place(name, _) if not center.network.nodes.has(name) => 1
    :reach(phones) => phones.count(phone => center.coverage.contact_of(phone) is none)
    else => 0
  }
}
