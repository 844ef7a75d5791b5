// Parses commands, and words deliveries. README.md describes the protocol.
import ./access { Role }
import ./alerts { NewAlert }
import ./backlog { Kind, Message, MessageId, MessageKey, NewMessage }
import ./center { Answer }
import ./deliveries { DeliveryId }
import ./network { Node, NodeKind, root }
import ./terms { Body, Capacity, Lifetime, Name, Phone, Rejection, Sender }

pub type Command =
  | ping
  | submit(Phone, NewMessage)
  | alert(NewAlert)
  | cancel(MessageId)
  | place(Name, Node)
  | set_capacity(Name, Capacity)
  | show_phone(Phone)
  | show_node(Name)
  | show_alert(MessageId)
  | show_totals
  | reach(List<Phone>)
  | lose(List<Phone>)
  | answer(DeliveryId, Answer)

pub fn Command.is_open_to(self, role: Role) -> Bool {
  match self {
    :ping => true
    :submit(_, message) => role is :operator or (role is :sender and message.kind is :text)
    :alert(_) | :cancel(_) | :show_alert(_) => role is :operator
    :place(_, _) | :set_capacity(_, _) => role is :operator
    :show_phone(_) | :show_node(_) | :show_totals => role is :operator
    :reach(_) | :lose(_) | :answer(_, _) => role is :tower
  }
}

// Returns the kind of message that a line submits, going by its first word alone.
pub fn submitted_kind(line: [u8]) -> Kind? {
  if line.starts_with("TEXT ") {
    :text
  } else if line.starts_with("NOTICE ") or is_alert(line) {
    :notice
  } else {
    none
  }
}

pub fn is_alert(line: [u8]) -> Bool { line.starts_with("ALERT ") }

// The most phones that a line could report as reachable, going by its first word and its spaces.
pub fn most_reached(line: [u8]) -> Int {
  if line.starts_with("REACH ") { line.count(byte => byte.is_space()) } else { 0 }
}

// The same, for phones that it could report as lost.
pub fn most_lost(line: [u8]) -> Int {
  if line.starts_with("LOST ") { line.count(byte => byte.is_space()) } else { 0 }
}

// Whether a line may add a link, a tower or a reachable phone, going by its first word alone.
pub fn may_grow_network(line: [u8]) -> Bool {
  ["LINK ", "TOWER ", "REACH "].any(verb => line.starts_with(verb))
}

pub fn may_add(line: [u8]) -> Bool { submitted_kind(line) is not none or may_grow_network(line) }

pub fn parse(line: [u8]) -> Command {
  text = line.utf8() else fail Rejection.bad
  (verb, rest) = text.cut(' ')
  arguments = rest else ""
  command = match verb {
    "TEXT" => parse_message(:text, arguments)
    "NOTICE" => parse_message(:notice, arguments)
    "ALERT" => parse_alert(arguments)
    "CANCEL" => arguments.to_int().map(id => Command.cancel(id))
    "STATUS" => arguments.to_int().map(id => Command.show_alert(id))
    "LINK" => parse_node(:link, arguments)
    "TOWER" => parse_node(:tower, arguments)
    "CAPACITY" => parse_capacity(arguments)
    "PHONE" => Phone.of(arguments).map(phone => Command.show_phone(phone))
    "NODE" => Name.of(arguments).map(name => Command.show_node(name))
    "REACH" => parse_phones(arguments).map(phones => Command.reach(phones))
    "LOST" => parse_phones(arguments).map(phones => Command.lose(phones))
    "ACK" => arguments.to_int().map(id => Command.answer(id, :delivered))
    "FAIL" => arguments.to_int().map(id => Command.answer(id, :failed))
    "MISS" => arguments.to_int().map(id => Command.answer(id, :unreachable))
    "TOTALS" => if arguments.is_empty() { Command.show_totals } else { none }
    "PING" => if arguments.is_empty() { Command.ping } else { none }
    else => fail Rejection.unknown
  }

  command else fail Rejection.bad
}

fn parse_message(kind: Kind, arguments: Str) -> Command? {
  (phone, rest) = arguments.cut(' ')
  :submit(try Phone.of(phone), try parse_contents(kind, try rest))
}

fn parse_alert(arguments: Str) -> Command? {
  (area, rest) = arguments.cut(' ')
  if area != root and Name.of(area) is none { return none }

  (digits, contents) = (try rest).cut(' ')
  seconds = try Lifetime.of(try digits.parse_digits(10))
  :alert(NewAlert { area, seconds, notice: try parse_contents(:notice, try contents) })
}

fn parse_contents(kind: Kind, contents: Str) -> NewMessage? {
  (sender, body) = contents.cut(' ')
  NewMessage.of(Message { kind, sender: try Sender.of(sender), body: try Body.of(try body) })
}

fn parse_node(kind: NodeKind, arguments: Str) -> Command? {
  [name, parent, digits] = arguments.words().list() else return none
  capacity = try Capacity.of(try digits.parse_digits(10))
  :place(try Name.of(name), Node { kind, parent, capacity })
}

fn parse_capacity(arguments: Str) -> Command? {
  [name, digits] = arguments.words().list() else return none
  :set_capacity(try Name.of(name), try Capacity.of(try digits.parse_digits(10)))
}

fn parse_phones(arguments: Str) -> List<Phone>? {
  var phones = List<Phone>()
  for word in arguments.words() { phones.push(try Phone.of(word)) }

  phones
}

pub fn delivery_line(id: DeliveryId, key: MessageKey, message: Message) -> Text {
  (phone, _, message_id) = key
  "DELIVER {id} {message_id} {message.kind.name} {phone} {message.sender} {message.body}"
}
