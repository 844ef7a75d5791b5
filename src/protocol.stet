// Parses a line into a command. README.md describes the protocol.
import ./access { Role }
import ./backlog { Kind, Message }
import ./network { Node, NodeKind }
import ./terms { Body, Capacity, Name, Phone, Rejection, Sender }

pub type Command = submit(Phone, Message) | place(Name, Node) | set_capacity(Name, Capacity)

pub fn Command.is_open_to(self, role: Role) -> Bool {
  match self {
    :submit(_, message) => role is :operator or (role is :sender and message.kind is :text)
    :place(_, _) | :set_capacity(_, _) => role is :operator
  }
}

pub fn parse(line: [u8]) -> Command {
  text = line.utf8() else fail Rejection.bad
  (verb, rest) = text.cut(' ')
  arguments = rest else ""
  command = match verb {
    "TEXT" => parse_message(:text, arguments)
    "NOTICE" => parse_message(:notice, arguments)
    "LINK" => parse_node(:link, arguments)
    "TOWER" => parse_node(:tower, arguments)
    "CAPACITY" => parse_capacity(arguments)
    else => fail Rejection.unknown
  }

  command else fail Rejection.bad
}

fn parse_message(kind: Kind, arguments: Str) -> Command? {
  (phone, rest) = arguments.cut(' ')
  (sender, body) = (try rest).cut(' ')
  message = Message { kind, sender: try Sender.of(sender), body: try Body.of(try body) }
  :submit(try Phone.of(phone), message)
}

fn parse_node(kind: NodeKind, arguments: Str) -> Command? {
  [name, parent, digits] = arguments.words().list() else return none
  capacity = try Capacity.of(try digits.parse_digits(10))
  :place(try Name.of(name), Node { kind, parent, capacity })
}

fn parse_capacity(arguments: Str) -> Command? {
  [name, digits] = arguments.words().list() else return none
  :set_capacity(try Name.of(name), try Capacity.of(try digits.parse_digits(10)))
}
