// Parses a line into a command. README.md describes the protocol.
import ./access { Role }
import ./backlog { Kind, Message }
import ./terms { Body, Phone, Rejection, Sender }

pub type Command = | submit(Phone, Message)

pub fn Command.is_open_to(self, role: Role) -> Bool {
  match self {
    :submit(_, message) => role is :operator or (role is :sender and message.kind is :text)
  }
}

pub fn parse(line: [u8]) -> Command {
  text = line.utf8() else fail Rejection.bad
  (verb, rest) = text.cut(' ')
  arguments = rest else ""
  command = match verb {
    "TEXT" => parse_message(:text, arguments)
    "NOTICE" => parse_message(:notice, arguments)
    else => fail Rejection.unknown
  }

  command else fail Rejection.bad
}

fn parse_message(kind: Kind, arguments: Str) -> Command? {
  (phone, rest) = arguments.cut(' ')
  (sender, body) = (try rest).cut(' ')
  message = Message { kind, sender: try Sender.of(sender), body: try Body.of(try body) }
  :submit(try Phone.of(phone), message)
}
