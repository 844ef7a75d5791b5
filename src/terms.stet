// The values that requests carry. Each one's form is part of its type, so it's checked once, where
// it's read from a request or from the disk.

pub const max_body_size = 1_600  // In bytes, which is about ten joined SMS parts.

// The name of a link, a tower or a client.
pub type Name = Text where is_name(it)

// How many deliveries a link or a tower may have in flight at once.
pub type Capacity = Int where 0 <= it <= 1_000_000_000

// How many seconds an alert is live for.
pub type Lifetime = Int where 1 <= it <= 604_800

// Only the international form is accepted, so that one phone can't have two queues.
pub type Phone = Text where is_phone(it)

// Who a message says it's from: a number, or a label such as NDRRMC.
pub type Sender = Text where 1 <= it.size <= 32 and it.bytes.all(byte => byte is '!'..='~')

// A body has no byte below a space, so it has none of ASCII's line breaks.
pub type Body = Text where 1 <= it.size <= max_body_size and it.bytes.all(byte => byte >= ' ')

fn is_name(text: Str) -> Bool {
  1 <= text.size <= 64
    and text[0] is 'a'..='z'
    and text.bytes.all(byte => byte is 'a'..='z' | '0'..='9' | '-')
}

fn is_phone(text: Str) -> Bool {
  digits = text.strip_prefix("+") else return false
  7 <= digits.size <= 15 and digits[0] != '0' and digits.bytes.all(byte => byte.is_digit())
}

// Why a request was rejected. The reply is `ERR` and the case's name.
pub type Rejection =
  | unknown   // The line isn't a command.
  | bad       // An argument is missing, extra or malformed.
  | denied    // The client's role doesn't allow the command.
  | missing   // There's no such link, tower or alert.
  | kind      // A link was named where a tower belongs, or the other way round.
  | cycle     // A link would be below itself.
  | deep      // A route would be too long.
  | full      // A quota is used up.
  | replaced  // The tower's agent has called in on another connection.
  | stale     // No such delivery is waiting for this tower's answer.
