// The phones and messages that the scripts load the server with.
import net
import ./harness { Client }

const phones_per_line = 280
const flood_batch_size = 20

pub fn phone(number: Int) -> Text { "+{639_170_000_000 + number}" }

// This keeps the towers' numbers far apart.
pub fn phone_at(tower: Int, number: Int) -> Text { phone(tower * 1_000_000 + number) }

// Returns the `REACH` or `LOST` lines for a run of phones.
pub fn about_phones(verb: Str, first: Int, count: Int) -> List<Text> {
  phones = List.filled_by(count, i => phone(first + i))
  phones.chunks(phones_per_line).map(chunk => "{verb} {chunk.join(" ")}")
}

// Holds a text for each of the first phones.
pub fn send_texts(port: net.Port, count: Int) {
  var ops = Client(port, "ops")
  for first in 0..count by 1_000 {
    _ = ops.ask(List.filled_by(min(1_000, count - first), i => "TEXT {phone(first + i)} Nanay hi"))
  }
}

// By default, it's for a phone that's never reachable.
pub fn longest_message(verb: Str, to: Str = "+639999999999") -> Text {
  "{verb} {to} Nanay {"x".repeat(1_600)}"
}

// Sends numbered messages until the server is full, and returns how many it took.
pub fn flood(port: net.Port, message: fn(Int) -> Text) -> Int {
  var ops = Client(port, "ops"), count = 0
  loop {
    ops.connection.send(List.filled_by(flood_batch_size, i => "{message(count + i)}\n").join(""))
    for _ in 0..flood_batch_size {
      reply = ops.connection.read_line(4_096).utf8_lossy()
      if reply == "BYE full" { return count }
      if not reply.starts_with("OK") { panic("the server said {reply}") }
      count += 1
    }
  }
}
