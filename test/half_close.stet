// Closes a client's side of its connection partway through a line, which a scene can't do. Only
// its whole lines may be carried out, and it has to get their replies.
import settings
import ./support/harness { Client, Setup }
import ./support/traffic { phone }

fn main() {
  port = settings.port("PORT") else panic("PORT isn't set")
  harness.save_tokens([])
  harness.with_server(port, Setup {}, () => {
    var client = Client(port, "gateway")
    client.connection.send("TEXT {phone(1)} Nanay one\nTEXT {phone(1)} Nanay tw")
    replies = client.close_and_read_rest()
    if replies != ["OK 1"] { panic("the client was sent {replies.join(", ")}") }

    var ops = Client(port, "ops")
    ops.check("TOTALS", "OK held=1 delivered=0 abandoned=0")
  })
}
