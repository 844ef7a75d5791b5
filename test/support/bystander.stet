// A healthy tower, which has to go on being served while the others drop out. The server has the
// times `--timeout 300ms --retry-delay 400ms`.
import net
import tasks
import ./harness { Client }

const first_phone = "+639179000000"
const second_phone = "+639179000001"

pub const cue = tasks.Notify.new()  // Is woken when the others should drop out.

// Gives the cue as it reads one notice. A second later, a new notice and a new client are served.
pub fn expect_service(port: net.Port, tower: Int) {
  var ops = Client(port, "ops")
  ops.check("TOWER t{tower} - 50", "OK")
  var agent = Client(port, "t{tower}")
  agent.check("REACH {first_phone} {second_phone}", "OK")
  first = send_notice(edit ops, edit agent, first_phone)
  cue.wake_all()

  start = Clock.monotonic() + 1s
  acknowledge(edit agent, first)
  _ = tasks.sleep(start - Clock.monotonic())
  (second, _) = tasks.all(
    () => send_notice(edit ops, edit agent, second_phone),
    () => {
      var newcomer = Client(port, "ops")
      newcomer.check("PING", "OK")
    },
  )

  wait = Clock.monotonic() - start
  Console.print("a notice and a PING waited {wait}")
  if wait > 2s { panic("the server kept other clients waiting") }
  acknowledge(edit agent, second)
  if not ops.reply_to("TOTALS").ends_with(" abandoned=0") { panic("a message was abandoned") }
}

// Returns the id of its delivery.
fn send_notice(edit ops: Client, edit agent: Client, phone: Str) -> Text {
  _ = ops.ask(["NOTICE {phone} NDRRMC Lumikas na"])
  line = agent.connection.read_line(4_096).utf8_lossy()
  ["DELIVER", id, _, "notice", to, ..] = line.words().list() else panic("no notice was sent")
  if to != phone { panic("a notice was sent twice") }
  id
}

fn acknowledge(edit agent: Client, id: Str) {
  _ = tasks.sleep(100ms)
  agent.check("ACK {id}", "OK")
}
