// A healthy tower, which has to go on being served while the others drop out. The server has the
// times `--timeout 300ms --retry-delay 400ms`.
import net
import tasks
import ./harness { Client }

const first_phone = "+639179000000"
const second_phone = "+639179000001"

pub type Bystander { port: net.Port, ops: Client, agent: Client, delivery: Text = "" }

// Returns just as the tower has read the delivery of a notice.
pub fn Bystander.new(port: net.Port, tower: Int) -> Bystander {
  var ops = Client(port, "ops")
  ops.check("TOWER t{tower} - 50", "OK")
  var bystander = Bystander { port, ops, agent: Client(port, "t{tower}") }
  bystander.agent.check("REACH {first_phone} {second_phone}", "OK")
  bystander.send_notice(first_phone)
  bystander
}

fn Bystander.send_notice(edit self, phone: Str) {
  _ = @ops.ask(["NOTICE {phone} NDRRMC Lumikas na"])
  line = @agent.connection.read_line(4_096).utf8_lossy()
  ["DELIVER", id, _, "notice", to, ..] = line.words().list() else panic("no notice was sent")
  if to != phone { panic("a notice was sent twice") }
  @delivery = id
}

fn Bystander.acknowledge(edit self) {
  _ = tasks.sleep(100ms)
  @agent.check("ACK {@delivery}", "OK")
}

// Answers that notice, and a second later, expects a new client and a new notice to be served.
pub fn Bystander.expect_service(edit self) {
  start = Clock.monotonic() + 1s
  @acknowledge()
  _ = tasks.sleep(start - Clock.monotonic())
  port = @port
  _ = tasks.all(() => @send_notice(second_phone), () => {
    var newcomer = Client(port, "ops")
    newcomer.check("PING", "OK")
  })

  wait = Clock.monotonic() - start
  Console.print("a notice and a PING waited {wait}")
  if wait > 2s { panic("the server kept other clients waiting") }
  @acknowledge()
  if not @ops.reply_to("TOTALS").ends_with(" abandoned=0") { panic("a message was abandoned") }
}
