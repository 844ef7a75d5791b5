// These tests run the real main on a simulated network, disk and clock.
import net
import tasks
import server/scenarios {
  checkpoint, close, kill, move_clock, power_loss, send_sigterm, set_disk_fault, start, wait,
  write_bytes,
}
import ./tests/support/phones { ana, ben, cora, dan }
import ./tests/support/pinging { expect_no_more_deliveries, receive_pinging, with_quick_times }
import ./tests/support/scene {
  Meanwhile, arguments, expect_refusal_to_start, receive, report_crowd, send, send_all, sign_in,
  tokens, with_network, with_server,
}

with scenarios

test "a client that doesn't begin with a valid token is dropped" {
  greeting = each("HELLO secret-token-of-nobody", "HELLO", "TEXT {ana} Nanay hi")
  with_server(() => {
    reply = write_bytes("stranger", "{greeting}\nTEXT {ana} Nanay hi\n", 1s)
    expect reply.bytes() == "BYE denied\n"
    expect reply.is_closed()
  })
}

// A scene's clients are local, and local guesses aren't limited. This gives them a public address.
type PublicClients {}

PublicClients is Net {
  fn peer_key(self, _socket: net.Conn) -> net.PeerKey? {
    net.PeerKey { network: 7, subnet: 7, is_public: true }
  }

  forward listen, listen_as, accept, connect, connect_public, read, write, write_pieces
  forward write_counted, read_some, peek, write_some, wait_for_any, wait_for_close, bytes_written
  forward unacked_bytes, cancel_on_close, shutdown, cancel_holder, close, reset_on_close, is_open
  forward keep_open, attach_to_task
}

fn main_on_the_internet() -> u8 {
  with Net = PublicClients {} { main() }
}

test "a public address that keeps guessing gets BYE busy, but a long token still works there" {
  scenarios.run(main_on_the_internet, settings: arguments, files: [("tokens", tokens)], () => {
    replies = List.filled_by(40, i => send("{i}", "HELLO guess-{i}"))
    expect replies[..30].all(reply => reply == "BYE denied")
    expect replies.has("BYE busy")
    sign_in("ops", "ops")
  })
}

test "the server doesn't start with a client whose name or role is unclear" {
  line = each("ta 2", "Guiuan 0", "guiuan 3")
  expect_refusal_to_start([], "{tokens}\n{line} one-more-secret-token\n")
}

test "only an operator may send a notice, and a tower may send nothing" {
  with_network(() => {
    sign_in("gateway", "gateway")
    expect send("ta", "TEXT {ana} Nanay hi") == "ERR denied"
    expect send("gateway", "NOTICE {ana} NDRRMC Lumikas na") == "ERR denied"
    expect send("ops", "NOTICE {ana} NDRRMC Lumikas na") == "OK 1"
  })
}

test "clients that submit at once each get a different id, which a restart doesn't reuse" {
  with_server(() => {
    for i in 0..3 { sign_in("{i}", "gateway") }
    replies = simulate(only: [], () => tasks.map_index(3, i => send("{i}", "TEXT {ana} Nanay hi")))
    expect replies.sorted() == ["OK 1", "OK 2", "OK 3"]

    power_loss()
    start([])
    sign_in("later", "gateway")
    expect send("later", "TEXT {ana} Nanay hi") == "OK 4"
  })
}

test "an agent can't call in for a tower that isn't in the network" {
  with_server(() => {
    expect send("ta", "HELLO secret-token-of-ta") == "BYE missing"
  })
}

test "a tower's phones become unreachable when its agent hangs up" {
  with_network(() => {
    expect send("ta", "REACH {ana}") == "OK"
    close("ta")
    wait(1s)
    expect send("ops", "PHONE {ana}") == "OK held=0 tower=-"
  })
}

test "a hang-up that comes while the disk is failing takes effect once it works again" {
  with_network(() => {
    expect send("ta", "REACH {ana}") == "OK"
    sign_in("gateway", "gateway")
    set_disk_fault(:error)
    expect send("gateway", "TEXT {ana}1 Nanay hi") == "BYE unsure"
    close("ta")
    wait(10s)
    set_disk_fault(:ok)
    wait(30s)

    expect send("ops", "NOTICE {ana} NDRRMC Lumikas na") == "OK 1"
    expect send("ops", "NODE ta") == "OK parent=leyte capacity=5 load=0 allowance=0 phones=0"
  })
}

type Ending = closed | too_long | silent

test "however a call ends and whatever the disk does, only a connected agent reaches phones" {
  set_time_limit(120s)
  ending = each(Ending.all)
  fault = each(scenarios.DiskFault.ok, :full, :error, :slow(8s))
  calls_again = each(false, true)
  with_network(() => {
    expect send("ta", "REACH {ana}") == "OK"
    if ending is :silent { wait(115s) }
    set_disk_fault(fault)
    _ = send("ops", "TEXT {ana}1 Nanay hi")
    match ending {
      :closed => close("ta")
      :too_long => _ = send("ta", "x".repeat(4_097))
      :silent => {}
    }

    wait(10s)
    set_disk_fault(:ok)
    if calls_again {
      while send("again", "HELLO secret-token-of-ta") == "BYE unsaved" { close("again") }
      expect send("again", "REACH {ana}") == "OK"
    }

    wait(30s)
    sign_in("later", "ops")
    tower = if calls_again { "ta" } else { "-" }
    expect send("later", "PHONE {ana}") == "OK held=0 tower={tower}"
  })
}

test "an agent's new call replaces its old one, and starts with no phones" {
  with_network(() => {
    expect send("ta", "REACH {ana}") == "OK"
    sign_in("again", "ta")
    expect receive("ta") == "BYE replaced"
    expect send("ops", "PHONE {ana}") == "OK held=0 tower=-"

    expect send("again", "REACH {ana}") == "OK"
    expect send("ops", "PHONE {ana}") == "OK held=0 tower=ta"
  })
}

test "a text is pushed to a waiting agent, and is held until it's acknowledged" {
  with_network(() => {
    expect send("ta", "REACH {ana}") == "OK"
    expect send("ops", "TEXT {ana} Nanay Ligtas kami") == "OK 1"
    expect receive("ta") == "DELIVER 1 1 text {ana} Nanay Ligtas kami"
    expect send("ops", "PHONE {ana}") == "OK held=1 tower=ta"
    expect send("ta", "ACK 1") == "OK"
    expect send("ops", "PHONE {ana}") == "OK held=0 tower=ta"
  })
}

test "when two towers report at once, only one gets the last place on their link" {
  with_network(() => {
    for i in 0..2 { expect send("ops", "TEXT {ana}{i} Nanay hi") == "OK {i + 1}" }
    replies =
      simulate(only: [], () => tasks.map_index(2, i => send(["ta", "tb"][i], "REACH {ana}{i}")))
    everything = replies + [receive("ta"), receive("tb")]
    expect everything.sum(text => text.count("DELIVER")) == 1
  })
}

test "a delivery keeps its place on the link through a power loss, until it times out" {
  with_network(() => {
    for i in 0..2 { expect send("ops", "TEXT {ana}{i} Nanay hi") == "OK {i + 1}" }
    expect send("ta", "REACH {ana}0") == "OK\nDELIVER 1 1 text {ana}0 Nanay hi"

    power_loss()
    start([])
    sign_in("again", "tb")
    expect send("again", "REACH {ana}1") == "OK"
    wait(30s)
    expect receive("again") == "DELIVER 2 2 text {ana}1 Nanay hi"
  })
}

// Delivers Ana's only text, and then takes the link down.
fn serve_ana_once() {
  expect send("ops", "TEXT {ana} Nanay hi") == "OK 1"
  expect send("ta", "REACH {ana}") == "OK\nDELIVER 1 1 text {ana} Nanay hi"
  expect send("ta", "ACK 1") == "OK"
  expect send("ops", "CAPACITY leyte 0") == "OK"
}

// Sends a text to Ana and then one to Ben, and returns the phone that's served first.
fn first_served() -> Text {
  sign_in("later", "ops")
  expect send("later", "TEXT {ana} x hi\nTEXT {ben} x hi") == "OK 2\nOK 3"
  sign_in("again", "ta")
  expect send("again", "REACH {ana} {ben}") == "OK"
  expect send("later", "CAPACITY leyte 1") == "OK"
  receive("again").words().get(4) else panic("nothing was delivered")
}

test "the turns of a phone with nothing held survive a restart" {
  with_network(() => {
    serve_ana_once()
    kill()
    start([])
    expect first_served() == ben
  })
}

test "turns are kept for an hour, unless another quiet time is given" {
  has_passed = each(false, true)
  with_network(() => {
    serve_ana_once()
    move_clock(if has_passed { 1h } else { 59m })
    expect first_served() == if has_passed { ana } else { ben }
  })
}

test "turns are forgotten after the quiet time, whatever happens meanwhile" {
  meanwhile = each(Meanwhile.all)
  with_network(["--quiet-time", "2s"], () => {
    serve_ana_once()
    if meanwhile is :down { kill() }
    if meanwhile is :clock_set_back { move_clock(-24h) }
    wait(3s)
    if meanwhile is :down { start([]) }
    expect first_served() == ana
  })
}

test "the server doesn't start with a quiet time of zero" {
  expect_refusal_to_start(["--quiet-time", "0s"])
}

test "a delivery that was slow to be saved still keeps its place on the link once it's sent" {
  with_network(() => {
    for i in 0..2 { expect send("ops", "TEXT {ana}{i} Nanay hi") == "OK {i + 1}" }
    set_disk_fault(:slow(30s))
    expect send("ta", "REACH {ana}0 {ana}1") == ""
    set_disk_fault(:ok)
    wait(27s)
    expect receive("ta") == ""

    wait(3s)
    expect receive("ta") == "OK\nDELIVER 1 1 text {ana}0 Nanay hi"
  })
}

test "lines that arrive together are each answered, up to one that's too long" {
  with_server(() => {
    sign_in("gateway", "gateway")
    lines =
      "TEXT {ana} x one\nTEXT 0917 x two\nHELP\r\nTEXT {ana} x three\r\n{"x".repeat(4_097)}\nPING"
    expect send("gateway", lines) == "OK 1\nERR bad\nERR unknown\nOK 2\nBYE long"
  })
}

test "an agent that falls silent is dropped, and a shutdown says goodbye to the others" {
  with_network(() => {
    wait(100s)
    expect send("tb", "PING") == "OK"
    wait(30s)
    expect receive("ta") == "BYE idle"

    since = checkpoint()
    send_sigterm()
    expect since.exit_codes() == [0]
    expect receive("tb") == "BYE shutdown"
  })
}

test "a text that can't be saved is neither confirmed nor delivered" {
  with_network(() => {
    expect send("ta", "REACH {ana}") == "OK"
    set_disk_fault(:full)
    expect send("ops", "TEXT {ana} Nanay one") == "BYE unsaved"
    set_disk_fault(:ok)

    sign_in("gateway", "gateway")
    expect send("gateway", "TEXT {ana} Nanay two") == "OK 1"
    expect receive("ta") == "DELIVER 1 1 text {ana} Nanay two"
  })
}

test "a text whose write can't be confirmed gets BYE unsure, and isn't sent meanwhile" {
  with_network(() => {
    expect send("ta", "REACH {ana}") == "OK"
    set_disk_fault(:error)
    reply = write_bytes("ops", "TEXT {ana} Nanay one\n", 10s)
    expect reply.bytes().utf8_lossy() == "BYE unsure\n"
    expect reply.is_closed()
    expect not receive("ta").contains("DELIVER")
  })
}

// This runs many times, with a crash, a power loss or a bad disk at each write in turn.
test "whatever fails, a confirmed text still arrives, and an acknowledged one isn't sent again" {
  set_time_limit(120s)
  with_network(() => {
    expect send("ops", "TEXT {ana} Nanay one") == "OK 1"
    expect send("ta", "REACH {ana}") == "OK\nDELIVER 1 1 text {ana} Nanay one"
    (submitted, acknowledged) =
      simulate(() => (send("ops", "TEXT {ana} Nanay two"), send("ta", "ACK 1")))

    // Ana leaves ta, and any delivery there times out and rests.
    close("ta")
    wait(36s)
    move_clock(1m)
    wait(6s)

    sign_in("again", "tb")
    var bodies = List<Text>(), reply = send("again", "REACH {ana}")
    while reply.words().list() is ["OK", "DELIVER", id, _, _, _, _, body] {
      bodies.push(body)
      reply = send("again", "ACK {id}")
    }

    expect bodies[..] is [] | ["one"] | ["two"] | ["one", "two"]
    if submitted == "OK 2" { expect bodies.has("two") }
    if acknowledged.starts_with("OK") { expect not bodies.has("one") }
  })
}

// Returns all that's told to everyone but ta, while a text is delivered there.
fn overheard(body: Str) -> List<Text> {
  var replies = List<Text>()
  with_network(() => {
    since = checkpoint()
    sign_in("gateway", "gateway")
    replies.push(send("gateway", "TEXT {ana} Nanay {body}"))
    expect send("ta", "REACH {ana}") == "OK\nDELIVER 1 1 text {ana} Nanay {body}"
    for client in ["gateway", "tb", "ops"] {
      replies.push(send(client, "PHONE {ana}\nNODE ta\nTOTALS\nFAIL 1\nLOST {ana}"))
    }

    expect send("ta", "FAIL 1") == "OK"
    expect since.places_reached(body) == []
    expect since.places_reached("secret-token") == []
  })

  replies
}

test "only the tower that reaches a phone learns what its text says, and no token is logged" {
  expect overheard("Ligtas kami") == overheard("Nasa evacuation center kami")
}

test "when a call is replaced as its phones move, each is left where it was reported since" {
  set_time_limit(120s)
  with_network(() => {
    expect report_crowd("ta", 0).count("OK") == 5
    _ = simulate(only: [], () => tasks.map_index(3, i => match i {
      0 => send_all("again", ["HELLO secret-token-of-ta", "REACH +639000000 {ana}"])
      1 => send("tb", "REACH +639040249")
      else => send("ops", "PING")
    }))

    expect send("ops", "NODE ta").ends_with(" phones=2")
    expect send("ops", "PHONE +639000000\nPHONE +639000001\nPHONE +639040249").lines()
      == ["OK held=0 tower=ta", "OK held=0 tower=-", "OK held=0 tower=tb"]
  })
}

test "notices that are never answered hold up their neighbor's text for just five rounds" {
  with_quick_times(() => {
    phones = [ana, ben, cora]
    lines = phones.map(phone => "NOTICE {phone} x surge") + ["TEXT {dan} Nanay hi"]
    expect send("ops", lines.join("\n")) == "OK 1\nOK 2\nOK 3\nOK 4"
    for i in 0..15 {
      expect receive_pinging() == "DELIVER {i + 1} {i % 3 + 1} notice {phones[i % 3]} x surge"
    }

    expect receive_pinging() == "DELIVER 16 4 text {dan} Nanay hi"
    expect send("ta", "ACK 16") == "OK"
    expect_no_more_deliveries()
    expect send("ops", "TOTALS") == "OK held=0 delivered=1 abandoned=3"
  })
}
