// Rule 5 of NOTES.md: an accepted message is kept until it's delivered, even through a crash.
import tasks
import server/scenarios { close, move_clock, power_loss, set_disk_fault, start, wait, write_bytes }
import ./support/phones { ana }
import ./support/scene { receive, send, sign_in, with_network, with_server }

with scenarios

test "a text is pushed to a waiting agent, and is held until it's acknowledged" {
  with_network(() => {
    expect send("ta", "REACH {ana}") == "OK"
    expect send("ops", "TEXT {ana} Nanay Ligtas kami") == "OK 1"
    expect receive("ta") == "DELIVER 1 1 text {ana} Nanay Ligtas kami"
    expect send("ops", "PHONE {ana}") == "OK held=1 tower=ta"
    expect send("ta", "ACK 1") == "OK"
    expect send("ops", "PHONE {ana}") == "OK held=0 tower=ta"
  })
}

test "clients that submit at once each get a different id, which a restart doesn't reuse" {
  with_server(() => {
    for i in 0..3 { sign_in("{i}", "gateway") }
    replies = simulate(only: [], () => tasks.map_index(3, i => send("{i}", "TEXT {ana} Nanay hi")))
    expect replies.sorted() == ["OK 1", "OK 2", "OK 3"]

    power_loss()
    start([])
    sign_in("later", "gateway")
    expect send("later", "TEXT {ana} Nanay hi") == "OK 4"
  })
}

test "a text that can't be saved is neither confirmed nor delivered" {
  with_network(() => {
    expect send("ta", "REACH {ana}") == "OK"
    set_disk_fault(:full)
    expect send("ops", "TEXT {ana} Nanay one") == "BYE unsaved"
    set_disk_fault(:ok)

    sign_in("gateway", "gateway")
    expect send("gateway", "TEXT {ana} Nanay two") == "OK 1"
    expect receive("ta") == "DELIVER 1 1 text {ana} Nanay two"
  })
}

test "a text whose write can't be confirmed gets BYE unsure, and isn't sent meanwhile" {
  with_network(() => {
    expect send("ta", "REACH {ana}") == "OK"
    set_disk_fault(:error)
    reply = write_bytes("ops", "TEXT {ana} Nanay one\n", 10s)
    expect reply.bytes().utf8_lossy() == "BYE unsure\n"
    expect reply.is_closed()
    expect not receive("ta").contains("DELIVER")
  })
}

// This runs many times, with a crash, a power loss or a bad disk at each write in turn.
test "whatever fails, a confirmed text still arrives, and an acknowledged one isn't sent again" {
  set_time_limit(120s)
  with_network(() => {
    expect send("ops", "TEXT {ana} Nanay one") == "OK 1"
    expect send("ta", "REACH {ana}") == "OK\nDELIVER 1 1 text {ana} Nanay one"
    (submitted, acknowledged) =
      simulate(() => (send("ops", "TEXT {ana} Nanay two"), send("ta", "ACK 1")))

    // Ana leaves ta, and any delivery there times out and has its retry delay.
    close("ta")
    wait(36s)
    move_clock(1m)
    wait(6s)

    sign_in("again", "tb")
    var bodies = List<Text>(), reply = send("again", "REACH {ana}")
    while reply.words().list() is ["OK", "DELIVER", id, _, _, _, _, body] {
      bodies.push(body)
      reply = send("again", "ACK {id}")
    }

    expect bodies[..] is [] | ["one"] | ["two"] | ["one", "two"]
    if submitted == "OK 2" { expect bodies.has("two") }
    if acknowledged.starts_with("OK") { expect not bodies.has("one") }
  })
}
