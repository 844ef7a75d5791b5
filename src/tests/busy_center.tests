// Rule 12 of NOTES.md: an answer in time is taken, however busy the center is.
import server/scenarios { move_clock, set_disk_fault, wait, write_bytes }
import ./support/phones { ana, ben }
import ./support/pinging { with_quick_times }
import ./support/scene { send, sign_in, with_network }

with scenarios

type Chatter = steady | unread

// Keeps the disk slow, and always at work on other texts, for this many writes.
fn keep_busy(write_time: Duration, writes: Int) {
  sign_in("gateway", "gateway")
  set_disk_fault(:slow(write_time))
  _ = write_bytes("gateway", "TEXT {ana}0 Nanay hi\nPING\n".repeat(writes), 0s)
}

// Adds what ta is sent to `heard`, and stops within 100 ms of its being enough.
fn listen_until(edit heard: Text, is_enough: fn(Str) -> Bool) {
  while not is_enough(heard) { heard.add(write_bytes("ta", "", 1ms).bytes().utf8_lossy()) }
}

test "whatever the disk and the clock do, a tower has its time to answer what it's sent" {
  set_time_limit(120s)
  (first_stall, second_stall) = (each(4s, 35s), each(2s, 35s))
  jump = each(0s, 1h, -40s, -1h)
  with_network(() => {
    sign_in("gateway", "gateway")
    expect send("ta", "REACH {ana}0 {ana}1") == "OK"

    // The first write starts a delivery. The connection of ta is busy until the second is done.
    set_disk_fault(:slow(first_stall))
    expect send("ops", "TEXT {ana}0 Nanay hi") == ""
    set_disk_fault(:slow(second_stall))
    expect send("gateway", "TEXT {ana}1 Nanay hi") == ""
    set_disk_fault(:ok)
    expect write_bytes("ta", "PING\n", 80s).bytes() == "OK\nDELIVER 1 1 text {ana}0 Nanay hi\n"

    move_clock(jump)
    expect write_bytes("ta", "", 29s).bytes() == ""
    expect write_bytes("ta", "", 2s).bytes() == "DELIVER 2 2 text {ana}1 Nanay hi\n"
  })
}

test "an answer that's sent in time is taken, however much waits ahead of it" {
  set_time_limit(120s)
  (timeout, retry_delay) = each((300ms, 400ms), (1s, 100ms))
  (ahead, line_count) = each(("PING", 8_000), ("REACH {ben}", 3_000), ("HELP", 600))
  write_time = each(50ms, 600ms)
  is_late = each(false, true)
  with_network(["--timeout", "{timeout}", "--retry-delay", "{retry_delay}"], () => {
    expect send("ops", "TEXT {ana} Nanay one") == "OK 1"
    keep_busy(write_time, 40)

    // The delivery starts while ta's later lines are still waiting.
    lines = "REACH {ana}\n" + "{ahead}\n".repeat(line_count)
    var heard = write_bytes("ta", lines, 1ms).bytes().utf8_lossy()
    listen_until(edit heard, text => text.contains("DELIVER"))
    wait(if is_late { timeout + retry_delay - 150ms } else { 0s })
    heard.add(write_bytes("ta", "ACK 1\n", 1ms).bytes().utf8_lossy())
    listen_until(edit heard, text => text.count("\n") >= line_count + 3)
    expect heard.count("DELIVER") == 1
    expect heard.ends_with("\nOK\n")

    // An answer in time isn't taken for a late one.
    set_disk_fault(:ok)
    wait(5s)
    if not is_late { expect send("ops", "NODE ta").contains("allowance=3") }
    expect send("ops", "PHONE {ana}") == "OK held=0 tower=ta"
  })
}

test "an answer isn't late just because a backlog of its agent's lines pauses on the way" {
  with_quick_times(() => {
    expect send("ops", "TEXT {ana} Nanay one") == "OK 1"
    _ = send("ta", "PING\n".repeat(8_000) + "PING")
    wait(330ms)  // TCP takes this long to start the rest.
    expect send("ta", "ACK 1") == "OK"
    expect send("ops", "NODE ta").contains("allowance=3")
  })
}

test "an agent can't keep its link by talking without a pause, or by not reading" {
  set_time_limit(120s)
  chatter = each(Chatter.all)
  with_network(["--timeout", "1s"], () => {
    expect send("ops", "TEXT {ana} x one\nTEXT {ben} x two") == "OK 1\nOK 2"
    expect send("ta", "REACH {ana}") == "OK\nDELIVER 1 1 text {ana} x one"
    expect send("tb", "REACH {ben}") == "OK"
    match chatter {
      :steady => {
        // Each PING waits for the disk, so the next has always arrived before it's answered.
        keep_busy(300ms, 40)
        deadline = Clock.monotonic() + 6s
        while Clock.monotonic() < deadline { _ = write_bytes("ta", "PING\n", 50ms) }
      }
      :unread => {
        _ = write_bytes("ta", "?\n".repeat(20_000), 0s)
        wait(2s)
      }
    }

    expect write_bytes("tb", "", 1ms).bytes() == "DELIVER 2 2 text {ben} x two\n"
  })
}

test "an agent that keeps calling in anew doesn't keep an earlier call's delivery in flight" {
  with_network(["--timeout", "1s"], () => {
    expect send("ops", "TEXT {ana} x one") == "OK 1"
    expect send("ta", "REACH {ana}") == "OK\nDELIVER 1 1 text {ana} x one"
    for call in 0..12 { sign_in("{call}", "ta") }

    expect send("ops", "NODE leyte") == "OK parent=- capacity=1 load=0"
  })
}
