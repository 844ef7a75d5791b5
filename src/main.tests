// How the server starts, reads its lines and says goodbye. The tests of each rule are in
// src/tests/.
import server/scenarios { checkpoint, send_sigterm, wait }
import ./tests/support/phones { ana }
import ./tests/support/scene {
  expect_refusal_to_start, receive, send, sign_in, tokens, with_network, with_server,
}

with scenarios

test "the server doesn't start with a client whose name or role is unclear" {
  line = each("ta 2", "Guiuan 0", "guiuan 3")
  expect_refusal_to_start([], "{tokens}\n{line} one-more-secret-token\n")
}

test "the server doesn't start with a time of zero" {
  expect_refusal_to_start([each("--timeout", "--retry-delay", "--quiet-time"), "0s"])
}

test "lines that arrive together are each answered, up to one that's too long" {
  with_server(() => {
    sign_in("gateway", "gateway")
    lines =
      "TEXT {ana} x one\nTEXT 0917 x two\nHELP\r\nTEXT {ana} x three\r\n{"x".repeat(4_097)}\nPING"
    expect send("gateway", lines) == "OK 1\nERR bad\nERR unknown\nOK 2\nBYE long"
  })
}

test "an agent that falls silent is dropped, and a shutdown says goodbye to the others" {
  with_network(() => {
    wait(100s)
    expect send("tb", "PING") == "OK"
    wait(30s)
    expect receive("ta") == "BYE idle"

    since = checkpoint()
    send_sigterm()
    expect since.exit_codes() == [0]
    expect receive("tb") == "BYE shutdown"
  })
}
