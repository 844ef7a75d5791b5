// Who may sign in, what each role may do, and who can learn what a text says.
import net
import server/scenarios { checkpoint, write_bytes }
import /src/main
import ./support/phones { ana }
import ./support/scene { arguments, send, sign_in, tokens, with_network, with_server }

with scenarios

// A scene's clients are local, and local guesses aren't limited. This gives them a public address.
type PublicClients {}

PublicClients is Net {
  fn peer_key(self, _socket: net.Conn) -> net.PeerKey? {
    net.PeerKey { network: 7, subnet: 7, is_public: true }
  }

  forward listen, listen_as, accept, connect, connect_public, read, write, write_pieces
  forward write_counted, read_some, peek, write_some, wait_for_any, wait_for_close, bytes_written
  forward unacked_bytes, cancel_on_close, shutdown, cancel_holder, close, reset_on_close, is_open
  forward keep_open, attach_to_task
}

fn main_on_the_internet() -> u8 {
  with Net = PublicClients {} { main.main() }
}

// Returns all that's told to everyone but ta, while a text is delivered there.
fn overheard(body: Str) -> List<Text> {
  var replies = List<Text>()
  with_network(() => {
    since = checkpoint()
    sign_in("gateway", "gateway")
    replies.push(send("gateway", "TEXT {ana} Nanay {body}"))
    expect send("ta", "REACH {ana}") == "OK\nDELIVER 1 1 text {ana} Nanay {body}"
    for client in ["gateway", "tb", "ops"] {
      replies.push(send(client, "PHONE {ana}\nNODE ta\nTOTALS\nFAIL 1\nLOST {ana}"))
    }

    expect send("ta", "FAIL 1") == "OK"
    expect since.places_reached(body) == []
    expect since.places_reached("secret-token") == []
  })

  replies
}

test "a client that doesn't begin with a valid token is dropped" {
  greeting = each("HELLO secret-token-of-nobody", "HELLO", "TEXT {ana} Nanay hi")
  with_server(() => {
    reply = write_bytes("stranger", "{greeting}\nTEXT {ana} Nanay hi\n", 1s)
    expect reply.bytes() == "BYE denied\n"
    expect reply.is_closed()
  })
}

test "a public address that keeps guessing gets BYE busy, but a long token still works there" {
  scenarios.run(main_on_the_internet, settings: arguments, files: [("tokens", tokens)], () => {
    replies = List.filled_by(40, i => send("{i}", "HELLO guess-{i}"))
    expect replies[..30].all(reply => reply == "BYE denied")
    expect replies.has("BYE busy")
    sign_in("ops", "ops")
  })
}

test "only an operator may send a notice, and a tower may send nothing" {
  with_network(() => {
    sign_in("gateway", "gateway")
    expect send("ta", "TEXT {ana} Nanay hi") == "ERR denied"
    expect send("gateway", "NOTICE {ana} NDRRMC Lumikas na") == "ERR denied"
    expect send("ops", "NOTICE {ana} NDRRMC Lumikas na") == "OK 1"
  })
}

test "only the tower that reaches a phone learns what its text says, and no token is logged" {
  expect overheard("Ligtas kami") == overheard("Nasa evacuation center kami")
}

test "a client that has signed in can't change its role, even after the longest line" {
  with_server(() => {
    sign_in("gateway", "gateway")
    expect send("gateway", "x".repeat(4_096)) == "ERR unknown"
    expect send("gateway", "HELLO secret-token-of-ops") == "ERR unknown"
    expect send("gateway", "NOTICE {ana} NDRRMC Lumikas na") == "ERR denied"
  })
}
