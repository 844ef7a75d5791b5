// Runs the real main on a simulated network, disk and clock, and talks to it.
import server/scenarios { checkpoint, close, kill, start, wait, write_bytes }
import /src/main

pub const arguments: [Str] = ["--listen", "127.0.0.1:8090", "--data", "data", "--tokens", "tokens"]
pub const quick_times: [Str] = ["--timeout", "300ms", "--retry-delay", "400ms"]
pub const the_alert = "ALERT leyte 3600 NDRRMC Lumikas na"

pub const tokens = """
  ta 0 secret-token-of-ta
  tb 0 secret-token-of-tb
  tc 0 secret-token-of-tc
  gateway 1 secret-token-of-gateway
  ops 2 secret-token-of-ops
  """

// What happens to the server while a time runs out.
pub type Meanwhile = running | down | clock_set_back

// ## Starting the server

pub fn with_server(options: [Str] = [], scenario: fn()) {
  scenarios.run(main.main, settings: arguments + options, files: [("tokens", tokens)], scenario)
}

// The towers ta and tb share Leyte's link, which carries one delivery, and tc doesn't.
pub fn with_network(options: [Str] = [], scenario: fn()) {
  nodes: [Str] = ["LINK leyte - 1", "TOWER ta leyte 5", "TOWER tb leyte 5", "TOWER tc - 5"]
  with_nodes(nodes, options, scenario)
}

// Signs in ops, which adds these links and towers, and then each tower's agent.
pub fn with_nodes(lines: [Str], options: [Str] = [], scenario: fn()) {
  with_server(options, () => {
    sign_in("ops", "ops")
    for line in lines {
      expect send("ops", line) == "OK"
      if line.words().list() is ["TOWER", tower, ..] { sign_in(tower, tower) }
    }

    scenario()
  })
}

// Expects the exit code for a bad setting, given these options and this tokens file.
pub fn expect_refusal_to_start(options: [Str], file: Str = tokens) {
  settings = arguments + options
  scenarios.run(main.main, autostart: false, settings: settings, files: [("tokens", file)], () => {
    since = checkpoint()
    start([])
    expect since.exit_codes() == [2]
  })
}

// Kills the server, starts it again, and signs these clients back in.
pub fn restart(clients: [Str], downtime: Duration = 0s) {
  kill()
  wait(downtime)
  start([])
  for client in clients {
    close(client)
    sign_in(client, client)
  }
}

// ## Talking to it

// Opens a connection, and signs in on it.
pub fn sign_in(connection: Str, client: Str) {
  expect send(connection, "HELLO secret-token-of-{client}").starts_with("OK ")
}

// Sends lines on the named connection, which stays open, and returns what comes back.
pub fn send(connection: Str, lines: Str) -> Text {
  write_bytes(connection, "{lines}\n", 1s).bytes().utf8_lossy().trim_end()
}

pub fn receive(connection: Str) -> Text {
  write_bytes(connection, "", 1s).bytes().utf8_lossy().trim_end()
}

// Sends the lines together, and waits for all their replies.
pub fn send_all(connection: Str, lines: [Text]) -> Text {
  var replies = send(connection, lines.join("\n"))
  for _ in lines {
    if replies.lines().size < lines.size { replies.add("\n{receive(connection)}") }
  }

  replies
}

// Reports 1,250 phones, which is more than one change gives copies to.
pub fn report_crowd(tower: Str, prefix: Int) -> Text {
  lines = List.filled_by(5, line => {
    "REACH {List.filled_by(250, i => "+639{prefix}{line}{i.zero_pad(4)}").join(" ")}"
  })

  send_all(tower, lines)
}
