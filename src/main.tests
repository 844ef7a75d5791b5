// These tests run the real main on a simulated network, disk and clock.
import tasks
import server/scenarios { power_loss, start, write_bytes }

with scenarios

const ana = "+639170000001"

fn with_server(scenario: fn()) {
  scenarios.run(main, settings: ["--listen", "127.0.0.1:8090", "--data", "data"], scenario)
}

// Sends lines on the named connection, which stays open, and returns what comes back.
fn send(connection: Str, lines: Str) -> Text {
  write_bytes(connection, "{lines}\n", 1s).bytes().utf8_lossy().trim_end()
}

test "clients that submit at once each get a different id, which a restart doesn't reuse" {
  with_server(() => {
    replies = simulate(only: [], () => tasks.map_index(3, i => send("{i}", "TEXT {ana} Nanay hi")))
    expect replies.sorted() == ["OK 1", "OK 2", "OK 3"]

    power_loss()
    start([])
    expect send("later", "TEXT {ana} Nanay hi") == "OK 4"
  })
}
