// Plays an agent for ta that keeps talking, but leaves its deliveries unanswered.
import ./phones { ana, ben, cora, dan }
import ./scene { quick_times, send, with_network }

// Starts a server with quick times, whose tower ta reaches everyone.
pub fn with_quick_times(scenario: fn()) {
  with_network(quick_times, () => {
    expect send("ta", "REACH {ana} {ben} {cora} {dan}") == "OK"
    scenario()
  })
}

// Has ta send PING every 100 ms, until it's sent a delivery or this time has passed.
pub fn receive_pinging(time: Duration = 1s) -> Text {
  deadline = Clock.monotonic() + time
  while Clock.monotonic() < deadline {
    deliveries = send("ta", "PING").lines().filter(line => line != "OK")
    if not deliveries.is_empty() { return deliveries.join("\n") }
  }

  ""
}

// Expects ta to be sent Ana's first text as each of these deliveries, and doesn't answer them.
pub fn expect_tries(ids: [Int]) {
  for id in ids {
    expect receive_pinging() == "DELIVER {id} 1 text {ana} Nanay one"
  }
}

// Waits until the delivery that ta was just sent is in its retry delay.
pub fn wait_for_timeout() { expect receive_pinging(300ms) == "" }

pub fn expect_no_more_deliveries() { expect receive_pinging(5s) == "" }
