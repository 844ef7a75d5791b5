// Plays the agents of many towers against the built server. An agent panics if it's cut off, or if
// one of its answers is refused.
import net
import tasks
import ./harness { Client }
import ./traffic

const no_news = tasks.Notify.new()

pub fn names(tower_count: Int) -> List<Text> { List.filled_by(tower_count, tower => "t{tower}") }

// What the agents have seen between them.
pub shared port Seen = Tally { count_delivery, deliveries, count_report, reports }

pub type Tally { by_phone: Map<Int, Int> = Map(), delivery_count: Int = 0, report_count: Int = 0 }

pub fn Tally.new() -> Tally { Tally {} }

// Returns how many deliveries the phone has now had.
fn Tally.count_delivery(edit self, number: Int) -> Int {
  @delivery_count += 1
  @by_phone.increment(number)
  @by_phone[number]
}

fn Tally.deliveries(self) -> Int { @delivery_count }

fn Tally.count_report(edit self) { @report_count += 1 }

// How many agents have reported all their phones, or have had `ERR full`.
fn Tally.reports(self) -> Int { @report_count }

pub data Habits {
  waits_for_replies: Bool = true,  // Otherwise it writes all its `REACH` lines at once.
  failures_in_ten: Int = 0,        // Of each phone's first delivery.
  least_delay: Duration = 0s,      // Each answer takes from this to three times as long.
}

data Answer { at: MonotonicTime, line: Text }

type Agent {
  habits: Habits,
  reports: List<Text>,
  reports_sent: Int = 0,
  reports_taken: Int = 0,
  has_reported: Bool = false,
  report_at: MonotonicTime,
  ping_at: MonotonicTime,
  answers: Heap<Answer> = Heap(),
  awaited: Deque<Bool> = Deque(),  // For each reply that's still to come, whether it's a report's.
}

// Reports these phones and answers deliveries, until it's canceled.
pub fn play(port: net.Port, tower: Int, first_phone: Int, phone_count: Int, habits: Habits) {
  reports = traffic.about_phones("REACH", first_phone, phone_count)
  var agent = Agent { habits, reports, report_at: Clock.monotonic(), ping_at: Clock.monotonic() }
  {
    var client = Client(port, "t{tower}")
    while not tasks.is_canceled() {
      client.connection.send_while_reading(agent.next_lines(), 1 << 24)
      if client.connection.wait_for_input_or(no_news, 50ms, () => false) is not :input { continue }

      agent.take_in(client.connection.read_line(4_096).utf8_lossy())
      while client.connection.buffered().has('\n') {
        agent.take_in(client.connection.read_line(4_096).utf8_lossy())
      }
    }
  } catch e {
    if tasks.is_canceled() { return }
    Log.line("t{tower}'s connection ended: {e}")
    panic("an agent was cut off")
  }
}

fn Agent.next_lines(edit self) -> Text {
  now = Clock.monotonic()
  var lines = ""
  while @reports_sent < @reports.size and now >= @report_at {
    if @habits.waits_for_replies and @reports_sent > @reports_taken { break }
    lines.add("{@reports[@reports_sent]}\n")
    @reports_sent += 1
    @awaited.push_back(true)
  }

  while @answers.peek() is some(next) and next.at <= now {
    lines.add(next.line)
    _ = @answers.pop((a, b) => a.at < b.at)
    @awaited.push_back(false)
  }

  if now >= @ping_at {
    lines.add("PING\n")
    @awaited.push_back(false)
    @ping_at = now + 20s
  }

  lines
}

fn Agent.take_in(edit self, line: Str) {
  if line.words().list() is ["DELIVER", id, _, _, to, ..] { return @answer(id, to) }

  is_report = @awaited.pop_front() == true
  if is_report and line == "ERR full" and @habits.waits_for_replies {
    @reports_sent -= 1
    @report_at = Clock.monotonic() + 5s
  } else if line != "OK" {
    Log.line("an agent was told {line}")
    panic("an agent's line was refused")
  } else if is_report {
    @reports_taken += 1
  }

  if not @has_reported and (line == "ERR full" or @reports_taken == @reports.size) {
    @has_reported = true
    Seen.count_report()
  }
}

fn Agent.answer(edit self, id: Str, to: Str) {
  number = to.to_int() else panic("a delivery was malformed")
  is_failure = Seen.count_delivery(number) == 1 and number % 10 < @habits.failures_in_ten
  delay = @habits.least_delay + @habits.least_delay * Random.below(201) / 100
  line = "{if is_failure { "FAIL" } else { "ACK" }} {id}\n"
  @answers.push(Answer { at: Clock.monotonic() + delay, line }, (a, b) => a.at < b.at)
}
