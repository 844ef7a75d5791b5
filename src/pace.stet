// Keeps the timer from getting ahead of an agent's call. A busy center may be slow to write a
// delivery, or to get to its answer, and neither is the tower's time. So before the timer acts on a
// tower's deliveries, it asks the call to catch up with all that its agent had sent by then.
import net
import server/listener
import ./changes
import ./coverage { CallId }
import ./cutoffs { Cutoff, Cutoffs }
import ./deliveries { DeliveryId }
import ./stopwatch { Stopwatch }
import ./terms { Name }

// Otherwise an agent that never paused could keep its deliveries in flight for ever. A full tower's
// report takes 1.2 MB at most, with one phone to a line.
const max_bytes_ahead = 2 << 20

// With this many bytes waiting, TCP may have made the agent pause. The socket can then be empty for
// a round trip, though there's more to come that was sent long ago.
const backlog_size = 16 << 10
const longest_pause = 600ms

// A call has reached this cutoff once it has carried out this much more of its input.
data Goal { cutoff: Cutoff, bytes_ahead: Int = max_bytes_ahead }

type CallPace {
  tower: Name,
  last_sent: DeliveryId,
  stopwatch: Stopwatch,  // timers.stet says why it needs one of its own.
  time_writing: Duration? = none,
  time_since_backlog: Duration = longest_pause,
  goal: Goal? = none,
  reached: Cutoff? = none,
}

pub shared port Pace = OpenCalls {
  open,
  close,
  begin_write,
  end_write,
  is_asked,
  count_input,
  advance,
  ask,
  cutoffs_reached,
}

pub type OpenCalls { timeout: Duration, calls: Map<CallId, CallPace> = Map() }

pub fn OpenCalls.new(timeout: Duration) -> OpenCalls { OpenCalls { timeout } }

// ## What a call says

// The deliveries up to `last_id` are from before this call.
fn OpenCalls.open(edit self, id: CallId, tower: Name, last_id: DeliveryId) {
  @calls[id] = CallPace { tower, last_sent: last_id, stopwatch: Stopwatch(@timeout, last_id) }
}

fn OpenCalls.close(edit self, id: CallId) { @calls.swap_remove(id) }

fn OpenCalls.begin_write(edit self, id: CallId) { @calls[id].time_writing = 0s }

fn OpenCalls.end_write(edit self, id: CallId, last_sent: DeliveryId) {
  edit call = @calls[id]
  call.time_writing = none
  call.last_sent = last_sent
}

// Whether the call should find out how much of its input is waiting.
fn OpenCalls.is_asked(self, id: CallId) -> Bool {
  @calls[id].goal is not none and @calls[id].time_since_backlog >= longest_pause
}

// The call has carried out `done` more bytes, and has read `waiting` more. `is_all` is whether it's
// sure that no more has arrived.
fn OpenCalls.count_input(edit self, id: CallId, done: Int, waiting: Int, is_all: Bool) {
  edit call = @calls[id]
  if done + waiting >= backlog_size { call.time_since_backlog = 0s }

  edit goal = call.goal else return
  goal.bytes_ahead -= done
  if is_all and call.time_since_backlog >= longest_pause {
    goal.bytes_ahead = min(goal.bytes_ahead, waiting)
  }

  if goal.bytes_ahead > 0 { return }

  call.reached = goal.cutoff
  call.goal = none
}

// Tells the timer that the first `count` of these lines are done, and what's still waiting.
pub fn report_progress(
  edit connection: listener.Connection,
  id: CallId,
  lines: [List<u8>],
  count: Int,
) {
  is_all = Pace.is_asked(id) and buffer_all_input(edit connection)
  buffered = connection.buffered().find_last('\n').map(end => end + 1) else 0
  Pace.count_input(id, size_of(lines[..count]), size_of(lines[count..]) + buffered, is_all)
}

fn size_of(lines: [List<u8>]) -> Int { lines.sum(line => line.size + 1) }

// Reads what has arrived, without waiting. Returns false if there's more, as past 64 KB.
fn buffer_all_input(edit connection: listener.Connection) -> Bool {
  _ = connection.wait_for(changes.progress, 0s, () => false)
  Net.peek(connection.socket) is :quiet
}

// ## What the timer asks

fn OpenCalls.advance(edit self, time: Duration) {
  for _, edit call in @calls {
    call.stopwatch.advance(time)
    call.stopwatch.start(call.last_sent)
    call.time_since_backlog += time
    if edit call.time_writing is some(total) { total += time }
  }
}

// Asks the calls of these towers to catch up. One that's still doing so keeps its earlier goal.
fn OpenCalls.ask(edit self, towers: Set<Text>, cutoff: Cutoff) {
  for _, edit call in @calls {
    if not towers.has(call.tower) { continue }

    last_overdue = min(cutoff.last_overdue, call.stopwatch.last_overdue)
    if call.goal is none {
      call.goal = Goal { cutoff: Cutoff { ..cutoff, last_overdue } }
    }

    changes.news_for(call.tower).wake_all()
  }
}

// Returns how far toward `cutoff` the timer may go at each of these towers, if at all.
fn OpenCalls.cutoffs_reached(self, towers: Set<Text>, cutoff: Cutoff) -> Cutoffs {
  var cutoffs = Map.of(towers.keys(), tower => (tower, cutoff))
  for _, call in @calls {
    // An agent that has stopped reading can't blame the center, and mustn't keep its link.
    if call.time_writing is some(time) and time > @timeout { continue }

    so_far = cutoffs.get(call.tower) else continue
    match call.reached {
      some(reached) => cutoffs[call.tower] = so_far.earlier(reached)
      none => _ = cutoffs.swap_remove(call.tower)
    }
  }

  cutoffs
}
