// Times the deliveries in flight. They're started in the order of their ids, and all have the same
// time, so one id says which are overdue.
import ./deliveries { DeliveryId }

// When the deliveries up to this one are overdue, by the stopwatch.
data Deadline { last_id: DeliveryId, at: Duration }

pub type Stopwatch {
  timeout: Duration,
  elapsed: Duration = 0s,
  deadlines: Deque<Deadline> = Deque(),
  pub readonly last_overdue: DeliveryId,
}

pub fn Stopwatch.new(timeout: Duration, last_overdue: DeliveryId = 0) -> Stopwatch {
  Stopwatch { timeout, last_overdue }
}

pub fn Stopwatch.is_running(self) -> Bool { not @deadlines.is_empty() }

// Starts to time the deliveries up to this one, apart from those that it has seen before.
pub fn Stopwatch.start(edit self, last_id: DeliveryId) {
  last_seen = @deadlines.last()?.last_id else @last_overdue
  if last_id > last_seen {
    @deadlines.push_back(Deadline { last_id, at: @elapsed + @timeout })
  }
}

pub fn Stopwatch.advance(edit self, time: Duration) {
  @elapsed += time
  while @deadlines.first() is some(deadline) and deadline.at <= @elapsed {
    @last_overdue = deadline.last_id
    _ = @deadlines.pop_front()
  }
}
