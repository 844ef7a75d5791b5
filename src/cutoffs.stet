// How far time has gone for the deliveries. timers.stet works this out, and says why it can differ
// from one tower to the next.
import ./deliveries { DeliveryId }

// How far time has gone for a tower. Its deliveries up to `last_overdue` have had their time to be
// answered, and the retry delays of its timeouts have run until `at`.
pub data Cutoff { last_overdue: DeliveryId, at: Moment }

pub fn Cutoff.earlier(self, other: Cutoff) -> Cutoff {
  Cutoff { last_overdue: min(@last_overdue, other.last_overdue), at: min(@at, other.at) }
}

// By tower. One that has none keeps its deliveries as they are, apart from failed ones.
pub type Cutoffs = Map<Text, Cutoff>

// Tells which retry delays are over at one moment. A delivery that timed out can still be answered,
// so its delay has to be over by its tower's cutoff too.
pub data RetryClock { delay: Duration, now: Moment, cutoffs: read Cutoffs }
