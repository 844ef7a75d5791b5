// Limits how many of the agents' changes are made at once.
import semaphore
import tasks
import server/listener
import ./center { batch_size }

// Work on many phones or copies goes one change at a time. Otherwise, when many towers came or went
// at once, every other client would wait for all of them.
pub shared port LongWork = semaphore.Semaphore

// A change takes memory until it's saved, so hundreds of agents' at once could get some cut off.
pub shared port ShortWork = semaphore.Semaphore

pub const max_short_work = 32

// `items` is the most phones or copies that the work could touch.
pub fn with_permit<R: Owned, E>(items: Int, work: fn() -> R fails E) -> R {
  {
    if items < batch_size {
      semaphore.with_permit(ShortWork, () => work())
    } else {
      semaphore.with_permit(LongWork, () => work())
    }
  } catch tasks.CancelReason(_) {
    fail listener.EndReason.aborted
  }
}
