// The one way to change the stored center.
import tasks
import server/rules
import server/saved_state
import ./center { Center, database }
import ./room

const news = tasks.Notify.new()

pub const progress = tasks.Notify.new()  // Is woken after every change.

// Is woken when there may be something to tell a tower's agent. `database.watch` would wake every
// agent at every save, which swamps the server once there are thousands.
pub fn news_for(tower: Str) -> tasks.Notify { news.derive_from_text(tower) }

// Applies an event and starts the deliveries that it made possible, and returns once both are on
// disk. If the task is stopped before it wakes their agents, they time out and are retried.
pub fn apply<T: Copy + Owned, E: Copy + Owned>(event: saved_state.Edit<Center, T, E>) -> T {
  is_short = room.is_short()
  text_room = room.for_text_deliveries()
  (outcome, towers) = database.change(rules.no_caller(), (center, tx) => {
    center.expire_alerts(tx.now)
    value = event(edit center, edit tx)

    // A quiet phone takes more memory than its last text did, so otherwise a drain would fill it.
    if is_short { center.forget_turns(tx.now) }
    (value, center.dispatch(tx.now, text_room))
  })

  for tower in towers { news_for(tower).wake_all() }

  progress.wake_all()
  outcome
}

// Forgets quiet phones for as long as memory is short, so that nothing is refused for their sake.
// Only what may add something waits while they make way for a large alert's copies too.
pub fn make_room(may_add: Bool) {
  while room.is_short(counts_reserved: may_add)
      and not database.state().backlog.quiet_since(Clock.now(), 1).is_empty() {
    apply((center, tx) => {
      tx.allow_when_full()
      center.forget_turns(tx.now)
    })
  }
}
