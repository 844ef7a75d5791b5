// The one way to change the stored center.
import server/rules
import server/saved_state
import ./center { Center, database }

// Applies an event and starts the deliveries that it made possible, and returns once both are on
// disk.
pub fn apply<T: Copy + Owned, E: Copy + Owned>(event: saved_state.Edit<Center, T, E>) -> T {
  database.change(rules.no_caller(), (center, tx) => {
    outcome = event(edit center, edit tx)
    center.dispatch(tx.now)
    outcome
  })
}
