// The message center's whole state, and the events that change it.
import server/saved_state
import server/store
import ./backlog { Backlog, Message, MessageId }
import ./terms { Phone }

pub type Center { pub readonly backlog: Backlog = Backlog() }

pub Center is store.Tables

pub Center is saved_state.Stored {
  fn rules(_before: Center, _after: Center, edit _tx: saved_state.Tx) {}
}

pub const database = saved_state.Database<Center>.new()

pub fn Center.new() -> Center { Center {} }

// ## Messages

pub fn Center.submit(edit self, phone: Phone, take message: Message) -> MessageId {
  @backlog.add(phone, message)
}
