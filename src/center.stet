// The message center's whole state, and the events that change it.
import server/saved_state
import server/store
import ./backlog { Backlog, Message, MessageId }
import ./network { Network, Node }
import ./terms { Capacity, Name, Phone, Rejection }

pub type Center {
  pub readonly backlog: Backlog = Backlog(),
  pub readonly network: Network = Network(),
}

pub Center is store.Tables

pub Center is saved_state.Stored {
  fn rules(_before: Center, _after: Center, edit _tx: saved_state.Tx) {}
}

pub const database = saved_state.Database<Center>.new()

pub fn Center.new() -> Center { Center {} }

// ## Messages

pub fn Center.submit(edit self, phone: Phone, take message: Message) -> MessageId {
  @backlog.add(phone, message)
}

// ## The network

pub fn Center.place(edit self, name: Name, take node: Node) { @network.place(name, node) }

pub fn Center.set_capacity(edit self, name: Name, capacity: Capacity) {
  node = @network.nodes.get(name) else fail Rejection.missing
  @place(name, Node { ..node, capacity })
}
