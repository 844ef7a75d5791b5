// The message center's whole state, and the events that change it.
import server/saved_state
import server/store
import ./backlog { Backlog, Message, MessageId }
import ./coverage { CallId, Coverage }
import ./network { Network, Node }
import ./terms { Capacity, Name, Phone, Rejection }

pub type Center {
  pub readonly backlog: Backlog = Backlog(),
  pub readonly network: Network = Network(),
  pub readonly coverage: Coverage = Coverage(),
}

pub Center is store.Tables

pub Center is saved_state.Stored {
  fn rules(_before: Center, _after: Center, edit _tx: saved_state.Tx) {}
}

pub const database = saved_state.Database<Center>.new()

pub fn Center.new() -> Center { Center {} }

// ## Messages

pub fn Center.submit(edit self, phone: Phone, take message: Message) -> MessageId {
  @backlog.add(phone, message)
}

// ## The network

pub fn Center.place(edit self, name: Name, take node: Node) { @network.place(name, node) }

pub fn Center.set_capacity(edit self, name: Name, capacity: Capacity) {
  node = @network.nodes.get(name) else fail Rejection.missing
  @place(name, Node { ..node, capacity })
}

// ## Agents and their phones

// A new call replaces the tower's last one, whose connection may have died without a word.
pub fn Center.call_in(edit self, tower: Name, call: CallId) {
  node = @network.nodes.get(tower) else fail Rejection.missing
  if node.kind is not :tower { fail Rejection.kind }
  @disconnect(tower)
  @coverage.connect(tower, call)
}

pub fn Center.hang_up(edit self, tower: Name, call: CallId) {
  if @coverage.is_on_call(tower, call) { @disconnect(tower) }
}

fn Center.disconnect(edit self, tower: Name) { _ = @coverage.disconnect(tower) }

pub fn Center.reach(edit self, tower: Name, phones: [Phone]) { @coverage.reach(tower, phones) }

pub fn Center.lose(edit self, tower: Name, phones: [Phone]) {
  for phone in phones { @coverage.lose(tower, phone) }
}
