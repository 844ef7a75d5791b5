// The message center's whole state, and the events that change it.
part dispatch, rules

import server/saved_state
import server/store
import ./backlog { Backlog, Message, MessageId, MessageKey }
import ./coverage { CallId, Coverage }
import ./deliveries { Deliveries, Delivery, DeliveryId }
import ./lineup { Candidate, Lineup, Offer }
import ./network { Network, Node, root }
import ./terms { Capacity, Name, Phone, Rejection }

// The most deliveries that one change starts or times out, since other changes wait for it.
const batch_size = 1_000

pub data Timing { timeout: Duration, retry_delay: Duration }

pub type Center {
  pub readonly backlog: Backlog = Backlog(),
  pub readonly network: Network = Network(),
  pub readonly coverage: Coverage = Coverage(),
  pub readonly deliveries: Deliveries = Deliveries(),
  lineup: Lineup = Lineup(),
}

pub Center is store.Tables

pub const database = saved_state.Database<Center>.new()

pub fn Center.new() -> Center { Center {} }

// ## Messages

pub fn Center.submit(edit self, phone: Phone, take message: Message) -> MessageId {
  id = @backlog.add(phone, message)
  @refresh_phone(phone)
  id
}

// ## The network

pub fn Center.place(edit self, name: Name, take node: Node) {
  @network.place(name, node)
  @refresh_node(name)
}

pub fn Center.set_capacity(edit self, name: Name, capacity: Capacity) {
  node = @network.nodes.get(name) else fail Rejection.missing
  @place(name, Node { ..node, capacity })
}

// ## Agents and their phones

// A new call replaces the tower's last one, whose connection may have died without a word.
pub fn Center.call_in(edit self, tower: Name, call: CallId) {
  node = @network.nodes.get(tower) else fail Rejection.missing
  if node.kind is not :tower { fail Rejection.kind }
  @disconnect(tower)
  @coverage.connect(tower, call)
}

pub fn Center.hang_up(edit self, tower: Name, call: CallId) {
  if @coverage.is_on_call(tower, call) { @disconnect(tower) }
}

fn Center.disconnect(edit self, tower: Name) {
  for phone in @coverage.disconnect(tower) { @refresh_phone(phone) }
}

pub fn Center.reach(edit self, tower: Name, phones: [Phone]) {
  @coverage.reach(tower, phones)
  for phone in phones { @refresh_phone(phone) }
}

pub fn Center.lose(edit self, tower: Name, phones: [Phone]) {
  for phone in phones {
    @coverage.lose(tower, phone)
    @refresh_phone(phone)
  }
}

// ## How a delivery ends

// What a tower says of a delivery.
pub type Answer = delivered | failed | unreachable

pub fn Center.answer(
  edit self,
  edit tx: saved_state.Tx,
  tower: Name,
  id: DeliveryId,
  answer: Answer,
) {
  (message, delivery) = @deliveries.find(tower, id) else fail Rejection.stale
  if delivery.stage is :failed { fail Rejection.stale }

  // A late answer's turn was counted when it timed out.
  is_in_time = delivery.stage is :in_flight
  match answer {
    :delivered => {
      if is_in_time {
        @backlog.count_turn(message.phone)
        @coverage.record_success(tower, @network.node(tower).capacity)
      }

      @deliveries.remove(message)
      @backlog.record_delivery(message)
    }
    :failed if @coverage.tower_of(message.phone) == tower => {
      if is_in_time { @backlog.count_turn(message.phone) }
      @retry_or_abandon(edit tx, message)
    }

    // A failure doesn't count if the phone had left the tower, since that may be what caused it.
    :failed | :unreachable => {
      @coverage.lose(tower, message.phone)
      @deliveries.remove(message)
    }
  }

  @refresh_route(message.phone, delivery.route)
}

fn Center.retry_or_abandon(edit self, edit tx: saved_state.Tx, message: MessageKey) {
  match @backlog.record_failure(message) {
    :kept => @deliveries.rest(message, :failed, tx.now)
    :abandoned => {
      @deliveries.remove(message)
      tx.log_after_commit("message {message.id} is out of retries, and was abandoned")
    }
  }
}

// A timeout costs the phone a turn, or a few silent phones could keep a tower to themselves.
fn Center.time_out(edit self, message: MessageKey, delivery: Delivery, now: Moment) {
  @deliveries.rest(message, :timed_out, now)
  @coverage.record_timeout(delivery.tower)
  @backlog.count_turn(message.phone)
  @refresh_route(message.phone, delivery.route)
}

// ## Time

pub fn Center.needs_tending(self, timing: Timing, now: Moment) -> Bool {
  @lineup.best_at(root) is not none
    or not @deliveries.in_flight_since(now - timing.timeout, 1).is_empty()
    or not @deliveries.resting_since(now - timing.retry_delay, 1).is_empty()
    or not @deliveries.dated_after(now, 1).is_empty()
}

// Ends a batch of the waits that are over.
pub fn Center.tend(edit self, timing: Timing, now: Moment) {
  for (message, delivery) in @deliveries.in_flight_since(now - timing.timeout, batch_size) {
    @time_out(message, delivery, now)
  }

  for message in @deliveries.resting_since(now - timing.retry_delay, batch_size) {
    @deliveries.remove(message)
    @refresh_phone(message.phone)
  }

  // Otherwise, setting the clock back a day would leave links blocked for a day.
  for message in @deliveries.dated_after(now, batch_size) { @deliveries.restart_wait(message, now) }
}
