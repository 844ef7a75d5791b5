// The message center's whole state. The events that change it are in its parts, apart from the one
// that adds a message.
part alerting, answers, dispatch, tending, timeouts, towers, turns
part promises, proofs/tournament, rules, validity

import system
import server/saved_state
import server/store
import ./alerts { Alerts, NewAlert, is_in_area, max_live_alerts }
import ./backlog {
  Backlog, Fate, Kind, Message, MessageId, MessageKey, NewMessage, copy_key, kind_of,
}
import ./coverage { CallId, Coverage }
import ./cutoffs { Cutoffs, RetryClock }
import ./deliveries { Deliveries, Delivery, DeliveryId }
import ./footprint
import ./lineup { Candidate, Lineup, Offer }
import ./network { Network, Node, hop_at, root, route_has_no_repeats, route_is_unique }
import ./rounds { Round, Rounds }
import ./terms { Capacity, Name, Phone, Rejection }

// The most deliveries that one change starts or times out, phones that it forgets, or copies of an
// alert that it makes or drops, since other changes wait for it.
pub const batch_size = 1_000

// Only `answer` and `end_retry_delays` can remove a message or spend a retry. Every other event
// claims to keep them all. A copy of an alert can also go by `drop_copy`, once its alert has ended.
pub type Center {
  pub readonly backlog: Backlog = Backlog(),
  pub readonly alerts: Alerts = Alerts(),
  pub readonly network: Network = Network(),
  pub readonly coverage: Coverage = Coverage(),
  pub readonly deliveries: Deliveries = Deliveries(),
  pub readonly rounds: Rounds = Rounds(),
  pub readonly lineup: Lineup = Lineup(),
}

pub Center is store.Tables

pub const database = saved_state.Database<Center>.new()

pub fn Center.new() -> Center { Center {} }

pub fn Center.submit(edit self, phone: Phone, take message: NewMessage) -> MessageId {
  claim @follows_event(old self)
  claim @backlog.keeps_all_of(old @backlog)

  // It's held as it was given, under the id that its sender is told, and nothing else is added.
  spec added = (phone, (old message).kind.priority, result)
  claim @backlog.messages.row(added) == old message
  claim every key: MessageKey {
    key == added or @backlog.messages.row(key) == (old @backlog).messages.row(key)
  }

  // It's newer than every held message, and sorts after the phone's others of its kind.
  claim every key: MessageKey {
    if (old @backlog).is_valid() and (old @backlog).messages.row(key) is some(earlier) {
      key.2 < result and (key.0 != phone or earlier.kind != (old message).kind or key < added)
    }
  }

  id = @backlog.add(phone, message)
  proof stays_current(old self, self)
  @refresh_phone(phone)
  id
}

// Returns a held message, which may be a copy of an alert.
pub fn Center.message(self, key: MessageKey) -> Message {
  retries_left = @backlog.copies.get(key) else return @backlog.message(key)
  notice = @alerts.notices.get(key.2) else panic("an alert's body is kept while it has copies")
  Message { ..notice, retries_left }
}
