// Every estimate of how many bytes something takes. room.stet says how many it may take.
import ./backlog { Message }
import ./deliveries { Delivery }
import ./terms { max_body_size }

// ## Messages and phones

const notice_overhead = 100  // Its keys and its other fields.

pub fn of_notice(notice: Message) -> Size {
  notice_overhead + notice.sender.size + notice.body.size
}

// What draining it will add. Its phone's turns take 16, and the rest is toward deliveries.
pub const per_text_in_line = 40

pub const per_quiet_phone = 35  // The least that forgetting one frees.

// The most that a link, a tower or a reachable phone needs while it's being added.
pub const per_network_entry = 2_000

// ## Deliveries

// This leaves out its phone's place in line. The stages differ by the indexes that they're in.
pub fn of_delivery(delivery: Delivery) -> Size {
  (overhead, per_hop, times_each_name_is_kept) = match delivery.stage {
    :in_flight => (100, 25, 2)
    :timed_out => (120, 0, 1)
    :failed => (60, 0, 1)
  }

  names = delivery.route.sum(hop => hop.size)
  overhead + per_hop * delivery.route.size + times_each_name_is_kept * names
}

pub const per_timer_batch = 16_000_000  // The most that a whole one needs.

// ## Alerts

pub const per_alert = max_body_size

// These are a little over what README.md gives as measured.
pub const per_copy = 45
pub const per_unsaved_copy = 400
const per_offer = 60  // A phone's place in the lineup takes this, and its tower's name.

pub fn of_copies(tower: Str, copies: Int, offers: Int) -> Int {
  copies * per_copy + offers * (per_offer + tower.size)
}
