// The answers to an operator's questions.
import ./center { Center }
import ./terms { Phone }

pub fn on_phone(center: Center, phone: Phone) -> Text {
  "held={center.backlog.queue_of(phone).count()} tower={center.coverage.tower_of(phone) else "-"}"
}
