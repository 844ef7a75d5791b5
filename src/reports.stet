// The answers to an operator's questions.
import ./backlog { MessageId }
import ./center { Center }
import ./terms { Name, Phone, Rejection }

pub fn on_phone(center: Center, phone: Phone) -> Text {
  "held={center.backlog.held_for(phone)} tower={center.coverage.tower_of(phone) else "-"}"
}

pub fn on_node(center: Center, name: Name) -> Text {
  node = center.network.nodes.get(name) else fail Rejection.missing
  report = "parent={node.parent} capacity={node.capacity} load={center.deliveries.load_on(name)}"
  if node.kind is :link { return report }

  coverage = center.coverage
  "{report} allowance={coverage.allowance_of(name)} phones={coverage.phone_count(name)}"
}

pub fn on_alert(center: Center, id: MessageId) -> Text {
  tally = center.alerts.tallies.get(id) else fail Rejection.missing
  gone = "delivered={tally.delivered} abandoned={tally.abandoned} dropped={tally.dropped}"
  "state={center.alerts.endings.get(id)?.name else "live"} held={tally.held} {gone}"
}

pub fn totals(center: Center) -> Text {
  backlog = center.backlog
  "held={backlog.held()} delivered={backlog.delivered} abandoned={backlog.abandoned}"
}
