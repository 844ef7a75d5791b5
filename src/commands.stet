// Carries out a command, and words its reply. Nothing here waits.
import ./access { Client }
import ./center { Center }
import ./protocol { Command }
import ./reports
import ./terms { Rejection }

pub fn respond(edit center: Center, client: Client, line: [u8]) -> Text {
  run(edit center, client, protocol.parse(line)) catch reason { "ERR {reason.name}" }
}

fn run(edit center: Center, client: Client, command: Command) -> Text {
  if not command.is_open_to(client.role) { fail Rejection.denied }
  match command {
    :submit(phone, message) => return "OK {center.submit(phone, message)}"
    :place(name, node) => center.place(name, node)
    :set_capacity(name, capacity) => center.set_capacity(name, capacity)
    :show_phone(phone) => return "OK {reports.on_phone(center, phone)}"
    :show_node(name) => return "OK {reports.on_node(center, name)}"
    :reach(phones) => center.reach(client.name, phones)
    :lose(phones) => center.lose(client.name, phones)
    :acknowledge(id) => center.acknowledge(client.name, id)
    :ping => {}
  }

  "OK"
}
