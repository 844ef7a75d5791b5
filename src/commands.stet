// Carries out a command, and words its reply. Nothing here waits.
import ./access { Role }
import ./center { Center }
import ./protocol { Command }
import ./terms { Rejection }

pub fn respond(edit center: Center, role: Role, line: [u8]) -> Text {
  run(edit center, role, protocol.parse(line)) catch reason { "ERR {reason.name}" }
}

fn run(edit center: Center, role: Role, command: Command) -> Text {
  if not command.is_open_to(role) { fail Rejection.denied }
  match command {
    :submit(phone, message) => return "OK {center.submit(phone, message)}"
    :place(name, node) => center.place(name, node)
    :set_capacity(name, capacity) => center.set_capacity(name, capacity)
  }

  "OK"
}
