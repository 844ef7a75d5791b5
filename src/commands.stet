// Carries out a command, and words its reply. Nothing here waits.
import ./center { Center }
import ./protocol { Command }

pub fn run(edit center: Center, command: Command) -> Text {
  match command {
    :submit(phone, message) => "OK {center.submit(phone, message)}"
  }
}
