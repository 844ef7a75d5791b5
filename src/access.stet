// Who a client is. `Command.is_open_to` says what each role may do.
import net
import server/auth_throttle
import server/config
import ./terms { Name }

// The number is how the tokens file gives the role.
pub table Role | number: Int {
  tower        | 0
  sender       | 1
  operator     | 2
}

// A tower's agent has the name of its tower.
pub data Client { name: Name, role: Role }

pub type Roster { tokens: config.Tokens, clients: Map<Text, Client> }

pub fn read_roster(file: Path) -> Roster {
  tokens = config.tokens_from_file(file)
  var clients = Map<Text, Client>()
  for role in Role.all {
    for text in tokens.names_with(role.number) {
      name = Name.of(text) else fail config.exit_error(2, "{text} isn't a valid client name")
      if clients.get_or_insert(name, Client { name, role }).role != role {
        fail config.exit_error(2, "{name} has more than one role")
      }
    }
  }

  for name in tokens.names() {
    if not clients.has(name) {
      fail config.exit_error(2, "the role of {name} isn't 0, 1 or 2")
    }
  }

  Roster { tokens, clients }
}

pub fn Roster.sign_in(self, socket: net.Conn, token: Str) -> auth_throttle.Outcome<Client> {
  match auth_throttle.verify_token_text(socket, token, @tokens) {
    :valid(name) => :valid(@clients.get(name) else panic("every token has a client"))
    :invalid => :invalid
    :try_later => :try_later
  }
}
