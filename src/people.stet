// Who may use the broker. The operator's file gives each person a name, a role and a token.
import net
import server/auth_throttle
import server/config
import ./refusals { Refusal }

// `number` is how the file writes the role. A researcher may also do all that a collector does.
pub table Role | number: Int {
  collector    | 1
  researcher   | 2
}

// Only `sign_in` makes one.
pub type Person { pub readonly name: Text, pub readonly role: Role }

pub type Roster { tokens: config.Tokens, roles: Map<Text, Role> }

pub fn read_roster(file: Path) -> Roster {
  tokens = config.tokens_from_file(file)
  var roles = Map<Text, Role>()
  for role in Role.all {
    for name in tokens.names_with(role.number) {
      if roles.has(name) and roles.get(name) != role {
        fail config.exit_error(2, "{name} has two roles")
      }

      roles[name] = role
    }
  }

  for name in tokens.names() {
    if not roles.has(name) {
      fail config.exit_error(2, "the role of {name} has to be 1 or 2")
    }
  }

  Roster { tokens, roles }
}

pub fn Roster.sign_in(self, socket: net.Conn, token: Str) -> Person {
  // It's the token's owner, with the role that the roster gives them.
  claim if succeeds {
    @roles.get(result.name) == result.role
      and auth_throttle.verify_token_text(_, token, @tokens) returned :valid(result.name)
  }

  match auth_throttle.verify_token_text(socket, token, @tokens) {
    :valid(name) => Person { name, role: @roles.get(name) else panic("every name has a role") }
    :invalid => fail Refusal.bad_token
    :try_later => fail Refusal.try_later
  }
}
