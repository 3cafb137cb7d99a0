// Who may connect, and in which role.
import net
import server/auth_throttle
import server/config
import ./refusal { Refusal }

// `code` is how the users file writes the role.
pub table Role | code: Int {
  conveyancer  | 1
  examiner     | 2
}

pub data User { name: Text, role: Role }

pub type Users { tokens: config.Tokens, roles: Map<Text, Role> }

// Each name needs exactly one role, so that nobody can lodge and examine at the same time.
pub fn load(file: Path) -> Users {
  tokens = config.tokens_from_file(file)
  var roles = Map<Text, Role>()
  for role in Role.all {
    for name in tokens.names_with(role.code) {
      if roles.get(name) is some(other) and other != role {
        fail config.exit_error(2, "the user {name} has both roles")
      }

      roles[name] = role
    }
  }

  if tokens.names().first_where(name => not roles.has(name)) is some(name) {
    fail config.exit_error(2, "the user {name} needs role 1 (conveyancer) or 2 (examiner)")
  }

  Users { tokens, roles }
}

pub fn Users.sign_in(self, socket: net.Conn, token: Str) -> User fails Refusal {
  match auth_throttle.verify_token_text(socket, token, @tokens) {
    :valid(name) => User { name, role: @roles.get(name) else panic("load gave every name a role") }
    :invalid => fail Refusal.bad_token
    :try_later => fail Refusal.try_later
  }
}
