// Who may connect, and in which role.
import io
import net
import server/auth_throttle
import server/config
import ./refusal { Refusal }

// `code` is how the users file writes the role.
pub table Role | code: Int {
  conveyancer  | 1
  examiner     | 2
}

pub data User { name: Text, role: Role }

pub type Users { tokens: config.Tokens, roles: Map<Text, Role> }

// A token signs in with its name's role, so every line needs a role, and the same one as that
// name's other lines. Nobody can then lodge and examine at the same time.
pub fn load(file: Path) -> Users {
  tokens = config.tokens_from_file(file)
  var roles = Map<Text, Role>()
  for code in numbers_in(file) {
    for name in tokens.names_with(code) {
      role = Role.all.first_where(known => known.code == code)
        else fail config.exit_error(2, "the user {name} needs role 1 (conveyancer) or 2 (examiner)")
      if roles.get(name) is some(other) and other != role {
        fail config.exit_error(2, "the user {name} has both roles")
      }

      roles[name] = role
    }
  }

  Users { tokens, roles }
}

// `config.Tokens` can say who has a role, but not which roles it has. So this reads the file again
// for every number in it, which has to include them however the lines are laid out.
fn numbers_in(file: Path) -> Set<Int> {
  if io.stat(file)?.kind is not some(:file) {
    fail config.exit_error(2, "the users file has to be an ordinary file, since it's read twice")
  }

  Set.of(io.read_text(file).words().filter_map(word => word.parse_digits(10)))
}

pub fn Users.sign_in(self, socket: net.Conn, token: Str) -> User fails Refusal {
  match auth_throttle.verify_token_text(socket, token, @tokens) {
    :valid(name) => User { name, role: @roles.get(name) else panic("load gave every name a role") }
    :invalid => fail Refusal.bad_token
    :try_later => fail Refusal.try_later
  }
}
