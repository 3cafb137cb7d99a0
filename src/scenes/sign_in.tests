// Signing in, and the users file.
import server/scenarios { send_sigterm, start, write_bytes }
import ../main { with_machine }
import ./helpers {
  Caller, hello, hello_line, send, start_server, try_to_start, users_file, with_nobody_signed_in,
  with_server,
}

with scenarios

const two_users = "ann 1 token-for-tests-ann\neve 2 token-for-tests-eve\n"

test "nothing is run for a client that hasn't signed in" {
  with_server(() => {
    for (first, error) in [("QUEUE LOT1", "sign_in_first"), ("HELLO guess", "bad_token")] {
      reply = write_bytes(first, "{first}\nLODGE r1 LOT1 lease to Di\n", 1s)
      expect reply.bytes() == "ERR {error}\n" and reply.is_closed()
    }

    expect send("stranger", "x".repeat(3_000)) == "ERR too_long"
    expect send("bob", "QUEUE LOT1") == "OK 0"
  })
}

test "lines may end with CR LF, and a lower-case verb or a second HELLO is just refused" {
  with_server(() => {
    for (request, reply) in [
      (hello_line("ann"), "OK ann conveyancer\n"),
      ("LODGE a LOT1 lease to Di", "OK 1\n"),
      ("queue LOT1", "ERR unknown_command\n"),
      (hello_line("ann"), "ERR unknown_command\n"),
      ("QUEUE LOT1", "OK 1\n1 LOT1 lease ann pending\n"),
    ] {
      expect write_bytes("ann-2", "{request}\r\n", 1s).bytes() == reply
    }

    shown = write_bytes("ann-2", "SHOW 1\r\n", 1s).bytes().utf8_lossy()
    expect shown.starts_with("OK 2\n") and shown.ends_with(" ann lodged a to Di\n")
    expect not shown.contains("\r")
  })
}

test "the desk won't start unless each user has exactly one role" {
  extra = each("ann 2 another-token-for-ann\n", "dan 3 token-for-tests-dan\n")
  with_machine(users_file + extra, () => { expect try_to_start().exit_code == 2 })
}

test "the desk won't start if a user's second token has no role" {
  (name, role) = each(("eve", 0), ("eve", 3), ("ann", 0))
  users_with_old_token = "{two_users}{name} {role} old-token-for-tests\n"
  with_machine(users_with_old_token, () => {
    ended = try_to_start()
    expect ended.exit_code == 2
    expect ended.stderr.contains("the user {name} needs role 1 (conveyancer) or 2 (examiner)")
  })
}

test "a user may have several tokens with the same role" {
  with_nobody_signed_in(two_users + "eve 2 token-for-tests-eve-spare\n", () => {
    for owner in ["eve", "eve-spare"] { expect hello(owner, owner) == "OK eve examiner" }
  })
}

test "a restart takes up the users file's new tokens and roles" {
  with_server(() => {
    expect send("ann", "LODGE r1 LOT1 transfer to Cy") == "OK 1"
    send_sigterm()
    scenarios.write_file("users", "eve 1 token-for-tests-eve\n")
    start([])
    expect hello("ann-2", "ann") == "ERR bad_token"
    expect hello("eve-2", "eve") == "OK eve conveyancer"
    expect send("eve-2", "REGISTER 1") == "ERR not_allowed"
  })
}

// ## Any users file

// Any role that the users file can have.
type RoleCode = Int where 0 <= it <= 1 << 30

type Layout = plain | padded | crlf | comment

// It has its caller's usual role, unless it has a `code`.
data UsersLine { caller: Caller, code: RoleCode?, layout: Layout }

fn UsersLine.role(self) -> Int {
  @code else if @caller is :ann { 1 } else { 2 }
}

fn UsersLine.written(self, token: Str) -> Text {
  match @layout {
    :plain => "{@caller.name} {@role()} {token}\n"
    :padded => " \t{@caller.name}\t 0{@role()}\t{token} \n\n"
    :crlf => "{@caller.name} {@role()} {token}\r\n"
    :comment => "# {@role()} {token}\n"
  }
}

test "whatever the users file has, each token gets its own line's role, or the desk won't start" (
  lines: [UsersLine; 3],
  has_byte_order_mark: Bool,
) {
  var file: Text = if has_byte_order_mark { "\u{feff}" } else { "" }
  for index, line in lines { file.add(line.written("token-for-tests-{index}")) }

  live = lines.filter(line => line.layout is not :comment)
  is_valid = live.all(line => {
    line.role() is 1 | 2
      and live.all(other => other.caller != line.caller or other.role() == line.role())
  })

  with_machine(file, () => {
    if not is_valid {
      expect try_to_start().exit_code == 2
      return
    }

    start_server()
    for index, line in lines {
      role = if line.role() == 1 { "conveyancer" } else { "examiner" }
      expect hello("{index}", "{index}")
        == if line.layout is :comment { "ERR bad_token" } else { "OK {line.caller.name} {role}" }
    }
  })
}
