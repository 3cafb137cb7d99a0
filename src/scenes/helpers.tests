// What the scenes share. A scene runs the real main on a simulated network, disk and clock.
import time
import server/scenarios {
  CommandResult, checkpoint, close, power_loss, run_command, send_sigterm, start, write_bytes,
}
import ../main { with_machine }

pub const users_file = """
  ann 1 token-for-tests-ann
  bob 1 token-for-tests-bob
  cat 1 token-for-tests-cat
  eve 2 token-for-tests-eve

  """

const everyone: List<Text> = ["ann", "bob", "cat", "eve"]
const arguments = "--listen 127.0.0.1:8090 --data data --users users"

// A user of each role, for the tests that draw one.
pub type Caller = ann | eve

// ## Starting and stopping

// Starts the server, with a connection for each user. Eve is the examiner.
pub fn with_server(scene: fn()) {
  with_nobody_signed_in(() => {
    sign_everyone_in()
    scene()
  })
}

pub fn with_nobody_signed_in(users: Str = users_file, flags: Str = "", scene: fn()) {
  with_machine(users, "{arguments} {flags}", scene)
}

// Later starts keep the flags.
pub fn start_server(flags: Str = "") { start("{arguments} {flags}".words().map(word => word)) }

// Runs a server that's expected to exit by itself.
pub fn try_to_start(flags: Str = "") -> CommandResult { run_command("{arguments} {flags}") }

pub type Stop = power_cut | shutdown

// After a power cut the server runs its log again, and after a shutdown it loads a snapshot.
pub fn restart(stop: Stop) {
  match stop {
    :power_cut => power_loss()
    :shutdown => {
      since = checkpoint()
      send_sigterm()
      expect since.exit_codes() == [0]
    }
  }

  start([])
  reconnect()
}

pub fn restart_with_ann_as_an_examiner() {
  send_sigterm()
  scenarios.write_file("users", users_file.replace("ann 1", "ann 2"))
  start([])
  for name in everyone {
    close(name)
    expect hello(name, name).starts_with("OK {name} ")
  }
}

// ## Connections

pub fn hello_line(token_owner: Str) -> Text { "HELLO token-for-tests-{token_owner}" }

pub fn hello(connection: Str, token_owner: Str) -> Text {
  send(connection, hello_line(token_owner))
}

pub fn sign_everyone_in() {
  for name in everyone {
    role = if name == "eve" { "examiner" } else { "conveyancer" }
    expect hello(name, name) == "OK {name} {role}"
  }
}

pub fn reconnect() {
  for name in everyone { close(name) }

  sign_everyone_in()
}

// Sends a request on the named connection, which stays open. Returns the reply, which is empty if
// there wasn't one.
pub fn send(connection: Str, request: Str) -> Text {
  write_bytes(connection, "{request}\n", 10s).bytes().utf8_lossy().trim_end()
}

pub fn receive(connection: Str) -> Text {
  write_bytes(connection, "", 10s).bytes().utf8_lossy().trim_end()
}

// ## Reading the register

// Returns a lodgement's summary and history, without the time that each entry begins with.
pub fn show(user: Str, number: Int) -> List<Text> {
  reply = send(user, "SHOW {number}")
  received = reply.lines()
  expect received[0] == "OK {received.size - 1}"
  var lines: List<Text> = [received[1]]
  for line in received[2..] {
    (at, rest) = line.cut(' ')
    expect time.parse(at) is not none
    lines.push(rest else "")
  }

  lines
}

pub fn status_of(number: Int) -> Text {
  show("eve", number)[0].words().get(4) else panic("a summary has a status")
}

// Returns the numbers in a listing.
pub fn listed(user: Str, request: Str) -> List<Int> {
  reply = send(user, request)
  lines = reply.lines()
  expect lines[0] == "OK {lines.size - 1}"
  lines[1..].map(line => line.cut(' ').0.to_int() else panic("a summary begins with a number"))
}

// ## Deadlines

pub fn server_time() -> Moment { Moment.from_ms(checkpoint().at) }

// Returns the time that the server's clock will show after `delay`.
pub fn after(delay: Duration) -> Text { time.format(server_time() + delay) }

// Ann's dealing is number 1 and is under requisition for an hour, and Bob's is behind it. Returns
// the deadline.
pub fn requisition_the_first_of_two() -> Text {
  expect send("ann", "LODGE r1 LOT1 transfer to Cy") == "OK 1"
  expect send("bob", "LODGE r1 LOT1 mortgage to the bank") == "OK 2"
  deadline = after(1h)
  expect send("eve", "REQUISITION 1 {deadline} no witness") == "OK"
  deadline
}

// Ann's settlement is 1 and 2, and is under requisition. Bob's lease is behind the first. Returns
// the deadline.
pub fn requisition_a_settlement(time_to_fix: Duration) -> Text {
  expect send("ann", "SETTLE s1 LOT1 transfer a | LOT2 mortgage b") == "OK 1 2"
  expect send("bob", "LODGE b1 LOT1 lease to Di") == "OK 3"
  deadline = after(time_to_fix)
  expect send("eve", "REQUISITION 2 {deadline} unsigned") == "OK"
  deadline
}
