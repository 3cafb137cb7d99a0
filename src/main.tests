// These tests run the real main on a simulated network, disk and clock.
import server/scenarios {
  checkpoint, close, power_loss, run_command, send_sigterm, start, write_bytes,
}

with scenarios

const users_file = """
  ann 1 token-for-tests-ann
  bob 1 token-for-tests-bob
  cat 1 token-for-tests-cat
  eve 2 token-for-tests-eve

  """

const everyone: List<Text> = ["ann", "bob", "cat", "eve"]
const arguments = "--listen 127.0.0.1:8090 --data data --users users"

// Starts the server, with a connection for each user. Eve is the examiner.
fn with_server(scenario: fn()) {
  scenarios.run(main, settings: arguments.words().list(), files: [("users", users_file)], () => {
    sign_everyone_in()
    scenario()
  })
}

fn sign_everyone_in() {
  for name in everyone {
    role = if name == "eve" { "examiner" } else { "conveyancer" }
    expect send(name, "HELLO token-for-tests-{name}") == "OK {name} {role}"
  }
}

type Stop = power_cut | shutdown

// After a power cut the server runs its log again, and after a shutdown it loads a snapshot.
fn restart(stop: Stop) {
  match stop {
    :power_cut => power_loss()
    :shutdown => {
      since = checkpoint()
      send_sigterm()
      expect since.exit_codes() == [0]
    }
  }

  start([])
  reconnect()
}

fn reconnect() {
  for name in everyone { close(name) }

  sign_everyone_in()
}

// Sends a request on the named connection, which stays open. Returns the reply, which is empty if
// there wasn't one.
fn send(connection: Str, request: Str) -> Text {
  write_bytes(connection, "{request}\n", 10s).bytes().utf8_lossy().trim_end()
}

// ## Signing in

test "nothing is run for a client that hasn't signed in" {
  with_server(() => {
    for (first, error) in [("QUEUE LOT1", "sign_in_first"), ("HELLO guess", "bad_token")] {
      reply = write_bytes(first, "{first}\nLODGE LOT1 lease to Di\n", 1s)
      expect reply.bytes() == "ERR {error}\n" and reply.is_closed()
    }

    expect send("stranger", "x".repeat(3_000)) == "ERR too_long"
    expect send("bob", "QUEUE LOT1") == "OK 0"
  })
}

test "the desk won't start unless each user has exactly one role" {
  extra = each("ann 2 another-token-for-ann\n", "dan 3 token-for-tests-dan\n")
  scenarios.run(main, autostart: false, files: [("users", users_file + extra)], () => {
    expect run_command(arguments).exit_code == 2
  })
}

// ## Lodging

test "lodgements share one series of numbers, and each parcel has its own queue" {
  with_server(() => {
    expect send("ann", "LODGE LOT1 transfer to Cy") == "OK 1"
    expect send("bob", "LODGE LOT2 lease to Di") == "OK 2"
    expect send("bob", "LODGE LOT1 gift to Di") == "ERR bad_arguments"
    expect send("bob", "DANCE") == "ERR unknown_command"
    expect send("eve", "LODGE LOT1 lease to Di") == "ERR not_allowed"
    expect send("bob", "LODGE lot1 mortgage to the bank") == "OK 3"
    expect send("ann", "QUEUE LOT1")
      == "OK 2\n1 LOT1 transfer ann pending\n3 LOT1 mortgage bob pending"
    expect send("ann", "QUEUE LOT1 1") == "OK 1\n3 LOT1 mortgage bob pending"
    expect send("ann", "QUEUE LOT9") == "OK 0"
  })
}

test "numbers and queues carry on after a restart" {
  with_server(() => {
    expect send("ann", "LODGE LOT1 transfer to Cy") == "OK 1"
    restart(each(Stop.all))
    expect send("bob", "LODGE LOT1 lease to Di") == "OK 2"
    expect send("cat", "QUEUE LOT1")
      == "OK 2\n1 LOT1 transfer ann pending\n2 LOT1 lease bob pending"
  })
}
