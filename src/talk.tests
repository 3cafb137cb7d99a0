// These scenes run a desk that has room for just one connection, so that they can see when that
// place is free.
import server/scenarios { close, set_disk_fault, wait, write_bytes }
import server/state_machine
import ./desk { Desk, Engine }

with scenarios

const hello = "HELLO token-for-tests-ann\n"

fn serve_one_at_a_time(known: Users) {
  _ = listener.serve(
    "127.0.0.1",
    scenarios.port,
    listener.Options { ..options, max_connections: 1 },
    port => Console.line("listening on 127.0.0.1:{port}"),
    connection => handle_connection(edit connection, known, 1h),
    send_goodbye,
    background: tray.run_clerk,
  )
}

fn main() {
  known = users.load("users")
  with Engine = state_machine.new(), Tray = tray.new(8) {
    state_machine.run(
      Engine,
      "data",
      Desk.new,
      execute: Desk.execute,
      look_up: Desk.look_up,
      precheck: Desk.precheck,
      serve: () => serve_one_at_a_time(known),
    )
  }
}

// Calls until the place is free, and expects to find nothing still waiting for the slow disk.
fn expect_a_free_desk() {
  expect scenarios.becomes_true(5m, () => {
    is_welcome = write_bytes("next", hello, 1s).bytes() == "OK ann conveyancer\n"
    if not is_welcome { close("next") }
    is_welcome
  })

  expect write_bytes("next", "QUEUE LOT9\n", 1s).bytes() == "OK 0\n"
}

test "however a client leaves, it keeps its place until its requests have been carried out" {
  scenarios.run(main, files: [("users", "ann 1 token-for-tests-ann\n")], () => {
    set_disk_fault(:slow(10s))

    // The requests take one trip or several, and the last choice is more than the desk reads ahead.
    pairs = List.filled_by(each(1, 40, 60), i => "LODGE r{i} LOT1 lease to Di\nQUEUE LOT1\n")
    last_line = each("", "LODGE unfinished", "x".repeat(3_000))

    // Hanging up with the welcome unread resets the connection. Otherwise the first reply does.
    time_to_read = each(0s, 1s)
    _ = write_bytes("first", hello + pairs.join("") + last_line, time_to_read)
    wait(100ms)
    close("first")
    expect_a_free_desk()
  })
}
