// These tests run the real main on a simulated network, disk and clock.
import server/scenarios { checkpoint, power_loss, send_sigterm, start, write_bytes }

with scenarios

fn with_server(scenario: fn()) {
  scenarios.run(main, settings: ["--listen", "127.0.0.1:8090", "--data", "data"], scenario)
}

// Sends a request on the named connection, which stays open. Returns the reply, which is empty if
// there wasn't one.
fn send(connection: Str, request: Str) -> Text {
  write_bytes(connection, "{request}\n", 10s).bytes().utf8_lossy().trim_end()
}

test "lodgements share one series of numbers, and each parcel has its own queue" {
  with_server(() => {
    expect send("ann", "LODGE LOT1 transfer to Cy") == "OK 1"
    expect send("bob", "LODGE LOT2 lease to Di") == "OK 2"
    expect send("bob", "LODGE LOT1 gift to Di") == "ERR bad_arguments"
    expect send("bob", "LODGE lot1 mortgage to the bank") == "OK 3"
    expect send("ann", "QUEUE LOT1") == "OK 2\n1 LOT1 transfer pending\n3 LOT1 mortgage pending"
    expect send("ann", "QUEUE LOT1 1") == "OK 1\n3 LOT1 mortgage pending"
    expect send("ann", "QUEUE LOT9") == "OK 0"
  })
}

test "the register comes back from its log and from a snapshot" {
  with_server(() => {
    expect send("first", "LODGE LOT1 transfer to Cy") == "OK 1"
    power_loss()
    start([])
    expect send("second", "LODGE LOT1 lease to Di") == "OK 2"

    since = checkpoint()
    send_sigterm()
    expect since.exit_codes() == [0]
    start([])
    expect send("third", "QUEUE LOT1") == "OK 2\n1 LOT1 transfer pending\n2 LOT1 lease pending"
  })
}

test "a line that isn't a command closes the connection, and the lines after it aren't run" {
  with_server(() => {
    reply = write_bytes("ann", "EHLO\nLODGE LOT1 lease to Di\n", 1s)
    expect reply.bytes() == "ERR unknown_command\n" and reply.is_closed()
    expect send("bob", "QUEUE LOT1") == "OK 0"
    expect send("bob", "x".repeat(3_000)) == "ERR too_long"
  })
}
