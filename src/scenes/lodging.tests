// Lodging a dealing, and sending it again.
import server/scenarios { move_clock }
import ./helpers { Stop, after, restart, send, with_server }

with scenarios

test "lodgements share one series of numbers, and each parcel has its own queue" {
  with_server(() => {
    expect send("ann", "LODGE r1 LOT1 transfer to Cy") == "OK 1"
    expect send("bob", "LODGE r2 LOT2 lease to Di") == "OK 2"
    expect send("bob", "LODGE r3 LOT1 gift to Di") == "ERR bad_arguments"
    expect send("bob", "DANCE") == "ERR unknown_command"
    expect send("eve", "LODGE r4 LOT1 lease to Di") == "ERR not_allowed"
    expect send("bob", "LODGE r5 lot1 mortgage to the bank") == "OK 3"
    expect send("ann", "QUEUE LOT1")
      == "OK 2\n1 LOT1 transfer ann pending\n3 LOT1 mortgage bob pending"
    expect send("ann", "QUEUE LOT1 1") == "OK 1\n3 LOT1 mortgage bob pending"
    expect send("ann", "QUEUE LOT9") == "OK 0"
  })
}

test "numbers and queues carry on after a restart" {
  with_server(() => {
    expect send("ann", "LODGE r1 LOT1 transfer to Cy") == "OK 1"
    restart(each(Stop.all))
    expect send("bob", "LODGE r2 LOT1 lease to Di") == "OK 2"
    expect send("cat", "QUEUE LOT1")
      == "OK 2\n1 LOT1 transfer ann pending\n2 LOT1 lease bob pending"
  })
}

test "a lodgement that's sent again keeps its number, even after a restart" {
  with_server(() => {
    expect send("ann", "LODGE r1 LOT1 transfer to Cy") == "OK 1"
    restart(each(Stop.all))
    expect send("ann", "LODGE r1 LOT1 transfer to Cy") == "OK 1"
    expect send("ann", "LODGE r1 LOT1 transfer to Di") == "ERR reference_used"
    expect send("bob", "LODGE r1 LOT1 transfer to Cy") == "OK 2"
  })
}

test "a lodgement that's sent again keeps its number once it's closed" {
  with_server(() => {
    (kind, closer, closing) = each(
      ("transfer", "eve", "REGISTER 1"),
      ("transfer", "eve", "REJECT 1 forged"),
      ("transfer", "eve", "REQUISITION 1 {after(1h)} no witness"),
      ("caveat", "ann", "WITHDRAW 1"),
    )
    expect send("ann", "LODGE r1 LOT1 {kind} to Cy") == "OK 1"
    expect send(closer, closing) == "OK"
    move_clock(1h)
    expect send("eve", "OPEN") == "OK 0"
    restart(each(Stop.all))
    expect send("ann", "LODGE r1 LOT1 {kind} to Cy") == "OK 1"
    expect send("ann", "LODGE r1 LOT2 {kind} to Cy") == "ERR reference_used"
    expect send("eve", "OPEN") == "OK 0"
    expect send("ann", "LODGE r2 LOT1 lease to Di") == "OK 2"
  })
}
