// Requisitions, their deadlines and their fixes.
import time
import server/scenarios { day, move_clock, power_loss, start }
import ./helpers {
  Stop, after, reconnect, requisition_the_first_of_two, restart, send, server_time, show,
  with_server,
}

with scenarios

test "a dealing that's fixed in time keeps its place" {
  with_server(() => {
    deadline = requisition_the_first_of_two()
    restart(each(Stop.all))
    expect send("cat", "QUEUE LOT1")
      == "OK 2\n1 LOT1 transfer ann requisitioned {deadline}\n2 LOT1 mortgage bob pending"
    expect send("eve", "REGISTER 2") == "ERR out_of_turn"
    for request in ["REGISTER 1", "REJECT 1 too slow", "REQUISITION 1 {after(1m)} sooner"] {
      expect send("eve", request) == "ERR requisitioned"
    }

    move_clock(59m)
    expect send("bob", "FIX 1 witnessed") == "ERR not_yours"
    expect send("ann", "FIX 1 witnessed") == "OK"
    expect send("ann", "FIX 1 witnessed") == "ERR not_requisitioned"

    // The old deadline no longer matters, even to a restart that runs the fix again.
    move_clock(day)
    restart(:power_cut)
    expect send("eve", "REGISTER 2") == "ERR out_of_turn"
    expect send("eve", "REGISTER 1") == "OK"
    expect send("eve", "REGISTER 2") == "OK"
    expect show("ann", 1)[2..]
      == ["eve requisitioned {deadline} no witness", "ann fixed witnessed", "eve registered"]
  })
}

test "a dealing that isn't fixed in time is rejected, and later dealings move up" {
  with_server(() => {
    _ = requisition_the_first_of_two()
    restart(each(Stop.all))
    move_clock(1h)

    // It makes no difference which request is the first after the deadline.
    (user, request, reply) = each(
      ("ann", "FIX 1 witnessed", "ERR closed"),
      ("eve", "REGISTER 2", "OK"),
      ("cat", "QUEUE LOT1", "OK 1\n2 LOT1 mortgage bob pending"),
    )
    expect send(user, request) == reply
    expect show("ann", 1)[0] == "1 LOT1 transfer ann rejected"
  })
}

test "a query just before the deadline doesn't cost a dealing its chance to be fixed" {
  with_server(() => {
    deadline = time.parse(requisition_the_first_of_two()) else panic("it's a time")
    move_clock(deadline - server_time() - 300ms)
    expect send("bob", "QUEUE LOT1").starts_with("OK 2\n")
    expect send("ann", "FIX 1 witnessed") == "OK"
  })
}

test "a deadline passes while the desk is down" {
  with_server(() => {
    _ = requisition_the_first_of_two()
    power_loss()
    move_clock(1h)
    start([])
    reconnect()
    expect send("ann", "FIX 1 witnessed") == "ERR closed"
    expect send("eve", "REGISTER 2") == "OK"
  })
}

test "a history has the time that each request arrived, and an expiry has its deadline's" {
  with_server(() => {
    first = server_time()
    expect send("ann", "LODGE r1 LOT1 transfer to Cy") == "OK 1"
    (middle, deadline) = (server_time(), server_time() + 1h)
    expect send("eve", "REQUISITION 1 {time.format(deadline)} no witness") == "OK"
    last = server_time()
    move_clock(day)
    restart(each(Stop.all))

    times = send("ann", "SHOW 1").lines().filter_map(line => time.parse(line.cut(' ').0))
    expect times is [lodged, requisitioned, expired]
      and first <= lodged < middle <= requisitioned < last
      and expired == deadline
  })
}

test "a deadline has to be within the coming year" {
  with_server(() => {
    expect send("ann", "LODGE r1 LOT1 transfer to Cy") == "OK 1"
    for deadline in [after(0s), after(day * 367), "0000-01-01T00:00:00Z", "9999-12-31T23:59:59Z"] {
      expect send("eve", "REQUISITION 1 {deadline} no witness") == "ERR bad_deadline"
    }

    expect send("eve", "REQUISITION 1 tomorrow no witness") == "ERR bad_arguments"
    expect send("eve", "REQUISITION 1 {after(day * 366)} no witness") == "OK"
  })
}
