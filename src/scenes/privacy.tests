// Who may see a lodgement, and whose replies a client gets.
import tasks
import server/scenarios { checkpoint, close, set_disk_fault, wait, write_bytes }
import ./helpers { Stop, after, hello, restart, send, show, with_server }

with scenarios

test "only its lodger and the examiners see a lodgement's details and history" {
  with_server(() => {
    expect send("ann", "LODGE r1 LOT1 transfer to Zoë") == "OK 1"
    expect send("eve", "REJECT 1 not signed") == "OK"
    restart(each(Stop.all))
    for user in ["ann", "eve"] {
      expect show(user, 1)
        == ["1 LOT1 transfer ann rejected", "ann lodged r1 to Zoë", "eve rejected not signed"]
    }

    expect send("bob", "SHOW 1") == "ERR not_yours"
    expect send("ann", "SHOW 2") == "ERR not_found"
  })
}

test "another conveyancer's replies don't depend on a lodgement's reference, details or history" {
  with_server(() => {
    since = checkpoint()
    secret = each("r1", "Zoe.Lee")  // Bob uses the first as a reference of his own.
    deadline = after(1h)
    for n in 1..=4 {
      expect send("ann", "LODGE {secret.repeat(n)} LOT1 lease {secret}") == "OK {n}"
    }

    for (user, request) in [
      ("eve", "REGISTER 1"),
      ("eve", "REJECT 2 {secret}"),
      ("eve", "REQUISITION 3 {deadline} {secret}"),
      ("eve", "REQUISITION 4 {deadline} {secret}"),
      ("ann", "FIX 4 {secret}"),
    ] {
      expect send(user, request) == "OK"
    }

    expect send("ann", "LODGE {secret}-5 LOT2 caveat {secret}") == "OK 5"
    for n in 1..=5 {
      for request in ["SHOW {n}", "AHEAD {n}", "FIX {n} r1", "CORRECT {n} LOT1", "WITHDRAW {n}"] {
        expect send("bob", request) == "ERR not_yours"
      }
    }

    expect send("bob", "QUEUE LOT1")
      == "OK 2\n3 LOT1 lease ann requisitioned {deadline}\n4 LOT1 lease ann pending"
    expect send("bob", "OPEN") == "OK 0"
    expect send("bob", "LODGE r1 LOT1 lease r1") == "OK 6"
    expect since.places_reached("Zoe.Lee").is_empty()
  })
}

test "clients that ask at the same time are each sent only their own replies" {
  with_server(() => {
    lodgers = ["ann", "bob", "cat"]
    for index, lodger in lodgers {
      expect send(lodger, "LODGE r1 LOT1 lease secret of {lodger}") == "OK {index + 1}"
    }

    replies = simulate(only: [], () => {
      tasks.map(lodgers, lodger => send(lodger, "SHOW 1\nDANCE\nSHOW 2\nSHOW 3"))
    })

    for index, reply in replies {
      expect reply.count("ERR not_yours") == 2 and reply.count("ERR unknown_command") == 1
      expect reply.count("secret of") == 1 and reply.contains("secret of {lodgers[index]}")
    }
  })
}

test "a reply that's owed to a client who has gone isn't sent to the next one" {
  with_server(() => {
    expect hello("ann-2", "ann") == "OK ann conveyancer"
    set_disk_fault(:slow(5s))
    for requests in ["LODGE r1 LOT1 lease to Di\n", "LODGE r2 LOT1 lease to Cy\nSHOW 1\n"] {
      _ = write_bytes("ann-2", requests, 50ms)
    }

    // Once the first reply is there to be left unread, hanging up resets the connection.
    wait(each(1s, 6s))
    close("ann-2")
    wait(100ms)
    expect hello("bob-2", "bob") == "OK bob conveyancer"
    wait(30s)
    expect send("bob-2", "SHOW 1") == "ERR not_yours"
  })
}
