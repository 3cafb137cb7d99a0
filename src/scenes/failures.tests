// Crashes, power cuts and disk faults.
import server/scenarios { send_sigterm, set_disk_fault, start, wait, write_bytes }
import ./helpers {
  after, listed, reconnect, requisition_a_settlement, requisition_the_first_of_two, restart, send,
  show, status_of, with_server,
}

with scenarios

test "a lodgement that can't be saved uses no number, and queues can still be read" {
  with_server(() => {
    expect send("ann", "LODGE r1 LOT1 transfer to Cy") == "OK 1"
    set_disk_fault(:full)
    request = each("LODGE r2 LOT1 lease to Di", "SETTLE r2 LOT1 lease to Di | LOT2 lease to Di")
    expect send("ann", request) == "ERR try_later"
    expect send("bob", "QUEUE LOT1") == "OK 1\n1 LOT1 transfer ann pending"

    set_disk_fault(:ok)
    wait(10s)
    expect send("bob", "LODGE r1 LOT1 mortgage to the bank") == "OK 2"
  })
}

test "a lodgement whose sync fails is uncertain, and sending it again settles that" {
  with_server(() => {
    set_disk_fault(:error)
    expect write_bytes("ann", "LODGE r1 LOT1 lease to Di\n", 5m).bytes() == "ERR uncertain\n"
    set_disk_fault(:ok)
    restart(:power_cut)
    expect send("ann", "LODGE r1 LOT1 lease to Di") == "OK 1"
    expect send("bob", "QUEUE LOT1") == "OK 1\n1 LOT1 lease ann pending"
  })
}

// This runs many times, each with a different fault inside `simulate`: a crash, a power loss, a
// full disk or a failed sync.
test "whatever fails, a confirmed lodgement is kept, and none is lodged twice" {
  with_server(() => {
    reply = simulate(() => send("ann", "LODGE r1 LOT1 transfer to Cy"))
    reconnect()
    later = send("bob", "LODGE r1 LOT1 lease to Di")
    restart(:power_cut)
    again = send("ann", "LODGE r1 LOT1 transfer to Cy")
    match reply {
      "OK 1" => expect (again, later) == ("OK 1", "OK 2")
      "ERR try_later" => expect (later, again) == ("OK 1", "OK 2")
      else => {
        expect reply is "" | "ERR uncertain"
        expect [again, later].sorted() == ["OK 1", "OK 2"]
      }
    }

    expect send("cat", "LODGE r1 LOT2 lease to Di") == "OK 3"
  })
}

test "whatever fails, a confirmed act is kept, and a refused one isn't" {
  with_server(() => {
    _ = requisition_the_first_of_two()
    expect send("cat", "LODGE r1 LOT2 lease to Di") == "OK 3"
    expect send("cat", "LODGE r2 LOT2 caveat as lender") == "OK 4"
    (user, request, number, before, changed) = each(
      ("ann", "FIX 1 witnessed", 1, "requisitioned", "pending"),
      ("eve", "REGISTER 3", 3, "pending", "registered"),
      ("eve", "REJECT 3 forged", 3, "pending", "rejected"),
      ("eve", "REQUISITION 3 {after(1h)} no witness", 3, "pending", "requisitioned"),
      ("cat", "WITHDRAW 4", 4, "standing", "withdrawn"),
    )
    reply = simulate(() => send(user, request))
    reconnect()
    seen = status_of(number)
    match reply {
      "OK" => expect seen == changed
      "ERR try_later" => expect seen == before
      else => expect reply is "" | "ERR uncertain" and (seen == before or seen == changed)
    }

    // Whatever was reported after the failure is there for good.
    restart(:power_cut)
    expect status_of(number) == seen
  })
}

test "whatever fails, a settlement is lodged whole or not at all, and never twice" {
  with_server(() => {
    sale = "SETTLE s1 LOT1 discharge a | LOT2 transfer b | LOT1 mortgage c"
    reply = simulate(() => send("ann", sale))
    reconnect()
    seen = listed("eve", "OPEN")
    match reply {
      "OK 1 3" => expect seen == [1, 2, 3]
      "ERR try_later" => expect seen == []
      else => expect reply is "" | "ERR uncertain" and seen is [] | [1, 2, 3]
    }

    expect send("bob", "LODGE b1 LOT1 lease to Di") == "OK {seen.size + 1}"
    restart(:power_cut)
    expect send("ann", sale) == if seen.is_empty() { "OK 2 4" } else { "OK 1 3" }
    expect listed("eve", "OPEN") == [1, 2, 3, 4]
  })
}

test "whatever fails, a settlement's dealings have one status and one history" {
  with_server(() => {
    _ = requisition_a_settlement(1h)
    expect send("cat", "SETTLE s1 LOT3 transfer a | LOT4 mortgage b") == "OK 4 5"
    (user, request, first, before, changed) = each(
      ("ann", "FIX 2 signed", 1, "requisitioned", "pending"),
      ("eve", "REGISTER 5", 4, "pending", "registered"),
      ("eve", "REJECT 4 forged", 4, "pending", "rejected"),
    )
    reply = simulate(() => send(user, request))
    reconnect()
    seen = status_of(first)
    match reply {
      "OK" => expect seen == changed
      "ERR try_later" => expect seen == before
      else => expect reply is "" | "ERR uncertain" and (seen == before or seen == changed)
    }

    expect status_of(first + 1) == seen
    restart(:power_cut)
    expect status_of(first) == seen and status_of(first + 1) == seen
    expect show("eve", first)[2..] == show("eve", first + 1)[2..]
  })
}

test "whatever fails, a corrected dealing is in one queue, and sending it again settles which" {
  with_server(() => {
    expect send("ann", "SETTLE s1 LOT1 transfer a | LOT9 mortgage b") == "OK 1 2"
    reply = simulate(() => send("ann", "CORRECT 2 LOT2"))
    reconnect()
    seen = (listed("bob", "QUEUE LOT9"), listed("bob", "QUEUE LOT2"))
    match reply {
      "OK" => expect seen is ([], [2])
      "ERR try_later" => expect seen is ([2], [])
      else => expect reply is "" | "ERR uncertain" and seen is ([], [2]) | ([2], [])
    }

    restart(:power_cut)
    expect (listed("bob", "QUEUE LOT9"), listed("bob", "QUEUE LOT2")) == seen
    expect send("ann", "CORRECT 2 LOT2") == "OK"
    expect show("ann", 2)[3..] == ["ann corrected LOT9 LOT2"]
  })
}

test "while the disk is full, a correction is refused as a fix is" {
  with_server(() => {
    _ = requisition_the_first_of_two()
    before = show("ann", 1)
    set_disk_fault(:full)
    expect send("ann", each("FIX 1 witnessed", "CORRECT 1 LOT2")) == "ERR try_later"
    expect show("ann", 1) == before
    expect listed("bob", "QUEUE LOT1") == [1, 2]
  })
}

test "whatever fails while a snapshot is written, the register is kept" {
  with_server(() => {
    _ = requisition_the_first_of_two()
    expect send("cat", "LODGE r1 LOT1 caveat as lender") == "OK 3"
    expect send("cat", "SETTLE s1 LOT1 transfer a | LOT1 mortgage b") == "OK 4 5"
    queue = send("cat", "QUEUE LOT1")
    simulate(() => {
      send_sigterm()
      start([])
    })

    reconnect()
    expect send("cat", "QUEUE LOT1") == queue
  })
}
