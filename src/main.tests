// These tests run the real main on a simulated network, disk and clock.
import concurrency_check { Timing }
import tasks
import server/scenarios {
  close, day, move_clock, send_sigterm, set_disk_fault, start, wait, write_bytes,
}
import ./scenes/helpers {
  Stop, after, hello, listed, receive, reconnect, requisition_a_settlement,
  requisition_the_first_of_two, restart, restart_with_ann_as_an_examiner, send, show, status_of,
  with_server,
}

with scenarios

// Runs a scene on a machine that has the desk and this users file. The desk is started with
// `arguments`, if there are any. A scene that calls `simulate` needs that, since `simulate` only
// waits for a restart to finish if the server was started this way.
pub fn with_machine(users: Str, arguments: Str = "", scene: fn()) {
  scenarios.run(
    main,
    autostart: not arguments.is_empty(),
    settings: arguments.words().list(),
    files: [("users", users)],
    scene,
  )
}

// ## Listings

test "an examiner is listed everything that's open, and a conveyancer just their own" {
  with_server(() => {
    deadline = requisition_the_first_of_two()
    expect send("ann", "LODGE r2 LOT2 lease to Di") == "OK 3"
    expect send("eve", "REGISTER 3") == "OK"
    restart(each(Stop.all))
    anns = "1 LOT1 transfer ann requisitioned {deadline}"
    bobs = "2 LOT1 mortgage bob pending"
    expect send("eve", "OPEN") == "OK 2\n{anns}\n{bobs}"
    expect send("eve", "OPEN 1") == "OK 1\n{bobs}"
    expect send("ann", "OPEN") == "OK 1\n{anns}"
    expect send("bob", "OPEN") == "OK 1\n{bobs}"
    expect send("cat", "OPEN") == "OK 0"
  })
}

test "a long listing comes in pages of 100" {
  with_server(() => {
    _ = send("ann", List.filled_by(101, i => "LODGE r{i} LOT1 lease to Di").join("\n"))
    for (user, request) in [("bob", "QUEUE LOT1"), ("ann", "OPEN"), ("eve", "OPEN")] {
      first_page = send(user, request)
      expect first_page.starts_with("OK 100\n1 ")
      expect first_page.ends_with("\n100 LOT1 lease ann pending")
      expect send(user, "{request} 100") == "OK 1\n101 LOT1 lease ann pending"
    }
  })
}

test "what's ahead of a settlement comes in pages of 100, until it's closed" {
  with_server(() => {
    _ = send("bob", List.filled_by(120, i => "LODGE r{i} LOT{i % 2 + 1} lease to Di").join("\n"))
    expect send("ann", "SETTLE s1 LOT2 transfer a | LOT1 transfer b") == "OK 121 122"
    expect listed("ann", "AHEAD 121") == List.filled_by(100, i => i + 1)
    expect listed("ann", "AHEAD 121 100") == List.filled_by(20, i => i + 101)
    expect send("ann", "AHEAD 121 {each(120, 121, Int.max_value())}") == "OK 0"
    restart_with_ann_as_an_examiner()
    expect send("ann", "REJECT 122 no") == "ERR own_lodgement"
    expect send("eve", "REJECT 122 no") == "OK"
    expect send("ann", "AHEAD 121") == "OK 0"
  })
}

test "a requisitioned dealing is listed what's ahead of it, but not what that is waiting for" {
  with_server(() => {
    expect send("bob", "LODGE b LOT2 caveat as creditor") == "OK 1"
    expect send("ann", "SETTLE s LOT1 transfer a | LOT2 mortgage b") == "OK 2 3"
    expect send("cat", "LODGE c LOT1 lease to Di") == "OK 4"
    expect send("eve", "REQUISITION 4 {after(day)} unsigned") == "OK"
    expect send("cat", "AHEAD 4") == "OK 1\n2 LOT1 transfer ann pending"
  })
}

test "a query with nothing overdue doesn't wait for a write of its own" {
  with_server(() => {
    _ = requisition_the_first_of_two()
    set_disk_fault(:slow(5s), optional: true)
    expect write_bytes("cat", "OPEN\n", 1s).bytes() == "OK 0\n"
  })
}

// ## Order of arrival

test "a lodgement keeps its turn while its sender's earlier one is being saved" {
  with_server(() => {
    set_disk_fault(:slow(1s))
    for (user, reference) in [("ann", "r1"), ("ann", "r2"), ("bob", "r1"), ("ann", "r3")] {
      expect write_bytes(user, "LODGE {reference} LOT1 lease to Di\n", 50ms).bytes() == ""
    }

    wait(10s)
    expect receive("ann") == "OK 1\nOK 2\nOK 4"
    expect receive("bob") == "OK 3"
  })
}

test "a fix that arrives in time counts, even if the disk holds it up past the deadline" {
  with_server(() => {
    _ = requisition_the_first_of_two()
    move_clock(59m + 55s)
    set_disk_fault(:slow(10s))
    for request in ["LODGE r2 LOT2 lease to Di", "FIX 1 witnessed"] {
      expect write_bytes("ann", "{request}\n", 50ms).bytes() == ""
    }

    wait(30s)
    expect receive("ann") == "OK 3\nOK"
  })
}

test "replies come in the order of their requests, however many are sent at once" {
  with_server(() => {
    requests = List.filled_by(250, i => "LODGE r{i} LOT1 lease to Di\nDANCE\nWITHDRAW {i + 1}")
    replies = List.filled_by(250, i => "OK {i + 1}\nERR unknown_command\nERR not_a_caveat")
    expect send("ann", requests.join("\n")) == replies.join("\n")
  })
}

test "requests before a line that's too long are answered first" {
  with_server(() => {
    expect send("ann", "LODGE r1 LOT1 lease to Di\n" + "x".repeat(3_000)) == "OK 1\nERR too_long"
  })
}

test "a lodgement counts even if its sender hangs up without waiting" {
  with_server(() => {
    set_disk_fault(:slow(1s))
    for user in ["ann", "bob"] {
      _ = write_bytes(user, "LODGE r1 LOT1 lease to Di\n", 50ms)
      close(user)
    }

    expect send("cat", "LODGE r1 LOT1 lease to Di") == "OK 3"
  })
}

test "a shutdown answers a lodgement that has arrived" {
  with_server(() => {
    set_disk_fault(:slow(1s))
    (reply, _) = tasks.all(
      () => send("ann", "LODGE r1 LOT1 lease to Di"),
      () => {
        wait(100ms)
        send_sigterm()
      },
    )
    expect reply == "OK 1"
  })
}

// ## Clients at the same time

// Each client sends its lodgements in turn, and both of Ann's connections send the same ones.
test "lodgements that are sent at once get numbers that fit some sequential order" {
  with_server(() => {
    expect hello("ann-2", "ann") == "OK ann conveyancer"
    clients = [("ann", "ann"), ("ann-2", "ann"), ("bob", "bob"), ("cat", "cat")]
    calls = simulate(only: [], () => tasks.map(clients, ((connection, lodger)) => {
      List.filled_by(
        3,
        i => concurrency_check.call(
          "{lodger}-{i}",
          Timing { gaps: [0s, 1ms, 150ms] },
          reference => send(connection, "LODGE {reference} LOT1 lease to Di"),
        ),
      )
    }))

    violation = concurrency_check.find_violation(
      List<Text>(),
      concurrency_check.merge(calls),
      (edit lodged, call) => {
        _ = lodged.push_unique(call.request)
        lodged.find(call.request) is some(index) and call.result == "OK {index + 1}"
      },
    )
    expect violation is none
    expect send("eve", "QUEUE LOT1").starts_with("OK 9\n")
  })
}

test "when two examiners decide on a dealing at once, only one decision is made" {
  with_server(() => {
    expect hello("eve-2", "eve") == "OK eve examiner"
    expect send("ann", "LODGE r1 LOT1 transfer to Cy") == "OK 1"
    replies = simulate(only: [], () => {
      tasks.all(() => send("eve", "REGISTER 1"), () => send("eve-2", "REJECT 1 forged"))
    })

    expect (replies, status_of(1)) is (("OK", "ERR closed"), "registered")
      | (("ERR closed", "OK"), "rejected")
  })
}

test "settlements that are sent at once are each lodged once, with nothing between their dealings" {
  with_server(() => {
    expect hello("ann-2", "ann") == "OK ann conveyancer"
    sale = "SETTLE s1 LOT1 transfer a | LOT1 mortgage b"
    replies = simulate(
      only: [],
      () => tasks.all(
        () => send("ann", sale),
        () => send("ann-2", sale),
        () => send("bob", "LODGE b1 LOT1 caveat as creditor"),
      ),
    )

    expect replies is ("OK 1 2", "OK 1 2", "OK 3") | ("OK 2 3", "OK 2 3", "OK 1")
    expect listed("eve", "OPEN") == [1, 2, 3]
  })
}

test "when examiners decide on a settlement's dealings at once, nobody sees them differ" {
  with_server(() => {
    expect hello("eve-2", "eve") == "OK eve examiner"
    expect send("ann", "SETTLE s1 LOT1 transfer a | LOT2 mortgage b") == "OK 1 2"
    (registration, rejection, seen) = simulate(
      only: [],
      () => tasks.all(
        () => send("eve", "REGISTER 1"),
        () => send("eve-2", "REJECT 2 forged"),
        () => listed("ann", "OPEN"),
      ),
    )

    expect seen is [] | [1, 2]
    expect (registration, rejection, status_of(1)) is ("OK", "ERR closed", "registered")
      | ("ERR closed", "OK", "rejected")
    expect status_of(2) == status_of(1)
  })
}

test "when a correction races a later registration on its new parcel, it's refused either way" {
  with_server(() => {
    expect send("ann", "LODGE a1 LOT1 transfer to Cy") == "OK 1"
    expect send("bob", "LODGE b1 LOT2 lease to Di") == "OK 2"
    replies = simulate(only: [], () => {
      tasks.all(() => send("ann", "CORRECT 1 LOT2"), () => send("eve", "REGISTER 2"))
    })

    restart(:shutdown)
    expect replies is ("ERR overtaken", "OK") and listed("cat", "QUEUE LOT2") == []
  })
}

test "when a correction races a caveat, whatever its lodger sees ahead of it is all there will be" {
  with_server(() => {
    expect send("ann", "LODGE a1 LOT1 transfer to Cy") == "OK 1"
    (correction, seen) = simulate(
      only: [],
      () => tasks.all(
        () => send("ann", "CORRECT 1 LOT2"),
        () => {
          expect send("bob", "LODGE b1 LOT2 caveat as purchaser") == "OK 2"
          listed("bob", "QUEUE LOT2")
        },
      ),
    )

    expect (correction, seen) is ("OK", [1, 2]) | ("ERR overtaken", [2])
    expect listed("bob", "QUEUE LOT2") == seen
  })
}

test "when a correction that's sent twice races a registration, only one of them takes effect" {
  with_server(() => {
    expect hello("ann-2", "ann") == "OK ann conveyancer"
    expect send("ann", "LODGE a1 LOT1 transfer to Cy") == "OK 1"
    request = each("REGISTER 1", "REGISTER 1 LOT1")
    replies = simulate(
      only: [],
      () => tasks.all(
        () => send("ann", "CORRECT 1 LOT2"),
        () => send("ann-2", "CORRECT 1 LOT2"),
        () => send("eve", request),
      ),
    )

    lines = show("ann", 1)
    if replies.2 == "OK" {
      expect replies is ("ERR closed", "ERR closed", _)
      expect lines[0] == "1 LOT1 transfer ann registered" and lines[2..] == ["eve registered"]
    } else {
      expect replies is ("OK", "OK", "ERR wrong_parcel")
      expect lines[0] == "1 LOT2 transfer ann pending" and lines[2..] == ["ann corrected LOT1 LOT2"]
    }
  })
}

// ## Failures

test "a lodgement that can't be saved uses no number, and queues can still be read" {
  with_server(() => {
    expect send("ann", "LODGE r1 LOT1 transfer to Cy") == "OK 1"
    set_disk_fault(:full)
    request = each("LODGE r2 LOT1 lease to Di", "SETTLE r2 LOT1 lease to Di | LOT2 lease to Di")
    expect send("ann", request) == "ERR try_later"
    expect send("bob", "QUEUE LOT1") == "OK 1\n1 LOT1 transfer ann pending"

    set_disk_fault(:ok)
    wait(10s)
    expect send("bob", "LODGE r1 LOT1 mortgage to the bank") == "OK 2"
  })
}

test "a lodgement whose sync fails is uncertain, and sending it again settles that" {
  with_server(() => {
    set_disk_fault(:error)
    expect write_bytes("ann", "LODGE r1 LOT1 lease to Di\n", 5m).bytes() == "ERR uncertain\n"
    set_disk_fault(:ok)
    restart(:power_cut)
    expect send("ann", "LODGE r1 LOT1 lease to Di") == "OK 1"
    expect send("bob", "QUEUE LOT1") == "OK 1\n1 LOT1 lease ann pending"
  })
}

// This runs many times, each with a different fault inside `simulate`: a crash, a power loss, a
// full disk or a failed sync.
test "whatever fails, a confirmed lodgement is kept, and none is lodged twice" {
  with_server(() => {
    reply = simulate(() => send("ann", "LODGE r1 LOT1 transfer to Cy"))
    reconnect()
    later = send("bob", "LODGE r1 LOT1 lease to Di")
    restart(:power_cut)
    again = send("ann", "LODGE r1 LOT1 transfer to Cy")
    match reply {
      "OK 1" => expect (again, later) == ("OK 1", "OK 2")
      "ERR try_later" => expect (later, again) == ("OK 1", "OK 2")
      else => {
        expect reply is "" | "ERR uncertain"
        expect [again, later].sorted() == ["OK 1", "OK 2"]
      }
    }

    expect send("cat", "LODGE r1 LOT2 lease to Di") == "OK 3"
  })
}

test "whatever fails, a confirmed act is kept, and a refused one isn't" {
  with_server(() => {
    _ = requisition_the_first_of_two()
    expect send("cat", "LODGE r1 LOT2 lease to Di") == "OK 3"
    expect send("cat", "LODGE r2 LOT2 caveat as lender") == "OK 4"
    (user, request, number, before, changed) = each(
      ("ann", "FIX 1 witnessed", 1, "requisitioned", "pending"),
      ("eve", "REGISTER 3", 3, "pending", "registered"),
      ("eve", "REJECT 3 forged", 3, "pending", "rejected"),
      ("eve", "REQUISITION 3 {after(1h)} no witness", 3, "pending", "requisitioned"),
      ("cat", "WITHDRAW 4", 4, "standing", "withdrawn"),
    )
    reply = simulate(() => send(user, request))
    reconnect()
    seen = status_of(number)
    match reply {
      "OK" => expect seen == changed
      "ERR try_later" => expect seen == before
      else => expect reply is "" | "ERR uncertain" and (seen == before or seen == changed)
    }

    // Whatever was reported after the failure is there for good.
    restart(:power_cut)
    expect status_of(number) == seen
  })
}

test "whatever fails, a settlement is lodged whole or not at all, and never twice" {
  with_server(() => {
    sale = "SETTLE s1 LOT1 discharge a | LOT2 transfer b | LOT1 mortgage c"
    reply = simulate(() => send("ann", sale))
    reconnect()
    seen = listed("eve", "OPEN")
    match reply {
      "OK 1 3" => expect seen == [1, 2, 3]
      "ERR try_later" => expect seen == []
      else => expect reply is "" | "ERR uncertain" and seen is [] | [1, 2, 3]
    }

    expect send("bob", "LODGE b1 LOT1 lease to Di") == "OK {seen.size + 1}"
    restart(:power_cut)
    expect send("ann", sale) == if seen.is_empty() { "OK 2 4" } else { "OK 1 3" }
    expect listed("eve", "OPEN") == [1, 2, 3, 4]
  })
}

test "whatever fails, a settlement's dealings have one status and one history" {
  with_server(() => {
    _ = requisition_a_settlement(1h)
    expect send("cat", "SETTLE s1 LOT3 transfer a | LOT4 mortgage b") == "OK 4 5"
    (user, request, first, before, changed) = each(
      ("ann", "FIX 2 signed", 1, "requisitioned", "pending"),
      ("eve", "REGISTER 5", 4, "pending", "registered"),
      ("eve", "REJECT 4 forged", 4, "pending", "rejected"),
    )
    reply = simulate(() => send(user, request))
    reconnect()
    seen = status_of(first)
    match reply {
      "OK" => expect seen == changed
      "ERR try_later" => expect seen == before
      else => expect reply is "" | "ERR uncertain" and (seen == before or seen == changed)
    }

    expect status_of(first + 1) == seen
    restart(:power_cut)
    expect status_of(first) == seen and status_of(first + 1) == seen
    expect show("eve", first)[2..] == show("eve", first + 1)[2..]
  })
}

test "whatever fails, a corrected dealing is in one queue, and sending it again settles which" {
  with_server(() => {
    expect send("ann", "SETTLE s1 LOT1 transfer a | LOT9 mortgage b") == "OK 1 2"
    reply = simulate(() => send("ann", "CORRECT 2 LOT2"))
    reconnect()
    seen = (listed("bob", "QUEUE LOT9"), listed("bob", "QUEUE LOT2"))
    match reply {
      "OK" => expect seen is ([], [2])
      "ERR try_later" => expect seen is ([2], [])
      else => expect reply is "" | "ERR uncertain" and seen is ([], [2]) | ([2], [])
    }

    restart(:power_cut)
    expect (listed("bob", "QUEUE LOT9"), listed("bob", "QUEUE LOT2")) == seen
    expect send("ann", "CORRECT 2 LOT2") == "OK"
    expect show("ann", 2)[3..] == ["ann corrected LOT9 LOT2"]
  })
}

test "while the disk is full, a correction is refused as a fix is" {
  with_server(() => {
    _ = requisition_the_first_of_two()
    before = show("ann", 1)
    set_disk_fault(:full)
    expect send("ann", each("FIX 1 witnessed", "CORRECT 1 LOT2")) == "ERR try_later"
    expect show("ann", 1) == before
    expect listed("bob", "QUEUE LOT1") == [1, 2]
  })
}

test "whatever fails while a snapshot is written, the register is kept" {
  with_server(() => {
    _ = requisition_the_first_of_two()
    expect send("cat", "LODGE r1 LOT1 caveat as lender") == "OK 3"
    expect send("cat", "SETTLE s1 LOT1 transfer a | LOT1 mortgage b") == "OK 4 5"
    queue = send("cat", "QUEUE LOT1")
    simulate(() => {
      send_sigterm()
      start([])
    })

    reconnect()
    expect send("cat", "QUEUE LOT1") == queue
  })
}
