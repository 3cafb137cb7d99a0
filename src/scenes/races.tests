// Clients that act at the same time.
import concurrency_check { Timing }
import tasks
import server/scenarios
import ./helpers { hello, listed, restart, send, show, status_of, with_server }

with scenarios

// Each client sends its lodgements in turn, and both of Ann's connections send the same ones.
test "lodgements that are sent at once get numbers that fit some sequential order" {
  with_server(() => {
    expect hello("ann-2", "ann") == "OK ann conveyancer"
    clients = [("ann", "ann"), ("ann-2", "ann"), ("bob", "bob"), ("cat", "cat")]
    calls = simulate(only: [], () => tasks.map(clients, ((connection, lodger)) => {
      List.filled_by(
        3,
        i => concurrency_check.call(
          "{lodger}-{i}",
          Timing { gaps: [0s, 1ms, 150ms] },
          reference => send(connection, "LODGE {reference} LOT1 lease to Di"),
        ),
      )
    }))

    violation = concurrency_check.find_violation(
      List<Text>(),
      concurrency_check.merge(calls),
      (edit lodged, call) => {
        _ = lodged.push_unique(call.request)
        lodged.find(call.request) is some(index) and call.result == "OK {index + 1}"
      },
    )
    expect violation is none
    expect send("eve", "QUEUE LOT1").starts_with("OK 9\n")
  })
}

test "when two examiners decide on a dealing at once, only one decision is made" {
  with_server(() => {
    expect hello("eve-2", "eve") == "OK eve examiner"
    expect send("ann", "LODGE r1 LOT1 transfer to Cy") == "OK 1"
    replies = simulate(only: [], () => {
      tasks.all(() => send("eve", "REGISTER 1"), () => send("eve-2", "REJECT 1 forged"))
    })

    expect (replies, status_of(1)) is (("OK", "ERR closed"), "registered")
      | (("ERR closed", "OK"), "rejected")
  })
}

test "settlements that are sent at once are each lodged once, with nothing between their dealings" {
  with_server(() => {
    expect hello("ann-2", "ann") == "OK ann conveyancer"
    sale = "SETTLE s1 LOT1 transfer a | LOT1 mortgage b"
    replies = simulate(
      only: [],
      () => tasks.all(
        () => send("ann", sale),
        () => send("ann-2", sale),
        () => send("bob", "LODGE b1 LOT1 caveat as creditor"),
      ),
    )

    expect replies is ("OK 1 2", "OK 1 2", "OK 3") | ("OK 2 3", "OK 2 3", "OK 1")
    expect listed("eve", "OPEN") == [1, 2, 3]
  })
}

test "when examiners decide on a settlement's dealings at once, nobody sees them differ" {
  with_server(() => {
    expect hello("eve-2", "eve") == "OK eve examiner"
    expect send("ann", "SETTLE s1 LOT1 transfer a | LOT2 mortgage b") == "OK 1 2"
    (registration, rejection, seen) = simulate(
      only: [],
      () => tasks.all(
        () => send("eve", "REGISTER 1"),
        () => send("eve-2", "REJECT 2 forged"),
        () => listed("ann", "OPEN"),
      ),
    )

    expect seen is [] | [1, 2]
    expect (registration, rejection, status_of(1)) is ("OK", "ERR closed", "registered")
      | ("ERR closed", "OK", "rejected")
    expect status_of(2) == status_of(1)
  })
}

test "when a correction races a later registration on its new parcel, it's refused either way" {
  with_server(() => {
    expect send("ann", "LODGE a1 LOT1 transfer to Cy") == "OK 1"
    expect send("bob", "LODGE b1 LOT2 lease to Di") == "OK 2"
    replies = simulate(only: [], () => {
      tasks.all(() => send("ann", "CORRECT 1 LOT2"), () => send("eve", "REGISTER 2"))
    })

    restart(:shutdown)
    expect replies is ("ERR overtaken", "OK") and listed("cat", "QUEUE LOT2") == []
  })
}

test "when a correction races a caveat, whatever its lodger sees ahead of it is all there will be" {
  with_server(() => {
    expect send("ann", "LODGE a1 LOT1 transfer to Cy") == "OK 1"
    (correction, seen) = simulate(
      only: [],
      () => tasks.all(
        () => send("ann", "CORRECT 1 LOT2"),
        () => {
          expect send("bob", "LODGE b1 LOT2 caveat as purchaser") == "OK 2"
          listed("bob", "QUEUE LOT2")
        },
      ),
    )

    expect (correction, seen) is ("OK", [1, 2]) | ("ERR overtaken", [2])
    expect listed("bob", "QUEUE LOT2") == seen
  })
}

test "when a correction that's sent twice races a registration, only one of them takes effect" {
  with_server(() => {
    expect hello("ann-2", "ann") == "OK ann conveyancer"
    expect send("ann", "LODGE a1 LOT1 transfer to Cy") == "OK 1"
    request = each("REGISTER 1", "REGISTER 1 LOT1")
    replies = simulate(
      only: [],
      () => tasks.all(
        () => send("ann", "CORRECT 1 LOT2"),
        () => send("ann-2", "CORRECT 1 LOT2"),
        () => send("eve", request),
      ),
    )

    lines = show("ann", 1)
    if replies.2 == "OK" {
      expect replies is ("ERR closed", "ERR closed", _)
      expect lines[0] == "1 LOT1 transfer ann registered" and lines[2..] == ["eve registered"]
    } else {
      expect replies is ("OK", "OK", "ERR wrong_parcel")
      expect lines[0] == "1 LOT2 transfer ann pending" and lines[2..] == ["ann corrected LOT1 LOT2"]
    }
  })
}
