// Dealings that are lodged together, and stand or fall as one.
import time
import server/scenarios { day, move_clock, power_loss, start }
import ./helpers {
  Stop, after, hello, listed, reconnect, requisition_a_settlement, restart,
  restart_with_ann_as_an_examiner, send, show, status_of, users_file, with_server,
}

with scenarios

fn leases(count: Size) -> Text { List.filled_by(count, i => "LOT{i} lease x").join(" | ") }

// ## Lodging a settlement

test "a settlement's dealings get consecutive numbers, and each has its summary and history" {
  with_server(() => {
    expect send("bob", "LODGE b1 LOT2 lease to Di") == "OK 1"
    expect send("ann", "SETTLE s1 LOT2 transfer to Cy | LOT1 mortgage by Cy") == "OK 2 3"
    restart(each(Stop.all))
    expect send("bob", "LODGE b2 LOT1 lease to Di") == "OK 4"
    expect send("ann", "OPEN") == "OK 2\n2 LOT2 transfer ann pending\n3 LOT1 mortgage ann pending"
    expect send("cat", "QUEUE LOT1")
      == "OK 2\n3 LOT1 mortgage ann pending\n4 LOT1 lease bob pending"
    expect show("ann", 2)[1..] == ["ann lodged s1 to Cy", "ann settlement 2 3"]
    expect show("eve", 3)[1..] == ["ann lodged s1 by Cy", "ann settlement 2 3"]

    times = send("ann", "SHOW 3").lines().filter_map(line => time.parse(line.cut(' ').0))
    expect times is [lodged, settled] and lodged == settled
  })
}

test "a settlement that's sent again gets its first reply, and its reference fits nothing else" {
  with_server(() => {
    expect send("ann", "SETTLE s1 LOT1 transfer a | LOT2 mortgage b") == "OK 1 2"
    expect send("ann", "LODGE a1 LOT1 lease x | y") == "OK 3"
    expect send("eve", "REGISTER 1") == "OK"
    restart(each(Stop.all))
    expect send("ann", "SETTLE s1 lot1 transfer a|lot2 mortgage b") == "OK 1 2"
    for request in [
      "SETTLE s1 LOT2 mortgage b | LOT1 transfer a",
      "SETTLE s1 LOT1 transfer a | LOT2 mortgage b | LOT3 lease c",
      "SETTLE s1 LOT1 transfer a | LOT2 mortgage c",
      "LODGE s1 LOT1 transfer a",
      "SETTLE a1 LOT1 lease x | LOT2 lease y",
    ] {
      expect send("ann", request) == "ERR reference_used"
    }

    expect send("bob", "SETTLE s1 LOT1 transfer a | LOT2 mortgage b") == "OK 4 5"
    expect show("ann", 3) == ["3 LOT1 lease ann pending", "ann lodged a1 x | y"]
  })
}

test "a settlement has 2 to 10 well-formed dealings, and a refused one uses nothing up" {
  with_server(() => {
    for request in [
      "SETTLE s1 LOT1 lease x",
      "SETTLE s1 LOT1 lease x | LOT2 caveat y",
      "SETTLE s1 LOT1 lease x | LOT2 lease",
      "SETTLE s1 LOT1 lease x | LOT2 lease y |",
      "SETTLE s1 {leases(11)}",
    ] {
      expect send("ann", request) == "ERR bad_arguments"
    }

    expect send("eve", "SETTLE s1 LOT1 lease x | LOT2 lease y") == "ERR not_allowed"
    expect send("ann", "SETTLE s1 {leases(10)}") == "OK 1 10"
    expect send("ann", "SETTLE s1 {leases(9)}") == "ERR reference_used"
  })
}

test "every bar in a SETTLE begins a dealing, and a reference's case counts" {
  with_server(() => {
    sale = "LOT1 transfer to Smith | Jones mortgage fund | LOT1 mortgage by Smith"
    expect send("ann", "SETTLE g {sale}") == "OK 1 3"
    expect send("ann", "QUEUE JONES") == "OK 1\n2 JONES mortgage ann pending"
    expect send("ann", "LODGE G LOT5 lease x") == "OK 4"
  })
}

// ## Deciding on a settlement

test "a settlement registers as one, and nothing lands between its dealings" {
  with_server(() => {
    sale = "LOT1 discharge of M1 | lot1 transfer to Cy|LOT1 mortgage by Cy"
    expect send("ann", "SETTLE s1 {sale}") == "OK 1 3"
    expect send("bob", "LODGE b1 LOT1 caveat as creditor") == "OK 4"
    expect listed("bob", "QUEUE LOT1") == [1, 2, 3, 4]
    expect send("bob", "QUEUE LOT1").lines()[2] == "2 LOT1 transfer ann pending"
    expect send("ann", "AHEAD 3") == "OK 0"
    expect send("bob", "AHEAD 4") == "OK 0"
    for request in ["AHEAD 3", "SHOW 3"] { expect send("bob", request) == "ERR not_yours" }

    expect send("bob", "AHEAD 5") == "ERR not_found"

    expect send("eve", "REGISTER 2") == "OK"
    restart(each(Stop.all))
    expect listed("bob", "QUEUE LOT1") == [4]
    expect send("eve", "REGISTER 1") == "ERR closed"
    expect show("ann", 3) == [
      "3 LOT1 mortgage ann registered",
      "ann lodged s1 by Cy",
      "ann settlement 1 3",
      "eve registered",
    ]
  })
}

test "a settlement waits for all of its parcels, and later dealings there wait for it" {
  with_server(() => {
    expect send("bob", "LODGE b1 LOT3 lease to Di") == "OK 1"
    expect send("bob", "LODGE b2 LOT2 caveat as creditor") == "OK 2"
    sale = "LOT1 transfer a | LOT2 transfer b | LOT3 transfer c | LOT2 mortgage d"
    expect send("ann", "SETTLE s1 {sale}") == "OK 3 6"
    expect send("bob", "LODGE b3 LOT1 lease to Di") == "OK 7"
    restart(each(Stop.all))
    expect listed("ann", "AHEAD 3") == [1, 2]
    expect listed("ann", "AHEAD 6 1") == [2]
    expect send("bob", "AHEAD 7") == "OK 1\n3 LOT1 transfer ann pending"
    for number in [3, 5] { expect send("eve", "REGISTER {number}") == "ERR caveated" }

    expect send("eve", "REGISTER 7") == "ERR out_of_turn"
    expect send("bob", "WITHDRAW 2") == "OK"
    expect send("eve", "REGISTER 4") == "ERR out_of_turn"
    for number in [1, 6, 7] { expect send("eve", "REGISTER {number}") == "OK" }

    expect send("eve", "OPEN") == "OK 0"
  })
}

test "a requisition, a fix and a rejection each act on all of a settlement's dealings" {
  with_server(() => {
    scenarios.write_file("users", users_file + "fay 2 token-for-tests-fay\n")
    deadline = requisition_a_settlement(day)
    restart(each(Stop.all))
    expect hello("fay", "fay") == "OK fay examiner"
    status = "requisitioned {deadline}"
    expect send("ann", "OPEN") == "OK 2\n1 LOT1 transfer ann {status}\n2 LOT2 mortgage ann {status}"
    for request in ["REGISTER 1", "REJECT 1 no"] {
      expect send("eve", request) == "ERR requisitioned"
    }

    expect send("eve", "REGISTER 3") == "ERR out_of_turn"
    expect send("ann", "WITHDRAW 1") == "ERR not_a_caveat"
    expect send("bob", "FIX 2 signed") == "ERR not_yours"
    expect send("ann", "FIX 1 signed") == "OK"
    expect send("ann", "FIX 2 signed") == "ERR not_requisitioned"
    expect send("fay", "REJECT 2 forged") == "OK"
    for number in [1, 2] {
      expect status_of(number) == "rejected"
      expect show("ann", number)[3..]
        == ["eve {status} unsigned", "ann fixed signed", "fay rejected forged"]
    }

    expect send("eve", "REGISTER 3") == "OK"
  })
}

test "a settlement that isn't fixed in time is all rejected, even if the desk was down" {
  with_server(() => {
    deadline = requisition_a_settlement(2s)
    power_loss()
    move_clock(2s)
    start([])
    reconnect()
    expect send("bob", "AHEAD 3") == "OK 0"
    expect send("ann", "FIX 1 signed") == "ERR closed"
    for number in [1, 2] {
      expect status_of(number) == "rejected"
      expect show("ann", number)[3..] == ["eve requisitioned {deadline} unsigned", "- expired"]
    }

    expect send("eve", "REGISTER 3") == "OK"
  })
}

test "a held-up settlement's other refusals come first, as a single dealing's do" {
  with_server(() => {
    expect send("bob", "LODGE b1 LOT2 caveat as creditor") == "OK 1"
    expect send("ann", "SETTLE s1 LOT1 transfer a | LOT2 mortgage b") == "OK 2 3"
    restart_with_ann_as_an_examiner()
    expect send("ann", "REGISTER 3") == "ERR own_lodgement"
    expect send("eve", "REQUISITION 3 {after(0s)} unsigned") == "ERR bad_deadline"
    expect send("eve", "REQUISITION 3 {after(1h)} unsigned") == "OK"
    expect send("eve", "REGISTER 2") == "ERR requisitioned"
    move_clock(1h)
    expect send("eve", "REGISTER 2") == "ERR closed"
  })
}
