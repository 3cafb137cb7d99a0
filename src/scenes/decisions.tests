// An examiner's decisions on a dealing.
import server/scenarios { day, move_clock }
import ./helpers { Stop, after, restart, restart_with_ann_as_an_examiner, send, show, with_server }

with scenarios

// ## Registering and rejecting

test "dealings register in lodgement order, skipping only those that were rejected" {
  with_server(() => {
    for n in 1..=3 {
      expect send("ann", "LODGE r{n} LOT1 mortgage to bank {n}") == "OK {n}"
    }

    expect send("bob", "LODGE r1 LOT2 lease to Di") == "OK 4"
    expect send("eve", "REGISTER 4") == "OK"
    expect send("eve", "REJECT 2 forged") == "OK"
    restart(each(Stop.all))
    expect send("eve", "REGISTER 3") == "ERR out_of_turn"
    expect send("eve", "REGISTER 1") == "OK"
    expect send("eve", "REGISTER 2") == "ERR closed"
    expect send("eve", "REGISTER 3") == "OK"
    expect send("eve", "REJECT 3 on second thoughts") == "ERR closed"
    expect send("eve", "REGISTER 5") == "ERR not_found"
    expect send("bob", "QUEUE LOT1") == "OK 0"
  })
}

test "a conveyancer can't decide on a dealing" {
  with_server(() => {
    expect send("ann", "LODGE r1 LOT1 transfer to Cy") == "OK 1"
    decision = each("REGISTER 1", "REJECT 1 in my way", "REQUISITION 1 {after(1m)} in my way")
    for user in ["ann", "bob"] { expect send(user, decision) == "ERR not_allowed" }

    move_clock(1h)
    expect show("ann", 1) == ["1 LOT1 transfer ann pending", "ann lodged r1 to Cy"]
  })
}

// ## An examiner's own lodgements

test "an examiner can't decide on their own dealing, which keeps its place for another" {
  with_server(() => {
    expect send("ann", "LODGE a1 LOT1 transfer to Cy") == "OK 1"
    expect send("bob", "LODGE b1 LOT1 mortgage to the bank") == "OK 2"
    restart_with_ann_as_an_examiner()
    for decision in ["REGISTER 1", "REJECT 1 no", "REQUISITION 1 {after(day)} no witness"] {
      expect send("ann", decision) == "ERR own_lodgement"
    }

    expect show("ann", 1) == ["1 LOT1 transfer ann pending", "ann lodged a1 to Cy"]
    expect send("ann", "OPEN") == "OK 2\n1 LOT1 transfer ann pending\n2 LOT1 mortgage bob pending"
    expect send("ann", "REGISTER 2") == "ERR out_of_turn"
    expect send("eve", "REGISTER 1") == "OK"
    expect send("ann", "REGISTER 2") == "OK"
    expect send("ann", "REGISTER 1") == "ERR own_lodgement"
    expect send("ann", "REGISTER 3") == "ERR not_found"
  })
}

test "an examiner's own caveat still stands, and nobody can end it" {
  with_server(() => {
    expect send("ann", "LODGE a1 LOT2 caveat as purchaser") == "OK 1"
    expect send("bob", "LODGE b1 LOT2 lease to Di") == "OK 2"
    restart_with_ann_as_an_examiner()
    expect send("ann", "REJECT 1 no") == "ERR own_lodgement"
    expect send("ann", "WITHDRAW 1") == "ERR not_allowed"
    expect send("eve", "REJECT 1 no") == "ERR not_a_dealing"
    expect send("eve", "REGISTER 2") == "ERR caveated"
  })
}
