// Correcting a dealing's parcel, and registering it afterwards.
import server/scenarios { day, move_clock }
import ./helpers { Stop, after, listed, restart, send, show, status_of, with_server }

with scenarios

// ## Correcting a parcel

test "a corrected dealing registers on its new parcel, and its history has the correction once" {
  with_server(() => {
    expect send("ann", "LODGE a1 LOT7/DP24 mortgage by Cy") == "OK 1"
    expect send("ann", "CORRECT 1 lot7/dp42") == "OK"
    expect send("ann", "QUEUE LOT7/DP24") == "OK 0"
    expect send("ann", "QUEUE LOT7/DP42") == "OK 1\n1 LOT7/DP42 mortgage ann pending"
    expect send("ann", "CORRECT 1 LOT7/DP42") == "OK"
    expect send("eve", "REGISTER 1 LOT7/DP42") == "OK"
    expect show("ann", 1) == [
      "1 LOT7/DP42 mortgage ann registered",
      "ann lodged a1 by Cy",
      "ann corrected LOT7/DP24 LOT7/DP42",
      "eve registered",
    ]
  })
}

test "a corrected dealing waits in its new parcel's queue, and holds nothing up in the old one" {
  with_server(() => {
    expect send("bob", "LODGE b1 LOT2 lease to Di") == "OK 1"
    expect send("ann", "LODGE a1 LOT1 transfer to Cy") == "OK 2"
    expect send("bob", "LODGE b2 LOT1 lease to Di") == "OK 3"
    expect send("ann", "CORRECT 2 LOT2") == "OK"
    expect listed("ann", "QUEUE LOT2") == [1, 2]
    expect listed("ann", "AHEAD 2") == [1]
    expect send("bob", "AHEAD 3") == "OK 0"
    expect send("eve", "REGISTER 2") == "ERR out_of_turn"
    for dealing in ["3", "1", "2 LOT2"] { expect send("eve", "REGISTER {dealing}") == "OK" }
  })
}

test "a correction changes just one of a settlement's dealings, and isn't a fix" {
  with_server(() => {
    sale = "LOT1 discharge of M1 | LOT1 transfer to Cy | LOT9 mortgage by Cy"
    expect send("ann", "SETTLE s1 {sale}") == "OK 1 3"
    deadline = after(day)
    expect send("eve", "REQUISITION 3 {deadline} wrong parcel") == "OK"
    expect send("ann", "CORRECT 3 LOT1") == "OK"
    dealings = ["1 LOT1 discharge ann", "2 LOT1 transfer ann", "3 LOT1 mortgage ann"]
    queue = dealings.map(dealing => "{dealing} requisitioned {deadline}")
    expect send("ann", "QUEUE LOT1") == "OK 3\n{queue.join("\n")}"
    expect send("eve", "REGISTER 1") == "ERR requisitioned"
    expect send("ann", "FIX 3 parcel corrected") == "OK"
    expect send("eve", "REGISTER 1 LOT1 LOT1 LOT1") == "OK"
    for index, dealing in dealings {
      lines = show("ann", index + 1)
      expect lines[0] == "{dealing} registered"
      expect lines.filter(line => line.starts_with("ann corrected"))
        == if index == 2 { ["ann corrected LOT9 LOT1"] } else { [] }
    }
  })
}

test "corrections survive restarts, and a lodgement is still sent again as it was first written" {
  with_server(() => {
    expect send("ann", "LODGE a1 LOT1 lease x") == "OK 1"
    expect send("ann", "SETTLE s1 LOT2 transfer a | LOT3 mortgage b") == "OK 2 3"
    for correction in ["1 LOT4", "1 LOT5", "3 LOT6"] {
      expect send("ann", "CORRECT {correction}") == "OK"
    }

    for stop in Stop.all {
      restart(stop)
      expect send("ann", "OPEN")
        == "OK 3\n1 LOT5 lease ann pending\n2 LOT2 transfer ann pending\n3 LOT6 mortgage ann pending"
      expect show("ann", 1)[2..] == ["ann corrected LOT1 LOT4", "ann corrected LOT4 LOT5"]
      expect send("ann", "LODGE a1 LOT1 lease x") == "OK 1"
      expect send("ann", "SETTLE s1 LOT2 transfer a | LOT3 mortgage b") == "OK 2 3"
      expect send("ann", "LODGE a1 LOT5 lease x") == "ERR reference_used"
      expect send("ann", "SETTLE s1 LOT2 transfer a | LOT6 mortgage b") == "ERR reference_used"
    }
  })
}

test "only its lodger can correct a dealing, and only while it's open" {
  with_server(() => {
    expect send("ann", "LODGE a1 LOT1 lease x") == "OK 1"
    expect send("ann", "LODGE a2 LOT2 caveat x") == "OK 2"
    expect send("ann", "LODGE a3 LOT3 lease x") == "OK 3"
    expect send("eve", "REGISTER 3") == "OK"
    before = List.filled_by(3, i => show("ann", i + 1))
    for (user, request, reason) in [
      ("bob", "CORRECT 1 LOT9", "not_yours"),
      ("eve", "CORRECT 1 LOT9", "not_allowed"),
      ("ann", "CORRECT 2 LOT9", "not_a_dealing"),
      ("ann", "CORRECT 2 LOT2", "not_a_dealing"),
      ("ann", "CORRECT 3 LOT9", "closed"),
      ("ann", "CORRECT 3 LOT3", "closed"),
      ("ann", "CORRECT 4 LOT9", "not_found"),
      ("ann", "CORRECT 1", "bad_arguments"),
      ("ann", "CORRECT 1 LOT*9", "bad_arguments"),
      ("ann", "CORRECT 1 LOT9 please", "bad_arguments"),
      ("eve", "CORRECT 1 LOT*9", "bad_arguments"),
    ] {
      expect send(user, request) == "ERR {reason}"
    }

    expect List.filled_by(3, i => show("ann", i + 1)) == before
  })
}

test "a corrected dealing is still rejected at its deadline" {
  with_server(() => {
    expect send("ann", "LODGE a1 LOT1 lease x") == "OK 1"
    expect send("eve", "REQUISITION 1 {after(2s)} wrong parcel") == "OK"
    expect send("ann", "CORRECT 1 LOT2") == "OK"
    move_clock(2s)
    expect send("ann", "CORRECT 1 LOT3") == "ERR closed"
    lines = show("ann", 1)
    expect lines[0] == "1 LOT2 lease ann rejected"
    expect lines[3..] == ["ann corrected LOT1 LOT2", "- expired"]
    expect send("ann", "QUEUE LOT2") == "OK 0"
  })
}

test "a dealing can't be corrected onto a parcel where a later dealing has registered" {
  with_server(() => {
    expect send("bob", "LODGE b1 LOT2 lease to Di") == "OK 1"
    expect send("ann", "SETTLE s1 LOT1 transfer a | LOT9 mortgage b") == "OK 2 3"
    expect send("bob", "LODGE b2 LOT2 mortgage to the bank") == "OK 4"
    expect send("ann", "LODGE a1 LOT9 lease x") == "OK 5"
    for number in [1, 4] { expect send("eve", "REGISTER {number}") == "OK" }

    for stop in Stop.all {
      restart(stop)
      expect send("ann", "CORRECT 3 LOT2") == "ERR overtaken"
      expect send("bob", "CORRECT 3 LOT2") == "ERR not_yours"
      expect show("ann", 3)
        == ["3 LOT9 mortgage ann pending", "ann lodged s1 b", "ann settlement 2 3"]
    }

    // Both registrations there came before this one.
    expect send("ann", "CORRECT 5 LOT2") == "OK"
    expect listed("ann", "QUEUE LOT2") == [5]
  })
}

test "a dealing can't go back to its old parcel once a later dealing has registered there" {
  with_server(() => {
    expect send("ann", "LODGE a1 LOT1 transfer to Cy") == "OK 1"
    expect send("bob", "LODGE b1 LOT3 mortgage to the bank") == "OK 2"
    expect send("ann", "CORRECT 1 LOT2") == "OK"
    expect send("bob", "CORRECT 2 LOT1") == "OK"
    expect send("eve", "REGISTER 2 LOT1") == "OK"
    restart(each(Stop.all))
    expect send("ann", "CORRECT 1 LOT1") == "ERR overtaken"
    expect send("ann", "CORRECT 1 LOT3") == "OK"  // Bob's was only lodged there.
  })
}

test "a later lodgement stops a correction until it's rejected, withdrawn or lapsed" {
  with_server(() => {
    expect send("ann", "LODGE a1 LOT9 transfer to Cy") == "OK 1"
    for index, kind in ["lease", "caveat", "lease", "caveat"] {
      expect send("bob", "LODGE b{index} LOT1 {kind} x") == "OK {index + 2}"
    }

    expect send("ann", "LODGE a2 LOT9 mortgage by Cy") == "OK 6"
    expect send("eve", "REJECT 2 forged") == "OK"
    expect send("bob", "WITHDRAW 3") == "OK"
    expect send("ann", "CORRECT 6 LOT1") == "OK"

    restart(each(Stop.all))
    expect send("ann", "CORRECT 1 LOT1") == "ERR overtaken"
    expect listed("bob", "QUEUE LOT1") == [4, 5, 6]
    expect send("eve", "REGISTER 6") == "ERR out_of_turn"
    expect send("eve", "REJECT 4 forged") == "OK"
    expect send("eve", "REGISTER 6") == "ERR caveated"
    expect send("ann", "CORRECT 6 LOT9") == "OK"
    expect send("ann", "CORRECT 1 LOT1") == "ERR overtaken"

    // The correction is the first request after the caveat's term.
    move_clock(day * 90)
    expect send("ann", "CORRECT 1 LOT1") == "OK"
    expect listed("bob", "QUEUE LOT1") == [1]
  })
}

test "a correction can't get in front of a caveat, and one that's sent again is still accepted" {
  with_server(() => {
    expect send("ann", "LODGE a LOT9 transfer to Cy") == "OK 1"
    expect send("bob", "LODGE b LOT1 caveat as purchaser") == "OK 2"
    expect send("ann", "CORRECT 1 LOT1") == "ERR overtaken"
    expect listed("ann", "QUEUE LOT1") == [2]
    expect show("ann", 1) == ["1 LOT9 transfer ann pending", "ann lodged a to Cy"]

    expect send("bob", "WITHDRAW 2") == "OK"
    expect send("ann", "CORRECT 1 LOT1") == "OK"
    expect send("bob", "LODGE c LOT1 lease to Di") == "OK 3"
    expect send("ann", "CORRECT 1 LOT1") == "OK"
    expect listed("ann", "QUEUE LOT1") == [1, 3]
  })
}

test "a correction can't get in front of an open dealing, even its own lodger's" {
  with_server(() => {
    expect send("ann", "LODGE a1 LOT9 lease to Di") == "OK 1"
    expect send("eve", "REQUISITION 1 {after(day * 300)} unsigned") == "OK"
    expect send("bob", "LODGE b1 LOT2 mortgage to the bank") == "OK 2"
    expect send("ann", "LODGE a2 LOT3 lease to Di") == "OK 3"
    for parcel in ["LOT2", "LOT3"] { expect send("ann", "CORRECT 1 {parcel}") == "ERR overtaken" }

    expect send("eve", "REGISTER 2") == "OK"
    expect send("eve", "REJECT 3 not signed") == "OK"
    expect send("ann", "CORRECT 1 LOT2") == "ERR overtaken"
    expect send("ann", "CORRECT 1 LOT3") == "OK"
  })
}

// ## The limit on corrections

fn expect_no_more_corrections() {
  expect send("ann", "CORRECT 1 LOT6") == "ERR too_many_corrections"
  expect send("ann", "CORRECT 1 LOT7") == "ERR overtaken"
  expect send("ann", "CORRECT 1 LOT0") == "OK"
  expect send("ann", "SHOW 1").starts_with("OK 7\n")
}

test "a dealing can be corrected five times, and naming the parcel that it has doesn't count" {
  with_server(() => {
    expect send("ann", "LODGE a LOT0 lease to Di") == "OK 1"
    for n in [1, 1, 2, 3, 4, 0] { expect send("ann", "CORRECT 1 LOT{n}") == "OK" }

    expect send("bob", "LODGE b LOT7 lease to Di") == "OK 2"
    expect_no_more_corrections()
    for stop in Stop.all {
      restart(stop)
      expect_no_more_corrections()
    }

    expect send("eve", "REGISTER 1") == "ERR wrong_parcel"
    expect send("eve", "REGISTER 1 LOT0") == "OK"
    expect send("ann", "CORRECT 1 LOT6") == "ERR closed"
  })
}

test "each of a settlement's dealings has its own five corrections, and a fix gives none back" {
  with_server(() => {
    expect send("ann", "SETTLE s LOT0 transfer a | LOT0 mortgage b") == "OK 1 2"
    for number in [1, 2] {
      for n in 1..=5 {
        expect send("eve", "REQUISITION 1 {after(day)} wrong parcel") == "OK"
        expect send("ann", "CORRECT {number} LOT{n}") == "OK"
        expect send("ann", "FIX 1 corrected") == "OK"
      }

      expect send("ann", "CORRECT {number} LOT6") == "ERR too_many_corrections"
    }
  })
}

// ## Naming what was examined

test "a corrected dealing registers only on the parcel that its examiner names" {
  with_server(() => {
    expect send("ann", "LODGE a1 LOT1 transfer to Cy") == "OK 1"
    expect show("eve", 1)[0] == "1 LOT1 transfer ann pending"
    expect send("ann", "CORRECT 1 LOT2") == "OK"
    for request in ["REGISTER 1", "REGISTER 1 LOT1"] {
      expect send("eve", request) == "ERR wrong_parcel"
    }

    expect send("eve", "REGISTER 1 LOT*2") == "ERR bad_arguments"
    expect send("eve", "REGISTER 1 lot2") == "OK"
    restart(each(Stop.all))
    expect show("ann", 1)[2..] == ["ann corrected LOT1 LOT2", "eve registered"]
    expect send("eve", "REGISTER 1 LOT1") == "ERR closed"

    // A dealing that was never corrected needs no parcel, but one that's named has to be right.
    for n in 2..=3 {
      expect send("ann", "LODGE a{n} LOT3 lease to Di") == "OK {n}"
    }

    expect send("eve", "REGISTER 3 LOT4") == "ERR out_of_turn"
    expect send("eve", "REGISTER 2 LOT4") == "ERR wrong_parcel"
    for request in ["REGISTER 2", "REGISTER 3 LOT3"] { expect send("eve", request) == "OK" }
  })
}

test "once any of a settlement's dealings is corrected, its examiner names all of their parcels" {
  with_server(() => {
    sale = "LOT9 discharge of M1 | LOT8 transfer to Cy | LOT1 mortgage by Cy"
    expect send("ann", "SETTLE s {sale}") == "OK 1 3"
    expect send("ann", "CORRECT 1 LOT1") == "OK"
    expect send("bob", "LODGE b LOT1 caveat as creditor") == "OK 4"
    expect send("ann", "CORRECT 2 LOT1") == "ERR overtaken"
    for parcels in ["", " LOT1", " LOT1 LOT1 LOT8", " LOT1 LOT8 LOT1 LOT1"] {
      expect send("eve", "REGISTER 3{parcels}") == "ERR wrong_parcel"
    }

    for number in 1..=3 { expect status_of(number) == "pending" }

    expect send("eve", "REGISTER 3 LOT1 LOT8 LOT1") == "OK"
    for number in 1..=3 { expect status_of(number) == "registered" }
  })
}

test "a dealing whose only CORRECT named the parcel that it had registers without one" {
  with_server(() => {
    expect send("ann", "LODGE a LOT1 transfer to Cy") == "OK 1"
    expect send("ann", "CORRECT 1 lot1") == "OK"
    expect send("eve", "REGISTER 1") == "OK"
    expect show("ann", 1)[1..] == ["ann lodged a to Cy", "eve registered"]
  })
}

test "any parcels that are named for an uncorrected settlement have to be all of them, in order" {
  with_server(() => {
    expect send("ann", "SETTLE s LOT1 transfer a | LOT2 mortgage b") == "OK 1 2"
    for request in ["REGISTER 2 LOT2", "REGISTER 2 LOT2 LOT1"] {
      expect send("eve", request) == "ERR wrong_parcel"
    }

    expect send("eve", "REGISTER 2 lot1 lot2") == "OK"
  })
}
