// The steps that the checks on floods of corrections share. Ann floods the desk, and Bob is a rival
// with a dealing to fix.
import time
import ./harness { check, exchange, try_exchange }

// The two longest parcel names, by turns.
pub fn long_parcel(turn: Int) -> Text {
  (if turn % 2 == 0 { "P" } else { "Q" }).repeat(64)
}

// Lodges a dealing for Bob, which has to be fixed by the deadline that this returns.
pub fn requisition_bobs(number: Int, time_to_fix: Duration) -> Moment {
  check(exchange("bob", ["LODGE b LOT2 lease to Di"]) == ["OK {number}"], "a rival can lodge")
  deadline = Clock.now() + time_to_fix
  requisition = "REQUISITION {number} {time.format(deadline)} unsigned"
  check(exchange("eve", [requisition]) == ["OK"], "it can requisition")
  deadline
}

// Bob's dealing is number 1 and is under requisition, and Ann's 50,000 leases follow it.
pub fn lodge_many_leases() {
  _ = requisition_bobs(1, time_to_fix: 1h)
  leases = exchange("ann", List.filled_by(50_000, i => "LODGE r{i} LOT1 lease to Di"))
  check(leases.last() == "OK 50001", "it can lodge them all")
}

// Ann goes once round those leases, and signs in again whenever she's cut off. Returns how many of
// her corrections were refused for lack of memory.
pub fn correct_every_lease(parcel_for: fn(Int) -> Text) -> Int {
  var refused = 0
  for first in 2..50_002 by 5_000 {
    requests = List.filled_by(5_000, i => "CORRECT {first + i} {parcel_for(first + i)}")
    refused += try_exchange("ann", requests).replies.count(reply => reply == "ERR try_later")
  }

  refused
}

pub fn check_bob_can_fix() {
  check(exchange("bob", ["FIX 1 signed"]) == ["OK"], "a rival's fix is taken")
}

pub fn check_eve_can_register() {
  check(exchange("eve", ["REGISTER 1"]) == ["OK"], "an examiner can still decide")
}

// The end of a flood frees a little memory, so this lodges until it's short again. It then expects
// the correction between two refused lodgements to be refused. Ann's dealings start at `first`.
pub fn check_a_correction_is_refused_for_memory(first: Int) {
  for number in first..first + 30_000 {
    lodgement = "LODGE spare{number} LOT1 lease {"d".repeat(1_000)}"
    replies = exchange("ann", [lodgement, "CORRECT {number} SPARE{number}", lodgement])
    if replies is ["ERR try_later", reply, "ERR try_later"] {
      check(reply == "ERR try_later", "a correction is refused as a lodgement is")
      check(exchange("ann", ["QUEUE SPARE{number}"]) == ["OK 0"], "that changes nothing")
      return
    }
  }

  panic("memory didn't run short")
}
