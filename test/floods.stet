// Checks that no flood of corrections stops the built server or costs a rival their fix.
import net
import tasks
import ./support/flooding {
  check_a_correction_is_refused_for_memory, check_bob_can_fix, check_eve_can_register,
  correct_every_lease, lodge_many_leases, long_parcel, requisition_bobs,
}
import ./support/harness { check, connect, exchange, save_users, start_server, stop_server }

fn check_a_flood_of_corrections_to_one_dealing(memory: Setting) {
  server = start_server("one-dealing-{memory}", memory)
  check(exchange("ann", ["LODGE a LOT1 lease to Di"]) == ["OK 1"], "it can lodge")
  replies = exchange("ann", List.filled_by(300_000, i => "CORRECT 1 {long_parcel(i)}"))

  // Ann asks for its history and reads nothing, and Bob's fix is a second early.
  deadline = requisition_bobs(2, time_to_fix: 5s)
  _ = tasks.sleep(deadline - 2s - Clock.now())
  var unread = List<net.Conn>()
  for _ in 0..8 {
    socket = connect()
    socket.add("HELLO token-for-tests-ann\n{"SHOW 1\n".repeat(99)}".bytes)
    unread.push(socket)
  }

  _ = tasks.sleep(deadline - 1s - Clock.now())
  check(exchange("bob", ["FIX 2 signed"]) == ["OK"], "a rival's timely fix is taken")
  unread.clear()

  // After the fifth, every other one names the parcel that it's on.
  check(
    replies == List<Text>.filled_by(300_000, i => {
      if i < 5 or i % 2 == 0 { "OK" } else { "ERR too_many_corrections" }
    }),
    "only five corrections are made",
  )
  stop_server(server)
}

// Most of these corrections are overtaken.
fn check_a_flood_of_corrections_to_shared_parcels() {
  server = start_server("shared-parcels", "100M")
  lodge_many_leases()
  for round in 0..6 { _ = correct_every_lease(_ => long_parcel(round)) }

  check_bob_can_fix()
  check_eve_can_register()
  stop_server(server)
}

// Each lease has parcels of its own, so these corrections are accepted until memory is short.
fn check_a_flood_of_corrections_that_fills_memory() {
  server = start_server("own-parcels", "100M")
  lodge_many_leases()
  var refused = 0
  for round in 0..6 {
    refused += correct_every_lease(number => "{long_parcel(round)}{number}".last_bytes(64))
  }

  check_bob_can_fix()
  check(refused > 0, "memory runs short")
  check_a_correction_is_refused_for_memory(first: 2)
  check_eve_can_register()
  stop_server(server)
}

fn main() {
  save_users()
  check_a_flood_of_corrections_to_one_dealing("4G")
  check_a_flood_of_corrections_to_one_dealing("100M")
  check_a_flood_of_corrections_to_shared_parcels()
  check_a_flood_of_corrections_that_fills_memory()
}
