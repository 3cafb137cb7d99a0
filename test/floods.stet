// Checks that no flood of corrections stops the built server or costs a rival their fix. It runs as
// run.stet does.
import net
import tasks
import time
import ./run {
  check, check_a_correction_is_refused_for_memory, exchange, exchange_until_cut_off, port,
  save_users, start_server, stop_server,
}

// The two longest parcel names, by turns.
fn long_parcel(turn: Int) -> Text {
  (if turn % 2 == 0 { "P" } else { "Q" }).repeat(64)
}

// Lodges a dealing for Bob, which has to be fixed by the deadline that this returns.
fn requisition_bobs(number: Int, time_to_fix: Duration) -> Moment {
  check(exchange("bob", ["LODGE b LOT2 lease to Di"]) == ["OK {number}"], "a rival can lodge")
  deadline = Clock.now() + time_to_fix
  requisition = "REQUISITION {number} {time.format(deadline)} unsigned"
  check(exchange("eve", [requisition]) == ["OK"], "it can requisition")
  deadline
}

fn check_a_flood_of_corrections_to_one_dealing(memory: Setting) {
  server = start_server("one-dealing-{memory}", memory)
  check(exchange("ann", ["LODGE a LOT1 lease to Di"]) == ["OK 1"], "it can lodge")
  replies = exchange("ann", List.filled_by(300_000, i => "CORRECT 1 {long_parcel(i)}"))

  // Ann asks for its history and reads nothing, and Bob's fix is a second early.
  deadline = requisition_bobs(2, time_to_fix: 5s)
  _ = tasks.sleep(deadline - 2s - Clock.now())
  var unread = List<net.Conn>()
  for _ in 0..8 {
    socket = net.connect("127.0.0.1", port())
    socket.add("HELLO token-for-tests-ann\n{"SHOW 1\n".repeat(99)}".bytes)
    unread.push(socket)
  }

  _ = tasks.sleep(deadline - 1s - Clock.now())
  check(exchange("bob", ["FIX 2 signed"]) == ["OK"], "a rival's timely fix is taken")
  unread.clear()

  // After the fifth, every other one names the parcel that it's on.
  check(
    replies == List<Text>.filled_by(300_000, i => {
      if i < 5 or i % 2 == 0 { "OK" } else { "ERR too_many_corrections" }
    }),
    "only five corrections are made",
  )
  stop_server(server)
}

// Ann goes round her dealings six times, or more until `flood_time` is up, and signs in again
// whenever she's cut off. If they share their parcels, most are overtaken, and otherwise they fill
// memory.
pub fn check_corrections_to_many_dealings(
  shares_parcels: Bool,
  flood_time: Duration = 0s,
  pause: Duration = 0s,
) {
  server = start_server(if shares_parcels { "shared-parcels" } else { "own-parcels" }, "100M")
  _ = requisition_bobs(1, time_to_fix: 1h)
  leases = exchange("ann", List.filled_by(50_000, i => "LODGE r{i} LOT1 lease to Di"))
  check(leases.last() == "OK 50001", "it can lodge them all")

  end = Clock.now() + flood_time
  var round = 0, refused = 0
  while round < 6 or Clock.now() < end {
    for first in 2..50_002 by 5_000 {
      requests = List.filled_by(5_000, i => {
        suffix = if shares_parcels { "" } else { "{first + i}" }
        "CORRECT {first + i} {(long_parcel(round) + suffix).last_bytes(64)}"
      })

      refused += exchange_until_cut_off("ann", requests, _ => {}).count(it => it == "ERR try_later")
    }

    round += 1
  }

  if pause > 0s { _ = tasks.sleep(pause) }
  check(
    exchange_until_cut_off("bob", ["FIX 1 signed"], _ => {}) == ["OK"],
    "a rival's fix is taken",
  )
  if not shares_parcels {
    check(refused > 0, "memory runs short")
    check_a_correction_is_refused_for_memory(first: 2)
  }

  check(exchange("eve", ["REGISTER 1"]) == ["OK"], "an examiner can still decide")
  stop_server(server)
}

fn main() {
  save_users()
  check_a_flood_of_corrections_to_one_dealing("4G")
  check_a_flood_of_corrections_to_one_dealing("100M")
  check_corrections_to_many_dealings(shares_parcels: true)
  check_corrections_to_many_dealings(shares_parcels: false)
}
