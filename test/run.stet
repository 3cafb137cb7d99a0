// Checks the built server for what a simulation can't show: real sockets, a real kill, large
// numbers and a memory limit.
import exec
import file_details
import io
import net
import tasks
import time
import ./support/flooding { check_a_correction_is_refused_for_memory }
import ./support/harness {
  check, client_count, connect, exchange, save_users, start_server, stop_server, try_exchange,
}

const lodgements_each = 2_000

fn check_a_long_queue_through_a_kill() {
  total = client_count * lodgements_each
  first = start_server("busy", "2G")
  replies = tasks.map_index(client_count, client => {
    exchange("ann", List.filled_by(lodgements_each, i => "LODGE r{client}-{i} LOT1 lease to Di"))
  })

  numbers = replies.map(lines => {
    lines.map(line => line.trim_prefix("OK ").to_int() else panic("a lodgement got {line}"))
  })

  check(numbers.all(own => own.is_sorted()), "each client's lodgements keep their order")
  check(
    numbers.flat_map(own => own).sorted() == List.filled_by(total, i => i + 1),
    "the numbers have no gaps or repeats",
  )

  _ = exec.stop(first, :kill, 10s)
  second = start_server("busy", "2G")
  check(exchange("eve", ["REGISTER {total}"]) == ["ERR out_of_turn"], "the queue survives a kill")
  check(
    exchange("eve", List.filled_by(total, i => "REGISTER {i + 1}")) == List.filled(total, "OK"),
    "the whole queue registers in order",
  )
  stop_server(second)
}

// A thousand settlements, each on three parcels of its own.
fn settlements_of(lodger: Str) -> List<Text> {
  List.filled_by(1_000, i => {
    "SETTLE s{i} {lodger}-{i}A discharge a | {lodger}-{i}B transfer b | {lodger}-{i}C mortgage c"
  })
}

fn check_settlements_through_a_kill() {
  first = start_server("settle", "2G")
  registrations = List.filled_by(2_000, i => "REGISTER {3 * i + 1 + i % 3}")
  (anns, bobs, eves) = tasks.all(
    () => try_exchange("ann", settlements_of("ann"), on_progress: count => {
      if count >= 300 { _ = exec.stop(first, :kill, 10s) }
    }).replies,
    () => try_exchange("bob", settlements_of("bob")).replies,
    () => try_exchange("eve", registrations).replies,
  )

  second = start_server("settle", "2G")
  statuses = statuses_of_settlements()
  check(statuses.size >= anns.size + bobs.size, "each settlement that was confirmed is there")
  for index, reply in eves {
    check(reply is "OK" | "ERR not_found", "a settlement registers once it's there")
    if reply == "OK" {
      check(statuses[index] == "registered", "a registration survives a kill")
    }
  }

  var replies = List<Text>()
  for (lodger, confirmed) in [("ann", anns), ("bob", bobs)] {
    again = exchange(lodger, settlements_of(lodger))
    check(again.first_items(confirmed.size) == confirmed, "a settlement keeps its first reply")
    replies.append(again)
  }

  check(
    replies.sorted() == List.filled_by(2_000, i => "OK {3 * i + 1} {3 * i + 3}").sorted(),
    "the settlements cover 1 to 6,000 with no gap or overlap",
  )
  stop_server(second)
}

// Checks that the register holds only whole settlements of three, and returns the status of each.
fn statuses_of_settlements() -> List<Text> {
  lines = exchange("eve", List.filled_by(6_000, i => "SHOW {i + 1}"))
  summaries = lines.filter(line => line.cut(' ').0.to_int() is not none)
  check(summaries.size % 3 == 0, "no settlement is there in part")
  check(summaries.size + lines.count(line => line == "ERR not_found") == 6_000, "all are shown")
  List.filled_by(summaries.size / 3, i => {
    [_, parcel, _, lodger, status] = summaries[3 * i].words().list() else panic("it's a summary")
    stem = parcel.trim_suffix("A")
    expected: List<Text> = [
      "{3 * i + 1} {stem}A discharge {lodger} {status}",
      "{3 * i + 2} {stem}B transfer {lodger} {status}",
      "{3 * i + 3} {stem}C mortgage {lodger} {status}",
    ]
    check(summaries[3 * i..3 * i + 3] == expected, "a settlement is whole, with one status")
    status
  })
}

// Each dealing joins the back of a queue that grows to 100,000.
fn check_corrections_through_a_kill() {
  (total, parcel) = (100_000, "P".repeat(64))
  lodgements = List.filled_by(total, i => "LODGE r{i} LOT{i} lease to Di")
  corrections = List.filled_by(total, i => "CORRECT {i + 1} {parcel}")
  first = start_server("correct", "2G")
  numbers = exchange("ann", lodgements)
  check(exchange("ann", corrections) == List.filled(total, "OK"), "each dealing can be corrected")

  _ = exec.stop(first, :kill, 10s)
  second = start_server("correct", "2G")
  check(exchange("eve", ["REGISTER {total}"]) == ["ERR out_of_turn"], "corrections survive a kill")
  check(exchange("ann", lodgements) == numbers, "a corrected lodgement keeps its first reply")
  check(exchange("ann", ["CORRECT 1 LOT0"]) == ["OK"], "a dealing can go back")
  check(exchange("ann", ["CORRECT 1 {parcel}"]) == ["ERR overtaken"], "it has lost its place")
  check(
    exchange("eve", List.filled_by(total - 1, i => "REGISTER {i + 2} {parcel}"))
        .count(it => it == "OK")
      == total - 1,
    "the rest register in order on their new parcel",
  )
  stop_server(second)

  third = start_server("correct", "2G")
  check(exchange("ann", ["CORRECT 1 {parcel}"]) == ["ERR overtaken"], "it can't follow them")
  stop_server(third)
}

// Each has ten dealings, and its line is within a few bytes of the limit.
fn check_a_register_full_of_settlements() {
  server = start_server("full-of-settlements", "100M")
  dealings = List.filled_by(10, i => "{i.zero_pad(64)} discharge {"d".repeat(121)}").join("|")
  replies = exchange("ann", List.filled_by(30_000, i => "SETTLE {i.zero_pad(64)} {dealings}"))
  accepted = replies.filter(reply => reply != "ERR try_later")
  check(replies.size == 30_000 and 10 < accepted.size < 30_000, "memory runs short")
  check(
    accepted == List.filled_by(accepted.size, i => "OK {10 * i + 1} {10 * i + 10}"),
    "a settlement that's refused uses no number",
  )

  // What's already lodged can still be dealt with.
  requisition_and_fix(5, rounds: 1)
  check(exchange("eve", ["REGISTER 10"]) == ["OK"], "it can register a settlement")
  last = accepted.size * 10
  check(exchange("ann", ["AHEAD {last}"]).size == 101, "it can list what's ahead")
  check_bursts("AHEAD {last}", clients: 20, size: 300)
  stop_server(server)
}

fn check_a_full_register() {
  server = start_server("full", "100M")
  parcel = "P".repeat(64)
  details = "d".repeat(1_000)
  largest = List.filled_by(100_000, i => "LODGE {i.zero_pad(64)} {parcel} discharge {details}")
  replies = exchange("ann", largest)
  accepted = replies.count(reply => reply.starts_with("OK "))
  refused = replies.count(reply => reply == "ERR try_later")
  check(accepted > 0 and refused > 0 and accepted + refused == 100_000, "memory runs short")

  check_a_correction_is_refused_for_memory(first: 3)

  // What's already lodged can still be dealt with.
  requisition_and_fix(1, rounds: 1)
  check(exchange("ann", ["WITHDRAW 1"]) == ["ERR not_a_caveat"], "a withdrawal is still looked at")
  check(exchange("eve", ["REGISTER 1"]) == ["OK"], "it can register")
  pages = exchange("ann", List.filled(200, "QUEUE {parcel}"))
  check(pages.count(line => line == "OK 100") == 200, "it can list a queue")
  check_bursts("QUEUE {parcel}", clients: 20, size: 1_000)

  // There's little room left for the replies of clients that are slow to take them.
  requisition_and_fix(2, rounds: 20)
  check_bursts("SHOW 2", clients: 20, size: 300, pause: 3s)
  stop_server(server)
}

// Adds about 2 KB to a pending dealing's history in each round.
fn requisition_and_fix(number: Int, rounds: Int) {
  (text, deadline) = ("t".repeat(1_000), time.format(Clock.now() + 1h))
  for _ in 0..rounds {
    requisition = "REQUISITION {number} {deadline} {text}"
    check(exchange("eve", [requisition]) == ["OK"], "it can requisition")
    check(exchange("ann", ["FIX {number} {text}"]) == ["OK"], "it can fix")
  }
}

// Each FIX is refused, but keeps the desk waiting for the disk while the queries behind it arrive.
fn check_bursts(query: Str, clients: Size, size: Size, pause: Duration = 0s) {
  burst = List.filled_by(size, i => if i % 100 == 0 { "FIX 1 again" } else { "{query}" })
  counts = tasks.map_index(clients, _ => {
    exchange("ann", burst, pause).count(line => line.starts_with("OK") or line.starts_with("ERR "))
  })

  check(counts.all(count => count == size), "every request in a burst gets a reply")
}

fn check_a_burst_for_a_long_history() {
  server = start_server("long", "100M")
  check(exchange("ann", ["LODGE r1 LOT1 lease to Di"]) == ["OK 1"], "it can lodge")
  requisition_and_fix(1, rounds: 500)
  check_bursts("SHOW 1", clients: 1, size: 300)
  check(exchange("eve", ["SHOW 1"]).size == 1_003, "the whole history can still be read")
  stop_server(server)
}

// This much memory has room for 25 connections in all.
fn check_a_user_who_leaks_connections() {
  server = start_server("leak", "100M", per_user: 8)
  var leaked = List<net.Conn>()
  for count in 1..=256 {
    socket = connect()
    socket.add("HELLO token-for-tests-ann\n".bytes)
    expected = if count <= 8 { "OK ann conveyancer\n" } else { "ERR too_many_connections\n" }
    check(socket.next()?.utf8_lossy() == expected, "a user gets 8 connections")
    leaked.push(socket)
  }

  check(exchange("eve", ["OPEN"]) == ["OK 0"], "another user can still sign in")
  stop_server(server)
}

fn check_a_desk_with_no_room_for_a_connection() {
  server = start_server("crowded", "100M", per_user: 50)
  var kept = List<net.Conn>()
  for _ in 0..25 {
    socket = connect()
    socket.add("HELLO token-for-tests-ann\n".bytes)
    check(socket.next()?.utf8_lossy() == "OK ann conveyancer\n", "there's room for 25")
    kept.push(socket)
  }

  extra = connect()
  check(extra.next()?.utf8_lossy() == "ERR try_later\n", "a 26th client is refused")
  check(extra.next() is none, "its connection is closed")
  kept[0].add("OPEN\n".bytes)
  check(kept[0].next()?.utf8_lossy() == "OK 0\n", "the others carry on")
  stop_server(server)
}

fn check_files_are_private(folder: Path) {
  names = io.list_names(folder)
  check(not names.is_empty(), "the register is in its folder")
  for name in names {
    details = file_details.metadata("{folder}/{name}", follow: true) else panic("{name} has gone")
    check((details.mode & 0o077) == 0, "no other account can read or write {name}")
  }
}

fn main() {
  save_users()
  check_a_long_queue_through_a_kill()
  check_files_are_private("busy")
  check_settlements_through_a_kill()
  check_corrections_through_a_kill()
  check_a_full_register()
  check_a_register_full_of_settlements()
  check_a_burst_for_a_long_history()
  check_a_user_who_leaks_connections()
  check_a_desk_with_no_room_for_a_connection()
}
