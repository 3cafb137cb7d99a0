// The limit on each user's connections, and the limits on each connection.
import tasks
import server/scenarios { close, day, set_disk_fault, wait, write_bytes }
import ../main { with_machine }
import ../talk
import ./helpers {
  Caller, after, hello, hello_line, receive, send, try_to_start, users_file, with_nobody_signed_in,
  with_server,
}

with scenarios

// Sends a HELLO with a lodgement behind it, and expects only the refusal.
fn expect_one_too_many(token_owner: Str) {
  requests = "{hello_line(token_owner)}\nLODGE a1 LOT1 lease x\n"
  reply = write_bytes("extra", requests, 1s)
  expect reply.bytes() == "ERR too_many_connections\n" and reply.is_closed()
  close("extra")
}

// Starts the server with room for one connection for each user, and none signed in.
fn with_one_each(scene: fn()) {
  users = users_file + "fay 2 token-for-tests-fay\n"
  with_nobody_signed_in(users, "--connections-per-user 1", scene)
}

// Listens on a connection, and expects the desk to close it within a second of `limit` from now.
fn expect_closed_after(connection: Str, limit: Duration) {
  expect not write_bytes(connection, "", limit - 1s).is_closed()
  expect write_bytes(connection, "", 2s).is_closed()
}

type Ending = hang_up | reset | long_line | unfinished_line

fn end_connection(connection: Str, ending: Ending) {
  match ending {
    :hang_up => close(connection)
    :reset => {
      // Hanging up with a reply unread resets the connection.
      _ = write_bytes(connection, "DANCE\n", 0s)
      wait(21s)
      close(connection)
    }
    :long_line => _ = write_bytes(connection, "x".repeat(3_000), 1s)
    :unfinished_line => _ = write_bytes(connection, "QUEUE", 31s)
  }

  wait(100ms)
}

// ## Connections for each user

test "a user's ninth connection is refused, and everyone's others carry on" {
  with_nobody_signed_in(() => {
    for n in 1..=8 { expect hello("ann-{n}", "ann") == "OK ann conveyancer" }

    expect_one_too_many("ann")
    expect hello("bob", "bob") == "OK bob conveyancer"
    expect hello("eve", "eve") == "OK eve examiner"
    expect send("bob", "LODGE b1 LOT1 caveat as purchaser") == "OK 1"
    for n in 1..=8 { expect send("ann-{n}", "QUEUE LOT2") == "OK 0" }
  })
}

test "a HELLO over the limit does nothing, however often it's sent" {
  with_one_each(() => {
    expect hello("ann", "ann") == "OK ann conveyancer"
    for _ in 0..50 { expect_one_too_many("ann") }

    expect send("ann", "OPEN") == "OK 0"
    end_connection("ann", :hang_up)
    expect hello("ann", "ann") == "OK ann conveyancer"
  })
}

test "a reset, a long line and 30 minutes of silence each give a connection's seat back" {
  with_one_each(() => {
    expect hello("first", "eve") == "OK eve examiner"
    end_connection("first", :reset)
    expect hello("second", "eve") == "OK eve examiner"
    end_connection("second", :long_line)
    expect hello("third", "eve") == "OK eve examiner"
    expect_closed_after("third", 30m)
    expect hello("fourth", "eve") == "OK eve examiner"
    expect_one_too_many("eve")
    expect hello("fay", "fay") == "OK fay examiner"
  })
}

test "a client that never reads its welcome or its replies gives its seat back" {
  with_one_each(() => {
    (requests, hangs_up) = each(("", true), ("DANCE\n".repeat(10_000), false))
    _ = write_bytes("first", "{hello_line("ann")}\n{requests}", 0s)
    if hangs_up { close("first") }
    wait(3m)
    expect hello("second", "ann") == "OK ann conveyancer"
  })
}

test "when users sign in at the same time, each gets just their own limit" {
  with_one_each(() => {
    replies = simulate(only: [], () => {
      tasks.map_index(6, i => hello("connection-{i}", if i % 2 == 0 { "ann" } else { "eve" }))
    })

    expect replies.sorted()
      == List<Text>.filled(4, "ERR too_many_connections")
        + ["OK ann conveyancer", "OK eve examiner"]
  })
}

test "the desk won't start with a limit of under one connection, and says why" {
  with_machine(users_file, () => {
    ended = try_to_start("--connections-per-user {each(0, -1)}")
    expect ended.exit_code == 2
    expect ended.stderr.contains("--connections-per-user") and ended.stderr.contains("at least 1")
  })
}

// ## Users who come and go

// Each caller has a second token.
const spare_tokens = "ann 1 token-for-tests-ann-spare\neve 2 token-for-tests-eve-spare\n"

type Visit =
  | sign_in(Caller, has_spare_token: Bool)
  | leave(Caller, Ending, has_request_waiting: Bool)

// The connections that are signed in, by the test's own count.
type Callers { connections: List<(Caller, Text)> = [], opened: Int = 0 }

fn Callers.count_of(self, caller: Caller) -> Int { @connections.count(it => it.0 == caller) }

// Expects a HELLO to be accepted exactly when that user has fewer than 8 connections.
fn Callers.sign_in(edit self, caller: Caller, has_spare_token: Bool = false) {
  token_owner = "{caller.name}{if has_spare_token { "-spare" } else { "" }}"
  if @count_of(caller) == 8 { return expect_one_too_many(token_owner) }

  @opened += 1
  connection = "connection-{@opened}"
  expect hello(connection, token_owner).starts_with("OK {caller.name} ")
  @connections.push((caller, connection))
}

// Expects the user to have room for just the rest of their 8.
fn Callers.fill_up(edit self, caller: Caller) {
  for _ in @count_of(caller)..=8 { @sign_in(caller) }
}

fn Callers.leave(edit self, caller: Caller, ending: Ending, has_request_waiting: Bool) {
  index = @connections.find_where(it => it.0 == caller) else return
  connection = copy @connections[index].1
  if has_request_waiting {
    // These take a sync each, and the second outlasts any of the endings.
    set_disk_fault(:slow(20s))
    request = if caller is :ann { "WITHDRAW 1\n" } else { "REGISTER 1\n" }
    for _ in 0..2 { _ = write_bytes(connection, request, 50ms) }
  }

  end_connection(connection, ending)
  if has_request_waiting {
    @fill_up(caller)  // The connection still counts.
    set_disk_fault(:ok)
    wait(45s)
  }

  _ = @connections.remove(index)
}

test "however users come and go, each has room for 8 connections and no more" (visits: [Visit; 6]) {
  with_nobody_signed_in(users_file + spare_tokens, () => {
    var callers = Callers {}
    for caller in Caller.all {
      for _ in 0..7 { callers.sign_in(caller) }
    }

    for visit in visits {
      match visit {
        :sign_in(caller, has_spare_token) => callers.sign_in(caller, has_spare_token)
        :leave(caller, ending, is_waiting) => callers.leave(caller, ending, is_waiting)
      }
    }

    for caller in Caller.all { callers.fill_up(caller) }
    for (_, connection) in callers.connections { expect send(connection, "OPEN") == "OK 0" }
  })
}

// ## Limits on a connection

test "a connection is closed after 30 seconds of silence before HELLO" {
  with_server(() => expect_closed_after("stranger", 30s))
}

test "a HELLO that's sent a byte at a time gets 30 seconds in all" {
  with_server(() => {
    for byte in ["H", "E"] { expect not write_bytes("stranger", byte, 10s).is_closed() }

    expect not write_bytes("stranger", "L", 5s).is_closed()
    expect_closed_after("stranger", 5s)
  })
}

test "a connection is closed after 30 minutes of silence once it has signed in" {
  with_server(() => {
    expect hello("ann-2", "ann") == "OK ann conveyancer"
    expect_closed_after("ann-2", 30m)
  })
}

test "each request starts the 30 minutes again" {
  with_server(() => {
    wait(20m)
    expect send("ann", "LODGE r1 LOT1 transfer to Cy") == "OK 1"
    expect_closed_after("ann", 30m)
  })
}

test "a line of 2,048 bytes is read, and a longer one closes the connection" {
  with_server(() => {
    for (connection, request, reply) in [
      ("ann", "QUEUE LOT1", "OK 0"),
      ("ann-2", hello_line("ann"), "OK ann conveyancer"),
    ] {
      expect send(connection, request.pad_end(2_048)) == reply
    }

    for connection in ["ann", "stranger"] {
      reply = write_bytes(connection, "{"QUEUE LOT1".pad_end(2_049)}\n", 1s)
      expect reply.bytes() == "ERR too_long\n" and reply.is_closed()
    }
  })
}

test "the desk reads no further on a connection while 100 requests there are unanswered" {
  with_server(() => {
    set_disk_fault(:slow(1s))
    requests = List.filled_by(101, i => "LODGE r{i} LOT1 lease to Di\n")
    expect write_bytes("ann", requests.join(""), 50ms).bytes() == ""
    expect write_bytes("bob", "LODGE r1 LOT1 lease to Di\n", 50ms).bytes() == ""
    wait(10s)
    expect receive("bob") == "OK 101"
    expect receive("ann").ends_with("\nOK 100\nOK 102")
  })
}

test "a client that isn't taking its replies is read no further, and holds nobody up" {
  with_server(() => {
    _ = send("ann", List.filled_by(100, i => "LODGE r{i} LOT1 lease to Di").join("\n"))
    _ = write_bytes("bob", "QUEUE LOT1\n".repeat(300) + "LODGE r1 LOT2 lease to Di\n", 0s)
    wait(10s)
    expect send("cat", "LODGE r1 LOT2 lease to Di") == "OK 101"
    expect receive("bob").ends_with("\nOK 102")
  })
}

// ## Replies that are left unread

// Ann gets a full page of the longest summaries, and the first has been fixed `fix_count` times.
fn lodge_the_largest(parcel: Str, fix_count: Int) {
  (text, deadline) = ("t".repeat(1_000), after(day))
  _ = send("ann", List.filled_by(100, i => "LODGE r{i} {parcel} discharge {text}").join("\n"))
  for _ in 0..fix_count {
    expect send("eve", "REQUISITION 1 {deadline} {text}") == "OK"
    expect send("ann", "FIX 1 {text}") == "OK"
  }

  _ = send("eve", List.filled_by(100, i => "REQUISITION {i + 1} {deadline} unsigned").join("\n"))
}

test "whatever a client asks, the replies that it leaves unread fit in its share of memory" {
  with_server(() => {
    parcel = "P".repeat(64)
    (query, fix_count, is_all_answered) = each(
      ("QUEUE {parcel}", 0, true),
      ("OPEN", 0, true),
      ("SHOW 1", 5, true),
      ("SHOW 1", 20, false),
    )
    lodge_the_largest(parcel, fix_count)
    answer = "{send("ann", query)}\n"

    // The queries pile up behind the first lodgement, and the last one keeps its turn.
    set_disk_fault(:slow(1s))
    requests = "LODGE a LOT2 lease x\n" + "{query}\n".repeat(98) + "LODGE b LOT2 lease x\n"
    _ = write_bytes("ann", requests, 50ms)
    expect send("bob", "LODGE a LOT2 lease x") == "OK 103"

    replies = receive("ann")
    expect replies.size <= talk.options.memory_per_connection
    answered = replies.count(answer)
    expect answered > 0 and (answered == 98) == is_all_answered
    expect replies.replace(answer, "") == "OK 101\n{"ERR try_later\n".repeat(98 - answered)}OK 102"
    expect "{send("ann", query)}\n" == answer
  })
}
