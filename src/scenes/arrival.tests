// Requests are carried out and answered in their order of arrival.
import tasks
import server/scenarios { close, move_clock, send_sigterm, set_disk_fault, wait, write_bytes }
import ./helpers { receive, requisition_the_first_of_two, send, with_server }

with scenarios

test "a lodgement keeps its turn while its sender's earlier one is being saved" {
  with_server(() => {
    set_disk_fault(:slow(1s))
    for (user, reference) in [("ann", "r1"), ("ann", "r2"), ("bob", "r1"), ("ann", "r3")] {
      expect write_bytes(user, "LODGE {reference} LOT1 lease to Di\n", 50ms).bytes() == ""
    }

    wait(10s)
    expect receive("ann") == "OK 1\nOK 2\nOK 4"
    expect receive("bob") == "OK 3"
  })
}

test "a fix that arrives in time counts, even if the disk holds it up past the deadline" {
  with_server(() => {
    _ = requisition_the_first_of_two()
    move_clock(59m + 55s)
    set_disk_fault(:slow(10s))
    for request in ["LODGE r2 LOT2 lease to Di", "FIX 1 witnessed"] {
      expect write_bytes("ann", "{request}\n", 50ms).bytes() == ""
    }

    wait(30s)
    expect receive("ann") == "OK 3\nOK"
  })
}

test "replies come in the order of their requests, however many are sent at once" {
  with_server(() => {
    requests = List.filled_by(250, i => "LODGE r{i} LOT1 lease to Di\nDANCE\nWITHDRAW {i + 1}")
    replies = List.filled_by(250, i => "OK {i + 1}\nERR unknown_command\nERR not_a_caveat")
    expect send("ann", requests.join("\n")) == replies.join("\n")
  })
}

test "requests before a line that's too long are answered first" {
  with_server(() => {
    expect send("ann", "LODGE r1 LOT1 lease to Di\n" + "x".repeat(3_000)) == "OK 1\nERR too_long"
  })
}

test "a lodgement counts even if its sender hangs up without waiting" {
  with_server(() => {
    set_disk_fault(:slow(1s))
    for user in ["ann", "bob"] {
      _ = write_bytes(user, "LODGE r1 LOT1 lease to Di\n", 50ms)
      close(user)
    }

    expect send("cat", "LODGE r1 LOT1 lease to Di") == "OK 3"
  })
}

test "a shutdown answers a lodgement that has arrived" {
  with_server(() => {
    set_disk_fault(:slow(1s))
    (reply, _) = tasks.all(
      () => send("ann", "LODGE r1 LOT1 lease to Di"),
      () => {
        wait(100ms)
        send_sigterm()
      },
    )
    expect reply == "OK 1"
  })
}
