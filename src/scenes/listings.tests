// What QUEUE, OPEN and AHEAD list, and their pages.
import server/scenarios { day, set_disk_fault, write_bytes }
import ./helpers {
  Stop, after, listed, requisition_the_first_of_two, restart, restart_with_ann_as_an_examiner, send,
  with_server,
}

with scenarios

test "an examiner is listed everything that's open, and a conveyancer just their own" {
  with_server(() => {
    deadline = requisition_the_first_of_two()
    expect send("ann", "LODGE r2 LOT2 lease to Di") == "OK 3"
    expect send("eve", "REGISTER 3") == "OK"
    restart(each(Stop.all))
    anns = "1 LOT1 transfer ann requisitioned {deadline}"
    bobs = "2 LOT1 mortgage bob pending"
    expect send("eve", "OPEN") == "OK 2\n{anns}\n{bobs}"
    expect send("eve", "OPEN 1") == "OK 1\n{bobs}"
    expect send("ann", "OPEN") == "OK 1\n{anns}"
    expect send("bob", "OPEN") == "OK 1\n{bobs}"
    expect send("cat", "OPEN") == "OK 0"
  })
}

test "a long listing comes in pages of 100" {
  with_server(() => {
    _ = send("ann", List.filled_by(101, i => "LODGE r{i} LOT1 lease to Di").join("\n"))
    for (user, request) in [("bob", "QUEUE LOT1"), ("ann", "OPEN"), ("eve", "OPEN")] {
      first_page = send(user, request)
      expect first_page.starts_with("OK 100\n1 ")
      expect first_page.ends_with("\n100 LOT1 lease ann pending")
      expect send(user, "{request} 100") == "OK 1\n101 LOT1 lease ann pending"
    }
  })
}

test "what's ahead of a settlement comes in pages of 100, until it's closed" {
  with_server(() => {
    _ = send("bob", List.filled_by(120, i => "LODGE r{i} LOT{i % 2 + 1} lease to Di").join("\n"))
    expect send("ann", "SETTLE s1 LOT2 transfer a | LOT1 transfer b") == "OK 121 122"
    expect listed("ann", "AHEAD 121") == List.filled_by(100, i => i + 1)
    expect listed("ann", "AHEAD 121 100") == List.filled_by(20, i => i + 101)
    expect send("ann", "AHEAD 121 {each(120, 121, Int.max_value())}") == "OK 0"
    restart_with_ann_as_an_examiner()
    expect send("ann", "REJECT 122 no") == "ERR own_lodgement"
    expect send("eve", "REJECT 122 no") == "OK"
    expect send("ann", "AHEAD 121") == "OK 0"
  })
}

test "a requisitioned dealing is listed what's ahead of it, but not what that is waiting for" {
  with_server(() => {
    expect send("bob", "LODGE b LOT2 caveat as creditor") == "OK 1"
    expect send("ann", "SETTLE s LOT1 transfer a | LOT2 mortgage b") == "OK 2 3"
    expect send("cat", "LODGE c LOT1 lease to Di") == "OK 4"
    expect send("eve", "REQUISITION 4 {after(day)} unsigned") == "OK"
    expect send("cat", "AHEAD 4") == "OK 1\n2 LOT1 transfer ann pending"
  })
}

test "a query with nothing overdue doesn't wait for a write of its own" {
  with_server(() => {
    _ = requisition_the_first_of_two()
    set_disk_fault(:slow(5s), optional: true)
    expect write_bytes("cat", "OPEN\n", 1s).bytes() == "OK 0\n"
  })
}
