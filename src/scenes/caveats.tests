// Caveats, from their lodgement until they are withdrawn or lapse.
import time
import server/scenarios { day, move_clock, power_loss }
import ../main { with_machine }
import ./helpers {
  Stop, reconnect, restart, send, show, start_server, try_to_start, users_file, with_server,
}

with scenarios

test "a caveat blocks later dealings on its parcel until its lodger withdraws it" {
  with_server(() => {
    expect send("ann", "LODGE r1 LOT1 lease to Di") == "OK 1"
    expect send("bob", "LODGE r1 lot1 caveat as purchaser") == "OK 2"
    expect send("ann", "LODGE r2 LOT1 transfer to Cy") == "OK 3"
    expect send("ann", "LODGE r3 LOT2 transfer to Cy") == "OK 4"
    restart(each(Stop.all))
    expect send("eve", "REGISTER 1") == "OK"
    expect send("eve", "REGISTER 4") == "OK"
    expect send("eve", "REGISTER 3") == "ERR caveated"

    expect send("ann", "WITHDRAW 2") == "ERR not_yours"
    expect send("eve", "WITHDRAW 2") == "ERR not_allowed"
    expect send("eve", "REJECT 2 in the way") == "ERR not_a_dealing"
    expect send("eve", "REGISTER 2") == "ERR not_a_dealing"
    expect send("ann", "WITHDRAW 3") == "ERR not_a_caveat"

    expect send("bob", "WITHDRAW 2") == "OK"
    expect send("eve", "REGISTER 3") == "OK"
    expect show("bob", 2)
      == ["2 LOT1 caveat bob withdrawn", "bob lodged r1 as purchaser", "bob withdrew"]
  })
}

test "a caveat lapses after 90 days, and putting the clock back doesn't revive it" {
  with_server(() => {
    expect send("bob", "LODGE r1 LOT1 caveat as purchaser") == "OK 1"
    expect send("ann", "LODGE r1 LOT1 transfer to Cy") == "OK 2"
    restart(each(Stop.all))
    move_clock(day * 90 - 1m)
    expect send("eve", "REGISTER 2") == "ERR caveated"
    expect send("ann", "QUEUE LOT1").starts_with("OK 2\n1 LOT1 caveat bob standing 20")

    move_clock(1m)
    expect send("ann", "QUEUE LOT1") == "OK 1\n2 LOT1 transfer ann pending"
    move_clock(-day)
    restart(:power_cut)
    expect show("bob", 1) == ["1 LOT1 caveat bob lapsed", "bob lodged r1 as purchaser", "- expired"]
    expect send("eve", "REGISTER 2") == "OK"
  })
}

test "a new term applies only to new caveats" {
  with_server(() => {
    expect send("bob", "LODGE r1 LOT1 caveat as purchaser") == "OK 1"
    power_loss()
    start_server("--caveat-term 1h")
    reconnect()
    expect send("bob", "LODGE r2 LOT1 caveat as lender") == "OK 2"
    move_clock(1h)
    expect send("bob", "WITHDRAW 2") == "ERR closed"
    expect send("bob", "WITHDRAW 1") == "OK"
  })
}

test "a caveat's term can be from a second to a century, and 3m is three minutes" {
  (flag, term) = each(("1s", 1s), ("3m", 3m), ("36500d", day * 36_500))
  with_server(() => {
    start_server("--caveat-term {flag}")
    reconnect()
    expect send("bob", "LODGE r1 LOT1 caveat as purchaser") == "OK 1"
    reply = send("bob", "SHOW 1")
    lines = reply.lines()
    lodged = time.parse(lines[2].cut(' ').0) else panic("a history begins with a time")
    expect lines[1] == "1 LOT1 caveat bob standing {time.format(lodged + term)}"
  })
}

test "the desk won't start with a term that's outside those limits" {
  with_machine(users_file, () => {
    expect try_to_start("--caveat-term {each("0s", "999ms", "36501d")}").exit_code == 2
  })
}
