// Registers that earlier builds wrote still open. Each is the data folder that was left at SIGTERM.
import codec
import server/scenarios
import ../main { with_machine }
import ./helpers { Stop, listed, restart, send, show, sign_everyone_in, start_server, users_file }

with scenarios

fn write_snapshot(hex: [Str]) {
  snapshot = codec.from_hex(hex.join("")) else panic("it's hex")
  scenarios.write_file("data/state_machine.0", snapshot)
  scenarios.write_file("data/state_machine.1", "\n{"-".repeat(62)}\n")
}

// ## From before a lodger's own decisions were refused

// Ann has lodged a transfer as 1, and has registered it herself.
fn write_a_register_with_an_own_decision() {
  write_snapshot([
    "0a".repeat(46),
    "33353530303432303333202333203137300a0a31323430353133343431203020528402bdaecba4cd7ed0",
    "85503b1ba9c2aab1b896d7c0039d42613145746f204379444c4f543143616e6ea1038a3ead429bea4361",
    "6e6e1e648504bf796406c0a85cc088891e985b04bf7964060a0a323138343231333439362031200a",
  ])
}

test "a register opens with a decision that its own lodger made earlier, which stays final" {
  with_machine(users_file, () => {
    write_a_register_with_an_own_decision()
    start_server()
    sign_everyone_in()
    expect show("eve", 1)
      == ["1 LOT1 transfer ann registered", "ann lodged a1 to Cy", "ann registered"]
    expect send("bob", "LODGE b1 LOT1 lease to Di") == "OK 2"
    restart(each(Stop.all))
    expect send("eve", "REJECT 1 registered by its lodger") == "ERR closed"
    expect send("eve", "REGISTER 2") == "OK"
  })
}

// ## From before CORRECT

// Ann's settlement is 1 and 2, and Bob's lease on LOT2 has registered as 3.
fn write_a_register_from_before_corrections() {
  write_snapshot([
    "0a".repeat(47),
    "353538313936313038202332203238340a0a333334333939343339203020528511b802bdaecba4cd7ed0",
    "82c090f8bb010285503b1ba9c2aab1b896d7c0039d4273314161444c4f543143616e6e60c083e61e6331",
    "222b7b64068511b802bdaecba4cd7ed082c090f8bb010285503b1ba9c2aab1b896d7c01a0b4273314162",
    "444c4f543943616e6e60c083e61e6331222b7b64068511b802bdaecba4cd7ed0e085503b1ba9c2aab1b8",
    "96d7c07fa34262314178444c4f543243626f62a1038a3ead429bea436576651e7139222b7b6406c0a85c",
    "c088891e5536222b7b64060a0a323138343231333439362031200a",
  ])
}

test "a register from before corrections opens, and its dealings can be corrected" {
  with_machine(users_file, () => {
    write_a_register_from_before_corrections()
    start_server()
    sign_everyone_in()
    expect send("ann", "OPEN") == "OK 2\n1 LOT1 transfer ann pending\n2 LOT9 mortgage ann pending"
    expect send("ann", "CORRECT 2 LOT2") == "ERR overtaken"
    expect send("ann", "CORRECT 2 LOT1") == "OK"
    restart(each(Stop.all))
    expect listed("ann", "QUEUE LOT1") == [1, 2]
    expect send("ann", "SETTLE s1 LOT1 transfer a | LOT9 mortgage b") == "OK 1 2"
  })
}

// ## From before the limits on corrections

// Ann's transfer is 1, and has been corrected seven times, ending in front of Bob's caveat on LOT1,
// which stands for a century.
fn write_a_register_with_seven_corrections() {
  write_snapshot([
    "0a".repeat(46),
    "32313835363631393434202332203337360a0a3733393130383838362030205286af5311b802bdaecba4",
    "cd7ed0444c4f5431e085503b1ba9c2aab1b896d7c0039d416145746f204379444c4f543943616e6ea703",
    "8a3ead429bea43616e6e1e2391f1e87c6406c1128f444c4f543243616e6e1e3091f1e87c6406c1128f44",
    "4c4f543343616e6e1e5591f1e87c6406c1128f444c4f543443616e6e1e5f91f1e87c6406c1128f444c4f",
    "543543616e6e1e6191f1e87c6406c1128f444c4f543643616e6e1e6291f1e87c6406c1128f444c4f5437",
    "43616e6e1e6591f1e87c6406c1128f444c4f5431c083e61e1a89f1e87c640686af5311b802bdaecba4cd",
    "7ed0e0e085503b1ba9c2aab1b896d7c0c7d341624c617320707572636861736572444c4f543143626f62",
    "60c14f351e370eb5a0ab98111e378ef1e87c64060a0a323138343231333439362031200a",
  ])
}

test "a register opens with corrections that would now be refused, and they stay as they are" {
  with_machine(users_file, () => {
    write_a_register_with_seven_corrections()
    start_server()
    sign_everyone_in()
    for stop in Stop.all {
      expect listed("bob", "QUEUE LOT1") == [1, 2]
      expect send("ann", "SHOW 1").starts_with("OK 9\n")
      expect send("ann", "CORRECT 1 LOT8") == "ERR too_many_corrections"
      expect send("ann", "CORRECT 1 LOT1") == "OK"
      restart(stop)
    }

    expect send("eve", "REGISTER 1") == "ERR wrong_parcel"
    expect send("eve", "REGISTER 1 LOT1") == "OK"
  })
}

// ## From when a FIX's remedy was called its correction

// Ann's settlement is 1 and 2, and was requisitioned, corrected, fixed and registered. Bob's caveat
// is 3 and was withdrawn, and his lease is 4 and was rejected.
fn write_a_register_with_each_act() {
  write_snapshot([
    "0a".repeat(46),
    "32363932323331313436202332203535310a0a333537303634353234372030205286af5311b802bdaecb",
    "a4cd7ed0e082c090f8bb010285503b1ba9c2aab1b896d7c0039d41734161444c4f543143616e6ea3038a",
    "3ead429bea436576651e37f63f237e6406c2292c1e00c0486f66660648756e7369676e656443616e6e1e",
    "27f83f237e6406c19c30467369676e6564436576651efff83f237e6406c0a85cc088891ef2f33f237e64",
    "0686af5311b802bdaecba4cd7ed0444c4f543282c090f8bb010285503b1ba9c2aab1b896d7c01a0b4173",
    "4162444c4f543943616e6ea4038a3ead429bea436576651e37f63f237e6406c2292c1e00c0486f666606",
    "48756e7369676e656443616e6e1e4cf73f237e6406c1128f444c4f543243616e6e1e27f83f237e6406c1",
    "9c30467369676e6564436576651efff83f237e6406c0a85cc088891ef2f33f237e640686af5311b802bd",
    "aecba4cd7ed0e0e085503b1ba9c2aab1b896d7c0c7d341624163444c4f543143626f62a1038a3ead429b",
    "ea43626f621e9cfa3f237e6406c0399cc096611edcf93f237e640686af5311b802bdaecba4cd7ed0e0e0",
    "85503b1ba9c2aab1b896d7c07fa341634164444c4f543143626f62a1038a3ead429bea436576651e99fd",
    "3f237e6406c1f24f46666f72676564c0389e1e52fbbb3f237e64060a0a32313834323133343936203120",
    "0a",
  ])
}

test "a register opens with each kind of act in its histories" {
  with_machine(users_file, () => {
    write_a_register_with_each_act()
    start_server()
    sign_everyone_in()
    expect show("ann", 2) == [
      "2 LOT2 mortgage ann registered",
      "ann lodged s b",
      "ann settlement 1 2",
      "eve requisitioned 2027-02-01T00:00:00.000Z unsigned",
      "ann corrected LOT9 LOT2",
      "ann fixed signed",
      "eve registered",
    ]
    expect show("bob", 3) == ["3 LOT1 caveat bob withdrawn", "bob lodged b c", "bob withdrew"]
    expect show("bob", 4) == ["4 LOT1 lease bob rejected", "bob lodged c d", "eve rejected forged"]
  })
}
