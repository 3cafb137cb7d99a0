import ./users { Role }

const ann = User { name: "ann", role: :conveyancer }

fn parse_as_ann(line: [u8]) -> Request { parse(line, ann, Moment.epoch(), 1h) }

test "a request with a missing, extra or invalid part is refused" {
  line = each(
    "LODGE r1 LOT1 lease",
    "LODGE r1 LOT1 lease   ",
    "LODGE r1 LÖT lease x",
    "LODGE r* LOT1 lease x",
    "LODGE r1 LOT1 lease a\rOK 7",
    "LODGE r1 LOT1 lease \u{1b}[2J",
    "SETTLE s1",
    "SETTLE s* LOT1 lease x | LOT2 lease y",
    "SETTLE s1 | LOT1 lease x | LOT2 lease y",
    "SETTLE s1 LOT1 lease x || LOT2 lease y",
    "SETTLE s1 LOT1 lease | LOT2 lease y",
    "SETTLE s1 LOT1 caveat x | LOT2 lease y",
    "SETTLE s1 LOT1 lease x | LÖT lease y",
    "SETTLE s1 LOT1 lease x | LOT2 gift y",
    "SETTLE s1 LOT1 lease a\rb | LOT2 lease y",
    "SETTLE s1 LOT1 lease x | LOT2 lease {"d".repeat(1_001)}",
    "QUEUE",
    "QUEUE LOT1 -1",
    "QUEUE LOT1 1 2",
    "OPEN x",
    "SHOW 0",
    "SHOW 99999999999999999999",
    "AHEAD",
    "AHEAD 0",
    "AHEAD 1 -1",
    "AHEAD 1 2 3",
    "FIX 1",
    "CORRECT",
    "CORRECT 0 LOT1",
    "CORRECT LOT1",
    "CORRECT 1 LÖT",
    "CORRECT 1 {"P".repeat(65)}",
    "WITHDRAW 1 now",
    "REGISTER",
    "REGISTER LOT1",
    "REGISTER 1 LOT1 LÖT",
    "REGISTER 1 LOT1 | LOT2",
    "REGISTER 1 {"P".repeat(65)}",
  )
  expect parse_as_ann(line) fails Refusal.bad_arguments
}

expect parse_as_ann(concat(["FIX 1 ", [0xff]])) fails Refusal.bad_arguments
expect parse_as_ann("") fails Refusal.unknown_command

test "each request is accepted from its own role, and refused from the other" {
  role = each(Role.all)
  (line, is_allowed) = each(
    ("LODGE r1 LOT1 lease x", role is :conveyancer),
    ("LODGE r1 LOT1 caveat x", role is :conveyancer),
    ("SETTLE s1 LOT1 lease x | LOT2 lease y", role is :conveyancer),
    ("FIX 1 x", role is :conveyancer),
    ("CORRECT 1 LOT1", role is :conveyancer),
    ("WITHDRAW 1", role is :conveyancer),
    ("REGISTER 1", role is :examiner),
    ("REGISTER 1 LOT1 LOT2", role is :examiner),
    ("REJECT 1 x", role is :examiner),
    ("REQUISITION 1 1970-01-02T00:00:00Z x", role is :examiner),
    ("QUEUE LOT1", true),
    ("OPEN", true),
    ("SHOW 1", true),
    ("AHEAD 1", true),
  )
  user = User { name: "ann", role }
  if is_allowed {
    expect parse(line, user, Moment.epoch(), 1h) succeeds
  } else {
    expect parse(line, user, Moment.epoch(), 1h) fails Refusal.not_allowed
  }
}

test "the longest lodgement fits in a line, and each part has its limit" {
  (word, details) = ("W".repeat(64), "d".repeat(1_000))
  longest = "LODGE {word} {word} discharge {details}"
  expect longest.size <= max_line_size and parse_as_ann(longest) is :execute(_)
  for line in ["LODGE {word}W P lease x", "LODGE r {word}W lease x", "LODGE r P lease {details}d"] {
    expect parse_as_ann(line) fails Refusal.bad_arguments
  }
}

test "a lodgement is read as it was sent, but for its parcel's case" {
  kind = each(Kind.all)
  application = Application {
    lodger: "ann",
    reference: "Job-1/a._",
    parcel: "LOT1/DP42",
    kind,
    details: "to  Zoë Lee",
  }

  expect parse_as_ann("LODGE Job-1/a._ Lot1/dp42 {kind.name} to  Zoë Lee")
    == :execute(:lodge(application, Moment.epoch(), 1h))
}

test "a settlement is read as it was sent, whatever spaces are around each bar" {
  (bar, details) = (each("|", " | ", "   |", "|  "), "é".repeat(500))
  dealings: Dealings = [
    Dealing { parcel: "LOT1", kind: :discharge, details: "of  M1" },
    Dealing { parcel: "LOT2", kind: :other, details },
  ]

  expect parse_as_ann("SETTLE Job-1 lot1 discharge of  M1{bar}Lot2 other {details}")
    == :execute(:settle(Settlement { lodger: "ann", reference: "Job-1", dealings }, Moment.epoch()))
}

test "an act is read as it was sent, with up to 1,000 bytes of text" {
  text = each("No  witness", "é".repeat(500))
  (role, line, action) = each(
    (Role.conveyancer, "FIX 12 {text}", Action.fix(text)),
    (Role.examiner, "REJECT 12 {text}", Action.reject(text)),
    (
      Role.examiner,
      "REQUISITION 12 1970-01-02T10:00:00+10:00 {text}",
      Action.requisition(Moment.epoch() + 24h, text),
    ),
  )
  expect parse(line, User { name: "di", role }, Moment.epoch(), 1h)
    == :execute(:act(12, Act { at: Moment.epoch(), user: "di", action }))
}

test "a registration's parcels are read in order, whatever their case and spacing" {
  eve = User { name: "eve", role: :examiner }
  act = Act { at: Moment.epoch(), user: "eve", action: :register }
  expect parse("REGISTER 12 ", eve, Moment.epoch(), 1h) == :execute(:register(12, act, []))
  expect parse("REGISTER 12 lot2  Lot1 LOT2 ", eve, Moment.epoch(), 1h)
    == :execute(:register(12, act, ["LOT2", "LOT1", "LOT2"]))
}

test "no line makes the parser panic" (tail: List<u8>) {
  for verb in ["", "LODGE ", "LODGE r P lease ", "QUEUE ", "OPEN ", "FIX 1 ", "REQUISITION 1 "] {
    _ = parse_as_ann(concat([verb, tail])) catch _ { continue }
  }

  for verb in ["SETTLE ", "SETTLE s P lease x|", "AHEAD 1 ", "CORRECT 1 ", "REGISTER 1 "] {
    _ = parse_as_ann(concat([verb, tail])) catch _ { continue }
  }
}
