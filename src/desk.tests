// Compares the desk with a plain model of the spec, which has no queues or indexes. Time is in
// whole seconds here, so requests often land exactly on a deadline.
import bytes
import sim
import tasks
import time
import ./protocol

const term_seconds = 3

// With so few of each, random steps often meet.
type Lodger = ann | bob
type Examiner = eve | ann  // Ann's role can change between any two steps.
type Lot = lot1 | lot2
type Pick = Int where 1 <= it <= 6
type Seconds = Int where -1 <= it <= 2

type Step =
  | lodge(Lodger, Lot, is_caveat: Bool)
  | lodge_again(Pick)
  | register(Examiner, Pick)
  | reject(Examiner, Pick)
  | requisition(Examiner, Pick, Seconds)
  | fix(Lodger, Pick)
  | withdraw(Lodger, Pick)
  | move_clock(Seconds)
  | list
  | reload

fn moment(second: Int) -> Moment { Moment.from_seconds(1_800_000_000 + second) }

// ## The model

data Entry { lodger: Lodger, lot: Lot, is_caveat: Bool, state: Text, due: Int? = none }

type Model { entries: List<Entry> = [], now: Int = 0 }

fn Entry.is_waiting(self) -> Bool { @state is "pending" | "requisitioned" | "standing" }

fn Model.end_overdue(edit self) {
  for edit entry in @entries {
    if entry.due is some(due) and due <= @now {
      entry.state = if entry.is_caveat { "lapsed" } else { "rejected" }
      entry.due = none
    }
  }
}

fn Model.lodge(edit self, lodger: Lodger, lot: Lot, is_caveat: Bool) -> Int {
  @entries.push(
    if is_caveat {
      Entry { lodger, lot, is_caveat, state: "standing", due: @now + term_seconds }
    } else {
      Entry { lodger, lot, is_caveat, state: "pending" }
    }
  )
  @entries.size
}

// Moves a lodgement from one state to another if it can, and returns whether it did.
fn Model.change(edit self, number: Int, from: Str, to: Str, due: Int? = none) -> Bool {
  @end_overdue()
  edit entry = @entries.get(number - 1) else return false
  if entry.state != from { return false }
  entry.state = to
  entry.due = due
  true
}

fn Model.is_own(self, examiner: Examiner, number: Int) -> Bool {
  @entries.get(number - 1) is some(entry) and entry.lodger.name == examiner.name
}

fn Model.register(edit self, number: Int) -> Bool {
  @end_overdue()
  lot = @entries.get(number - 1)?.lot else return false
  is_held_up = @entries[..number - 1].any(earlier => earlier.lot == lot and earlier.is_waiting())
  not is_held_up and @change(number, "pending", "registered")
}

fn Model.requisition(edit self, number: Int, seconds: Int) -> Bool {
  @end_overdue()
  seconds > 0 and @change(number, "pending", "requisitioned", @now + seconds)
}

fn Model.change_own(edit self, lodger: Lodger, number: Int, from: Str, to: Str) -> Bool {
  @end_overdue()
  @entries.get(number - 1)?.lodger == lodger and @change(number, from, to)
}

fn Model.line(self, index: Int) -> Text {
  Entry { lodger, lot, is_caveat, state, due } = @entries[index]
  kind = if is_caveat { "caveat" } else { "lease" }
  until = due.map(second => " {time.format(moment(second))}") else ""
  "{index + 1} {lot.name.upper_ascii()} {kind} {lodger.name} {state}{until}\n"
}

fn Model.listing(self, is_wanted: fn(Entry) -> Bool) -> Text {
  var lines = List<Text>()
  for index, entry in @entries {
    if entry.is_waiting() and is_wanted(entry) { lines.push(@line(index)) }
  }

  lines.truncate(100)  // the first page
  "OK {lines.size}\n{lines.join("")}"
}

// ## The real desk

// Runs a line as the tray and the engine would.
fn Desk.send(edit self, name: Str, line: Str, second: Int, is_examiner: Bool = false) -> Text {
  user = User { name, role: if is_examiner or name == "eve" { :examiner } else { :conveyancer } }
  now = moment(second)
  outcome: protocol.Outcome = match protocol.parse(line, user, now, term_seconds * 1s) {
    :execute(command) => protocol.Outcome.answered(@execute(command)) catch reason {
      :refused(reason)
    }
    :look_up(query) => {
      @expire(now)
      :looked_up(@look_up(query))
    }
  }

  protocol.reply(outcome)
}

fn Desk.decide(edit self, step: Step, now: Int) -> Text {
  (examiner, line) = match step {
    :register(examiner, number) => (examiner, "REGISTER {number}")
    :reject(examiner, number) => (examiner, "REJECT {number} forged")
    :requisition(examiner, number, seconds) =>
      (examiner, "REQUISITION {number} {time.format(moment(now + seconds))} unsigned")
    else => panic("the step isn't a decision")
  }

  @send(examiner.name, line, now, is_examiner: true)
}

fn Desk.reloaded(edit self) -> Desk {
  var loaded = Desk.new()
  @begin_rows()
  while @next_row() is some(row) {
    loaded.restore(bytes.try_decode<Lodgement>(bytes.encode(row)) else panic("a bad row"))
  }

  loaded
}

fn expect_same_listings(edit real: Desk, edit model: Model) {
  model.end_overdue()
  expect real.send("eve", "OPEN", model.now) == model.listing(_ => true)
  for lodger in Lodger.all {
    expect real.send(lodger.name, "OPEN", model.now) == model.listing(it => it.lodger == lodger)
  }

  for lot in Lot.all {
    expect real.send("ann", "QUEUE {lot.name}", model.now) == model.listing(it => it.lot == lot)
  }

  for index in 0..model.entries.size {
    expect real.send("eve", "SHOW {index + 1}", model.now).contains("\n{model.line(index)}")
  }
}

// Sends the LODGE for one of the model's entries, which gets that entry's number.
fn expect_lodged(edit real: Desk, model: Model, number: Int) {
  Entry { lodger, lot, is_caveat, .. } = model.entries[number - 1]
  kind = if is_caveat { "caveat" } else { "lease" }
  expect real.send(lodger.name, "LODGE r{number} {lot.name} {kind} x", model.now) == "OK {number}\n"
}

fn take_step(edit real: Desk, edit model: Model, step: Step) {
  now = model.now
  (reply, is_allowed) = match step {
    :register(examiner, number) | :reject(examiner, number) | :requisition(examiner, number, _)
        if model.is_own(examiner, number) => {
      model.end_overdue()
      expect real.decide(step, now) == "ERR own_lodgement\n"
      return
    }
    :register(_, number) => (real.decide(step, now), model.register(number))
    :reject(_, number) => (real.decide(step, now), model.change(number, "pending", "rejected"))
    :requisition(_, number, seconds) => (real.decide(step, now), model.requisition(number, seconds))
    :fix(lodger, number) => (
      real.send(lodger.name, "FIX {number} signed", now),
      model.change_own(lodger, number, "requisitioned", "pending"),
    )
    :withdraw(lodger, number) => (
      real.send(lodger.name, "WITHDRAW {number}", now),
      model.change_own(lodger, number, "standing", "withdrawn"),
    )
    :lodge(lodger, lot, is_caveat) => {
      number = model.lodge(lodger, lot, is_caveat)
      return expect_lodged(edit real, model, number)
    }
    :lodge_again(number) => {
      if number <= model.entries.size { expect_lodged(edit real, model, number) }
      return
    }
    :move_clock(seconds) => {
      model.now += seconds
      return
    }
    :list => return expect_same_listings(edit real, edit model)
    :reload => {
      real = real.reloaded()
      return
    }
  }

  expect (reply == "OK\n") == is_allowed
}

// The lodgements come first so that the other steps have something to work on.
test "the desk agrees with a plain model" (first: [(Lodger, Lot, Bool); 4], steps: List<Step>) {
  var real = Desk.new(), model = Model {}
  for (lodger, lot, is_caveat) in first {
    take_step(edit real, edit model, :lodge(lodger, lot, is_caveat))
  }

  for step in steps { take_step(edit real, edit model, step) }

  expect_same_listings(edit real, edit model)
}

test "the desk agrees with the model on every short history of one parcel" {
  steps: List<Step> = [
    :register(:eve, 1),
    :register(:ann, 1),
    :register(:eve, 3),
    :reject(:eve, 1),
    :requisition(:eve, 1, 1),
    :requisition(:eve, 3, 2),
    :fix(:ann, 1),
    :withdraw(:bob, 2),
    :move_clock(1),
    :move_clock(2),
    :move_clock(-1),
    :list,
    :reload,
  ]
  for history in 0..steps.size.pow(4) {
    var real = Desk.new(), model = Model {}
    take_step(edit real, edit model, :lodge(:ann, :lot1, false))
    take_step(edit real, edit model, :lodge(:bob, :lot1, true))
    take_step(edit real, edit model, :lodge(:bob, :lot1, false))
    for place in 0..4 {
      take_step(edit real, edit model, steps[history / steps.size.pow(place) % steps.size])
    }

    expect_same_listings(edit real, edit model)
  }
}

test "a snapshot holds the register as it was at the start, whatever happens meanwhile" (
  between_rows: [List<Step>; 3],
) {
  var real = Desk.new(), model = Model {}, rows = List<Lodgement>()
  for is_caveat in [false, true, false, false] {
    take_step(edit real, edit model, :lodge(:ann, :lot1, is_caveat))
  }

  at_start = copy real.register.lodgements
  real.begin_rows()
  for steps in between_rows {
    for step in steps {
      // A reload would replace the desk that's being written.
      if step is not :reload { take_step(edit real, edit model, step) }
    }

    rows.push(real.next_row() else panic("a row is missing"))
  }

  while real.next_row() is some(row) { rows.push(row) }

  expect rows == at_start
}

// ## Snapshots that no desk should have written

fn is_loadable(rows: [Lodgement]) -> Bool {
  tasks.isolated(() => {
    var loaded = Desk.new()
    for row in rows { loaded.restore(row) }
  }) catch _ {
    return false
  }

  true
}

test "a snapshot isn't loaded if it has a reference twice, or a dealing registered out of turn" {
  sim.allow_panics(2)
  var real = Desk.new()
  expect real.send("ann", "LODGE r1 LOT1 lease x", 0) == "OK 1\n"
  expect real.send("eve", "REGISTER 1", 0) == "OK\n"
  expect real.send("ann", "LODGE r2 LOT1 lease x", 0) == "OK 2\n"
  (registered, pending) = (real.entry(1), real.entry(2))
  expect is_loadable([registered, pending])
  expect not is_loadable([pending, registered])
  expect not is_loadable([registered, registered])
}

test "a snapshot isn't loaded if a settlement's dealings are apart, disagree or are there twice" {
  sim.allow_panics(5)
  var real = Desk.new()
  expect real.send("ann", "SETTLE s1 LOT1 lease x | LOT2 lease y", 0) == "OK 1 2\n"
  expect real.send("ann", "LODGE r1 LOT3 lease z", 0) == "OK 3\n"
  (first, second, single) = (real.entry(1), real.entry(2), real.entry(3))
  expect is_loadable([first, second, single])
  expect not is_loadable([first, single, second])
  expect not is_loadable([single, first, second])
  expect not is_loadable([first, second, first, second])

  var other = Desk.new()
  expect other.send("bob", "SETTLE s1 LOT1 lease x | LOT2 lease y", 0) == "OK 1 2\n"
  expect not is_loadable([first, other.entry(2)])

  var later = copy real
  expect later.send("eve", "REJECT 1 forged", 0) == "OK\n"
  expect not is_loadable([first, later.entry(2)])
}
