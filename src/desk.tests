// Compares the desk with a plain model of the spec, which has no queues or indexes. Time is in
// whole seconds here, so requests often land exactly on a deadline.
import bytes
import sim
import tasks
import time
import ./protocol

const term_seconds = 3

// With so few of each, random steps often meet.
type Lodger = ann | bob
type Examiner = eve | ann  // Ann's role can change between any two steps.
type Lot = lot1 | lot2
type Pick = Int where 1 <= it <= 6
type Seconds = Int where -1 <= it <= 2

// The parcels that a REGISTER names.
type Naming = nothing | present | as_lodged | one(Lot) | two(Lot, Lot)

type Step =
  | lodge(Lodger, Lot, is_caveat: Bool)
  | settle(Lodger, Lot, Lot, third: Lot?)
  | lodge_again(Pick)
  | register(Examiner, Pick, Naming)
  | reject(Examiner, Pick)
  | requisition(Examiner, Pick, Seconds)
  | fix(Lodger, Pick)
  | correct(Lodger, Pick, Lot)
  | withdraw(Lodger, Pick)
  | move_clock(Seconds)
  | list
  | reload

fn moment(second: Int) -> Moment { Moment.from_seconds(1_800_000_000 + second) }

// ## The model

data Entry {
  reference: Int,  // Only a settlement's dealings share one.
  lodger: Lodger,
  lot: Lot,
  is_caveat: Bool,
  state: Text,
  due: Int? = none,
  changes: Int = 0,
  earlier_lots: List<Lot> = [],  // Those that it was corrected from, in order.
}

type Model { entries: List<Entry> = [], now: Int = 0 }

fn Entry.is_waiting(self) -> Bool { @state is "pending" | "requisitioned" | "standing" }

// The parcel that its LODGE or SETTLE named.
fn Entry.first_lot(self) -> Lot { @earlier_lots.first() else @lot }

fn Model.end_overdue(edit self) {
  for edit entry in @entries {
    if entry.due is some(due) and due <= @now {
      entry.state = if entry.is_caveat { "lapsed" } else { "rejected" }
      entry.due = none
      entry.changes += 1
    }
  }
}

fn Model.lodge(edit self, lodger: Lodger, lot: Lot, is_caveat: Bool) -> Int {
  reference = @entries.size + 1
  @entries.push(
    if is_caveat {
      Entry { reference, lodger, lot, is_caveat, state: "standing", due: @now + term_seconds }
    } else {
      Entry { reference, lodger, lot, is_caveat, state: "pending" }
    }
  )
  @entries.size
}

fn Model.settle(edit self, lodger: Lodger, lots: [Lot]) -> Int {
  reference = @entries.size + 1
  for lot in lots {
    @entries.push(Entry { reference, lodger, lot, is_caveat: false, state: "pending" })
  }

  @entries.size
}

// The lodgement with this number, or all of its settlement's dealings.
fn Model.group(self, number: Int) -> List<Entry> {
  @entries.filter(entry => entry.reference == @entries.get(number - 1)?.reference)
}

fn Model.named(self, number: Int, naming: Naming) -> List<Lot> {
  match naming {
    :nothing => []
    :present => @group(number).map(dealing => dealing.lot)
    :as_lodged => @group(number).map(dealing => dealing.first_lot())
    :one(lot) => [lot]
    :two(first, second) => [first, second]
  }
}

// ## The model's acts, each of which returns its reply

// Puts a lodgement, or all of its settlement's dealings, in a new state.
fn Model.accept(edit self, number: Int, state: Str, due: Int? = none) -> Text {
  reference = @entries[number - 1].reference
  for edit entry in @entries {
    if entry.reference == reference {
      entry = Entry { ..entry, state, due, changes: entry.changes + 1 }
    }
  }

  "OK\n"
}

// The refusal that any decision of this examiner's would get, if there is one.
fn Model.refusal_for_examiner(self, examiner: Examiner, number: Int) -> Text? {
  entry = @entries.get(number - 1) else return "ERR not_found\n"
  if entry.lodger.name == examiner.name { return "ERR own_lodgement\n" }
  match entry.state {
    "pending" => none
    "requisitioned" => "ERR requisitioned\n"
    "standing" => "ERR not_a_dealing\n"
    else => "ERR closed\n"
  }
}

// The same, for any act of this conveyancer's.
fn Model.refusal_for_lodger(self, lodger: Lodger, number: Int) -> Text? {
  entry = @entries.get(number - 1) else return "ERR not_found\n"
  if entry.lodger != lodger { return "ERR not_yours\n" }
  if entry.is_waiting() { none } else { "ERR closed\n" }
}

fn Model.register(edit self, examiner: Examiner, number: Int, named: [Lot]) -> Text {
  @end_overdue()
  if @refusal_for_examiner(examiner, number) is some(refusal) { return refusal }
  for dealing in @group(number) {
    if @entries.first_where(it => it.lot == dealing.lot and it.is_waiting()) is some(front)
        and front.reference != dealing.reference {
      return if front.is_caveat { "ERR caveated\n" } else { "ERR out_of_turn\n" }
    }
  }

  is_needed = @group(number).any(dealing => not dealing.earlier_lots.is_empty())
  if (is_needed or not named.is_empty()) and named != @named(number, :present) {
    return "ERR wrong_parcel\n"
  }

  @accept(number, "registered")
}

fn Model.reject(edit self, examiner: Examiner, number: Int) -> Text {
  @end_overdue()
  if @refusal_for_examiner(examiner, number) is some(refusal) { return refusal }
  @accept(number, "rejected")
}

fn Model.requisition(edit self, examiner: Examiner, number: Int, deadline: Int) -> Text {
  @end_overdue()
  if @refusal_for_examiner(examiner, number) is some(refusal) { return refusal }
  if deadline <= @now { return "ERR bad_deadline\n" }
  @accept(number, "requisitioned", deadline)
}

fn Model.fix(edit self, lodger: Lodger, number: Int) -> Text {
  @end_overdue()
  if @refusal_for_lodger(lodger, number) is some(refusal) { return refusal }
  entry = @entries[number - 1]
  if entry.is_caveat { return "ERR not_a_dealing\n" }
  if entry.state != "requisitioned" { return "ERR not_requisitioned\n" }
  @accept(number, "pending")
}

fn Model.withdraw(edit self, lodger: Lodger, number: Int) -> Text {
  @end_overdue()
  if @refusal_for_lodger(lodger, number) is some(refusal) { return refusal }
  if not @entries[number - 1].is_caveat { return "ERR not_a_caveat\n" }
  @accept(number, "withdrawn")
}

fn Model.correct(edit self, lodger: Lodger, number: Int, lot: Lot) -> Text {
  @end_overdue()
  if @refusal_for_lodger(lodger, number) is some(refusal) { return refusal }
  entry = @entries[number - 1]
  if entry.is_caveat { return "ERR not_a_dealing\n" }
  if entry.lot == lot { return "OK\n" }
  rivals =
    @entries[number..].filter(later => later.lot == lot and later.reference != entry.reference)
  if rivals.any(rival => rival.is_waiting() or rival.state == "registered") {
    return "ERR overtaken\n"
  }

  if entry.earlier_lots.size >= 5 { return "ERR too_many_corrections\n" }

  @entries[number - 1] = Entry {
    ..entry,
    lot,
    earlier_lots: entry.earlier_lots + [entry.lot],
    changes: entry.changes + 1,
  }

  "OK\n"
}

// ## The model's listings

// The `OLD NEW` of each correction in its history.
fn Entry.corrections(self) -> List<Text> {
  lots = (@earlier_lots + [@lot]).map(lot => lot.name.upper_ascii())
  List.filled_by(@earlier_lots.size, index => "{lots[index]} {lots[index + 1]}")
}

fn Model.line(self, index: Int) -> Text {
  Entry { lodger, lot, is_caveat, state, due, .. } = @entries[index]
  kind = if is_caveat { "caveat" } else { "lease" }
  until = due.map(second => " {time.format(moment(second))}") else ""
  "{index + 1} {lot.name.upper_ascii()} {kind} {lodger.name} {state}{until}\n"
}

fn Model.listing(self, is_wanted: fn(Entry) -> Bool) -> Text {
  var lines = List<Text>()
  for index, entry in @entries {
    if entry.is_waiting() and is_wanted(entry) { lines.push(@line(index)) }
  }

  lines.truncate(100)  // the first page
  "OK {lines.size}\n{lines.join("")}"
}

fn Model.ahead(self, number: Int) -> Text {
  entry = @entries[number - 1]
  if entry.is_caveat or not entry.is_waiting() { return "OK 0\n" }
  lots = @group(number).map(dealing => dealing.lot)
  @listing(other => other.reference < entry.reference and lots.has(other.lot))
}

// ## The real desk

// Runs a line as the tray and the engine would.
fn Desk.send(edit self, name: Str, line: Str, second: Int, is_examiner: Bool = false) -> Text {
  user = User { name, role: if is_examiner or name == "eve" { :examiner } else { :conveyancer } }
  now = moment(second)
  outcome: protocol.Outcome = match protocol.parse(line, user, now, term_seconds * 1s) {
    :execute(command) => protocol.Outcome.answered(@execute(command)) catch reason {
      :refused(reason)
    }
    :look_up(query) => {
      @expire(now)
      :looked_up(@look_up(query))
    }
  }

  protocol.reply(outcome)
}

fn Desk.decide(edit self, examiner: Examiner, line: Str, second: Int) -> Text {
  @send(examiner.name, line, second, is_examiner: true)
}

fn Desk.reloaded(edit self) -> Desk {
  var loaded = Desk.new()
  @begin_rows()
  while @next_row() is some(row) {
    loaded.restore(bytes.try_decode<Lodgement>(bytes.encode(row)) else panic("a bad row"))
  }

  loaded
}

// ## Comparing the two

fn expect_same_listings(edit real: Desk, edit model: Model) {
  model.end_overdue()
  expect real.send("eve", "OPEN", model.now) == model.listing(_ => true)
  for lodger in Lodger.all {
    expect real.send(lodger.name, "OPEN", model.now) == model.listing(it => it.lodger == lodger)
  }

  for lot in Lot.all {
    expect real.send("ann", "QUEUE {lot.name}", model.now) == model.listing(it => it.lot == lot)
  }

  for index, entry in model.entries {
    number = index + 1
    line_count = entry.changes + if model.group(number).size > 1 { 3 } else { 2 }
    shown = real.send("eve", "SHOW {number}", model.now)
    expect shown.starts_with("OK {line_count}\n{model.line(index)}")
    corrections = shown.lines().filter_map(line => line.cut_text(" corrected ").1)
    expect corrections.map(lots => copy lots) == entry.corrections()
    expect real.send("eve", "AHEAD {number}", model.now) == model.ahead(number)
  }
}

// Sends the LODGE or SETTLE for one of the model's entries, which gets the model's numbers.
fn expect_lodged(edit real: Desk, model: Model, number: Int) {
  Entry { reference, lodger, is_caveat, .. } = model.entries[number - 1]
  lot = model.entries[number - 1].first_lot()
  dealings = model.group(number).map(dealing => "{dealing.first_lot().name} lease x")
  if dealings.size > 1 {
    expect real.send(lodger.name, "SETTLE r{reference} {dealings.join(" | ")}", model.now)
      == "OK {reference} {reference + dealings.size - 1}\n"
    return
  }

  kind = if is_caveat { "caveat" } else { "lease" }
  expect real.send(lodger.name, "LODGE r{number} {lot.name} {kind} x", model.now) == "OK {number}\n"
}

fn take_step(edit real: Desk, edit model: Model, step: Step) {
  now = model.now
  match step {
    :lodge(lodger, lot, is_caveat) => {
      number = model.lodge(lodger, lot, is_caveat)
      expect_lodged(edit real, model, number)
    }
    :settle(lodger, first, second, third) => {
      number = model.settle(lodger, [first, second, third].filter_map(lot => lot))
      expect_lodged(edit real, model, number)
    }
    :lodge_again(number) => if number <= model.entries.size {
      expect_lodged(edit real, model, number)
    }
    :register(examiner, number, naming) => {
      named = model.named(number, naming)
      parcels = named.map(lot => " {lot.name}").join("")
      expect real.decide(examiner, "REGISTER {number}{parcels}", now)
        == model.register(examiner, number, named)
    }
    :reject(examiner, number) =>
      expect real.decide(examiner, "REJECT {number} forged", now) == model.reject(examiner, number)
    :requisition(examiner, number, seconds) => {
      deadline = time.format(moment(now + seconds))
      expect real.decide(examiner, "REQUISITION {number} {deadline} unsigned", now)
        == model.requisition(examiner, number, now + seconds)
    }
    :fix(lodger, number) =>
      expect real.send(lodger.name, "FIX {number} signed", now) == model.fix(lodger, number)
    :correct(lodger, number, lot) => expect real.send(
      lodger.name,
      "CORRECT {number} {lot.name}",
      now,
    ) == model.correct(lodger, number, lot)
    :withdraw(lodger, number) =>
      expect real.send(lodger.name, "WITHDRAW {number}", now) == model.withdraw(lodger, number)
    :move_clock(seconds) => model.now += seconds
    :list => expect_same_listings(edit real, edit model)
    :reload => real = real.reloaded()
  }
}

// The lodgements come first so that the other steps have something to work on.
test "the desk agrees with a plain model" (first: [(Lodger, Lot, Bool); 4], steps: List<Step>) {
  var real = Desk.new(), model = Model {}
  for (lodger, lot, is_caveat) in first {
    take_step(edit real, edit model, :lodge(lodger, lot, is_caveat))
  }

  for step in steps { take_step(edit real, edit model, step) }

  expect_same_listings(edit real, edit model)
}

test "the desk agrees with the model on settlements" (
  single: (Lodger, Lot, Bool),
  settlements: [(Lodger, Lot, Lot, Lot?); 2],
  steps: List<Step>,
) {
  var real = Desk.new(), model = Model {}
  take_step(edit real, edit model, :lodge(single.0, single.1, single.2))
  for (lodger, first, second, third) in settlements {
    take_step(edit real, edit model, :settle(lodger, first, second, third))
  }

  for step in steps { take_step(edit real, edit model, step) }

  expect_same_listings(edit real, edit model)
}

// Follows the opening with every sequence of four of the steps.
fn try_every_history(opening: [Step], steps: [Step]) {
  for history in 0..steps.size.pow(4) {
    var real = Desk.new(), model = Model {}
    for step in opening { take_step(edit real, edit model, step) }
    for place in 0..4 {
      take_step(edit real, edit model, steps[history / steps.size.pow(place) % steps.size])
    }

    expect_same_listings(edit real, edit model)
  }
}

test "the desk agrees with the model on every short history of one parcel" {
  opening: List<Step> = [
    :lodge(:ann, :lot1, false),
    :lodge(:bob, :lot1, true),
    :lodge(:bob, :lot1, false),
  ]
  steps: List<Step> = [
    :register(:eve, 1, :nothing),
    :register(:ann, 1, :nothing),
    :register(:eve, 3, :nothing),
    :reject(:eve, 1),
    :requisition(:eve, 1, 1),
    :requisition(:eve, 3, 2),
    :fix(:ann, 1),
    :withdraw(:bob, 2),
    :move_clock(1),
    :move_clock(2),
    :move_clock(-1),
    :list,
    :reload,
  ]
  try_every_history(opening, steps)
}

test "the desk agrees with the model on every short history of a settlement" {
  opening: List<Step> = [
    :lodge(:bob, :lot2, true),
    :lodge(:bob, :lot1, false),
    :settle(:ann, :lot1, :lot2, :lot1),
    :lodge(:bob, :lot2, false),
  ]
  steps: List<Step> = [
    :withdraw(:bob, 1),
    :register(:eve, 2, :nothing),
    :register(:eve, 4, :nothing),
    :register(:eve, 6, :nothing),
    :reject(:eve, 5),
    :requisition(:eve, 4, 1),
    :fix(:ann, 3),
    :lodge_again(3),
    :move_clock(2),
    :reload,
  ]
  try_every_history(opening, steps)
}

test "the desk agrees with the model on every short history of corrections" {
  opening: List<Step> = [
    :lodge(:ann, :lot1, false),
    :settle(:bob, :lot2, :lot2, none),
    :lodge(:ann, :lot1, true),
    :lodge(:ann, :lot1, false),
  ]
  steps: List<Step> = [
    :correct(:ann, 1, :lot2),
    :correct(:ann, 1, :lot1),
    :correct(:bob, 3, :lot1),
    :correct(:ann, 5, :lot2),
    :register(:eve, 1, :present),
    :register(:eve, 2, :present),
    :register(:eve, 2, :nothing),
    :register(:eve, 5, :as_lodged),
    :register(:eve, 5, :present),
    :requisition(:eve, 2, 1),
    :lodge_again(3),
    :move_clock(1),
    :reload,
  ]
  try_every_history(opening, steps)
}

test "the desk agrees with the model on every short history of a dealing's last corrections" {
  opening: List<Step> = [
    :lodge(:ann, :lot1, false),
    :correct(:ann, 1, :lot2),
    :correct(:ann, 1, :lot1),
    :correct(:ann, 1, :lot2),
    :correct(:ann, 1, :lot1),
  ]
  steps: List<Step> = [
    :correct(:ann, 1, :lot2),
    :correct(:ann, 1, :lot1),
    :lodge(:bob, :lot1, true),
    :register(:eve, 1, :nothing),
    :register(:eve, 1, :as_lodged),
    :requisition(:eve, 1, 1),
    :fix(:ann, 1),
    :move_clock(2),
    :reload,
  ]
  try_every_history(opening, steps)
}

test "a snapshot holds the register as it was at the start, whatever happens meanwhile" (
  between_rows: [List<Step>; 3],
) {
  var real = Desk.new(), model = Model {}, rows = List<Lodgement>()
  for is_caveat in [false, true, false, false] {
    take_step(edit real, edit model, :lodge(:ann, :lot1, is_caveat))
  }

  take_step(edit real, edit model, :settle(:bob, :lot2, :lot2, none))
  at_start = copy real.register.lodgements
  real.begin_rows()
  for steps in between_rows {
    for step in steps {
      // A reload would replace the desk that's being written.
      if step is not :reload { take_step(edit real, edit model, step) }
    }

    rows.push(real.next_row() else panic("a row is missing"))
  }

  while real.next_row() is some(row) { rows.push(row) }

  expect rows == at_start
}

test "a snapshot has a settlement as it was, even if it's changed between two of its rows" {
  var real = Desk.new(), rows = List<Lodgement>()
  expect real.send("ann", "SETTLE s1 LOT1 lease x | LOT2 lease y | LOT1 lease z", 0) == "OK 1 3\n"
  at_start = copy real.register.lodgements
  real.begin_rows()
  for _ in 0..each(0..=3) { rows.push(real.next_row() else panic("a row is missing")) }

  (user, request) = each(("eve", "REGISTER {each(1..=3)}"), ("ann", "CORRECT {each(1..=3)} LOT3"))
  expect real.send(user, request, 0) == "OK\n"
  while real.next_row() is some(row) { rows.push(row) }

  expect rows == at_start
}

// ## Snapshots that no desk should have written

fn is_loadable(rows: [Lodgement]) -> Bool {
  tasks.isolated(() => {
    var loaded = Desk.new()
    for row in rows { loaded.restore(row) }
  }) catch _ {
    return false
  }

  true
}

test "a snapshot isn't loaded if it has a reference twice, or a dealing registered out of turn" {
  sim.allow_panics(2)
  var real = Desk.new()
  expect real.send("ann", "LODGE r1 LOT1 lease x", 0) == "OK 1\n"
  expect real.send("eve", "REGISTER 1", 0) == "OK\n"
  expect real.send("ann", "LODGE r2 LOT1 lease x", 0) == "OK 2\n"
  (registered, pending) = (real.entry(1), real.entry(2))
  expect is_loadable([registered, pending])
  expect not is_loadable([pending, registered])
  expect not is_loadable([registered, registered])
}

test "a snapshot isn't loaded if a settlement's dealings are apart, disagree or are there twice" {
  sim.allow_panics(5)
  var real = Desk.new()
  expect real.send("ann", "SETTLE s1 LOT1 lease x | LOT2 lease y", 0) == "OK 1 2\n"
  expect real.send("ann", "LODGE r1 LOT3 lease z", 0) == "OK 3\n"
  (first, second, single) = (real.entry(1), real.entry(2), real.entry(3))
  expect is_loadable([first, second, single])
  expect not is_loadable([first, single, second])
  expect not is_loadable([single, first, second])
  expect not is_loadable([first, second, first, second])

  var other = Desk.new()
  expect other.send("bob", "SETTLE s1 LOT1 lease x | LOT2 lease y", 0) == "OK 1 2\n"
  expect not is_loadable([first, other.entry(2)])

  var later = copy real
  expect later.send("eve", "REJECT 1 forged", 0) == "OK\n"
  expect not is_loadable([first, later.entry(2)])
}
