// The state that's saved, with the commands that change it and the queries that read it. A restart
// runs the logged commands again, so each one carries its own time.
import bytes { Bytes }
import sorted { SortedSet }
import server/state_machine
import ./lodgement { Act, Application, Kind, Lodgement, Number, Parcel, Reference, Status }
import ./refusal { Refusal }
import ./register { Register }
import ./users { Role, User }

pub const page_size = 100

pub shared port Engine = state_machine.Machine<Desk, Command, Query, Answer, Refusal, View>

pub type Command =
  | lodge(Application, at: Moment, caveat_term: Duration)
  | act(Number, Act)
  | expire(now: Moment)  // It goes before each query, since a query can't change the state.

pub Command is Bytes

// The role that may give a command, or none if only the desk may.
pub fn Command.role(self) -> Role? {
  match self {
    :lodge(_, _, _) => :conveyancer
    :act(_, act) => match act.action {
      :register | :reject(_) | :requisition(_, _) => :examiner
      :fix(_) | :withdraw => :conveyancer
      :expire => none
    }
    :expire(_) => none
  }
}

// Only new lodgements are refused when memory is short, so that nobody misses a deadline for that.
pub fn Command.may_grow(self) -> Bool { self is :lodge(_, _, _) }

pub type Answer = lodged(Number) | done

// A listing has the first `page_size` lodgements whose numbers are greater than `after`.
pub type Query =
  | queue(Parcel, after: Int)
  | open(asker: User, after: Int)
  | show(Number, asker: User)

pub type View = listing(List<Summary>) | record(Summary, Lodgement) | refused(Refusal)

// What anyone may know about a lodgement.
pub data Summary { number: Number, parcel: Parcel, kind: Kind, lodger: Text, status: Status }

pub type Desk {
  register: Register = Register.new(),
  by_reference: Map<(Text, Reference), Number> = Map(),  // Each lodger has their own references.
  by_deadline: SortedSet<(Moment, Number)> = SortedSet.new(),
  open: SortedSet<Int> = SortedSet.new(),
  open_by_lodger: SortedSet<(Text, Int)> = SortedSet.new(),
  snapshot: Snapshot? = none,
}
  // **Never twice.** No two lodgements have the same lodger and reference.
  claim every later, entry in @register.lodgements {
    every earlier in 0..later {
      not has_same_reference(@register.lodgements[earlier].application, entry.application)
    }
  }

  // `by_reference` has every lodgement, open or closed, and nothing else.
  claim every index, entry in @register.lodgements {
    @by_reference.get((entry.application.lodger, entry.application.reference)) == index + 1
  }
  claim every key, number in @by_reference {
    @register.lodgements.get(number - 1) is some(entry)
      and key == (entry.application.lodger, entry.application.reference)
  }

spec fn has_same_reference(a: Application, b: Application) -> Bool {
  a.lodger == b.lodger and a.reference == b.reference
}

spec fn is_reference_free(lodgements: [Lodgement], application: Application) -> Bool {
  every entry in lodgements { not has_same_reference(entry.application, application) }
}

// A snapshot that's partly written. It has to hold the register as it was at the start.
type Snapshot {
  next: Number = 1,
  last: Int,
  originals: Map<Number, Lodgement> = Map(),  // Those that changed before they were written.
}

pub fn Desk.new() -> Desk { Desk {} }

// A snapshot holds just the lodgements, in order. Everything else is worked out from them.
pub Desk is state_machine.InRows {
  Row = Lodgement

  // The rows come one at a time from `next_row`. Writing them all at once would stop the desk from
  // reading, and it couldn't tell which of the requests that came meanwhile was first.
  fn each_row(self, _save: fn(take Lodgement)) {}

  fn begin_rows(edit self) { @snapshot = Snapshot { last: @register.lodgements.size } }

  fn next_row(edit self) -> Lodgement? {
    edit snapshot = @snapshot else return none
    number = snapshot.next
    if number > snapshot.last {
      @snapshot = none
      return none
    }

    snapshot.next += 1
    snapshot.originals.swap_remove(number) else @entry(number)
  }

  fn restore(edit self, row: Lodgement) {
    if @by_reference.has((row.application.lodger, row.application.reference)) {
      panic("a snapshot has a reference that was lodged twice")
    }

    _ = @add(row)
  }
}

// Keeps an `:expire` that has nothing to do out of the log, so that most queries write nothing.
pub fn Desk.precheck(self, command: Command) fails Refusal {
  if command is :expire(now) and @first_due(now) is none { fail Refusal.not_due }
}

pub fn Desk.execute(edit self, command: Command) -> Answer fails Refusal {
  spec before = old @register.lodgements

  // **Numbers.** A new lodgement is always accepted, gets the next number and changes no other.
  // It's kept as it was sent. A dealing starts as pending, and a caveat stands for the term it was
  // given.
  claim if command is :lodge(application, at, caveat_term)
      and is_reference_free(before, application) {
    succeeds
      and result is :lodged(number)
      and number == before.size + 1
      and @register.lodgements.size == number
      and before.is_prefix_of(@register.lodgements)
      and is_newly_lodged(@register.lodgements[number - 1], application, at, caveat_term)
  }

  // **Sending again.** It gets its first number, whatever has become of it since, and a different
  // lodgement with that reference is refused. Neither changes anything.
  claim if command is :lodge(application, _, _) {
    every index, entry in before {
      if has_same_reference(entry.application, application) {
        @register.lodgements == before
          and if entry.application == application {
            succeeds and result is :lodged(number) and number == index + 1
          } else {
            fails :reference_used
          }
      }
    }
  }

  match command {
    :lodge(application, at, caveat_term) => {
      return :lodged(@lodge(Lodgement(application, at, caveat_term)))
    }
    :act(number, act) => {
      @expire(act.at)
      @apply(number, act)
    }
    :expire(now) => @expire(now)
  }

  :done
}

spec fn is_newly_lodged(
  entry: Lodgement,
  application: Application,
  at: Moment,
  caveat_term: Duration,
) -> Bool {
  entry.application == application
    and entry.lodged_at == at
    and entry.history.is_empty()
    and if application.kind is :caveat {
      entry.status is :standing(until) and until == at + caveat_term
    } else {
      entry.status is :pending
    }
}

// An application that's sent again gets the number that it got the first time.
fn Desk.lodge(edit self, take entry: Lodgement) -> Number {
  number = @by_reference.get((entry.application.lodger, entry.application.reference))
    else return @add(entry)
  if @entry(number).application != entry.application { fail Refusal.reference_used }
  number
}

fn Desk.add(edit self, take entry: Lodgement) -> Number {
  proved require is_reference_free(@register.lodgements, entry.application)

  key = (entry.application.lodger, entry.application.reference)
  number = @register.add(entry)
  @by_reference[key] = number
  @index(number)
  number
}

fn Desk.apply(edit self, number: Number, act: Act) {
  entry = @register.get(number) else fail Refusal.not_found
  if edit @snapshot is some(snapshot) and snapshot.next <= number <= snapshot.last {
    _ = snapshot.originals.get_or_insert(number, entry)
  }

  before = entry.status
  @register.apply(number, act)
  @unindex(number, before)
  @index(number)
}

// Closes each lodgement that's out of time. That's saved, so it stays closed even if the clock is
// put back.
fn Desk.expire(edit self, now: Moment) {
  // Nothing is closed early, whatever `by_deadline` holds.
  claim only_overdue_changed(old @register.lodgements, @register.lodgements, now)

  while @first_due(now) is some((deadline, number)) {
    @apply(number, Act { at: deadline, user: "-", action: :expire }) catch _ {
      panic("by_deadline has only the deadlines of open lodgements")
    }
  }
}

spec fn only_overdue_changed(before: [Lodgement], after: [Lodgement], now: Moment) -> Bool {
  after.size == before.size and every index, entry in before {
    after[index] == entry
      or (entry.status is :requisitioned(deadline) | :standing(deadline) and deadline <= now)
  }
}

fn Desk.first_due(self, now: Moment) -> (Moment, Number)? {
  (deadline, number) = try @by_deadline.first()
  if deadline <= now { (deadline, number) } else { none }
}

fn Desk.index(edit self, number: Number) {
  status = @entry(number).status
  if not status.is_open() { return }
  _ = @open.add(number)
  _ = @open_by_lodger.add((@entry(number).application.lodger, number))
  if status.deadline() is some(deadline) { _ = @by_deadline.add((deadline, number)) }
}

// Undoes `index` for a lodgement that had this status.
fn Desk.unindex(edit self, number: Number, status: Status) {
  _ = @open.remove(number)
  _ = @open_by_lodger.remove((@entry(number).application.lodger, number))
  if status.deadline() is some(deadline) { _ = @by_deadline.remove((deadline, number)) }
}

pub fn Desk.look_up(self, query: Query) -> View {
  match query {
    :queue(parcel, after) => {
      :listing(@register.queue(parcel, after, page_size).map(number => @summary(number)))
    }
    :open(asker, after) => :listing(@open_page(asker, after).map(number => @summary(number)))
    :show(number, asker) => {
      entry = @register.get(number) else return :refused(:not_found)
      may_see = asker.role is :examiner or asker.name == entry.application.lodger
      if may_see { :record(@summary(number), entry) } else { :refused(:not_yours) }
    }
  }
}

// An examiner works on everyone's lodgements, and a conveyancer follows their own.
fn Desk.open_page(self, asker: User, after: Int) -> List<Number> {
  var page = List<Number>()
  match asker.role {
    :examiner => for number in @open.iter().greater_than(after) {
      if page.size == page_size { break }
      page.push(number)
    }
    :conveyancer => for (lodger, number) in @open_by_lodger.iter()
        .greater_than((asker.name, after)) {
      if page.size == page_size or lodger != asker.name { break }
      page.push(number)
    }
  }

  page
}

fn Desk.entry(self, number: Number) -> read Lodgement {
  @register.get(number) else panic("the number came from the register")
}

fn Desk.summary(self, number: Number) -> Summary {
  entry = @entry(number)
  Summary {
    number,
    parcel: entry.application.parcel,
    kind: entry.application.kind,
    lodger: entry.application.lodger,
    status: entry.status,
  }
}
