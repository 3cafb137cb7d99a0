// The state that's saved, with the commands that change it and the queries that read it. A restart
// runs the logged commands again, so each one carries its own time.
import bytes { Bytes }
import server/state_machine
import ./lodgement { Act, Application, Kind, Lodgement, Number, Parcel, Reference, Status }
import ./refusal { Refusal }
import ./register { Register }
import ./users { Role, User }

pub const page_size = 100

pub shared port Engine = state_machine.Machine<Desk, Command, Query, Answer, Refusal, View>

pub type Command = lodge(Application, at: Moment) | act(Number, Act)
pub Command is Bytes

// The role that may give a command.
pub fn Command.role(self) -> Role {
  match self {
    :lodge(_, _) => :conveyancer
    :act(_, act) => match act.action {
      :register | :reject(_) => :examiner
    }
  }
}

pub type Answer = lodged(Number) | done

// A listing has the first `page_size` lodgements whose numbers are greater than `after`.
pub type Query = queue(Parcel, after: Int) | show(Number, asker: User)

pub type View = listing(List<Summary>) | record(Summary, Lodgement) | refused(Refusal)

// What anyone may know about a lodgement.
pub data Summary { number: Number, parcel: Parcel, kind: Kind, lodger: Text, status: Status }

pub type Desk {
  register: Register = Register.new(),
  by_reference: Map<(Text, Reference), Number> = Map(),  // Each lodger has their own references.
}

pub fn Desk.new() -> Desk { Desk {} }

// A snapshot holds just the lodgements, in order. Everything else is worked out from them.
pub Desk is state_machine.InRows {
  Row = Lodgement

  fn each_row(self, save: fn(take Lodgement)) {
    for entry in @register.lodgements { save(entry) }
  }

  fn restore(edit self, row: Lodgement) { _ = @add(row) }
}

pub fn Desk.execute(edit self, command: Command) -> Answer fails Refusal {
  match command {
    :lodge(application, at) => :lodged(@lodge(application, at))
    :act(number, act) => {
      @register.apply(number, act)
      :done
    }
  }
}

// An application that's sent again gets the number that it got the first time.
fn Desk.lodge(edit self, application: Application, at: Moment) -> Number {
  number = @by_reference.get((application.lodger, application.reference))
    else return @add(Lodgement(application, at))
  if @entry(number).application != application { fail Refusal.reference_used }
  number
}

fn Desk.add(edit self, take entry: Lodgement) -> Number {
  key = (entry.application.lodger, entry.application.reference)
  number = @register.add(entry)
  @by_reference[key] = number
  number
}

pub fn Desk.look_up(self, query: Query) -> View {
  match query {
    :queue(parcel, after) => {
      queue = @register.queue(parcel)
      start = queue.partition_point(number => number <= after)
      :listing(queue[start..].first_items(page_size).map(number => @summary(number)))
    }
    :show(number, asker) => {
      entry = @register.get(number) else return :refused(:not_found)
      may_see = asker.role is :examiner or asker.name == entry.application.lodger
      if may_see { :record(@summary(number), entry) } else { :refused(:not_yours) }
    }
  }
}

fn Desk.entry(self, number: Number) -> read Lodgement {
  @register.get(number) else panic("the number came from the register")
}

fn Desk.summary(self, number: Number) -> Summary {
  entry = @entry(number)
  Summary {
    number,
    parcel: entry.application.parcel,
    kind: entry.application.kind,
    lodger: entry.application.lodger,
    status: entry.status,
  }
}
