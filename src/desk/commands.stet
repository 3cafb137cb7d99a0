// The commands that change the desk. A restart runs the logged ones again, so each carries its own
// time.
part of desk

// A REGISTER has two shapes, because commands are saved. Today's is `register`, which keeps the
// parcels that were examined out of the act, and so out of the history. An earlier build logged it
// as an `act`, which still has to be read, and means a REGISTER that names no parcels. Both go to
// `Desk.act`.
pub type Command =
  | lodge(Application, at: Moment, caveat_term: Duration)
  | settle(Settlement, at: Moment)
  | act(Number, Act)
  | expire(now: Moment)  // It goes before each query, since a query can't change the state.
  | register(Number, Registration, examined: List<Parcel>)

pub type Registration = Act where it.action is :register

pub Command is Bytes

// The role that may give a command, or none if only the desk may.
pub fn Command.role(self) -> Role? {
  match self {
    :lodge(_, _, _) | :settle(_, _) => :conveyancer
    :register(_, _, _) => :examiner
    :act(_, act) => match act.action {
      :register | :reject(_) | :requisition(_, _) => :examiner
      :fix(_) | :correct(_) | :withdraw => :conveyancer
      :expire => none
    }
    :expire(_) => none
  }
}

// Whether a command is refused when memory is short.
pub fn Command.may_grow(self) -> Bool {
  // Nobody misses a deadline for that, and what's lodged can still be dealt with.
  claim if self is :expire(_) or is_decision(self) { not result }
  claim if self is :act(_, act) and act.action is :fix(_) | :withdraw { not result }

  match self {
    :lodge(_, _, _) | :settle(_, _) => true
    :act(_, act) => act.action is :correct(_)
    :register(_, _, _) | :expire(_) => false
  }
}

pub type Answer = lodged(Number) | settled(Span) | done
