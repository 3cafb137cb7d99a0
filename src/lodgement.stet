// One dealing or caveat, and what may be done to it. register.stet has the rules that depend on
// other lodgements.
import bytes { Bytes }
import ./refusal { Refusal }
import ./rules { corrections_of, promised_corrections }

pub const max_word_size = 64
pub const max_remarks_size = 1_000

// A requisition holds up its parcel and can't be taken back, so a mistyped year has to be refused.
const max_time_to_fix = 366 * 24h

// A correction needs no examiner, so without a limit one conveyancer could grow a history at will.
const max_corrections = 5

// The first lodgement is number 1.
pub type Number = Int where it >= 1

// Only upper case is allowed, so that one parcel can't have two queues.
pub type Parcel = Text where is_word(it) and it == it.upper_ascii()

// A lodger's own name for a lodgement, which makes it safe to send again.
pub type Reference = Text where is_word(it)

// Free text. Other people's terminals show it, so it has no control characters.
pub type Remarks = Text where is_remarks(it)

fn is_word(text: Str) -> Bool {
  1 <= text.size <= max_word_size
    and text.bytes.all(byte => byte.is_letter() or byte.is_digit() or byte is '-' | '/' | '.' | '_')
}

fn is_remarks(text: Str) -> Bool {
  not text.is_blank()
    and text.size <= max_remarks_size
    and not text.chars.any(char => char.is_unsafe_to_print())
}

pub type Kind = transfer | mortgage | discharge | lease | other | caveat

// What a conveyancer hands in.
pub data Application {
  lodger: Text,
  reference: Reference,
  parcel: Parcel,
  kind: Kind,
  details: Remarks,
}

// Dealings that a conveyancer hands in together, to stand or fall as one.
pub data Settlement { lodger: Text, reference: Reference, dealings: Dealings }

pub type Dealings = List<Dealing> where 2 <= it.size <= 10
pub data Dealing { parcel: Parcel, kind: DealingKind, details: Remarks }
pub type DealingKind = Kind where it is not :caveat

// The application that one of its dealings is kept as.
pub fn Settlement.application(self, index: Int) -> Application {
  Dealing { parcel, kind, details } = @dealings[index]
  Application { lodger: @lodger, reference: @reference, parcel, kind, details }
}

// A run of lodgement numbers, including both ends.
pub data Span { first: Number, last: Number } where first <= last

pub fn Span.size(self) -> Int { @last - @first + 1 }

pub type Status =
  // A dealing is one of these.
  | pending
  | requisitioned(deadline: Moment)
  | registered
  | rejected
  // A caveat is one of these.
  | standing(until: Moment)
  | withdrawn
  | lapsed

// An open lodgement has a place in its parcel's queue, and holds up the dealings behind it.
pub fn Status.is_open(self) -> Bool {
  // The register's claims use this, so it's pinned to the spec's words.
  claim result == (self is not :registered | :rejected | :withdrawn | :lapsed)

  match self {
    :pending | :requisitioned(_) | :standing(_) => true
    :registered | :rejected | :withdrawn | :lapsed => false
  }
}

// The first moment at which the lodgement is out of time, if it has one.
pub fn Status.deadline(self) -> Moment? {
  match self {
    :requisitioned(deadline) | :standing(deadline) => deadline
    :pending | :registered | :rejected | :withdrawn | :lapsed => none
  }
}

pub type Action =
  | register
  | reject(reason: Remarks)
  | requisition(deadline: Moment, defect: Remarks)
  | fix(remedy: Remarks)
  | withdraw
  | expire  // The desk does this itself, once a deadline has come.
  | correct(new_parcel: Parcel)

// Who did what to a lodgement, and when.
pub data Act { at: Moment, user: Text, action: Action }

pub type Lodgement {
  pub readonly application: Application,  // As it was first sent, so that it can be sent again.
  pub readonly lodged_at: Moment,
  pub readonly status: Status,
  pub readonly history: List<Act> = [],
  pub readonly settlement: Span? = none,  // The numbers of all of its settlement's dealings.
  pub readonly corrected_parcel: Parcel? = none,
}
  // A caveat is never registered or rejected, and a dealing is never withdrawn and never lapses.
  claim (@application.kind is :caveat) == (@status is :standing(_) | :withdrawn | :lapsed)

pub Lodgement is Bytes

pub fn Lodgement.new(
  application: Application,
  lodged_at: Moment,
  caveat_term: Duration,
) -> Lodgement {
  status: Status = if application.kind is :caveat {
    :standing(lodged_at + caveat_term)
  } else {
    :pending
  }

  Lodgement { application, lodged_at, status }
}

// The lodgements that a new settlement becomes, once it has been given these numbers.
pub fn Settlement.lodgements(self, span: Span, lodged_at: Moment) -> List<Lodgement> {
  List.filled_by(@dealings.size, index => {
    Lodgement { application: @application(index), lodged_at, status: :pending, settlement: span }
  })
}

// The parcel that it's on now.
pub fn Lodgement.parcel(self) -> read Parcel { @corrected_parcel else @application.parcel }

// It stops at the limit, since a history that an earlier build saved may have millions.
pub fn Lodgement.has_corrections_left(self) -> Bool {
  claim result == (corrections_of(self) < promised_corrections)

  var count = 0
  for index, act in @history {
    invariant count == @history[..index].count(done => done.action is :correct(_))

    if act.action is :correct(_) { count += 1 }
    if count == max_corrections { return false }
  }

  true
}

// The numbers that stand or fall with this lodgement, if it has this number.
pub fn Lodgement.span(self, number: Number) -> Span {
  @settlement else Span { first: number, last: number }
}

// The numbers that an action on this lodgement reaches. A correction is for just the one dealing.
pub fn Lodgement.reach(self, number: Number, action: Action) -> Span {
  if action is :correct(_) { Span { first: number, last: number } } else { @span(number) }
}

// Returns the status that an act would lead to, or fails if it isn't allowed.
pub fn Lodgement.status_after(self, act: Act) -> Status fails Refusal {
  is_by_lodger = act.user == @application.lodger
  match act.action {
    :fix(_) | :correct(_) | :withdraw => if not is_by_lodger { fail Refusal.not_yours }
    :register | :reject(_) | :requisition(_, _) => if is_by_lodger { fail Refusal.own_lodgement }
    :expire => {}
  }

  match @status {
    :pending => match act.action {
      :register => :registered
      :reject(_) => :rejected
      :requisition(deadline, _) => {
        if not act.at < deadline <= act.at + max_time_to_fix { fail Refusal.bad_deadline }
        :requisitioned(deadline)
      }
      :fix(_) => fail Refusal.not_requisitioned
      :correct(_) => :pending
      :withdraw => fail Refusal.not_a_caveat
      :expire => fail Refusal.not_due
    }
    :requisitioned(deadline) => match act.action {
      :fix(_) => if act.at < deadline { :pending } else { fail Refusal.closed }
      :correct(_) => if act.at < deadline { @status } else { fail Refusal.closed }
      :expire => if act.at >= deadline { :rejected } else { fail Refusal.not_due }
      // The conveyancer was promised until the deadline, so no examiner can cut that short.
      :register | :reject(_) | :requisition(_, _) => fail Refusal.requisitioned
      :withdraw => fail Refusal.not_a_caveat
    }
    :standing(until) => match act.action {
      :withdraw => :withdrawn
      :expire => if act.at >= until { :lapsed } else { fail Refusal.not_due }
      :register | :reject(_) | :requisition(_, _) | :fix(_) | :correct(_) =>
        fail Refusal.not_a_dealing
    }
    :registered | :rejected | :withdrawn | :lapsed => fail Refusal.closed
  }
}

pub fn Lodgement.apply(edit self, act: Act) fails Refusal {
  spec is_by_lodger = act.user == (old @application).lodger

  // **Fixes.** A fix is accepted exactly when it's the lodger's own and comes before the deadline.
  claim if act.action is :fix(_) {
    succeeds == (is_by_lodger and old @status is :requisitioned(deadline) and act.at < deadline)
  }

  // Under a requisition, a dealing can only be fixed, or be rejected once its time is up. A
  // correction isn't a fix.
  claim if old @status is :requisitioned(deadline) and succeeds {
    if act.action is :fix(_) {
      @status is :pending
    } else if act.action is :correct(_) {
      @status == old @status and act.at < deadline
    } else {
      @status is :rejected and act.at >= deadline
    }
  }

  // **Caveats.** Its lodger can always withdraw one, and otherwise it stands for its whole term.
  claim if old @status is :standing(until) {
    if act.action is :withdraw { succeeds == is_by_lodger } else { fails or act.at >= until }
  }

  claim if succeeds and act.action is :withdraw { @status is :withdrawn }
  claim if succeeds { (act.action is :register) == (@status is :registered) }
  claim if fails { self == old self }

  @status = @status_after(act)
  if act.action is :correct(parcel) {
    if parcel == @parcel() { return }
    @corrected_parcel = parcel
  }

  @history.push(act)
}
