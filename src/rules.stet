// The terms of the desk's claims. They say what SPEC.md and NOTES.md ask for, and call none of the
// code that they judge, so a slip there can't change them too.
import ./lodgement { Act, Application, Lodgement, Parcel, Reference, Settlement, Span }
import ./paging { is_on_or_past, is_ordered_page }
import ./refusal { Refusal }

// The limits that users are promised. The code has its own constants for them, so that changing one
// of those breaks a proof instead of quietly changing the promise.
pub const promised_corrections = 5
pub const promised_page_size = 100
const promised_time_to_fix = 366 * 24h

// The parcel that a lodgement is on, which is the one that it was lodged on until it's corrected.
pub spec fn parcel_of(entry: Lodgement) -> Parcel {
  entry.corrected_parcel else entry.application.parcel
}

// ## Lodging

pub spec fn has_same_reference(a: Application, b: Application) -> Bool {
  a.lodger == b.lodger and a.reference == b.reference
}

pub spec fn has_reference(entry: Lodgement, lodger: Text, reference: Reference) -> Bool {
  entry.application.lodger == lodger and entry.application.reference == reference
}

pub spec fn is_reference_free(lodgements: [Lodgement], lodger: Text, reference: Reference) -> Bool {
  every entry in lodgements { not has_reference(entry, lodger, reference) }
}

pub spec fn is_newly_lodged(
  entry: Lodgement,
  application: Application,
  at: Moment,
  caveat_term: Duration,
) -> Bool {
  entry.application == application
    and entry.lodged_at == at
    and entry.history.is_empty()
    and entry.settlement is none
    and entry.corrected_parcel is none
    and if application.kind is :caveat {
      entry.status is :standing(until) and until == at + caveat_term
    } else {
      entry.status is :pending
    }
}

// ## Settlements

// Whether `other` is the lodgement's own number, or that of another dealing in its settlement.
pub spec fn goes_with(entry: Lodgement, number: Int, other: Int) -> Bool {
  if entry.settlement is some(span) { span.first <= other <= span.last } else { other == number }
}

// The number that a lodgement's reference was first given to.
pub spec fn first_number(entry: Lodgement, number: Int) -> Int {
  if entry.settlement is some(span) { span.first } else { number }
}

// Every number from a settlement's first to its last is one of its dealings, with its reference.
pub spec fn has_whole_settlements(lodgements: [Lodgement]) -> Bool {
  every index, entry in lodgements {
    if entry.settlement is some(span) {
      span.first <= index + 1 <= span.last <= lodgements.size
        and every other in span.first - 1..span.last {
          lodgements[other].settlement == span
            and has_same_reference(lodgements[other].application, entry.application)
        }
    }
  }
}

// These numbers have the settlement's dealings as they were sent, in the order that they were
// written.
pub spec fn is_kept_at(lodgements: [Lodgement], span: Span, settlement: Settlement) -> Bool {
  span.last <= lodgements.size
    and span.last - span.first + 1 == settlement.dealings.size
    and every place, dealing in settlement.dealings {
      entry = lodgements[span.first - 1 + place]
      has_reference(entry, settlement.lodger, settlement.reference)
        and entry.application.parcel == dealing.parcel
        and entry.application.kind == dealing.kind
        and entry.application.details == dealing.details
    }
}

pub spec fn has_one_status_per_settlement(lodgements: [Lodgement]) -> Bool {
  every entry in lodgements {
    if entry.settlement is some(span) {
      every other in span.first - 1..span.last { lodgements.get(other)?.status == entry.status }
    }
  }
}

pub spec fn is_newly_settled(entry: Lodgement, span: Span, at: Moment) -> Bool {
  entry.settlement == span
    and entry.lodged_at == at
    and entry.history.is_empty()
    and entry.status is :pending
    and entry.corrected_parcel is none
}

// ## Deadlines

// What the time `now` does to a lodgement, and all that it does. An unfixed dealing is rejected at
// its deadline, and a caveat lapses at the end of its term.
pub spec fn is_aged(before: Lodgement, after: Lodgement, now: Moment) -> Bool {
  match before.status {
    :requisitioned(deadline) if deadline <= now =>
      after.status is :rejected and is_recorded(before, after, expiry(deadline))
    :standing(until) if until <= now =>
      after.status is :lapsed and is_recorded(before, after, expiry(until))
    else => after == before
  }
}

spec fn expiry(deadline: Moment) -> Act { Act { at: deadline, user: "-", action: :expire } }

pub spec fn has_nothing_overdue(lodgements: [Lodgement], now: Moment) -> Bool {
  every entry in lodgements {
    if entry.status is :requisitioned(deadline) | :standing(deadline) { now < deadline }
  }
}

// ## Acts

// Whether an act on this number is to be accepted, if a registration's parcels are right. It goes
// by the act's time, so it makes no difference whether the desk has noticed a deadline yet.
pub spec fn is_allowed(lodgements: [Lodgement], number: Int, act: Act) -> Bool {
  entry = lodgements.get(number - 1) else return false
  is_by_lodger = act.user == entry.application.lodger
  match (entry.status, act.action) {
    (:pending, :register) => not is_by_lodger and every index, dealing in lodgements {
      if goes_with(entry, number, index + 1) {
        every earlier in 0..min(index, first_number(entry, number) - 1) {
          not is_waiting_on(lodgements[earlier], parcel_of(dealing), act.at)
        }
      }
    }
    (:pending, :reject(_)) => not is_by_lodger
    (:pending, :requisition(deadline, _)) =>
      not is_by_lodger and act.at < deadline <= act.at + promised_time_to_fix
    (:requisitioned(deadline), :fix(_)) => is_by_lodger and act.at < deadline
    (:pending, :correct(parcel)) => is_by_lodger and may_move(lodgements, number, parcel, act.at)
    (:requisitioned(deadline), :correct(parcel)) =>
      is_by_lodger and act.at < deadline and may_move(lodgements, number, parcel, act.at)
    (:standing(until), :withdraw) => is_by_lodger and act.at < until
    else => false
  }
}

// Whether a registration names no parcels though one of its dealings has been corrected, or names
// any but the ones that they're on, in number order.
pub spec fn is_misnamed(lodgements: [Lodgement], number: Int, named: [Parcel]) -> Bool {
  entry = lodgements.get(number - 1) else return false
  first = first_number(entry, number)
  last = if entry.settlement is some(span) { span.last } else { number }
  if not named.is_empty() and named.size != last - first + 1 { return true }
  any index, dealing in lodgements {
    first <= index + 1 <= last
      and if named.is_empty() {
        dealing.corrected_parcel is not none
      } else {
        named.get(index + 1 - first) != parcel_of(dealing)
      }
  }
}

// A dealing may always be corrected to the parcel that it's on, and five times to another.
spec fn may_move(lodgements: [Lodgement], number: Int, parcel: Parcel, now: Moment) -> Bool {
  lodgements.get(number - 1) is some(dealing)
    and not is_refused_as_overtaken(lodgements, number, parcel, now)
    and (parcel == parcel_of(dealing) or corrections_of(dealing) < promised_corrections)
}

// Whether a dealing with a higher number than this has registered on the parcel.
pub spec fn has_later_registration(lodgements: [Lodgement], number: Int, parcel: Parcel) -> Bool {
  any index, entry in lodgements {
    index + 1 > number and entry.status is :registered and parcel_of(entry) == parcel
  }
}

// Whether a dealing is kept from moving to a parcel by a later lodgement that has registered there,
// or that's waiting there and isn't in its settlement.
pub spec fn is_refused_as_overtaken(
  lodgements: [Lodgement],
  number: Int,
  parcel: Parcel,
  now: Moment,
) -> Bool {
  dealing = lodgements.get(number - 1) else return false
  parcel != parcel_of(dealing)
    and (has_later_registration(lodgements, number, parcel) or any index, entry in lodgements {
      index + 1 > number
        and not goes_with(dealing, number, index + 1)
        and is_waiting_on(entry, parcel, now)
    })
}

// The reason that a correction is given, if it's refused.
pub spec fn first_refusal_of_correction(lodgements: [Lodgement], number: Int, act: Act) -> Refusal {
  entry = lodgements.get(number - 1) else return :not_found
  if act.user != entry.application.lodger { return :not_yours }
  match entry.status {
    :registered | :rejected | :withdrawn | :lapsed => :closed
    :requisitioned(deadline) | :standing(deadline) if deadline <= act.at => :closed
    :standing(_) => :not_a_dealing
    :pending | :requisitioned(_) => {
      is_overtaken = act.action is :correct(parcel)
        and is_refused_as_overtaken(lodgements, number, parcel, act.at)
      if is_overtaken { :overtaken } else { :too_many_corrections }
    }
  }
}

pub spec fn is_own_decision(entry: Lodgement, act: Act) -> Bool {
  act.user == entry.application.lodger and act.action is :register | :reject(_) | :requisition(_, _)
}

spec fn is_waiting_on(entry: Lodgement, parcel: Parcel, now: Moment) -> Bool {
  parcel_of(entry) == parcel and match entry.status {
    :pending => true
    :requisitioned(deadline) | :standing(deadline) => now < deadline
    :registered | :rejected | :withdrawn | :lapsed => false
  }
}

// Whether an act on `target` is for the lodgement with this number. A correction is for just one
// dealing, and any other act is for its whole settlement.
pub spec fn is_reached(entry: Lodgement, number: Int, target: Int, act: Act) -> Bool {
  if act.action is :correct(_) { number == target } else { goes_with(entry, number, target) }
}

// What an accepted act does to its lodgement, and all that it does.
pub spec fn is_carried_out(before: Lodgement, after: Lodgement, act: Act) -> Bool {
  is_recorded(before, after, act) and match act.action {
    :register => after.status is :registered
    :reject(_) => after.status is :rejected
    :requisition(deadline, _) => after.status == :requisitioned(deadline)
    :fix(_) => after.status is :pending
    :withdraw => after.status is :withdrawn
    :correct(_) => after.status == before.status
    :expire => false
  }
}

// The act has been added to the history, and what was lodged is as it was. Only a correction
// changes the parcel, and one that names the parcel it's already on changes nothing.
pub spec fn is_recorded(before: Lodgement, after: Lodgement, act: Act) -> Bool {
  if act.action == :correct(parcel_of(before)) { return after == before }
  after.history == before.history + [act]
    and after.corrected_parcel
      == (if act.action is :correct(parcel) { some(parcel) } else { before.corrected_parcel })
    and after.application == before.application
    and after.lodged_at == before.lodged_at
    and after.settlement == before.settlement
}

// ## The length of a history

pub spec fn corrections_of(entry: Lodgement) -> Int {
  entry.history.count(act => act.action is :correct(_))
}

// How many more entries a history can gain without an examiner: what's left of five corrections,
// and the fix, withdrawal or expiry that ends a requisition or a caveat.
pub spec fn allowance_of(entry: Lodgement) -> Int {
  max(promised_corrections - corrections_of(entry), 0)
    + if entry.status is :requisitioned(_) | :standing(_) { 1 } else { 0 }
}

// ## Listings

pub type Scope =
  | everyone
  | lodger(Text)
  | parcel(Parcel)
  | ahead_of(Span)  // Before the first of these numbers, on the parcel of any of them.

// The page has the numbers of the first `limit` open lodgements in the scope that are over `after`.
pub spec fn is_page(
  page: [Int],
  lodgements: [Lodgement],
  scope: Scope,
  after: Int,
  limit: Int,
) -> Bool {
  is_ordered_page(page, after, limit)
    and (every number in page { is_listed(lodgements, number, scope) })
    and every index in 0..lodgements.size {
      if index + 1 > after and is_listed(lodgements, index + 1, scope) {
        is_on_or_past(page, index + 1, limit)
      }
    }
}

pub spec fn is_listed(lodgements: [Lodgement], number: Int, scope: Scope) -> Bool {
  entry = lodgements.get(number - 1) else return false
  entry.status is :pending | :requisitioned(_) | :standing(_) and match scope {
    :everyone => true
    :lodger(name) => entry.application.lodger == name
    :parcel(parcel) => parcel_of(entry) == parcel
    :ahead_of(span) => number < span.first and any index in span.first - 1..span.last {
      lodgements.get(index) is some(dealing) and parcel_of(dealing) == parcel_of(entry)
    }
  }
}
