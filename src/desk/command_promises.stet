// What `Desk.execute` promises, in the order of its claims. `before` and `after` are the register's
// lodgements. Like the terms in rules.stet, these call none of the code that they judge.
part of desk

type Outcome = answered(Answer) | refused(Refusal)

// The number that a command acts on, its act, and the parcels that were examined. It reads both
// shapes of a REGISTER, so that no promise has to tell them apart.
spec fn act_of(command: Command) -> (Number, Act, [Parcel])? {
  match command {
    :act(number, act) => (number, act, [])
    :register(number, act, examined) => (number, act, examined)
    :lodge(_, _, _) | :settle(_, _) | :expire(_) => none
  }
}

spec fn is_decision(command: Command) -> Bool {
  act_of(command) is some((_, act, _)) and act.action is :register | :reject(_) | :requisition(_, _)
}

// ## Lodging

// A new lodgement is always accepted, gets the next number and changes no other. It's kept as it
// was sent. A dealing starts as pending, and a caveat stands for the term it was given.
spec fn numbers_a_new_lodgement(
  before: [Lodgement],
  after: [Lodgement],
  command: Command,
  outcome: Outcome,
) -> Bool {
  if command is :lodge(application, at, caveat_term)
      and is_reference_free(before, application.lodger, application.reference) {
    outcome is :answered(:lodged(number))
      and number == before.size + 1
      and after.size == number
      and before.is_prefix_of(after)
      and is_newly_lodged(after[number - 1], application, at, caveat_term)
  }
}

// Sent again, it gets its first number, whatever has become of it since, and a different lodgement
// with that reference is refused. Neither changes anything.
spec fn never_lodges_twice(
  before: [Lodgement],
  after: [Lodgement],
  command: Command,
  outcome: Outcome,
) -> Bool {
  if command is :lodge(application, _, _) {
    every index, entry in before {
      if has_same_reference(entry.application, application) {
        after == before
          and if entry.application == application and entry.settlement is none {
            outcome is :answered(:lodged(number)) and number == index + 1
          } else {
            outcome is :refused(:reference_used)
          }
      }
    }
  }
}

// A new settlement is always accepted, and changes no other lodgement. Its dealings get the next
// numbers in the order that they were written, and start as pending.
spec fn numbers_a_new_settlement(
  before: [Lodgement],
  after: [Lodgement],
  command: Command,
  outcome: Outcome,
) -> Bool {
  if command is :settle(settlement, at)
      and is_reference_free(before, settlement.lodger, settlement.reference) {
    outcome is :answered(:settled(span))
      and span.first == before.size + 1
      and span.last == after.size
      and before.is_prefix_of(after)
      and is_kept_at(after, span, settlement)
      and every index in before.size..span.last { is_newly_settled(after[index], span, at) }
  }
}

// Sent again, it gets its first numbers, whatever has become of it since. It's refused if its
// reference was given to anything else. Neither changes anything.
spec fn never_settles_twice(
  before: [Lodgement],
  after: [Lodgement],
  command: Command,
  outcome: Outcome,
) -> Bool {
  if command is :settle(settlement, _) {
    every entry in before {
      if has_reference(entry, settlement.lodger, settlement.reference) {
        after == before
          and if entry.settlement is some(span) and is_kept_at(before, span, settlement) {
            outcome == :answered(:settled(span))
          } else {
            outcome is :refused(:reference_used)
          }
      }
    }
  }
}

// ## Deadlines and acts

// An expiry closes everything that's overdue, and changes nothing else.
spec fn closes_what_is_overdue(
  before: [Lodgement],
  after: [Lodgement],
  command: Command,
  outcome: Outcome,
) -> Bool {
  if command is :expire(now) {
    outcome is :answered(_)
      and after.size == before.size
      and every index, entry in before { is_aged(entry, after[index], now) }
  }
}

spec fn accepts_just_the_allowed_acts(
  before: [Lodgement],
  command: Command,
  outcome: Outcome,
) -> Bool {
  if act_of(command) is some((number, act, examined)) {
    (outcome is :answered(_))
      == (is_allowed(before, number, act)
        and not (act.action is :register and is_misnamed(before, number, examined)))
  }
}

// An act that's accepted is carried out on that lodgement, or on every dealing of its settlement
// unless it's a correction. Either way, all that happens to any other lodgement is that it's closed
// if it's overdue.
spec fn carries_out_an_accepted_act(
  before: [Lodgement],
  after: [Lodgement],
  command: Command,
  outcome: Outcome,
) -> Bool {
  if act_of(command) is some((number, act, _)) {
    after.size == before.size and every index, entry in before {
      if outcome is :answered(_) and is_reached(entry, index + 1, number, act) {
        is_carried_out(entry, after[index], act)
      } else {
        is_aged(entry, after[index], act.at)
      }
    }
  }
}

// Nothing is taken out of a history, so it has every parcel that a dealing was corrected to.
spec fn only_adds_to_histories(before: [Lodgement], after: [Lodgement]) -> Bool {
  every index, entry in before { entry.history.is_prefix_of(after[index].history) }
}

// ## Own lodgements

// A lodger's decision on their own lodgement is refused for that reason, before any other.
spec fn refuses_own_decisions_first(
  before: [Lodgement],
  command: Command,
  outcome: Outcome,
) -> Bool {
  if act_of(command) is some((number, act, _)) and before.get(number - 1) is some(entry) {
    if is_own_decision(entry, act) { outcome is :refused(:own_lodgement) }
  }
}

// No history gains a decision by its own lodger. This isn't a claim of `Lodgement`, since a
// register that already has such a decision has to open.
spec fn records_no_own_decision(before: [Lodgement], after: [Lodgement]) -> Bool {
  every index, entry in before {
    every place, act in after[index].history {
      place < entry.history.size or not is_own_decision(entry, act)
    }
  }
}

// ## Priority

// No registration passes a caveat that's within its term, or a dealing that's pending or can still
// be fixed. A settlement's dealings register together, so they don't pass each other.
spec fn registers_past_nothing_that_waits(
  before: [Lodgement],
  after: [Lodgement],
  command: Command,
) -> Bool {
  every later, entry in after {
    every earlier in 0..min(later, before.size) {
      if entry.status is :registered
          and parcel_of(entry) == parcel_of(before[earlier])
          and not goes_with(entry, later + 1, earlier + 1) {
        match before[earlier].status {
          :pending => false
          :requisitioned(deadline) | :standing(deadline) =>
            act_of(command) is some((_, act, _)) and deadline <= act.at
          else => true
        }
      }
    }
  }
}

// No dealing is left waiting on a parcel where a later one has registered, so none can register
// there after it.
spec fn leaves_no_dealing_behind_a_registration(after: [Lodgement]) -> Bool {
  every index, entry in after {
    if entry.status is :pending | :requisitioned(_) {
      not has_later_registration(after, index + 1, parcel_of(entry))
    }
  }
}

// ## Corrections

// A lodgement only leaves its parcel by its own lodger's correction, which goes into its history
// and leaves its status and deadline alone.
spec fn moves_only_by_a_correction(
  before: [Lodgement],
  after: [Lodgement],
  command: Command,
) -> Bool {
  every index, entry in before {
    changed = after[index]
    if parcel_of(changed) != parcel_of(entry) {
      command is :act(number, act)
        and number == index + 1
        and act.user == entry.application.lodger
        and act.action == :correct(parcel_of(changed))
        and entry.status is :pending | :requisitioned(_)
        and changed.status == entry.status
        and changed.history == entry.history + [act]
    }
  }
}

// Nothing gets in front of a lodgement that's in a queue. Whatever is ahead of it there afterwards
// was on that parcel already, unless it's in the same settlement.
spec fn moves_nothing_in_front(before: [Lodgement], after: [Lodgement]) -> Bool {
  every later, entry in before {
    every earlier in 0..later {
      if is_listed(after, later + 1, :parcel(parcel_of(entry)))
          and is_listed(after, earlier + 1, :parcel(parcel_of(entry))) {
        parcel_of(before[earlier]) == parcel_of(entry) or goes_with(entry, later + 1, earlier + 1)
      }
    }
  }
}

spec fn gives_a_correction_its_first_refusal(
  before: [Lodgement],
  command: Command,
  outcome: Outcome,
) -> Bool {
  if command is :act(number, act) and act.action is :correct(_) and outcome is :refused(reason) {
    reason == first_refusal_of_correction(before, number, act)
  }
}

// ## Examined parcels

// A dealing that has ever been corrected registers only on the parcel that its examiner named for
// it. So does any other, if she named one.
spec fn registers_only_where_examined(
  before: [Lodgement],
  after: [Lodgement],
  command: Command,
) -> Bool {
  every index, entry in before {
    if entry.status is not :registered and after[index].status is :registered {
      act_of(command) is some((_, _, examined))
        and ((entry.corrected_parcel is none and examined.is_empty())
          or examined.get(index + 1 - first_number(entry, index + 1)) == parcel_of(after[index]))
    }
  }
}

// A registration is refused for the parcels that it names only if nothing else stops it.
spec fn gives_wrong_parcel_last(before: [Lodgement], command: Command, outcome: Outcome) -> Bool {
  if act_of(command) is some((number, act, _))
      and act.action is :register
      and outcome is :refused(reason) {
    (reason is :wrong_parcel) == is_allowed(before, number, act)
  }
}

// ## Growth

// Whatever is added to a history comes out of its allowance, which is at most six entries.
spec fn keeps_within_allowances(before: [Lodgement], after: [Lodgement]) -> Bool {
  every index, entry in before {
    changed = after[index]
    changed.history.size + allowance_of(changed) <= entry.history.size + allowance_of(entry)
  }
}

// No lodgement is added, and one changes only to end its requisition or its caveat.
spec fn only_ends_waits(before: [Lodgement], after: [Lodgement]) -> Bool {
  after.size == before.size and every index, entry in before {
    changed = after[index]
    changed == entry or (entry.status.deadline() is not none and changed.status.deadline() is none)
  }
}
