// The state that's saved, and what every command promises to do to it.
part desk/acts, desk/commands, desk/lodging, desk/privacy, desk/queries, desk/snapshots, desk/terms

import bytes { Bytes }
import sorted
import server/state_machine
import ./lodgement {
  Act, Application, Kind, Lodgement, Number, Parcel, Reference, Settlement, Span, Status,
}
import ./open_index { OpenIndex }
import ./paging { is_on_or_past, is_ordered_page }
import ./protocol { may_send }
import ./refusal { Refusal }
import ./register { Register, can_apply, has_turn, is_applied_to, overtaken_or_over_limit }
import ./rules {
  Scope, allowance_of, first_number, goes_with, has_nothing_overdue, has_one_status_per_settlement,
  has_reference, has_same_reference, has_whole_settlements, is_aged, is_allowed, is_carried_out,
  is_kept_at, is_listed, is_misnamed, is_newly_lodged, is_newly_settled, has_later_registration,
  is_own_decision, is_page, is_reached, is_reference_free, is_refused_as_overtaken, parcel_of,
  promised_page_size, first_refusal_of_correction,
}
import ./users { Role, User }

pub shared port Engine = state_machine.Machine<Desk, Command, Query, Answer, Refusal, View>

pub type Desk {
  register: Register = Register.new(),
  by_reference: Map<(Text, Reference), Number> = Map(),  // Each lodger has their own references.
  open: OpenIndex = OpenIndex.new(),
  snapshot: Snapshot? = none,
  restoring: List<Lodgement> = [],  // A settlement's rows wait here until its last has been read.
}
  // **Never twice.** No two lodgements have the same lodger and reference, unless they're dealings
  // of one settlement.
  claim every later, entry in @register.lodgements {
    every earlier in 0..later {
      not has_same_reference(@register.lodgements[earlier].application, entry.application)
        or goes_with(entry, later + 1, earlier + 1)
    }
  }

  // **Settlements.** Each is there whole, with nothing numbered between its dealings, and they
  // all have the same status.
  claim has_whole_settlements(@register.lodgements)
  claim has_one_status_per_settlement(@register.lodgements)

  // **Finality.** No lodgement is lost, renumbered or reworded, and a closed one never changes.
  claim every method {
    @register.lodgements.size >= old @register.lodgements.size
      and every index, entry in old @register.lodgements {
        @register.lodgements[index].application == entry.application
          and @register.lodgements[index].settlement == entry.settlement
          and (entry.status.is_open() or @register.lodgements[index] == entry)
      }
  }

  // `by_reference` has every lodgement, open or closed, and nothing else. It has a settlement by
  // its first number.
  claim every index, entry in @register.lodgements {
    @by_reference.get((entry.application.lodger, entry.application.reference)) is some(number)
      and number == first_number(entry, index + 1)
  }
  claim every key, number in @by_reference {
    @register.lodgements.get(number - 1) is some(entry)
      and key == (entry.application.lodger, entry.application.reference)
  }

  claim @open.has_deadlines_of(@register.lodgements)
  claim @open.has_numbers_of(@register.lodgements)

  // **Snapshots.** Each row that's still to be written can be had as it was at the start.
  claim if @snapshot is some(snapshot) { snapshot.can_finish(@register.lodgements) }

  // No command changes which rows those are.
  claim every method except [begin_rows, next_row] { has_same_rows(old @snapshot, @snapshot) }

pub fn Desk.new() -> Desk { Desk {} }

// Keeps an `:expire` that has nothing to do out of the log, so that most queries write nothing.
pub fn Desk.precheck(self, command: Command) fails Refusal {
  claim never panics

  // It refuses nothing else, and never one that would close a lodgement.
  claim fails == (command is :expire(now) and has_nothing_overdue(@register.lodgements, now))

  if command is :expire(now) and @open.first_due(now) is none { fail Refusal.not_due }
}

pub fn Desk.execute(edit self, command: Command) -> Answer fails Refusal {
  spec before = old @register.lodgements

  // A command that hung or panicked would stop the desk, and again when a restart ran the log. The
  // one exception is a map with 2^48 entries.
  claim terminates
  claim never panics except [sorted.SortedMap.count_one_more]

  // **Numbers.** A new lodgement is always accepted, gets the next number and changes no other.
  // It's kept as it was sent. A dealing starts as pending, and a caveat stands for the term it was
  // given.
  claim if command is :lodge(application, at, caveat_term)
      and is_reference_free(before, application.lodger, application.reference) {
    succeeds
      and result is :lodged(number)
      and number == before.size + 1
      and @register.lodgements.size == number
      and before.is_prefix_of(@register.lodgements)
      and is_newly_lodged(@register.lodgements[number - 1], application, at, caveat_term)
  }

  // **Sending again.** It gets its first number, whatever has become of it since, and a different
  // lodgement with that reference is refused. Neither changes anything.
  claim if command is :lodge(application, _, _) {
    every index, entry in before {
      if has_same_reference(entry.application, application) {
        @register.lodgements == before
          and if entry.application == application and entry.settlement is none {
            succeeds and result is :lodged(number) and number == index + 1
          } else {
            fails :reference_used
          }
      }
    }
  }

  // **Settlements.** A new one is always accepted, and changes no other lodgement. Its dealings get
  // the next numbers in the order that they were written, and start as pending.
  claim if command is :settle(settlement, at)
      and is_reference_free(before, settlement.lodger, settlement.reference) {
    succeeds
      and result is :settled(span)
      and span.first == before.size + 1
      and span.last == @register.lodgements.size
      and before.is_prefix_of(@register.lodgements)
      and is_kept_at(@register.lodgements, span, settlement)
      and every index in before.size..span.last {
        is_newly_settled(@register.lodgements[index], span, at)
      }
  }

  // Sent again, it gets its first numbers, whatever has become of it since. It's refused if its
  // reference was given to anything else. Neither changes anything.
  claim if command is :settle(settlement, _) {
    every entry in before {
      if has_reference(entry, settlement.lodger, settlement.reference) {
        @register.lodgements == before
          and if entry.settlement is some(span) and is_kept_at(before, span, settlement) {
            succeeds and result == :settled(span)
          } else {
            fails :reference_used
          }
      }
    }
  }

  // **Deadlines.** Everything that's overdue is closed, and nothing else changes.
  claim if command is :expire(now) {
    succeeds
      and @register.lodgements.size == before.size
      and every index, entry in before { is_aged(entry, @register.lodgements[index], now) }
  }

  // **Acts.** One is accepted exactly when the rules allow it, and is then carried out on that
  // lodgement, or on every dealing of its settlement unless it's a correction. Either way, all that
  // happens to any other lodgement is that it's closed if it's overdue.
  claim if act_of(command) is some((number, act)) {
    succeeds
      == (is_allowed(before, number, act)
        and not (act.action is :register and is_misnamed(before, number, examined_in(command))))
  }

  claim if act_of(command) is some((number, act)) {
    @register.lodgements.size == before.size and every index, entry in before {
      if succeeds and is_reached(entry, index + 1, number, act) {
        is_carried_out(entry, @register.lodgements[index], act)
      } else {
        is_aged(entry, @register.lodgements[index], act.at)
      }
    }
  }

  // A registration is refused for the parcels that it names only if nothing else stops it.
  claim if act_of(command) is some((number, act)) and act.action is :register and fails reason {
    (reason is :wrong_parcel) == is_allowed(before, number, act)
  }

  // **Own lodgements.** A lodger's decision on one is refused for that reason, before any other.
  claim if act_of(command) is some((number, act)) and before.get(number - 1) is some(entry) {
    if is_own_decision(entry, act) { fails :own_lodgement }
  }

  // Whatever the command is, no history gains a decision by its own lodger. This isn't a claim of
  // `Lodgement`, since a register that already has such a decision has to open.
  claim every index, entry in before {
    every place, act in @register.lodgements[index].history {
      place < entry.history.size or not is_own_decision(entry, act)
    }
  }

  // **Corrections.** Whatever the command is, a lodgement only leaves its parcel by its own
  // lodger's correction, which goes into its history and leaves its status and deadline alone.
  claim every index, entry in before {
    after = @register.lodgements[index]
    if parcel_of(after) != parcel_of(entry) {
      command is :act(number, act)
        and number == index + 1
        and act.user == entry.application.lodger
        and act.action == :correct(parcel_of(after))
        and entry.status is :pending | :requisitioned(_)
        and after.status == entry.status
        and after.history == entry.history + [act]
    }
  }

  // One that's refused gets the first reason that applies.
  claim if command is :act(number, act) and act.action is :correct(_) {
    if fails reason { reason == first_refusal_of_correction(before, number, act) }
  }

  // Nothing is taken out of a history, so it has every parcel that a dealing was corrected to.
  claim every index, entry in before {
    entry.history.is_prefix_of(@register.lodgements[index].history)
  }

  // No dealing is left waiting on a parcel where a later one has registered, so none can register
  // there after it.
  claim every index, entry in @register.lodgements {
    if entry.status is :pending | :requisitioned(_) {
      not has_later_registration(@register.lodgements, index + 1, parcel_of(entry))
    }
  }

  // **Harm.** Whatever the command is, nothing overtakes a caveat that's within its term, or a
  // dealing that's pending or can still be fixed. A settlement's dealings register together, so
  // they don't overtake each other.
  claim every later, entry in @register.lodgements {
    every earlier in 0..min(later, before.size) {
      if entry.status is :registered
          and parcel_of(entry) == parcel_of(before[earlier])
          and not goes_with(entry, later + 1, earlier + 1) {
        match before[earlier].status {
          :pending => false
          :requisitioned(deadline) | :standing(deadline) =>
            act_of(command) is some((_, act)) and deadline <= act.at
          else => true
        }
      }
    }
  }

  // Nor does anything get in front of a lodgement that's in a queue. Whatever is ahead of it there
  // afterwards was on that parcel already, unless it's in the same settlement.
  claim every later, entry in before {
    every earlier in 0..later {
      if is_listed(@register.lodgements, later + 1, :parcel(parcel_of(entry)))
          and is_listed(@register.lodgements, earlier + 1, :parcel(parcel_of(entry))) {
        parcel_of(before[earlier]) == parcel_of(entry) or goes_with(entry, later + 1, earlier + 1)
      }
    }
  }

  // A dealing that has ever been corrected registers only on the parcel that its examiner named for
  // it. So does any other, if she named one.
  claim every index, entry in before {
    after = @register.lodgements[index]
    if entry.status is not :registered and after.status is :registered {
      (entry.corrected_parcel is none and examined_in(command).is_empty())
        or examined_in(command).get(index + 1 - first_number(entry, index + 1)) == parcel_of(after)
    }
  }

  // No conveyancer can make a long history alone. Whatever is added to one, other than by an
  // examiner's decision, comes out of an allowance of at most six entries.
  claim if not is_decision(command) {
    every index, entry in before {
      after = @register.lodgements[index]
      after.history.size + allowance_of(after) <= entry.history.size + allowance_of(entry)
    }
  }

  // Nor can they go on filling memory once it's short. Apart from an examiner's decision, a command
  // that's still run then changes a lodgement only to end its requisition or its caveat.
  claim if not command.may_grow() and not is_decision(command) {
    @register.lodgements.size == before.size and every index, entry in before {
      after = @register.lodgements[index]
      after == entry or (entry.status.deadline() is not none and after.status.deadline() is none)
    }
  }

  match command {
    :lodge(application, at, term) => return :lodged(@lodge(Lodgement(application, at, term)))
    :settle(settlement, at) => return :settled(@settle(settlement, at))
    :act(number, act) => @act(number, act, examined: [])
    :register(number, act, examined) => @act(number, act, examined)
    :expire(now) => @expire(now)
  }

  :done
}

fn Desk.entry(self, number: Number) -> read Lodgement {
  @register.get(number) else panic("the number came from the register")
}
