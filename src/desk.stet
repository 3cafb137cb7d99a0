// The state that's saved, and what every command promises to do to it.
part desk/commands, desk/lodging, desk/acts, desk/queries, desk/snapshots
part desk/command_promises, desk/query_promises, desk/privacy

import bytes { Bytes }
import sorted
import server/state_machine
import ./lodgement {
  Act, Application, Kind, Lodgement, Number, Parcel, Reference, Settlement, Span, Status,
}
import ./open_index { OpenIndex }
import ./paging { is_on_or_past, is_ordered_page }
import ./protocol { may_send }
import ./refusal { Refusal }
import ./register { Register, can_apply, has_turn, is_applied_to, overtaken_or_over_limit }
import ./rules {
  Scope, allowance_of, first_number, first_refusal_of_correction, goes_with, has_later_registration,
  has_nothing_overdue, has_one_status_per_settlement, has_reference, has_same_reference,
  has_whole_settlements, is_aged, is_allowed, is_carried_out, is_kept_at, is_listed, is_misnamed,
  is_newly_lodged, is_newly_settled, is_own_decision, is_page, is_reached, is_reference_free,
  is_refused_as_overtaken, parcel_of, promised_page_size,
}
import ./users { Role, User }

pub shared port Engine = state_machine.Machine<Desk, Command, Query, Answer, Refusal, View>

pub type Desk {
  register: Register = Register.new(),
  by_reference: Map<(Text, Reference), Number> = Map(),  // Each lodger has their own references.
  open: OpenIndex = OpenIndex.new(),
  snapshot: Snapshot? = none,
  restoring: List<Lodgement> = [],  // A settlement's rows wait here until its last has been read.
}
  // **Never twice.** No two lodgements have the same lodger and reference, unless they're dealings
  // of one settlement.
  claim every later, entry in @register.lodgements {
    every earlier in 0..later {
      not has_same_reference(@register.lodgements[earlier].application, entry.application)
        or goes_with(entry, later + 1, earlier + 1)
    }
  }

  // **Settlements.** Each is there whole, with nothing numbered between its dealings, and they
  // all have the same status.
  claim has_whole_settlements(@register.lodgements)
  claim has_one_status_per_settlement(@register.lodgements)

  // **Finality.** No lodgement is lost, renumbered or reworded, and a closed one never changes.
  claim every method {
    @register.lodgements.size >= old @register.lodgements.size
      and every index, entry in old @register.lodgements {
        @register.lodgements[index].application == entry.application
          and @register.lodgements[index].settlement == entry.settlement
          and (entry.status.is_open() or @register.lodgements[index] == entry)
      }
  }

  // `by_reference` has every lodgement, open or closed, and nothing else. It has a settlement by
  // its first number.
  claim every index, entry in @register.lodgements {
    @by_reference.get((entry.application.lodger, entry.application.reference)) is some(number)
      and number == first_number(entry, index + 1)
  }
  claim every key, number in @by_reference {
    @register.lodgements.get(number - 1) is some(entry)
      and key == (entry.application.lodger, entry.application.reference)
  }

  claim @open.has_deadlines_of(@register.lodgements)
  claim @open.has_numbers_of(@register.lodgements)

  // **Snapshots.** Each row that's still to be written can be had as it was at the start.
  claim if @snapshot is some(snapshot) { snapshot.can_finish(@register.lodgements) }

  // No command changes which rows those are.
  claim every method except [begin_rows, next_row] { has_same_rows(old @snapshot, @snapshot) }

pub fn Desk.new() -> Desk { Desk {} }

// Keeps an `:expire` that has nothing to do out of the log, so that most queries write nothing.
pub fn Desk.precheck(self, command: Command) fails Refusal {
  claim never panics

  // It refuses nothing else, and never one that would close a lodgement.
  claim fails == (command is :expire(now) and has_nothing_overdue(@register.lodgements, now))

  if command is :expire(now) and @open.first_due(now) is none { fail Refusal.not_due }
}

// desk/command_promises.stet spells out each of these claims.
pub fn Desk.execute(edit self, command: Command) -> Answer fails Refusal {
  spec before = old @register.lodgements
  spec outcome = if succeeds {
    Outcome.answered(result)
  } else if fails reason {
    Outcome.refused(reason)
  } else {
    never
  }

  // A command that hung or panicked would stop the desk, and again when a restart ran the log. The
  // one exception is a map with 2^48 entries.
  claim terminates
  claim never panics except [sorted.SortedMap.count_one_more]

  // **Lodging.**
  claim numbers_a_new_lodgement(before, @register.lodgements, command, outcome)
  claim never_lodges_twice(before, @register.lodgements, command, outcome)
  claim numbers_a_new_settlement(before, @register.lodgements, command, outcome)
  claim never_settles_twice(before, @register.lodgements, command, outcome)

  // **Deadlines and acts.**
  claim closes_what_is_overdue(before, @register.lodgements, command, outcome)
  claim accepts_just_the_allowed_acts(before, command, outcome)
  claim carries_out_an_accepted_act(before, @register.lodgements, command, outcome)
  claim only_adds_to_histories(before, @register.lodgements)

  // **Own lodgements.**
  claim refuses_own_decisions_first(before, command, outcome)
  claim records_no_own_decision(before, @register.lodgements)

  // **Priority.**
  claim registers_past_nothing_that_waits(before, @register.lodgements, command)
  claim leaves_no_dealing_behind_a_registration(@register.lodgements)

  // **Corrections.**
  claim moves_only_by_a_correction(before, @register.lodgements, command)
  claim moves_nothing_in_front(before, @register.lodgements)
  claim gives_a_correction_its_first_refusal(before, command, outcome)

  // **Examined parcels.**
  claim registers_only_where_examined(before, @register.lodgements, command)
  claim gives_wrong_parcel_last(before, command, outcome)

  // **Growth.** Whatever a conveyancer sends, they can't make a long history, or go on filling
  // memory once it's short.
  claim if not is_decision(command) { keeps_within_allowances(before, @register.lodgements) }
  claim if not is_decision(command) and not command.may_grow() {
    only_ends_waits(before, @register.lodgements)
  }

  match command {
    :lodge(application, at, term) => return :lodged(@lodge(Lodgement(application, at, term)))
    :settle(settlement, at) => return :settled(@settle(settlement, at))
    :act(number, act) => @act(number, act, examined: [])
    :register(number, act, examined) => @act(number, act, examined)
    :expire(now) => @expire(now)
  }

  :done
}

fn Desk.entry(self, number: Number) -> read Lodgement {
  @register.get(number) else panic("the number came from the register")
}
