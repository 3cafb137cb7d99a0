// Carrying out acts, including the desk's own expiries.
part of desk

// Carries out an act on a single lodgement, or on all of a settlement's dealings. Those have one
// lodger and status, so once their turns have been checked, only the first can refuse it. A
// correction is for just the dealing that it names.
fn Desk.apply(edit self, number: Number, act: Act, examined: [Parcel] = []) {
  spec earlier = old @register.lodgements
  claim @register.lodgements.size == earlier.size
  claim if number > earlier.size { fails Refusal.not_found }
  claim if earlier.get(number - 1) is some(entry) {
    if entry.status_after(act) fails reason { fails reason }
  }

  claim if earlier.get(number - 1) is some(entry) and entry.status_after(act) succeeds {
    match act.action {
      :register => true
      :correct(parcel) if overtaken_or_over_limit(earlier, number, parcel) is some(reason) =>
        fails reason
      else => succeeds
    }
  }

  claim if earlier.get(number - 1) is some(entry) and entry.status_after(act) returns :registered {
    if has_turn(earlier, entry.span(number).first, entry.span(number).last) {
      if is_misnamed(earlier, number, examined) { fails Refusal.wrong_parcel } else { succeeds }
    } else {
      fails reason and reason is :caveated | :out_of_turn
    }
  }

  claim every index, entry in earlier {
    if succeeds and is_reached(entry, index + 1, number, act) {
      is_applied(entry, @register.lodgements[index], act)
    } else {
      @register.lodgements[index] == entry
    }
  }

  claim if succeeds and act.action is :expire {
    @open.deadline_count() < (old @open).deadline_count()
  }

  claim never panics except [sorted.SortedMap.count_one_more]

  entry = @register.get(number) else fail Refusal.not_found
  if entry.status_after(act) is :registered {
    @register.check_turn_on_every_parcel(entry.span(number))
    @check_examined(number, examined)
  }

  span = if act.action is :correct(_) {
    Span { first: number, last: number }
  } else {
    entry.span(number)
  }

  for member in span.first..span.last + 1 {
    invariant @register.lodgements.size == earlier.size
    invariant every index, original in earlier {
      if span.first <= index + 1 < member {
        is_applied(original, @register.lodgements[index], act)
      } else {
        @register.lodgements[index] == original
      }
    }

    invariant member == span.first or earlier[number - 1].status_after(act) succeeds
    invariant if member > span.first and act.action is :register {
      has_turn(earlier, span.first, span.last)
    }

    invariant member > span.first or @register.lodgements == earlier
    invariant if member > span.first and act.action is :correct(parcel) {
      overtaken_or_over_limit(earlier, number, parcel) is none
    }

    invariant @open.has_deadlines_of(@register.lodgements)
    invariant @open.has_numbers_of(@register.lodgements)
    invariant if act.action is :expire {
      @open.deadline_count() <= (old @open).deadline_count() - (member - span.first)
    }

    invariant has_same_rows(old @snapshot, @snapshot)
    invariant if @snapshot is some(snapshot) { snapshot.can_finish(@register.lodgements) }

    if edit @snapshot is some(snapshot) and snapshot.next <= member <= snapshot.last {
      _ = snapshot.originals.get_or_insert(member, @register.lodgements[member - 1])
    }

    apply_to_one(edit @register, edit @open, member, act)
  }
}

// A dealing or a settlement has to be on the parcels that its examiner named. She needn't name any
// if it has never been corrected, since it can't have moved after she looked.
fn Desk.check_examined(self, number: Number, examined: [Parcel]) fails Refusal {
  proved require number <= @register.lodgements.size
  claim if is_misnamed(@register.lodgements, number, examined) {
    fails Refusal.wrong_parcel
  } else {
    succeeds
  }

  span = @entry(number).span(number)
  is_right = if examined.is_empty() {
    every member in span.first..span.last + 1 { @entry(member).corrected_parcel is none }
  } else {
    examined.size == span.size() and every member in span.first..span.last + 1 {
      @entry(member).parcel() == examined[member - span.first]
    }
  }

  if not is_right { fail Refusal.wrong_parcel }
}

// It doesn't take the desk, whose claims don't hold partway through a settlement.
fn apply_to_one(edit register: Register, edit open: OpenIndex, number: Number, act: Act)
    fails Refusal {
  spec earlier = old register.lodgements
  proved require number <= register.lodgements.size
  proved require open.has_deadlines_of(register.lodgements)
  proved require open.has_numbers_of(register.lodgements)
  claim open.has_deadlines_of(register.lodgements)
  claim open.has_numbers_of(register.lodgements)
  claim register.lodgements.size == earlier.size
  claim every index, entry in earlier {
    if succeeds and index == number - 1 {
      is_applied(entry, register.lodgements[index], act)
    } else {
      register.lodgements[index] == entry
    }
  }

  claim if earlier[number - 1].status_after(act) fails reason { fails reason }
  claim if earlier[number - 1].status_after(act) succeeds {
    match act.action {
      :register => succeeds == has_turn(earlier, number, number)
      :correct(parcel) if overtaken_or_over_limit(earlier, number, parcel) is some(reason) =>
        fails reason
      else => succeeds
    }
  }

  claim if succeeds and act.action is :expire {
    open.deadline_count() < (old open).deadline_count()
  }

  claim never panics except [sorted.SortedMap.count_one_more]

  before = register.lodgements[number - 1].status
  register.apply(number, act)
  changed = register.lodgements[number - 1]
  open.remove(number, changed.application.lodger, before)
  open.add(number, changed)
}

// Closes each lodgement that's out of time. That's saved, so it stays closed even if the clock is
// put back.
fn Desk.expire(edit self, now: Moment) {
  claim @register.lodgements.size == old @register.lodgements.size
  claim every index, entry in old @register.lodgements {
    is_aged(entry, @register.lodgements[index], now)
  }

  while @open.first_due(now) is some((deadline, number)) {
    decreases @open.deadline_count()
    invariant every index, entry in old @register.lodgements {
      @register.lodgements[index] == entry or is_aged(entry, @register.lodgements[index], now)
    }

    @apply(number, Act { at: deadline, user: "-", action: :expire }) catch _ {
      panic("the index has only the deadlines of open lodgements")
    }
  }
}
