// Carrying out acts. Each is checked in full before anything changes, so a refusal can't leave a
// settlement half done.
part of desk

// `examined` has the parcels that a REGISTER named.
inline fn Desk.act(edit self, number: Number, act: Act, examined: [Parcel]) {
  @expire(act.at)
  @check_act(number, act, examined)
  @apply(@entry(number).reach(number, act.action), act)
}

// Closes each lodgement that's out of time. That's saved, so it stays closed even if the clock is
// put back.
fn Desk.expire(edit self, now: Moment) {
  claim @register.lodgements.size == old @register.lodgements.size
  claim every index, entry in old @register.lodgements {
    is_aged(entry, @register.lodgements[index], now)
  }

  while @open.first_due(now) is some((deadline, number)) {
    decreases @open.deadline_count()
    invariant every index, entry in old @register.lodgements {
      @register.lodgements[index] == entry or is_aged(entry, @register.lodgements[index], now)
    }

    @apply(@entry(number).span(number), Act { at: deadline, user: "-", action: :expire })
  }
}

// ## Checking an act

// Fails with the first reason that applies. A settlement's dealings have one lodger and status, so
// the one that's named answers for those.
fn Desk.check_act(self, number: Number, act: Act, examined: [Parcel]) fails Refusal {
  spec lodgements = @register.lodgements
  claim if number > lodgements.size { fails Refusal.not_found }
  claim if lodgements.get(number - 1) is some(entry) {
    if entry.status_after(act) fails reason { fails reason }
  }

  // Otherwise only a registration or a correction can be refused, so a lodger can always fix a
  // dealing in time or withdraw a caveat, wherever it is in the queue.
  claim if lodgements.get(number - 1) is some(entry) and entry.status_after(act) succeeds {
    span = entry.span(number)
    match act.action {
      :register if not has_turn(lodgements, span.first, span.last) =>
        fails reason and reason is :caveated | :out_of_turn
      :register if is_misnamed(lodgements, number, examined) => fails Refusal.wrong_parcel
      :correct(parcel) if overtaken_or_over_limit(lodgements, number, parcel) is some(reason) =>
        fails reason
      else => succeeds
    }
  }

  entry = @register.get(number) else fail Refusal.not_found
  _ = entry.status_after(act)
  match act.action {
    :register => {
      @register.check_turn_on_every_parcel(entry.span(number))
      @check_examined(number, examined)
    }
    :correct(parcel) => @register.check_move(number, parcel)
    :reject(_) | :requisition(_, _) | :fix(_) | :withdraw | :expire => {}
  }
}

// A dealing or a settlement has to be on the parcels that its examiner named. She needn't name any
// if it has never been corrected, since it can't have moved after she looked.
fn Desk.check_examined(self, number: Number, examined: [Parcel]) fails Refusal {
  proved require number <= @register.lodgements.size
  claim if is_misnamed(@register.lodgements, number, examined) {
    fails Refusal.wrong_parcel
  } else {
    succeeds
  }

  span = @entry(number).span(number)
  is_right = if examined.is_empty() {
    every member in span.first..span.last + 1 { @entry(member).corrected_parcel is none }
  } else {
    examined.size == span.size() and every member in span.first..span.last + 1 {
      @entry(member).parcel() == examined[member - span.first]
    }
  }

  if not is_right { fail Refusal.wrong_parcel }
}

// ## Making its changes

// Applies an act that has been checked to all of the lodgements that it reaches.
fn Desk.apply(edit self, span: Span, act: Act) {
  spec before = old @register.lodgements
  proved require can_apply(@register.lodgements, span.first, span.last, act)
  proved require span == @register.lodgements[span.first - 1].reach(span.first, act.action)
  claim is_applied_to(before, @register.lodgements, span.first, span.last, act)

  // This is how `expire` is known to end.
  claim if act.action is :expire { @open.deadline_count() < (old @open).deadline_count() }
  claim never panics except [sorted.SortedMap.count_one_more]

  for number in span.first..span.last + 1 {
    invariant is_applied_to(before, @register.lodgements, span.first, number - 1, act)
    invariant number > span.first or @register.lodgements == before
    invariant if act.action is :expire {
      @open.deadline_count() <= (old @open).deadline_count() - (number - span.first)
    }

    // The desk's own claims don't all hold partway through a settlement, so these are repeated.
    invariant @open.has_deadlines_of(@register.lodgements)
    invariant @open.has_numbers_of(@register.lodgements)
    invariant has_same_rows(old @snapshot, @snapshot)
    invariant if @snapshot is some(snapshot) { snapshot.can_finish(@register.lodgements) }

    if edit @snapshot is some(snapshot) {
      snapshot.keep_original(number, @register.lodgements[number - 1])
    }

    old_status = @register.lodgements[number - 1].status
    @register.apply(number, act)
    @open.update(number, old_status, @register.lodgements[number - 1])
  }
}
