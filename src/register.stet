// Every lodgement in order, and the queue on each parcel.
must only panic explicitly

import sorted { SortedMap }
import ./lodgement { Act, Lodgement, Number, Parcel, Span }
import ./paging { is_ordered_page, page_after }
import ./refusal { Refusal }
import ./rules {
  corrections_of, has_later_registration, is_listed, is_page, is_recorded, parcel_of,
  promised_corrections,
}

type Queues = Map<Parcel, SortedMap<Int, ()>>

pub type Register {
  // Lodgement number n is at index n - 1.
  pub readonly lodgements: List<Lodgement> = [],
  // The numbers of each parcel's open lodgements.
  queues: Queues = Map(),
  // The highest number that has registered on each parcel.
  last_registered: Map<Parcel, Int> = Map(),
}
  // **Priority.** No dealing is registered while an earlier dealing or caveat on its parcel is
  // open.
  claim every index, entry in @lodgements {
    if entry.status is :registered { has_nothing_ahead(@lodgements, index) }
  }

  // **Finality.** No lodgement is lost, renumbered or reworded, and a closed one never changes.
  claim every method {
    @lodgements.size >= old @lodgements.size and every index, entry in old @lodgements {
      @lodgements[index].application == entry.application
        and (entry.status.is_open() or @lodgements[index] == entry)
    }
  }

  // A parcel's queue has all of its open lodgements and nothing else.
  claim every index, entry in @lodgements {
    if entry.status.is_open() {
      @queues.get(parcel_of(entry)) is some(queue) and queue.has(index + 1)
    }
  }
  claim every _, queue in @queues { queue.is_valid() }
  claim every parcel, queue in @queues {
    every number: Int {
      if queue.has(number) {
        1 <= number <= @lodgements.size and is_open_on(@lodgements[number - 1], parcel)
      }
    }
  }

  claim every index, entry in @lodgements {
    if entry.status is :registered {
      @last_registered.get(parcel_of(entry)) is some(last) and index + 1 <= last
    }
  }
  claim every parcel, last in @last_registered {
    @lodgements.get(last - 1) is some(entry)
      and entry.status is :registered
      and parcel_of(entry) == parcel
  }

spec fn is_open_on(entry: Lodgement, parcel: Parcel) -> Bool {
  entry.status.is_open() and parcel_of(entry) == parcel
}

spec fn has_nothing_ahead(lodgements: [Lodgement], index: Int) -> Bool {
  every earlier in 0..index {
    not is_open_on(lodgements[earlier], parcel_of(lodgements[index]))
  }
}

pub fn Register.new() -> Register { Register {} }

pub fn Register.get(self, number: Number) -> read Lodgement? { @lodgements.get(number - 1) }

// Returns up to `limit` of the numbers in a parcel's queue, from the first that's over `after`.
pub fn Register.queue(self, parcel: Parcel, after: Int, limit: Size) -> List<Int> {
  claim is_page(result, @lodgements, :parcel(parcel), after, limit)

  queue = @queues.get(parcel) else return []
  page_after(queue, after, limit)
}

// The same for all the queues that a dealing or a settlement is in, up to its first number.
pub fn Register.ahead(self, span: Span, after: Int, limit: Size) -> List<Int> {
  proved require span.last <= @lodgements.size
  claim is_page(result, @lodgements, :ahead_of(span), after, limit)

  var page = List<Int>()
  while page.size < limit {
    // Nothing has been skipped so far.
    invariant every number: Int {
      if after < number <= (page.last() else after)
          and is_listed(@lodgements, number, :ahead_of(span)) {
        page.has(number)
      }
    }

    page.push(@next_ahead(span, page.last() else after) else break)
  }

  page
}

// Returns the lowest of those numbers that's over `after`.
fn Register.next_ahead(self, span: Span, after: Int) -> Int? {
  proved require span.last <= @lodgements.size
  claim if result is some(next) {
    next > after and is_listed(@lodgements, next, :ahead_of(span))
  }

  claim every number: Int {
    if number > after and is_listed(@lodgements, number, :ahead_of(span)) {
      result is some(next) and next <= number
    }
  }

  var lowest: Int = span.first
  for index in span.first - 1..span.last {
    invariant every done in span.first - 1..index {
      every other, entry in @lodgements {
        if other + 1 > after and is_open_on(entry, parcel_of(@lodgements[done])) {
          lowest <= other + 1
        }
      }
    }

    parcel = @lodgements[index].parcel()
    if @queue(parcel, after, 1) is [number] { lowest = min(lowest, number) }
  }

  if lowest < span.first { lowest } else { none }
}

fn Register.front(self, parcel: Parcel) -> Int? {
  claim if result is some(number) { 1 <= number <= @lodgements.size }

  queue = try @queues.get(parcel)
  number = (try queue.first()).key
  prove queue.has(number)
  number
}

// Gives a lodgement the next number, and puts it at the back of its parcel's queue. One that's
// restored from a snapshot may be closed already.
pub fn Register.add(edit self, take entry: Lodgement) -> Number {
  // **Numbers.** They go up by one, with no gaps.
  claim result == old @lodgements.size + 1
  claim @lodgements == old @lodgements + [old entry]

  if entry.status is :registered and @front(entry.parcel()) is not none {
    panic("a snapshot has a dealing that was registered out of turn")
  }

  number = @lodgements.size + 1
  if entry.status.is_open() { join_queue(edit @queues, entry.parcel(), number) }
  if entry.status is :registered { @last_registered[entry.parcel()] = number }

  @lodgements.push(entry)
  number
}

// ## Carrying out an act

// Nothing else changes a lodgement. The caller has to prove that it has checked the act.
pub fn Register.apply(edit self, number: Number, act: Act) {
  proved require can_apply(@lodgements, number, number, act)
  claim is_applied_to(old @lodgements, @lodgements, number, number, act)

  parcel = copy @lodgements[number - 1].parcel()

  // It's in no other parcel's queue. Saying so spares the prover a long search.
  prove every other, queue in @queues { other == parcel or not queue.has(number) }

  @lodgements[number - 1].apply(act) catch _ { panic("the act has been checked") }
  status = @lodgements[number - 1].status
  if act.action is :correct(new_parcel) {
    leave_queue(edit @queues, parcel, number)
    join_queue(edit @queues, new_parcel, number)
  } else if not status.is_open() {
    leave_queue(edit @queues, parcel, number)
    if status is :registered { @last_registered[parcel] = number }
  }
}

fn join_queue(edit queues: Queues, parcel: Parcel, number: Number) {
  _ = queues.get_or_insert(parcel, SortedMap.new()).put(number, ())
}

fn leave_queue(edit queues: Queues, parcel: Parcel, number: Number) {
  edit queue = queues.get(parcel) else panic("an open lodgement is in a queue")
  _ = queue.remove(number)
  if queue.is_empty() { _ = queues.swap_remove(parcel) }
}

// Each lodgement from `first` to `last` takes the act, and their queues allow it.
pub spec fn can_apply(lodgements: [Lodgement], first: Number, last: Number, act: Act) -> Bool {
  last <= lodgements.size
    and (every index in first - 1..last { lodgements[index].status_after(act) succeeds })
    and (if act.action is :register { has_turn(lodgements, first, last) })
    and if act.action is :correct(parcel) {
      overtaken_or_over_limit(lodgements, first, parcel) is none
    }
}

// The act has taken effect on each lodgement from `first` to `last`, and has touched no other.
pub spec fn is_applied_to(
  before: [Lodgement],
  after: [Lodgement],
  first: Int,
  last: Int,
  act: Act,
) -> Bool {
  after.size == before.size and every index, entry in before {
    if first <= index + 1 <= last {
      entry.status_after(act) returns status
        and after[index].status == status
        and is_recorded(entry, after[index], act)
    } else {
      after[index] == entry
    }
  }
}

// ## Whether the queues allow an act

// A dealing can't move to a parcel where a later one has registered, since the two would then
// register out of lodgement order. Nor can it get in front of anything but its own settlement.
// Staying where it is does neither, and isn't counted, so a correction is safe to send again.
pub fn Register.check_move(self, number: Number, parcel: Parcel) fails Refusal {
  proved require number <= @lodgements.size
  claim if overtaken_or_over_limit(@lodgements, number, parcel) is some(reason) {
    fails reason
  } else {
    succeeds
  }

  dealing = @lodgements[number - 1]
  if parcel == dealing.parcel() { return }
  if @last_registered.get(parcel) is some(last) and last > number { fail Refusal.overtaken }
  if not @queue(parcel, dealing.span(number).last, 1).is_empty() { fail Refusal.overtaken }
  if not dealing.has_corrections_left() { fail Refusal.too_many_corrections }
}

// The last two refusals of a correction, which are all that's left once its lodger, kind, status
// and time have been accepted.
pub spec fn overtaken_or_over_limit(
  lodgements: [Lodgement],
  number: Number,
  parcel: Parcel,
) -> Refusal? {
  dealing = try lodgements.get(number - 1)
  is_ahead = any index, entry in lodgements {
    index + 1 > dealing.span(number).last and is_open_on(entry, parcel)
  }

  if parcel == parcel_of(dealing) { return none }
  if is_ahead or has_later_registration(lodgements, number, parcel) { return Refusal.overtaken }
  if corrections_of(dealing) >= promised_corrections { Refusal.too_many_corrections } else { none }
}

// An open dealing or settlement may register once none of its dealings is held up. The first one
// that is gives the reason.
pub fn Register.check_turn_on_every_parcel(self, span: Span) fails Refusal {
  proved require span.last <= @lodgements.size
  proved require every index in span.first - 1..span.last { @lodgements[index].status.is_open() }

  claim succeeds == has_turn(@lodgements, span.first, span.last)
  claim if fails reason { reason is :caveated | :out_of_turn }
  claim never panics

  for index in span.first - 1..span.last {
    invariant has_turn(@lodgements, span.first, index)

    @check_front_of_queue(span.first, @lodgements[index].parcel())
  }
}

// Nothing before `first` is open on the parcel of any of the numbers from `first` to `last`.
pub spec fn has_turn(lodgements: [Lodgement], first: Int, last: Int) -> Bool {
  every index in first - 1..last {
    every earlier in 0..first - 1 {
      not is_open_on(lodgements[earlier], parcel_of(lodgements[index]))
    }
  }
}

// A dealing may only register if its queue has nothing before `first`, which is its own number or
// its settlement's first.
fn Register.check_front_of_queue(self, first: Number, parcel: Parcel) fails Refusal {
  front = @front(parcel) else panic("an open lodgement is in a queue")
  if front >= first { return }
  is_caveat = @lodgements[front - 1].application.kind is :caveat
  fail if is_caveat { Refusal.caveated } else { Refusal.out_of_turn }
}
