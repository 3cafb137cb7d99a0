// Every lodgement in order, and the queue on each parcel.
must only panic explicitly

import ./lodgement { Act, Lodgement, Number, Parcel }
import ./refusal { Refusal }

pub type Register {
  // Lodgement number n is at index n - 1.
  pub readonly lodgements: List<Lodgement> = [],
  // The numbers of each parcel's open lodgements, lowest first.
  queues: Map<Parcel, List<Number>> = Map(),
}
  // **Priority.** No dealing is registered while an earlier dealing or caveat on its parcel is
  // open.
  claim every index, entry in @lodgements {
    if entry.status is :registered { has_nothing_ahead(@lodgements, index) }
  }

  // **Finality.** No lodgement is lost, renumbered or reworded, and a closed one never changes.
  claim every method {
    @lodgements.size >= old @lodgements.size and every index, entry in old @lodgements {
      @lodgements[index].application == entry.application
        and (entry.status.is_open() or @lodgements[index] == entry)
    }
  }

  // A parcel's queue has all of its open lodgements and nothing else, in order.
  claim every index, entry in @lodgements {
    if entry.status.is_open() {
      @queues.get(entry.application.parcel) is some(queue) and queue.has(index + 1)
    }
  }
  claim every parcel, queue in @queues {
    every number in queue {
      number <= @lodgements.size and is_open_on(@lodgements[number - 1], parcel)
    }
  }
  claim every _, queue in @queues {
    every later in 0..queue.size {
      every earlier in 0..later { queue[earlier] < queue[later] }
    }
  }

spec fn is_open_on(entry: Lodgement, parcel: Parcel) -> Bool {
  entry.status.is_open() and entry.application.parcel == parcel
}

spec fn has_nothing_ahead(lodgements: [Lodgement], index: Int) -> Bool {
  every earlier in 0..index {
    not is_open_on(lodgements[earlier], lodgements[index].application.parcel)
  }
}

pub fn Register.new() -> Register { Register {} }

pub fn Register.get(self, number: Number) -> read Lodgement? { @lodgements.get(number - 1) }

pub fn Register.queue(self, parcel: Parcel) -> [Number] { @queues.get(parcel) else [] }

// Gives a lodgement the next number, and puts it at the back of its parcel's queue. One that's
// restored from a snapshot may be closed already.
pub fn Register.add(edit self, take entry: Lodgement) -> Number {
  // **Numbers.** They go up by one, with no gaps.
  claim result == old @lodgements.size + 1
  claim @lodgements == old @lodgements + [old entry]

  if entry.status is :registered and not @queue(entry.application.parcel).is_empty() {
    panic("a snapshot has a dealing that was registered out of turn")
  }

  number = @lodgements.size + 1
  if entry.status.is_open() {
    @queues.get_or_insert(entry.application.parcel, []).push(number)
  }

  @lodgements.push(entry)
  number
}

// Carries out an act on a lodgement. Nothing else changes one.
pub fn Register.apply(edit self, number: Number, act: Act) fails Refusal {
  // A pending dealing can always register once its turn has come, and not before.
  claim if act.action is :register {
    succeeds
      == (number <= old @lodgements.size
        and (old @lodgements)[number - 1].status is :pending
        and has_nothing_ahead(old @lodgements, number - 1))
  }

  claim if fails { identical(self, old self) }
  claim @lodgements.size == old @lodgements.size
  claim every index, entry in old @lodgements { index == number - 1 or @lodgements[index] == entry }

  entry = @get(number) else fail Refusal.not_found
  parcel = entry.application.parcel
  status = entry.status_after(act)
  if status is :registered { @check_turn(number, parcel) }

  @lodgements[number - 1].apply(act)
  if not status.is_open() {
    edit queue = @queues.get(parcel) else panic("an open lodgement is in a queue")
    queue.retain(waiting => waiting != number)
  }
}

// Only the dealing at the front of its queue may register.
fn Register.check_turn(self, number: Number, parcel: Parcel) fails Refusal {
  front = @queue(parcel).first() else panic("an open lodgement is in a queue")
  if front == number { return }
  is_caveat = @lodgements[front - 1].application.kind is :caveat
  fail if is_caveat { Refusal.caveated } else { Refusal.out_of_turn }
}
