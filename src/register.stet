// Every lodgement in order, and the queue on each parcel.
import ./lodgement { Act, Lodgement, Number, Parcel }
import ./refusal { Refusal }

pub type Register {
  // Lodgement number n is at index n - 1.
  pub readonly lodgements: List<Lodgement> = [],
  // The numbers of each parcel's open lodgements, lowest first.
  queues: Map<Parcel, List<Number>> = Map(),
}

pub fn Register.new() -> Register { Register {} }

pub fn Register.get(self, number: Number) -> read Lodgement? { @lodgements.get(number - 1) }

pub fn Register.queue(self, parcel: Parcel) -> [Number] { @queues.get(parcel) else [] }

// Gives a lodgement the next number, and puts it at the back of its parcel's queue. One that's
// restored from a snapshot may be closed already.
pub fn Register.add(edit self, take entry: Lodgement) -> Number {
  number = @lodgements.size + 1
  if entry.status.is_open() {
    @queues.get_or_insert(entry.application.parcel, []).push(number)
  }

  @lodgements.push(entry)
  number
}

// Carries out an act on a lodgement. Nothing else changes one.
pub fn Register.apply(edit self, number: Number, act: Act) fails Refusal {
  entry = @get(number) else fail Refusal.not_found
  parcel = entry.application.parcel
  status = entry.status_after(act)
  if status is :registered { @check_turn(number, parcel) }

  @lodgements[number - 1].apply(act)
  if not status.is_open() {
    edit queue = @queues.get(parcel) else panic("an open lodgement is in a queue")
    queue.retain(waiting => waiting != number)
  }
}

// Only the dealing at the front of its queue may register.
fn Register.check_turn(self, number: Number, parcel: Parcel) fails Refusal {
  front = @queue(parcel)[0]
  if front == number { return }
  is_caveat = @lodgements[front - 1].application.kind is :caveat
  fail if is_caveat { Refusal.caveated } else { Refusal.out_of_turn }
}
