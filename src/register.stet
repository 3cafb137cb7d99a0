// Every lodgement in order, and the queue on each parcel.
import ./lodgement { Lodgement, Number, Parcel }

pub type Register {
  // Lodgement number n is at index n - 1.
  pub readonly lodgements: List<Lodgement> = [],
  // The numbers of each parcel's open lodgements, lowest first.
  queues: Map<Parcel, List<Number>> = Map(),
}

pub fn Register.new() -> Register { Register {} }

pub fn Register.get(self, number: Number) -> read Lodgement? { @lodgements.get(number - 1) }

pub fn Register.queue(self, parcel: Parcel) -> [Number] { @queues.get(parcel) else [] }

// Gives a lodgement the next number, and puts it at the back of its parcel's queue.
pub fn Register.add(edit self, take entry: Lodgement) -> Number {
  number = @lodgements.size + 1
  @queues.get_or_insert(entry.application.parcel, []).push(number)
  @lodgements.push(entry)
  number
}
