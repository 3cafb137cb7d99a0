// Adding a lodgement or a settlement, or recognizing one that's sent again.
part of desk

// An application that's sent again gets the number that it got the first time.
inline fn Desk.lodge(edit self, take entry: Lodgement) -> Number {
  proved require entry.settlement is none

  number = @by_reference.get((entry.application.lodger, entry.application.reference))
    else return @add([entry])
  earlier = @entry(number)
  if earlier.application != entry.application or earlier.settlement is not none {
    fail Refusal.reference_used
  }

  number
}

// A settlement that's sent again gets the numbers that it got the first time.
inline fn Desk.settle(edit self, settlement: Settlement, at: Moment) -> Span {
  if @by_reference.get((settlement.lodger, settlement.reference)) is some(number) {
    span = @entry(number).settlement else fail Refusal.reference_used
    if not @is_same_settlement(span, settlement) { fail Refusal.reference_used }
    return span
  }

  count = @register.lodgements.size
  span = Span { first: count + 1, last: count + settlement.dealings.size }
  _ = @add(settlement.lodgements(span, at))
  span
}

// Whether the lodgements with these numbers are just this settlement's dealings, in its order.
fn Desk.is_same_settlement(self, span: Span, settlement: Settlement) -> Bool {
  span.size() == settlement.dealings.size and every index in 0..span.size() {
    @entry(span.first + index).application == settlement.application(index)
  }
}

// Adds a single lodgement or a settlement's dealings, and returns the first one's number.
inline fn Desk.add(edit self, take entries: List<Lodgement>) -> Number {
  proved require is_whole(entries, @register.lodgements.size + 1)
  claim result == old @register.lodgements.size + 1
  claim @register.lodgements == old @register.lodgements + old entries

  first = @register.lodgements.size + 1
  key = (entries[0].application.lodger, entries[0].application.reference)
  if @by_reference.put(key, first) is not none {
    panic("a snapshot has a reference that was lodged twice")
  }

  for index, entry in take entries {
    invariant @register.lodgements == old @register.lodgements + (old entries)[..index]
    invariant @open.has_deadlines_of(@register.lodgements)
    invariant @open.has_numbers_of(@register.lodgements)

    number = @register.add(entry)
    @open.add(number, @register.lodgements[number - 1])
  }

  first
}
