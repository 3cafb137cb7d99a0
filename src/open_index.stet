// The numbers of the open lodgements, in each order that the desk looks for them.
//
// These are maps with no values because a SortedSet has no claims for a proof to use.
import sorted { SortedMap }
import ./lodgement { Lodgement, Number, Status }
import ./paging { is_on_or_past, is_ordered_page, page_after }

pub type OpenIndex {
  by_number: SortedMap<Int, ()> = SortedMap.new(),
  by_lodger: SortedMap<(Text, Int), ()> = SortedMap.new(),
  by_deadline: SortedMap<(Moment, Int), ()> = SortedMap.new(),
}
  claim @by_number.is_valid() and @by_lodger.is_valid() and @by_deadline.is_valid()

pub fn OpenIndex.new() -> OpenIndex { OpenIndex {} }

// It has the deadline of each of these lodgements that has one, and no other.
pub spec fn OpenIndex.has_deadlines_of(self, lodgements: [Lodgement]) -> Bool {
  (every index, entry in lodgements {
    if entry.status.deadline() is some(deadline) { @by_deadline.has((deadline, index + 1)) }
  })
    and every place in @by_deadline.entries() {
      lodgements.get(place.key.1 - 1) is some(entry) and entry.status.deadline() == place.key.0
    }
}

// It has the number and the lodger of each of these lodgements that's open, and no other.
pub spec fn OpenIndex.has_numbers_of(self, lodgements: [Lodgement]) -> Bool {
  (every index, entry in lodgements {
    if entry.status.is_open() {
      @by_number.has(index + 1) and @by_lodger.has((entry.application.lodger, index + 1))
    }
  })
    and (every place in @by_number.entries() {
      lodgements.get(place.key - 1) is some(entry) and entry.status.is_open()
    })
    and every place in @by_lodger.entries() {
      lodgements.get(place.key.1 - 1) is some(entry)
        and entry.status.is_open()
        and entry.application.lodger == place.key.0
    }
}

pub spec fn OpenIndex.deadline_count(self) -> Int { @by_deadline.size }

// Does nothing if the lodgement is closed.
pub fn OpenIndex.add(edit self, number: Number, entry: Lodgement) {
  if not entry.status.is_open() { return }
  _ = @by_number.put(number, ())
  _ = @by_lodger.put((entry.application.lodger, number), ())
  if entry.status.deadline() is some(deadline) { _ = @by_deadline.put((deadline, number), ()) }
}

// Takes in a change to a lodgement that had `old_status`.
pub fn OpenIndex.update(edit self, number: Number, old_status: Status, entry: Lodgement) {
  _ = @by_number.remove(number)
  _ = @by_lodger.remove((entry.application.lodger, number))
  if old_status.deadline() is some(deadline) { _ = @by_deadline.remove((deadline, number)) }
  @add(number, entry)
}

// Returns the earliest deadline and its lodgement's number, if that deadline has come.
pub fn OpenIndex.first_due(self, now: Moment) -> (Moment, Int)? {
  (deadline, number) = (try @by_deadline.first()).key
  if deadline <= now { (deadline, number) } else { none }
}

// Returns up to `limit` numbers, from the first that's over `after`.
pub fn OpenIndex.page(self, after: Int, limit: Size) -> List<Int> {
  page_after(@by_number, after, limit)
}

// The same, for one lodger.
pub fn OpenIndex.page_of(self, lodger: Text, after: Int, limit: Size) -> List<Int> {
  claim is_ordered_page(result, after, limit)
  claim every number in result { @by_lodger.has((lodger, number)) }
  claim every number: Int {
    if number > after and @by_lodger.has((lodger, number)) { is_on_or_past(result, number, limit) }
  }

  places = @by_lodger.iter().greater_than((lodger, after))
  spec all = places.entries()
  proof places.is_ascending_when_valid()
  var page = List<Int>()
  for place in places {
    invariant page.size <= limit and page.size <= all.size and _rest.entries() == all[page.size..]
    invariant every index, number in page { all[index].key == (lodger, number) }

    if page.size == limit or place.key.0 != lodger { break }
    page.push(place.key.1)
  }

  page
}
