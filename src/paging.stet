// Takes a listing a page at a time.
import sorted { SortedMap }

// Returns up to `limit` of the numbers, from the first that's over `after`.
pub fn page_after(numbers: SortedMap<Int, ()>, after: Int, limit: Size) -> List<Int> {
  proved require numbers.is_valid()
  claim is_ordered_page(result, after, limit)
  claim every number in result { numbers.has(number) }
  claim every number: Int {
    if number > after and numbers.has(number) { is_on_or_past(result, number, limit) }
  }

  places = numbers.iter().greater_than(after)
  spec all = places.entries()
  var page = List<Int>()
  for place in places {
    invariant page.size <= limit and page.size <= all.size and _rest.entries() == all[page.size..]

    // The page is the first of the numbers that are over `after`.
    invariant every index, number in page { number == all[index].key }

    if page.size == limit { break }
    page.push(place.key)
  }

  page
}

// Up to `limit` numbers that are over `after`, in order and with no repeats.
pub spec fn is_ordered_page(page: [Int], after: Int, limit: Int) -> Bool {
  page.size <= limit and every later, number in page {
    number > after and every earlier in 0..later { page[earlier] < number }
  }
}

// The number is on the page, or else the page is full and the number belongs on a later one.
pub spec fn is_on_or_past(page: [Int], number: Int, limit: Int) -> Bool {
  page.has(number) or (page.size == limit and every shown in page { shown < number })
}
