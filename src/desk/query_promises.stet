// What `Desk.look_up` promises. Like the terms in rules.stet, these call none of the code that they
// judge.
part of desk

// **Listings and privacy.** A listing has the right lodgements, and only their summaries. The rest
// of a lodgement, and what it's waiting for, is shown to its lodger and the examiners, and to
// nobody else.
pub spec fn is_view_of(view: View, lodgements: [Lodgement], query: Query) -> Bool {
  match query {
    :queue(parcel, after) => is_listing(view, lodgements, :parcel(parcel), after)
    :open(asker, after) => is_listing(view, lodgements, scope_of(asker), after)
    :show(number, asker) => {
      entry = lodgements.get(number - 1) else return view is :refused(:not_found)
      if asker.role is :examiner or asker.name == entry.application.lodger {
        view is :record(summary, shown) and summary == summary_of(number, entry) and shown == entry
      } else {
        view is :refused(:not_yours)
      }
    }
    :ahead(number, asker, after) => {
      entry = lodgements.get(number - 1) else return view is :refused(:not_found)
      if asker.role is not :examiner and asker.name != entry.application.lodger {
        view is :refused(:not_yours)
      } else if entry.application.kind is :caveat or entry.status is :registered | :rejected {
        view is :listing(summaries) and summaries.is_empty()
      } else {
        span = entry.settlement else Span { first: number, last: number }
        is_listing(view, lodgements, :ahead_of(span), after)
      }
    }
  }
}

spec fn scope_of(asker: User) -> Scope {
  if asker.role is :examiner { :everyone } else { :lodger(asker.name) }
}

spec fn is_listing(view: View, lodgements: [Lodgement], scope: Scope, after: Int) -> Bool {
  view is :listing(summaries)
    and is_page(numbers_of(summaries), lodgements, scope, after, promised_page_size)
    and every summary in summaries {
      lodgements.get(summary.number - 1) is some(entry)
        and summary == summary_of(summary.number, entry)
    }
}

spec fn numbers_of(summaries: [Summary]) -> [Int] { summaries.map(summary => Int(summary.number)) }

spec fn summary_of(number: Number, entry: Lodgement) -> Summary {
  Application { kind, lodger, .. } = entry.application
  Summary { number, parcel: parcel_of(entry), kind, lodger, status: entry.status }
}
