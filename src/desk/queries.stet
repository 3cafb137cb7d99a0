// The queries that read the desk.
part of desk

pub const page_size = 100

// A listing has the first `page_size` lodgements whose numbers are greater than `after`.
pub type Query =
  | queue(Parcel, after: Int)
  | open(asker: User, after: Int)
  | show(Number, asker: User)
  | ahead(Number, asker: User, after: Int)

pub type View = listing(List<Summary>) | record(Summary, Lodgement) | refused(Refusal)

// What anyone may know about a lodgement.
pub data Summary { number: Number, parcel: Parcel, kind: Kind, lodger: Text, status: Status }

pub fn Desk.look_up(self, query: Query) -> View {
  claim is_view_of(result, @register.lodgements, query)
  claim never panics

  match query {
    :queue(parcel, after) => {
      :listing(@register.queue(parcel, after, page_size).map(number => @summary(number)))
    }
    :open(asker, after) => :listing(@open_page(asker, after).map(number => @summary(number)))
    :show(number, asker) => {
      entry = @entry_for(asker, number) catch reason { return :refused(reason) }
      :record(@summary(number), entry)
    }
    :ahead(number, asker, after) => {
      entry = @entry_for(asker, number) catch reason { return :refused(reason) }
      if entry.status is not :pending | :requisitioned(_) { return :listing([]) }
      :listing(@register.ahead(entry.span(number), after, page_size).map(ahead => @summary(ahead)))
    }
  }
}

// Only its lodger and the examiners may ask about a lodgement.
fn Desk.entry_for(self, asker: User, number: Number) -> read Lodgement fails Refusal {
  entry = @register.get(number) else fail Refusal.not_found
  may_see = asker.role is :examiner or asker.name == entry.application.lodger
  if not may_see { fail Refusal.not_yours }
  entry
}

// An examiner works on everyone's lodgements, and a conveyancer follows their own.
fn Desk.open_page(self, asker: User, after: Int) -> List<Int> {
  claim is_page(result, @register.lodgements, scope_of(asker), after, page_size)

  match asker.role {
    :examiner => @open.page(after, page_size)
    :conveyancer => @open.page_of(asker.name, after, page_size)
  }
}

fn Desk.summary(self, number: Number) -> Summary {
  entry = @entry(number)
  Summary {
    number,
    parcel: entry.parcel(),
    kind: entry.application.kind,
    lodger: entry.application.lodger,
    status: entry.status,
  }
}
