// Proves that a conveyancer learns nothing about another's lodgement beyond its summary: not by a
// listing, a count, an order or a refusal. Nothing calls this code.
part of desk

// The two desks may differ in any way in the references, details, times, histories and settlements
// of the lodgements that aren't this conveyancer's, and in no other way.
spec fn look_alike(a: [Lodgement], b: [Lodgement], conveyancer: Text) -> Bool {
  a.size == b.size and every index, entry in a {
    summary_of(index + 1, entry) == summary_of(index + 1, b[index])
      and (entry.application.lodger != conveyancer or entry == b[index])
  }
}

// Two desks that look alike to a conveyancer give them the same answer to any query.
pub proof fn queries_keep_secrets(a: Desk, b: Desk, name: Text, query: Query) {
  require look_alike(a.register.lodgements, b.register.lodgements, name)
  require may_send(User { name, role: :conveyancer }, :look_up(query))

  claim a.look_up(query) == b.look_up(query)

  if a.look_up(query) is :listing(first) and b.look_up(query) is :listing(second) {
    if query is :queue(_, after) | :open(_, after) | :ahead(_, _, after) {
      pages_agree(numbers_of(first), numbers_of(second), after)
    }
  }
}

// Two pages are the same if neither has a number that the other should have had.
proof fn pages_agree(a: [Int], b: [Int], after: Int) {
  require is_ordered_page(a, after, promised_page_size),
    is_ordered_page(b, after, promised_page_size)
  require every number in a { is_on_or_past(b, number, promised_page_size) }
  require every number in b { is_on_or_past(a, number, promised_page_size) }

  claim a == b

  pages_agree_up_to(a, b, after, min(a.size, b.size))
}

proof fn pages_agree_up_to(a: [Int], b: [Int], after: Int, count: Int) {
  require is_ordered_page(a, after, promised_page_size),
    is_ordered_page(b, after, promised_page_size)
  require every number in a { is_on_or_past(b, number, promised_page_size) }
  require every number in b { is_on_or_past(a, number, promised_page_size) }
  require 0 <= count <= min(a.size, b.size)
  decreases count

  claim every index in 0..count { a[index] == b[index] }

  if count > 0 { pages_agree_up_to(a, b, after, count - 1) }
}

// They give the same answer or refusal to any command of theirs, or to the expiry that goes before
// a query, and still look alike afterwards.
pub fn commands_keep_secrets(
  edit a: Desk,
  edit b: Desk,
  name: Text,
  command: Command,
) -> ProofOnly<Bool> fails nothing {
  proved require look_alike(a.register.lodgements, b.register.lodgements, name)
  proved require command is :expire(_)
    or may_send(User { name, role: :conveyancer }, :execute(command))
  claim result
  claim look_alike(a.register.lodgements, b.register.lodgements, name)

  // Whether a correction is overtaken depends only on the summaries of other people's lodgements.
  prove if command is :act(number, act) and act.action is :correct(parcel) {
    if a.register.lodgements.get(number - 1)?.application.lodger == name {
      is_refused_as_overtaken(a.register.lodgements, number, parcel, act.at)
        == is_refused_as_overtaken(b.register.lodgements, number, parcel, act.at)
    }
  }

  (first, second) = (a.outcome_of(command), b.outcome_of(command))

  // The search is far shorter if it takes one kind of command at a time.
  prove if command is :expire(_) { first == second }
  prove if command is :lodge(_, _, _) { first == second }
  prove if command is :settle(_, _) { first == second }
  prove if command is :act(number, act) {
    is_allowed(old a.register.lodgements, number, act)
      == is_allowed(old b.register.lodgements, number, act)
  }

  prove if command is :act(number, act) {
    first_refusal_of_correction(old a.register.lodgements, number, act)
      == first_refusal_of_correction(old b.register.lodgements, number, act)
  }

  prove if command is :act(_, act) and act.action is :correct(_) { first == second }
  prove if command is :act(_, act) and act.action is not :correct(_) { first == second }
  prove if command is not :act(_, _) {
    look_alike(a.register.lodgements, b.register.lodgements, name)
  }

  prove if command is :act(_, act) and act.action is :correct(_) {
    look_alike(a.register.lodgements, b.register.lodgements, name)
  }

  prove if command is :act(_, act) and act.action is not :correct(_) {
    look_alike(a.register.lodgements, b.register.lodgements, name)
  }

  proof_only(first == second)
}

fn Desk.outcome_of(edit self, command: Command) -> Outcome {
  :answered(@execute(command) catch reason { return :refused(reason) })
}
