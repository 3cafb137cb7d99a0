// Saving the whole register a row at a time, and loading it again.
part of desk

// A snapshot that's partly written. It has to hold the register as it was at the start.
type Snapshot {
  next: Number = 1,
  last: Int,
  originals: Map<Number, Lodgement> = Map(),  // Those that changed before they were written.
  rows: ProofOnly<List<Lodgement>>,           // The whole register at the start.
}

// Call this before a lodgement changes, in case its row is still to be written.
fn Snapshot.keep_original(edit self, number: Number, entry: Lodgement) {
  if @next <= number <= @last { _ = @originals.get_or_insert(number, entry) }
}

spec fn Snapshot.can_finish(self, lodgements: [Lodgement]) -> Bool {
  @last == @rows.size <= lodgements.size and every index, row in @rows {
    index + 1 < @next or match @originals.get(index + 1) {
      some(original) => original == row
      none => lodgements[index] == row
    }
  }
}

spec fn has_same_rows(earlier: Snapshot?, later: Snapshot?) -> Bool {
  match (earlier, later) {
    (some(before), some(after)) => after.rows == before.rows and after.next == before.next
    (none, none) => true
    else => false
  }
}

// A snapshot holds just the lodgements, in order. Everything else is worked out from them.
pub Desk is state_machine.InRows {
  Row = Lodgement

  // The rows come one at a time from `next_row`. Writing them all at once would stop the desk from
  // reading, and it couldn't tell which of the requests that came meanwhile was first.
  fn each_row(self, _save: fn(take Lodgement)) {}

  fn begin_rows(edit self) {
    claim @register.lodgements == old @register.lodgements
    claim @snapshot is some(snapshot)
      and snapshot.next == 1
      and snapshot.rows == @register.lodgements

    @snapshot = Snapshot { last: @register.lodgements.size, rows: proof_only(@register.lodgements) }
  }

  fn next_row(edit self) -> Lodgement? {
    claim @register.lodgements == old @register.lodgements

    // It gives each row in turn, and none only after the last.
    claim if old @snapshot is some(before) {
      if before.next <= before.rows.size {
        result == before.rows[before.next - 1]
          and @snapshot is some(after)
          and after.rows == before.rows
          and after.next == before.next + 1
      } else {
        result is none
      }
    }

    edit snapshot = @snapshot else return none
    number = snapshot.next
    if number > snapshot.last {
      @snapshot = none
      return none
    }

    snapshot.next += 1
    snapshot.originals.swap_remove(number) else @entry(number)
  }

  fn restore(edit self, row: Lodgement) {
    claim @register.lodgements + @restoring == old @register.lodgements + old @restoring + [row]

    // A row only waits while its settlement has more to come.
    claim @restoring.is_empty()
      or (row.settlement is some(span) and @register.lodgements.size + @restoring.size < span.last)

    first = @register.lodgements.size + 1
    @restoring.push(row)
    if row.settlement is some(span) and first + @restoring.size <= span.last { return }

    entries = replace(edit @restoring, [])
    if not is_whole(entries, first) { panic("a snapshot has a settlement that isn't whole") }
    _ = @add(entries)
  }
}

// Whether these are a single lodgement or one whole settlement, if they're numbered from `first`.
fn is_whole(entries: [Lodgement], first: Int) -> Bool {
  head = entries.first() else return false
  span = head.settlement else return entries.size == 1
  span.first == first and span.size() == entries.size and entries.all(entry => {
    entry.settlement == span
      and entry.status == head.status
      and entry.application.lodger == head.application.lodger
      and entry.application.reference == head.application.reference
  })
}
