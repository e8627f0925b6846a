// Finds the rows that change an issued decision, and what that means for the issued documents.
import ./conflicts { Reviewed }
import ./counterparts
import ./documents { Digest, Document, Group }
import ./history { Issued }
import ./names
import ./numbering { Entry, Page }
import ./register { Register }
import ./sheet { Invalid, Mistake }

pub data Changes {
  due: Set<Digest>,          // The fingerprints of the groups that have to go out again.
  replaced: List<Entry>,     // Their current documents, in page order.
  standing: List<Reviewed>,  // The issued decisions that still count.
}

pub fn find(register: Register, groups: [Group]) -> Changes {
  issued = history.of(register)
  rows = asked_for(register.prefix, issued, groups)
  changed = Set.of(rows.map(row => row.original.digest))
  current = issued.filter(each => each.is_current)
  due = Set.of(
    current
      .filter(each => changed.has(each.entry.document.original.digest))
      .map(each => each.entry.group)
  )

  Changes {
    replaced: current.filter(each => due.has(each.entry.group)).map(each => each.entry),
    standing: current
      .filter(each => not changed.has(each.entry.document.original.digest))
      .map(each => decision_of(each, due)),
    due,
  }
}

// A document that goes out again keeps its decision, but its new row says what it encloses.
fn decision_of(issued: Issued, due: Set<Digest>) -> Reviewed {
  var document = issued.entry.document
  if due.has(issued.entry.group) { document.encloses_restricted = false }
  Reviewed { document, origin: :installment(issued.installment) }
}

// Returns the rows that change a decision, or fails with every mistake in the `replaces` column.
fn asked_for(prefix: Str, issued: [Issued], groups: [Group]) -> List<Document> {
  requests = groups.flat_map(group => group.requests)
  if requests.is_empty() { return [] }

  by_page = Map.of(issued, each => (names.page(prefix, each.entry.first_page), each))
  successors = successors_in(issued)
  var changes = List<Document>(), mistakes = List<Mistake>()
  for request in requests {
    (line, page, row) = (request.line, request.page, request.document)
    named = by_page.get(page) else {
      message = "replaces must be the first page of an issued document, not \"{page}\""
      mistakes.push(Mistake { line, message })
      continue
    }

    if named.entry.document.original.digest != row.original.digest {
      message = "{row.original.path} isn't identical to the original of {page}"
      mistakes.push(Mistake { line, message })
    } else if named.is_current {
      if not row.decision.is_same_as(named.entry.document.decision) { changes.push(row) }
    } else {
      current = successors.get(named.entry.first_page) else panic("a replaced document is paired")
      if row.decision.is_same_as(current.document.decision) { continue }
      message = "{page} has been replaced, and is now {names.page(prefix, current.first_page)}"
      mistakes.push(Mistake { line, message })
    }
  }

  if not mistakes.is_empty() { fail Invalid { mistakes } }
  changes
}

// For the first page of each replaced document, returns its current counterpart.
fn successors_in(issued: [Issued]) -> Map<Page, Entry> {
  replaced = issued.filter(each => not each.is_current).map(each => each.entry)
  current = issued.filter(each => each.is_current).map(each => each.entry)
  Map.of(counterparts.pair(replaced, current), each => (each.earlier.first_page, each.later))
}
