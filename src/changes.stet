// Finds the rows that change an issued decision.
import ./counterparts
import ./documents { Digest, Document, Group }
import ./history { Issued }
import ./names
import ./numbering { Entry, Page }
import ./sheet { Invalid, Mistake }

// Returns the rows that change a decision, or fails with every mistake in the `replaces` column.
pub fn asked_for(prefix: Str, issued: [Issued], groups: [Group]) -> List<Document> {
  requests = groups.flat_map(group => group.requests)
  if requests.is_empty() { return [] }

  by_page = Map.of(issued, each => (names.page(prefix, each.entry.first_page), each))
  successors = successors_in(issued)
  var changes = List<Document>(), mistakes = List<Mistake>()
  for request in requests {
    (line, page, row) = (request.line, request.page, request.document)
    named = by_page.get(page) else {
      message = "replaces must be the first page of an issued document, not \"{page}\""
      mistakes.push(Mistake { line, message })
      continue
    }

    if named.entry.document.original.digest != row.original.digest {
      message = "{row.original.path} isn't identical to the original of {page}"
      mistakes.push(Mistake { line, message })
    } else if named.is_current {
      if not row.decision.is_same_as(named.entry.document.decision) { changes.push(row) }
    } else {
      current = successors.get(named.entry.first_page) else panic("a replaced document is paired")
      if row.decision.is_same_as(current.document.decision) { continue }
      message = "{page} has been replaced, and is now {names.page(prefix, current.first_page)}"
      mistakes.push(Mistake { line, message })
    }
  }

  if not mistakes.is_empty() { fail Invalid { mistakes } }
  changes
}

// For the first page of each replaced document, returns its current counterpart.
fn successors_in(issued: [Issued]) -> Map<Page, Entry> {
  replaced = issued.filter(each => not each.is_current).map(each => each.entry)
  current = issued.filter(each => each.is_current).map(each => each.entry)
  Map.of(counterparts.pair(replaced, current), each => (each.earlier.first_page, each.later))
}
