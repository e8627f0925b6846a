// Checks a sheet's `replaces` cells, and finds the rows that change an issued decision.
import ./conflicts { is_same_decision }
import ./counterparts
import ./documents { Document, Group, Request }
import ./history { is_current, Issued }
import ./names
import ./numbering { Entry, Page }
import ./register { Register }
import ./sheet { Invalid, Mistake }

// The request names this issued copy of its original, which has another decision.
spec fn overturns(request: Request, entry: Entry, prefix: Str) -> Bool {
  request.page == names.page(prefix, entry.first_page) and differs(request.document, entry.document)
}

spec fn differs(row: Document, issued: Document) -> Bool {
  row.original.digest == issued.original.digest
    and not is_same_decision(row.decision, issued.decision)
}

pub spec fn is_change(row: Document, register: Register, groups: [Group]) -> Bool {
  opaque
  any group in groups {
    any request in group.requests {
      request.document == row and any entry: Entry {
        is_current(entry, register) and overturns(request, entry, register.prefix)
      }
    }
  }
}

// Returns the rows that change a decision, or fails with every mistake in the `replaces` column.
pub fn changing_rows(prefix: Str, issued: [Issued], groups: [Group]) -> List<Document> {
  claim if groups.all(group => group.requests.is_empty()) { succeeds }
  claim if succeeds {
    every row: Document {
      result.has(row) == any group in groups {
        any request in group.requests {
          request.document == row
            and any each in issued { each.is_current and overturns(request, each.entry, prefix) }
        }
      }
    }
  }

  requests = groups.flat_map(group => group.requests)
  if requests.is_empty() { return [] }

  check(prefix, issued, requests)
  rows_that_overturn(prefix, issued.filter(each => each.is_current), requests)
}

fn rows_that_overturn(prefix: Str, current: [Issued], requests: [Request]) -> List<Document> {
  claim every row: Document {
    result.has(row) == any request in requests {
      request.document == row and any each in current { overturns(request, each.entry, prefix) }
    }
  }

  by_page = requests.group_by(request => request.page)
  var rows = List<Document>()
  for at, each in current {
    invariant every row: Document {
      rows.has(row) == any request in requests {
        request.document == row
          and any done in current[..at] { overturns(request, done.entry, prefix) }
      }
    }

    page = names.page(prefix, each.entry.first_page)
    naming = by_page.get(page) else continue
    rows.append(rows_that_differ(naming, each.entry.document))
  }

  rows
}

fn rows_that_differ(requests: [Request], issued: Document) -> List<Document> {
  claim every row: Document {
    result.has(row)
      == (differs(row, issued) and any request in requests { request.document == row })
  }

  requests.map(request => request.document).filter(row => {
    row.original.digest == issued.original.digest and not row.decision.is_same_as(issued.decision)
  })
}

fn check(prefix: Str, issued: [Issued], requests: [Request]) {
  by_page = Map.of(issued, each => (names.page(prefix, each.entry.first_page), each.entry))
  successors = successors_in(issued)
  mistakes = requests.filter_map(request => {
    message = try mistake_in(request, prefix, by_page, successors)
    Mistake { line: request.line, message }
  })

  if not mistakes.is_empty() {
    fail Invalid { mistakes: mistakes.sorted_by(each => each.line) }
  }
}

fn mistake_in(
  request: Request,
  prefix: Str,
  by_page: Map<Text, Entry>,
  successors: Map<Page, Entry>,
) -> Text? {
  (page, row) = (request.page, request.document)
  named = by_page.get(page)
    else return "replaces must be the first page of an issued document, not \"{page}\""

  if named.document.original.digest != row.original.digest {
    return "{row.original.path} isn't identical to the original of {page}"
  }

  current = try successors.get(named.first_page)
  if row.decision.is_same_as(current.document.decision) { return none }
  "{page} has been replaced, and is now {names.page(prefix, current.first_page)}"
}

// For the first page of each replaced document, returns its current counterpart.
fn successors_in(issued: [Issued]) -> Map<Page, Entry> {
  replaced = issued.filter(each => not each.is_current).map(each => each.entry)
  current = issued.filter(each => each.is_current).map(each => each.entry)
  Map.of(counterparts.pair(replaced, current), each => (each.earlier.first_page, each.later))
}
