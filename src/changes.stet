// Finds the rows that change an issued decision, and what that means for the issued documents.
import ./conflicts { Reviewed, Ruling }
import ./counterparts
import ./documents { Digest, Document, Group }
import ./history { Issued }
import ./names
import ./numbering { Entry, Page }
import ./recalls { Versions }
import ./register { Register }
import ./sheet { Invalid, Mistake }

pub data Changes {
  due: Set<Digest>,  // The fingerprints of the groups that have to go out again.
  replaced: List<Entry>,  // Their current documents, in page order.
  former: List<Document>,  // The documents of every group that's replaced, now or earlier.
  standing: List<Reviewed>,  // The issued decisions that still count.
  recalls: List<Page>,  // The first page of each copy that's recalled now, in order.
  recalled_versions: Map<Digest, Ruling>,  // Those that can't go out, whenever they were recalled.
}

pub fn find(register: Register, groups: [Group]) -> Changes {
  issued = history.of(register)
  rows = asked_for(register.prefix, issued, groups)
  versions = recalls.versions_in(issued)
  changed = Set.of(rows.map(row => row.original.digest))
  recalled = Set.of(rows.flat_map(row => recalls.files_recalled_by(row, versions)))
  due = groups_due(issued, changed, recalled)
  standing = standing_decisions(issued, changed, due)
  Changes {
    replaced: issued
      .filter(each => each.is_current and due.has(each.entry.group))
      .map(each => each.entry),
    former: issued
      .filter(each => not each.is_current or due.has(each.entry.group))
      .map(each => each.entry.document),
    recalls: pages_to_recall(issued, recalled),
    recalled_versions: recalls.rulings_on(withdrawn_versions(rows, standing, versions), issued),
    due,
    standing,
  }
}

fn groups_due(issued: [Issued], changed: Set<Digest>, recalled: Set<Digest>) -> Set<Digest> {
  affected = issued.filter(each => {
    document = each.entry.document
    each.is_current
      and (changed.has(document.original.digest) or hands_over_any(document, recalled))
  })

  Set.of(affected.map(each => each.entry.group))
}

fn pages_to_recall(issued: [Issued], recalled: Set<Digest>) -> List<Page> {
  issued
    .filter(each => not each.is_recalled and hands_over_any(each.entry.document, recalled))
    .map(each => each.entry.first_page)
}

fn hands_over_any(document: Document, files: Set<Digest>) -> Bool {
  document.approved() is some(file) and files.has(file.digest)
}

fn withdrawn_versions(rows: [Document], standing: [Reviewed], versions: Versions) -> Set<Digest> {
  Set.of(
    rows.flat_map(row => recalls.versions_withdrawn_by(row, versions))
      + standing.flat_map(each => recalls.versions_withdrawn_by(each.document, versions))
  )
}

fn standing_decisions(issued: [Issued], changed: Set<Digest>, due: Set<Digest>) -> List<Reviewed> {
  issued
    .filter(each => each.is_current and not changed.has(each.entry.document.original.digest))
    .map(each => decision_of(each, due))
}

// A document that goes out again keeps its decision, but its new row says what it encloses.
fn decision_of(issued: Issued, due: Set<Digest>) -> Reviewed {
  var document = issued.entry.document
  if due.has(issued.entry.group) { document.encloses_restricted = false }
  Reviewed { document, origin: :installment(issued.installment) }
}

// Returns the rows that change a decision, or fails with every mistake in the `replaces` column.
fn asked_for(prefix: Str, issued: [Issued], groups: [Group]) -> List<Document> {
  requests = groups.flat_map(group => group.requests)
  if requests.is_empty() { return [] }

  by_page = Map.of(issued, each => (names.page(prefix, each.entry.first_page), each))
  successors = successors_in(issued)
  var changes = List<Document>(), mistakes = List<Mistake>()
  for request in requests {
    (line, page, row) = (request.line, request.page, request.document)
    named = by_page.get(page) else {
      message = "replaces must be the first page of an issued document, not \"{page}\""
      mistakes.push(Mistake { line, message })
      continue
    }

    if named.entry.document.original.digest != row.original.digest {
      message = "{row.original.path} isn't identical to the original of {page}"
      mistakes.push(Mistake { line, message })
    } else if named.is_current {
      if not row.decision.is_same_as(named.entry.document.decision) { changes.push(row) }
    } else {
      current = successors.get(named.entry.first_page) else panic("a replaced document is paired")
      if row.decision.is_same_as(current.document.decision) { continue }
      message = "{page} has been replaced, and is now {names.page(prefix, current.first_page)}"
      mistakes.push(Mistake { line, message })
    }
  }

  if not mistakes.is_empty() { fail Invalid { mistakes } }
  changes
}

// For the first page of each replaced document, returns its current counterpart.
fn successors_in(issued: [Issued]) -> Map<Page, Entry> {
  replaced = issued.filter(each => not each.is_current).map(each => each.entry)
  current = issued.filter(each => each.is_current).map(each => each.entry)
  Map.of(counterparts.pair(replaced, current), each => (each.earlier.first_page, each.later))
}
