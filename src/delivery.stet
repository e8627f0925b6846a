// Lays out what the other side receives: the numbered files, an index of them, and lists of the
// earlier pages that are replaced or recalled.
import csv
import ./counterparts { Replacement }
import ./documents { Decision, Document, is_approved, Source }
import ./names
import ./numbering { Entry, Page }
import ./register { Register }

pub type Contents = copy_of(Source) | written(Text)

pub data Item { path: Text, contents: Contents }

// A delivered copy that's recalled. `file` is its path in that installment.
pub data Recall { first_page: Text, last_page: Text, installment: Text, file: Text }

// A withheld document gets a placeholder, and any other gets its approved version.
pub spec fn stands_for(item: Item, document: Document) -> Bool {
  match item.contents {
    :copy_of(file) => is_approved(file, document)
    :written(_) => document.decision is :withhold
  }
}

// Returns a file for each entry, in the same order, and then the index.
pub fn lay_out(prefix: Str, entries: [Entry]) -> List<Item> {
  claim result.size == entries.size + 1 and result[entries.size].contents is :written(_)
  claim every at, entry in entries { stands_for(result[at], entry.document) }

  paths = paths_of(prefix, entries)
  var items = List.filled_by(entries.size, at => {
    Item { path: paths[at], contents: contents_of(prefix, entries[at]) }
  })

  items.push(Item { path: "index.csv", contents: :written(index(prefix, entries, paths)) })
  items
}

// Returns the files that follow the index. One that would have no rows is left out.
pub fn notices(prefix: Str, replacements: [Replacement], recalls: [Recall]) -> List<Item> {
  claim every item in result { item.contents is :written(_) }

  var items = List<Item>()
  if not replacements.is_empty() {
    contents = list_replacements(prefix, replacements)
    items.push(Item { path: "replacements.csv", contents: :written(contents) })
  }

  if not recalls.is_empty() {
    items.push(Item { path: "recalls.csv", contents: :written(list_recalls(recalls)) })
  }

  items
}

// Finds the issued copies that start at these pages, and returns them in page order.
pub fn recalls_at(register: Register, first_pages: [Page]) -> List<Recall> {
  wanted = Set.of(first_pages)
  var recalls = List<Recall>()
  for number, installment in register.installments {
    if not installment.entries.any(entry => wanted.has(entry.first_page)) { continue }
    paths = paths_of(register.prefix, installment.entries)
    for at, entry in installment.entries {
      if not wanted.has(entry.first_page) { continue }
      recalls.push(Recall {
        first_page: names.page(register.prefix, entry.first_page),
        last_page: names.page(register.prefix, entry.last_page),
        installment: names.installment(number + 1),
        file: paths[at],
      })
    }
  }

  recalls
}

pub fn paths_of(prefix: Str, entries: [Entry]) -> List<Text> {
  var paths = List<Text>()
  for group in entries.chunks_by(entry => entry.group[..]) {
    paths.append(group.map(entry => names.delivered_path(prefix, group[0].first_page, entry)))
  }

  paths
}

fn contents_of(prefix: Str, entry: Entry) -> Contents {
  if entry.document.approved() is some(file) { return :copy_of(file) }
  :written("{names.page(prefix, entry.first_page)}\n\nThis document has been withheld.\n")
}

pub fn treatment(decision: Decision) -> Str {
  match decision {
    :release => "released"
    :withhold => "withheld"
    :redact(_) => "redacted"
  }
}

// A hash of a withheld or unredacted original would let its text be guessed, so none is listed.
fn index(prefix: Str, entries: [Entry], paths: [Text]) -> Text {
  first_pages = Map.of(entries, entry => (entry.document.id, entry.first_page))
  var writer = csv.Writer.for_programs(',')
  writer.write_row([
    "first_page", "last_page", "pages", "attached_to", "treatment", "file", "sha256",
  ])
  for at, entry in entries {
    document = entry.document
    writer.write_row([
      names.page(prefix, entry.first_page),
      names.page(prefix, entry.last_page),
      "{document.delivered_pages()}",
      document.parent.map(id => names.page(prefix, page_of(first_pages, id))) else "",
      treatment(document.decision),
      paths[at],
      document.approved()?.digest else "",
    ])
  }

  writer.take_text()
}

fn page_of(first_pages: Map<Text, Page>, id: Str) -> Page {
  first_pages.get(id) else panic("an attachment is issued with its parent")
}

fn list_replacements(prefix: Str, replacements: [Replacement]) -> Text {
  var writer = csv.Writer.for_programs(',')
  writer.write_row(["old_first_page", "old_last_page", "new_first_page", "new_last_page"])
  for each in replacements {
    (earlier, later) = (each.earlier, each.later)
    pages = [earlier.first_page, earlier.last_page, later.first_page, later.last_page]
    writer.write_row(pages.map(page => names.page(prefix, page)))
  }

  writer.take_text()
}

fn list_recalls(recalls: [Recall]) -> Text {
  var writer = csv.Writer.for_programs(',')
  writer.write_row(["first_page", "last_page", "installment", "file"])
  for each in recalls {
    writer.write_row([each.first_page, each.last_page, each.installment, each.file])
  }

  writer.take_text()
}
