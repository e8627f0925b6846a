// Lays out what the other side receives: the numbered files and an index of them.
import csv
import ./documents { Decision, Document, is_approved, Source }
import ./names
import ./numbering { Entry, Page }

pub type Contents = copy_of(Source) | written(Text)

pub data Item { path: Text, contents: Contents }

// A withheld document gets a placeholder, and any other gets its approved version.
pub spec fn stands_for(item: Item, document: Document) -> Bool {
  match item.contents {
    :copy_of(file) => is_approved(file, document)
    :written(_) => document.decision is :withhold
  }
}

// Returns a file for each entry, in the same order, and then the index.
pub fn lay_out(prefix: Str, entries: [Entry]) -> List<Item> {
  claim result.size == entries.size + 1 and result[entries.size].contents is :written(_)
  claim every at, entry in entries { stands_for(result[at], entry.document) }

  paths = paths_of(prefix, entries)
  var items = List.filled_by(entries.size, at => {
    Item { path: paths[at], contents: contents_of(prefix, entries[at]) }
  })

  items.push(Item { path: "index.csv", contents: :written(index(prefix, entries, paths)) })
  items
}

pub fn paths_of(prefix: Str, entries: [Entry]) -> List<Text> {
  var paths = List<Text>()
  for group in entries.chunks_by(entry => entry.group[..]) {
    paths.append(group.map(entry => names.delivered_path(prefix, group[0].first_page, entry)))
  }

  paths
}

fn contents_of(prefix: Str, entry: Entry) -> Contents {
  if entry.document.approved() is some(file) { return :copy_of(file) }
  :written("{names.page(prefix, entry.first_page)}\n\nThis document has been withheld.\n")
}

pub fn treatment(decision: Decision) -> Str {
  match decision {
    :release => "released"
    :withhold => "withheld"
    :redact(_) => "redacted"
  }
}

// A hash of a withheld or unredacted original would let its text be guessed, so none is listed.
fn index(prefix: Str, entries: [Entry], paths: [Text]) -> Text {
  first_pages = Map.of(entries, entry => (entry.document.id, entry.first_page))
  var writer = csv.Writer.for_programs(',')
  writer.write_row([
    "first_page", "last_page", "pages", "attached_to", "treatment", "file", "sha256",
  ])
  for at, entry in entries {
    document = entry.document
    writer.write_row([
      names.page(prefix, entry.first_page),
      names.page(prefix, entry.last_page),
      "{document.delivered_pages()}",
      document.parent.map(id => names.page(prefix, page_of(first_pages, id))) else "",
      treatment(document.decision),
      paths[at],
      document.approved()?.digest else "",
    ])
  }

  writer.take_text()
}

fn page_of(first_pages: Map<Text, Page>, id: Str) -> Page {
  first_pages.get(id) else panic("an attachment is issued with its parent")
}
