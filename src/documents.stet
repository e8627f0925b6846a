// Documents and their groups. A file is known by its contents, whatever the sheet calls it.
import codec
import sha256
import ./sheet { PageCount, Row }

pub type Digest = Text  // A SHA-256 hash, in hex.

pub data Source { path: Text, digest: Digest, is_container: Bool = false }

pub type Decision = release | withhold | redact(Source)

pub data Document {
  id: Text,
  parent: Text?,
  original: Source,
  decision: Decision,
  pages: PageCount,
  reason: Text,
  // The original has inside it an attachment that's withheld or blacked out.
  encloses_restricted: Bool = false,
}

// A message, followed by its nested attachments. Two groups have the same fingerprint if their
// originals are identical and nested in the same way.
pub data Group { documents: List<Document>, fingerprint: Digest }

// Returns the decision as the sheet spells it.
pub fn Decision.word(self) -> Str {
  match self {
    :release => "release"
    :withhold => "withhold"
    :redact(_) => "redact"
  }
}

// Returns the file that may be handed over, or none if a placeholder stands in for the document.
pub fn Document.approved(self) -> Source? {
  match @decision {
    :release => @original
    :withhold => none
    :redact(version) => version
  }
}

// A placeholder is one page, so it doesn't give away how long the withheld document is.
pub fn Document.delivered_pages(self) -> PageCount {
  if @decision is :withhold { 1 } else { @pages }
}

pub fn digest_of(contents: [u8]) -> Digest { codec.hex(sha256.sha256(contents)) }

// `family` comes from `families.gather`, and `sources` has every file that it names.
pub fn Group.of(family: [Row], sources: Map<Text, Source>) -> Group {
  enclosing = ids_above_restricted(family)
  documents = family.map(row => Document {
    id: row.id,
    parent: row.parent,
    original: source_at(sources, row.file),
    decision: match row.choice {
      :release => :release
      :withhold => :withhold
      :redact(path) => :redact(source_at(sources, path))
    },
    pages: row.pages,
    reason: row.reason,
    encloses_restricted: enclosing.has(row.id) and source_at(sources, row.file).is_container,
  })

  Group { fingerprint: fingerprint_of(documents), documents }
}

// Returns the ids that have an attachment, at any depth, that isn't released as it is.
fn ids_above_restricted(family: [Row]) -> Set<Text> {
  var ids = Set<Text>()
  for row in reverse family {
    parent = row.parent else continue
    if row.choice is not :release or ids.has(row.id) { ids.add(parent) }
  }

  ids
}

pub fn source_at(sources: Map<Text, Source>, path: Str) -> Source {
  sources.get(path) else panic("every file in the sheet has been read")
}

// Attachments are sorted by their own fingerprints, so that the sheet's order doesn't count.
// Fingerprints are saved, so a change here would let every issued group go out again.
fn fingerprint_of(documents: [Document]) -> Digest {
  var attached = Map<Text, List<Digest>>()
  for document in reverse documents {
    attachments = (attached.swap_remove(document.id) else []).sorted()
    fingerprint = digest_of("{document.original.digest}({attachments.join(",")})")
    parent = document.parent else return fingerprint
    attached.get_or_insert(parent, []).push(fingerprint)
  }

  panic("a group begins with a document that has no parent")
}
