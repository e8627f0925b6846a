// Documents and their groups. A file is known by its contents, whatever the sheet calls it.
import codec
import json { Json }
import sha256
import ./sheet { PageCount, Row }

pub type Digest = Text  // A SHA-256 hash, in hex.

pub data Source { path: Text, digest: Digest, is_container: Bool = false }

pub type Decision = release | withhold | redact(Source)

pub data Document {
  id: Text,
  parent: Text?,
  original: Source,
  decision: Decision,
  pages: PageCount,
  reason: Text,
  // It has a container, and an attachment that's withheld or blacked out is inside that.
  encloses_kept_back: Bool = false,
}

pub Document is Json { encloses_kept_back as "encloses_restricted" }

// A row whose `replaces` cell is filled, with `page`.
pub data Request { line: Int, page: Text, document: Document }

// A message, followed by its nested attachments. Two groups have the same fingerprint if their
// originals are identical and nested in the same way.
pub data Group { documents: List<Document>, fingerprint: Digest, requests: List<Request> }

// By the rows of a blocked group, `container` has `attachment` inside each of its containers.
pub data Enclosure { container: Document, attachment: Document }

// Returns the decision as the sheet spells it.
pub fn Decision.word(self) -> Str {
  match self {
    :release => "release"
    :withhold => "withhold"
    :redact(_) => "redact"
  }
}

// Two different blacked-out versions are different decisions: each may show what the other hides.
pub fn Decision.is_same_as(self, other: Decision) -> Bool {
  if self is :redact(one) and other is :redact(two) {
    one.digest == two.digest
  } else {
    self == other
  }
}

// Returns the file that may be handed over, or none if a placeholder stands in for the document.
pub fn Document.approved(self) -> Source? {
  match @decision {
    :release => @original
    :withhold => none
    :redact(version) => version
  }
}

pub fn Document.hands_over_any(self, files: Set<Digest>) -> Bool {
  @approved() is some(file) and files.has(file.digest)
}

// Returns the blacked-out version, if there is one and it's a container.
pub fn Document.container_version(self) -> Source? {
  if @decision is :redact(version) and version.is_container { version } else { none }
}

// The original or the blacked-out version has the document's attachments inside it.
pub fn Document.has_container(self) -> Bool {
  @original.is_container or @container_version() is not none
}

// The document's row says that no file with this hash may go out.
pub spec fn keeps_back(document: Document, file: Digest) -> Bool {
  (file == document.original.digest
      and (document.decision is not :release or document.encloses_kept_back))
    or (document.encloses_kept_back
      and document.decision is :redact(version)
      and version.is_container
      and file == version.digest)
}

pub spec fn hands_over(document: Document, file: Digest) -> Bool {
  (document.decision is :release and file == document.original.digest)
    or (document.decision is :redact(version) and file == version.digest)
}

pub spec fn is_approved(file: Source, document: Document) -> Bool {
  (document.decision is :release and file == document.original)
    or document.decision == :redact(file)
}

// The file is some document's approved version, and none keeps an identical file back.
pub spec fn groups_allow(groups: [Group], file: Source) -> Bool {
  (any group in groups {
    any document in group.documents { is_approved(file, document) }
  })
    and every group in groups {
      every document in group.documents { not keeps_back(document, file.digest) }
    }
}

// A placeholder is one page, so it doesn't give away how long the withheld document is.
pub fn Document.delivered_pages(self) -> PageCount {
  if @decision is :withhold { 1 } else { @pages }
}

pub fn digest_of(contents: [u8]) -> Digest { codec.hex(sha256.sha256(contents)) }

// The document says what its row does.
pub spec fn matches_row(document: Document, row: Row) -> Bool {
  document.id == row.id
    and document.parent == row.parent
    and document.original.path == row.file
    and document.pages == row.pages
    and match row.choice {
      :release => document.decision is :release
      :withhold => document.decision is :withhold
      :redact(path) => document.decision is :redact(version) and version.path == path
    }
}

pub spec fn matches_family(group: Group, family: [Row]) -> Bool {
  group.documents.size == family.size
    and (every at, row in family { matches_row(group.documents[at], row) })
    and every request in group.requests { is_from(request, group, family) }
}

// One of the rows has that cell, and its document is in the group.
pub spec fn is_from(request: Request, group: Group, rows: [Row]) -> Bool {
  group.documents.has(request.document) and any row in rows {
    row.replaces == request.page and matches_row(request.document, row)
  }
}

// From `start` on, a row that isn't released is attached to `id`, or to one of its attachments.
pub spec fn has_kept_back_below(id: Str, family: [Row], start: Int) -> Bool {
  decreases max(family.size - start, 0)

  any at in max(start, 0)..family.size {
    family[at].parent is some(parent)
      and parent == id
      and (family[at].choice is not :release or has_kept_back_below(family[at].id, family, at + 1))
  }
}

pub spec fn marks_containers(group: Group, family: [Row]) -> Bool {
  every document in group.documents {
    document.encloses_kept_back
      == (has_kept_back_below(document.id, family, 0)
        and (document.original.is_container
          or (document.decision is :redact(version) and version.is_container)))
  }
}

// `family` comes from `families.gather`, and `sources` has every file that it names.
pub fn Group.of(family: [Row], sources: Map<Text, Source>) -> Group {
  proved require every path, source in sources { source.path == path }
  claim matches_family(result, family)

  // Each file has the hash that was read for its path.
  claim every document in result.documents {
    sources.get(document.original.path) == document.original
      and if document.decision is :redact(version) { sources.get(version.path) == version }
  }

  claim marks_containers(result, family)

  enclosing = ids_above_kept_back(family)
  documents = family.map(row => {
    document = document_for(row, sources)
    Document { ..document, encloses_kept_back: enclosing.has(row.id) and document.has_container() }
  })

  requests = requests_in(family, documents)
  Group { fingerprint: fingerprints_of(documents)[0], documents, requests }
}

fn requests_in(family: [Row], documents: [Document]) -> List<Request> {
  claim every request in result {
    any at, row in family {
      row.replaces == request.page and documents.get(at) == request.document
    }
  }

  var requests = List<Request>()
  for at, row in family {
    page = row.replaces else continue
    requests.push(Request { line: row.line, page, document: documents[at] })
  }

  requests
}

fn document_for(row: Row, sources: Map<Text, Source>) -> Document {
  Document {
    id: row.id,
    parent: row.parent,
    original: source_at(sources, row.file),
    decision: match row.choice {
      :release => :release
      :withhold => :withhold
      :redact(path) => :redact(source_at(sources, path))
    },
    pages: row.pages,
    reason: row.reason,
  }
}

// Returns the ids that have an attachment, at any depth, that isn't released as it is.
fn ids_above_kept_back(family: [Row]) -> Set<Text> {
  claim every id: Text { result.has(id) == has_kept_back_below(id, family, 0) }

  var ids = Set<Text>()
  for at, row in reverse family {
    invariant every id: Text { ids.has(id) == has_kept_back_below(id, family, at) }

    parent = row.parent else continue
    if row.choice is not :release or ids.has(row.id) { ids.add(parent) }
  }

  ids
}

pub fn source_at(sources: Map<Text, Source>, path: Str) -> Source {
  sources.get(path) else panic("every file in the sheet has been read")
}

// Returns a fingerprint for each document, taken together with its attachments. Those are sorted by
// their own fingerprints, so that the sheet's order doesn't count. A group's fingerprint is saved,
// so a change here would let every issued group go out again.
pub fn fingerprints_of(documents: [Document]) -> List<Digest> {
  var attached = Map<Text, List<Digest>>(), found = List<Digest>()
  for document in reverse documents {
    attachments = (attached.swap_remove(document.id) else []).sorted()
    fingerprint = digest_of("{document.original.digest}({attachments.join(",")})")
    if document.parent is some(parent) { attached.get_or_insert(parent, []).push(fingerprint) }
    found.push(fingerprint)
  }

  found.reverse()
  found
}
