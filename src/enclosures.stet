// A container still has its attachments inside it when a sheet stops listing them. This remembers
// what's inside a blocked one, and refuses to hand over any that has a kept-back file inside it.
import ./documents { Digest, Document, Enclosure, Group, Source }
import ./numbering { Entry }
import ./outline { Outline }
import ./planning { is_restated, Plan, row_key, RowKey }
import ./register { Register }

// `file`, which is one of `container`'s, has a kept-back attachment inside it.
pub data Hidden { file: Source, container: Document, attachment: Document }

spec fn has_as_container(document: Document, file: Digest) -> Bool {
  (document.original.is_container and document.original.digest == file)
    or (document.decision is :redact(version) and version.is_container and version.digest == file)
}

// The sheet or the register has found an identical file to be a container.
spec fn is_known_container(file: Digest, register: Register, rows: [Document]) -> Bool {
  any document: Document {
    has_as_container(document, file) and (is_recorded(document, register) or rows.has(document))
  }
}

spec fn is_recorded(document: Document, register: Register) -> Bool {
  (any installment in register.installments {
    any entry in installment.entries { entry.document == document }
  })
    or register.held.has(document)
    or register.blocked_versions.has(document)
    or (register.enclosures is some(saved) and any each in saved { each.container == document })
}

pub spec fn hands_over_container(plan: Plan, register: Register, groups: [Group]) -> Bool {
  any entry in plan.entries {
    entry.document.approved() is some(file)
      and is_known_container(file.digest, register, groups.flat_map(group => group.documents))
  }
}

spec fn is_listed(document: Document, rows: [Document]) -> Bool {
  any row in rows { row_key(row) == row_key(document) }
}

// Returns what the register is to remember once `plan`, made from it and `groups`, is issued.
pub fn check(register: Register, groups: [Group], plan: Plan) -> List<Enclosure> {
  claim if not hands_over_container(plan, register, groups) { never fails }

  // Only a sheet that lists both rows makes the case forget that one was inside the other.
  claim if succeeds {
    every each in remembered(register) {
      result.has(each)
        or (is_restated(each.container, groups) and is_restated(each.attachment, groups))
    }
  }

  rows = groups.flat_map(group => group.documents)
  known = unsettled(remembered(register), rows) + among(planning.blocked_documents(plan.verdicts))
  check_entries(plan.entries, register, rows, known, files_kept_back(plan), Set())
  known
}

// Fails if one of these issued documents hands over a container with a kept-back file inside it.
// `missed` has the containers that weren't issued as such.
pub fn check_issued(
  register: Register,
  entries: [Entry],
  kept_back: Set<Digest>,
  missed: Set<Digest>,
) {
  check_entries(entries, register, [], remembered(register), kept_back, missed)
}

// An issue and a rebuild go by the same things: every issued group, the rows of any sheet, and what
// `blocked` says of blocked groups.
fn check_entries(
  entries: [Entry],
  register: Register,
  rows: [Document],
  blocked: [Enclosure],
  kept_back: Set<Digest>,
  missed: Set<Digest>,
) {
  claim if fails {
    any entry in entries {
      entry.document.approved() is some(file)
        and (missed.has(file.digest) or is_known_container(file.digest, register, rows))
    }
  }

  (grouped, loose) = (register.documents() + rows, blocked_rows(register))
  prove every document in grouped { is_recorded(document, register) or rows.has(document) }
  containers = missed.union(containers_among(grouped)).union(containers_among(loose))
  prove every file in containers { missed.has(file) or is_known_container(file, register, rows) }
  handed_over = entries
    .filter_map(entry => entry.document.approved()?.digest)
    .filter(file => containers.has(file))
  if handed_over.is_empty() { return }

  marked = with_marks(grouped, containers)
  named = marked + with_marks(loose, containers)
  hidden = kept_back_inside(among(marked) + blocked, named, kept_back)
  for file in handed_over {
    if hidden.get(file) is some(found) { fail found }
  }
}

// Returns the rows of blocked groups whose files are still known, whether or not they're mended.
fn blocked_rows(register: Register) -> List<Document> {
  claim every document in result { is_recorded(document, register) }

  register.held
    + register.blocked_versions
    + (register.enclosures else []).map(each => each.container)
}

fn containers_among(documents: [Document]) -> Set<Digest> {
  claim every file: Digest {
    result.has(file) == any document in documents { has_as_container(document, file) }
  }

  var files = Set<Digest>()
  for document in documents {
    if document.original.is_container { files.add(document.original.digest) }
    if document.container_version() is some(version) { files.add(version.digest) }
  }

  files
}

// A file's name, or an earlier release, may have hidden that it's one of these containers.
fn with_marks(take documents: List<Document>, containers: Set<Digest>) -> List<Document> {
  for edit document in documents {
    if containers.has(document.original.digest) { document.original.is_container = true }
    if edit document.decision is :redact(version) and containers.has(version.digest) {
      version.is_container = true
    }
  }

  documents
}

// Leaves out the wrong parents that the sheet corrects, and the pairs that it says again. Those are
// recorded anew with their group, whether that's blocked or issued.
fn unsettled(earlier: [Enclosure], rows: [Document]) -> List<Enclosure> {
  claim every each in earlier {
    result.has(each) or (is_listed(each.container, rows) and is_listed(each.attachment, rows))
  }

  if earlier.is_empty() { return [] }

  listed = Outline(rows)
  paired = Set.of(among(rows).map(rows_of))
  earlier.filter(each => {
    not listed.separates(each) and not (paired.has(rows_of(each)) and keeps_version(each, listed))
  })
}

fn rows_of(enclosure: Enclosure) -> (RowKey, RowKey) {
  (row_key(enclosure.container), row_key(enclosure.attachment))
}

// The sheet still names the blacked-out container that the attachment was in, if there was one.
fn keeps_version(enclosure: Enclosure, listed: Outline) -> Bool {
  version = enclosure.container.container_version() else return true
  listed.find(enclosure.container)?.container_version()?.digest == version.digest
}

pub fn remembered(register: Register) -> List<Enclosure> {
  saved = register.enclosures else among(register.held)
  if register.keeps_enclosures or register.held.is_empty() {
    saved
  } else {
    saved + forgotten(register)
  }
}

// An earlier release forgot what was inside a container once it was issued as kept back. Its row
// was mended under the same id, which the attachments that are still blocked have as their parent.
fn forgotten(register: Register) -> List<Enclosure> {
  containers = register.documents()
    .filter(each => each.original.is_container and each.decision is not :release)
    .group_by(each => each.id)

  // For each id, the one above it that's no longer blocked, or else the top of its group.
  var tops = Map<Text, Text>(), found = List<Enclosure>()
  for row in register.held {
    if row.parent is none { tops = Map() }  // Another sheet's ids may recur.
    parent = row.parent else row.id
    top: Text = tops.get(parent) else parent
    tops[row.id] = top
    if not tops.has(top) and containers.get(top) is some(around) {
      found.append(around.map(container => Enclosure { container, attachment: row }))
    }
  }

  found
}

// Pairs each document with the nearest original above it that's a container, and with any nearer
// blacked-out version that's one. A version can be replaced, so it can't stand for the original.
fn among(documents: [Document]) -> List<Enclosure> {
  claim every each in result {
    documents.has(each.container) and documents.has(each.attachment)
  }

  in_versions = pair_with_nearest(documents, each => each.has_container())
    .filter(each => not each.container.original.is_container)
  pair_with_nearest(documents, each => each.original.is_container) + in_versions
}

// Parents come before their attachments.
fn pair_with_nearest(documents: [Document], is_container: fn(Document) -> Bool) -> List<Enclosure> {
  claim every each in result {
    documents.has(each.container) and documents.has(each.attachment)
  }

  var found = List<Enclosure>(), nearest_container = Map<Text, Int>()
  for at, document in documents {
    if document.parent is none { nearest_container = Map() }  // Another sheet's ids may recur.
    if document.parent is some(parent) and nearest_container.get(parent) is some(above) {
      found.push(Enclosure { container: documents[above], attachment: document })
      nearest_container[document.id] = above
    }

    if is_container(document) { nearest_container[document.id] = at }
  }

  found
}

// Finds a kept-back attachment for each container that has one, however deep inside it. `named`
// says which blacked-out versions each original has had.
fn kept_back_inside(
  known: [Enclosure],
  named: [Document],
  kept_back: Set<Digest>,
) -> Map<Digest, Hidden> {
  var around = known.group_by(each => each.attachment.original.digest)
  var versions = ContainerVersions(named), found = Map<Digest, Hidden>()
  var waiting = known
    .filter(each => kept_back.has(each.attachment.original.digest))
    .flat_map(each => hidden_in(each.container, each.attachment))

  while waiting.pop() is some(hidden) {
    (file, attachment) = (hidden.file, hidden.attachment)
    if file.is_container and not found.has(file.digest) { found[file.digest] = hidden }

    // Even if the original isn't a container, whatever holds it holds its attachments too.
    outers = around.swap_remove(file.digest) else []
    waiting.append(outers.flat_map(outer => hidden_in(outer.container, attachment)))
    for row in versions.take_related(file.digest) {
      version = row.container_version() else continue
      waiting.push(Hidden { file: version, container: row, attachment })
    }
  }

  found
}

fn hidden_in(container: Document, attachment: Document) -> List<Hidden> {
  original_and_container_version(container).map(file => Hidden { file, container, attachment })
}

// The rows that name a blacked-out container, by their originals, and each such version's
// originals.
type ContainerVersions { rows: Map<Digest, List<Document>>, originals: Map<Digest, List<Digest>> }

fn ContainerVersions.new(named: [Document]) -> ContainerVersions {
  var versions = ContainerVersions { rows: Map(), originals: Map() }
  for row in named {
    version = row.container_version() else continue
    versions.rows.get_or_insert(row.original.digest, []).push(row)
    versions.originals.get_or_insert(version.digest, []).push(row.original.digest)
  }

  versions
}

// A version holds whatever its original does, or another of its versions. This returns the rows
// whose versions hold what `file` does, and never returns a row twice.
fn ContainerVersions.take_related(edit self, file: Digest) -> List<Document> {
  var related = @rows.swap_remove(file) else []
  for original in @originals.swap_remove(file) else [] {
    related.append(@rows.swap_remove(original) else [])
  }

  related
}

fn files_kept_back(plan: Plan) -> Set<Digest> {
  var files = Set.of(plan.held.flat_map(kept_back_by))
  for verdict in plan.verdicts { files.extend(verdict.group.documents.flat_map(kept_back_by)) }
  files.extend(plan.changes.standing.flat_map(each => kept_back_by(each.document)))
  files.extend(plan.changes.recalled_versions.keys())
  files
}

fn kept_back_by(document: Document) -> List<Digest> {
  claim every file: Digest { result.has(file) == documents.keeps_back(document, file) }

  if document.encloses_restricted {
    return original_and_container_version(document).map(file => file.digest)
  }

  if document.decision is :release { [] } else { [document.original.digest] }
}

fn original_and_container_version(document: Document) -> List<Source> {
  if document.container_version() is some(version) {
    [document.original, version]
  } else {
    [document.original]
  }
}
