// Refuses to hand over a container while the case has a kept-back file recorded inside it.
import ./documents { Digest, Document, Enclosure, Source }
import ./enclosures
import ./inventory { Inventory }
import ./kept_back { KeptBack }
import ./numbering { Entry }

// `file`, which is one of `container`'s, has a kept-back attachment inside it.
pub data Hidden { file: Source, container: Document, attachment: Document }

// An issue and a rebuild go by the same things: the nesting of the groups that are `known`, and
// what's `remembered` of blocked ones.
pub fn check(entries: [Entry], known: Inventory, remembered: [Enclosure], kept_back: KeptBack) {
  claim if fails {
    any entry in entries {
      entry.document.approved() is some(file) and known.containers.has(file.digest)
    }
  }

  handed_over = entries
    .filter_map(entry => entry.document.approved()?.digest)
    .filter(file => known.containers.has(file))
  if handed_over.is_empty() { return }

  hidden = search(known, remembered, kept_back)
  for file in handed_over {
    if hidden.get(file) is some(found) { fail found }
  }
}

// Finds a kept-back attachment for each container that has one, however deep inside it.
fn search(known: Inventory, remembered: [Enclosure], kept_back: KeptBack) -> Map<Digest, Hidden> {
  recorded = enclosures.among(known.whole_groups) + remembered
  var around = recorded.group_by(each => each.attachment.original.digest)
  var versions = ContainerVersions(known), found = Map<Digest, Hidden>()
  var waiting = recorded
    .filter(each => kept_back.has(each.attachment.original.digest))
    .flat_map(each => hidden_in(each.container, each.attachment))

  while waiting.pop() is some(hidden) {
    (file, attachment) = (hidden.file, hidden.attachment)
    if file.is_container and not found.has(file.digest) { found[file.digest] = hidden }

    // Even if the original isn't a container, whatever holds it holds its attachments too.
    outers = around.swap_remove(file.digest) else []
    waiting.append(outers.flat_map(outer => hidden_in(outer.container, attachment)))
    for row in versions.take_related(file.digest) {
      version = row.container_version() else continue
      waiting.push(Hidden { file: version, container: row, attachment })
    }
  }

  found
}

fn hidden_in(container: Document, attachment: Document) -> List<Hidden> {
  var files: List<Source> = [container.original]
  if container.container_version() is some(version) { files.push(version) }
  files.map(file => Hidden { file, container, attachment })
}

// The rows that name a blacked-out container, by their originals, and each such version's
// originals.
type ContainerVersions { rows: Map<Digest, List<Document>>, originals: Map<Digest, List<Digest>> }

fn ContainerVersions.new(known: Inventory) -> ContainerVersions {
  var versions = ContainerVersions { rows: Map(), originals: Map() }
  for row in known.whole_groups { versions.add(row) }
  for row in known.once_blocked { versions.add(row) }
  versions
}

fn ContainerVersions.add(edit self, row: Document) {
  version = row.container_version() else return
  @rows.get_or_insert(row.original.digest, []).push(row)
  @originals.get_or_insert(version.digest, []).push(row.original.digest)
}

// A version holds whatever its original does, or another of its versions. This returns the rows
// whose versions hold what `file` does, and never returns a row twice.
fn ContainerVersions.take_related(edit self, file: Digest) -> List<Document> {
  var related = @rows.swap_remove(file) else []
  for original in @originals.swap_remove(file) else [] {
    related.append(@rows.swap_remove(original) else [])
  }

  related
}
