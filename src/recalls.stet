// Works out which files a change takes back, and which blacked-out versions stay recalled.
import ./conflicts { Ruling }
import ./documents { Digest, Document, hands_over }
import ./history { has_below, Issued, was_above }
import ./numbering { Entry }
import ./register { Register }

// For each original, the blacked-out versions that have ever been issued.
pub type Versions = Map<Digest, Set<Digest>>

pub spec fn has_version(versions: Versions, original: Digest, file: Digest) -> Bool {
  versions.get(original) is some(files) and files.has(file)
}

pub spec fn blacks_out(document: Document, original: Digest, file: Digest) -> Bool {
  document.original.digest == original
    and document.decision is :redact(version)
    and version.digest == file
}

pub fn versions_in(issued: [Issued]) -> Versions {
  claim every original: Digest {
    every file: Digest {
      has_version(result, original, file)
        == any each in issued { blacks_out(each.entry.document, original, file) }
    }
  }

  var versions: Versions = Map()
  for each in issued {
    :redact(version) = each.entry.document.decision else continue
    versions.get_or_insert(each.entry.document.original.digest, Set()).add(version.digest)
  }

  versions
}

pub spec fn is_withdrawn(file: Digest, document: Document, versions: Versions) -> Bool {
  document.decision is not :release
    and has_version(versions, document.original.digest, file)
    and not hands_over(document, file)
}

// Returns the files that are recalled if this row changes its original's decision.
pub fn files_recalled_by(row: Document, versions: Versions) -> List<Digest> {
  claim every file: Digest {
    result.has(file)
      == (row.decision is not :release
        and (file == row.original.digest or is_withdrawn(file, row, versions)))
  }

  if row.decision is :release { return [] }
  versions_withdrawn_by(row, versions) + [row.original.digest]
}

// Returns the versions that stay recalled for as long as this document's decision stands.
pub fn versions_withdrawn_by(document: Document, versions: Versions) -> List<Digest> {
  claim every file: Digest { result.has(file) == is_withdrawn(file, document, versions) }

  if document.decision is :release { return [] }
  earlier = versions.get(document.original.digest) else return []
  earlier.keys()
    .filter(file => not (document.decision is :redact(version) and version.digest == file))
}

// Returns the blacked-out containers that were issued above one of these originals, at any depth.
pub fn containers_above(originals: Set<Digest>, register: Register) -> List<Entry> {
  claim every entry: Entry {
    result.has(entry)
      == (entry.document.container_version() is not none
        and any original in originals { was_above(entry, original, register) })
  }

  register.installments.flat_map(installment => containers_among(installment.entries, originals))
}

fn containers_among(entries: [Entry], originals: Set<Digest>) -> List<Entry> {
  claim every entry: Entry {
    result.has(entry)
      == (entries.has(entry)
        and entry.document.container_version() is not none
        and any original in originals { has_below(entry.document.id, original, entries, 0) })
  }

  var ids = Set<Text>()
  for at, entry in reverse entries {
    invariant every id: Text {
      ids.has(id) == any original in originals { has_below(id, original, entries, at) }
    }

    parent = entry.document.parent else continue
    if originals.has(entry.document.original.digest) or ids.has(entry.document.id) {
      ids.add(parent)
    }
  }

  entries.filter(
    entry => ids.has(entry.document.id) and entry.document.container_version() is not none
  )
}

// Returns a ruling for each of these recalled files, which cites its first delivered copy.
pub fn rulings_on(files: Set<Digest>, issued: [Issued]) -> Map<Digest, Ruling> {
  claim every file: Digest {
    result.has(file)
      == (files.has(file) and any each in issued { hands_over(each.entry.document, file) })
  }

  if files.is_empty() { return Map() }

  var rulings = Map<Digest, Ruling>()
  for each in issued {
    file = each.entry.document.approved() else continue
    if not files.has(file.digest) or rulings.has(file.digest) { continue }
    rulings[file.digest] = Ruling {
      file: file.digest,
      path: file.path,
      stance: :recalled,
      id: each.entry.document.id,
      origin: :installment(each.installment),
    }
  }

  rulings
}
