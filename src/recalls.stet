// Works out which files a change takes back, and which blacked-out versions stay recalled.
import ./conflicts { Ruling }
import ./documents { Digest, Document, hands_over }
import ./history { Issued }

// For each original, the blacked-out versions that have ever been issued.
pub type Versions = Map<Digest, Set<Digest>>

pub spec fn has_version(versions: Versions, original: Digest, file: Digest) -> Bool {
  versions.get(original) is some(files) and files.has(file)
}

pub spec fn blacks_out(document: Document, original: Digest, file: Digest) -> Bool {
  document.original.digest == original
    and document.decision is :redact(version)
    and version.digest == file
}

pub fn versions_in(issued: [Issued]) -> Versions {
  claim every original: Digest {
    every file: Digest {
      has_version(result, original, file)
        == any each in issued { blacks_out(each.entry.document, original, file) }
    }
  }

  var versions: Versions = Map()
  for each in issued {
    :redact(version) = each.entry.document.decision else continue
    versions.get_or_insert(each.entry.document.original.digest, Set()).add(version.digest)
  }

  versions
}

pub spec fn is_withdrawn(file: Digest, document: Document, versions: Versions) -> Bool {
  document.decision is not :release
    and has_version(versions, document.original.digest, file)
    and not hands_over(document, file)
}

// Returns the files that are recalled if this row changes its original's decision.
pub fn files_recalled_by(row: Document, versions: Versions) -> List<Digest> {
  claim every file: Digest {
    result.has(file)
      == (row.decision is not :release
        and (file == row.original.digest or is_withdrawn(file, row, versions)))
  }

  if row.decision is :release { return [] }
  versions_withdrawn_by(row, versions) + [row.original.digest]
}

// Returns the versions that stay recalled for as long as this document's decision stands.
pub fn versions_withdrawn_by(document: Document, versions: Versions) -> List<Digest> {
  claim every file: Digest { result.has(file) == is_withdrawn(file, document, versions) }

  if document.decision is :release { return [] }
  earlier = versions.get(document.original.digest) else return []
  earlier.keys()
    .filter(file => not (document.decision is :redact(version) and version.digest == file))
}

// Returns a ruling for each of these recalled files, which cites its first delivered copy.
pub fn rulings_on(files: Set<Digest>, issued: [Issued]) -> Map<Digest, Ruling> {
  claim every file: Digest {
    result.has(file)
      == (files.has(file) and any each in issued { hands_over(each.entry.document, file) })
  }

  if files.is_empty() { return Map() }

  var rulings = Map<Digest, Ruling>()
  for each in issued {
    file = each.entry.document.approved() else continue
    if not files.has(file.digest) or rulings.has(file.digest) { continue }
    rulings[file.digest] = Ruling {
      file: file.digest,
      path: file.path,
      stance: :recalled,
      id: each.entry.document.id,
      origin: :installment(each.installment),
    }
  }

  rulings
}
