// Works out which files a change takes back, and which blacked-out versions stay recalled.
import ./conflicts { Ruling }
import ./documents { Digest, Document }
import ./history { Issued }

// For each original, the blacked-out versions that have ever been issued.
pub type Versions = Map<Digest, Set<Digest>>

pub fn versions_in(issued: [Issued]) -> Versions {
  var versions: Versions = Map()
  for each in issued {
    :redact(version) = each.entry.document.decision else continue
    versions.get_or_insert(each.entry.document.original.digest, Set()).add(version.digest)
  }

  versions
}

// Returns the files that are recalled if this row changes its original's decision.
pub fn files_recalled_by(row: Document, versions: Versions) -> List<Digest> {
  if row.decision is :release { return [] }
  versions_withdrawn_by(row, versions) + [row.original.digest]
}

// Returns the versions that stay recalled for as long as this document's decision stands.
pub fn versions_withdrawn_by(document: Document, versions: Versions) -> List<Digest> {
  if document.decision is :release { return [] }
  earlier = versions.get(document.original.digest) else return []
  earlier.keys()
    .filter(file => not (document.decision is :redact(version) and version.digest == file))
}

// Returns a ruling for each of these recalled files, which cites its first delivered copy.
pub fn rulings_on(files: Set<Digest>, issued: [Issued]) -> Map<Digest, Ruling> {
  var rulings = Map<Digest, Ruling>()
  for each in issued {
    file = each.entry.document.approved() else continue
    if not files.has(file.digest) or rulings.has(file.digest) { continue }
    rulings[file.digest] = Ruling {
      file: file.digest,
      path: file.path,
      stance: :recalled,
      id: each.entry.document.id,
      origin: :installment(each.installment),
    }
  }

  rulings
}
