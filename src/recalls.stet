// Works out what decisions take back: which files and pages a change recalls, and which blacked-out
// versions stay recalled. It's for src/changes.stet to say which decisions change, and which stand.
import ./conflicts { Reviewed, Ruling }
import ./documents { Digest, Document, hands_over }
import ./history { has_below, is_issued, Issued, was_above, was_recalled }
import ./numbering { Entry, Page }
import ./register { Register }

spec fn blacks_out(document: Document, original: Digest, file: Digest) -> Bool {
  document.original.digest == original
    and document.decision is :redact(version)
    and version.digest == file
}

// The document keeps its original back, and the file is some other version that was issued for it.
spec fn withdraws(document: Document, file: Digest, register: Register) -> Bool {
  document.decision is not :release and not hands_over(document, file) and any entry: Entry {
    is_issued(entry, register) and blacks_out(entry.document, document.original.digest, file)
  }
}

// The entry handed over this file as a blacked-out container, above the original that `document`
// keeps back.
spec fn carried(entry: Entry, file: Digest, document: Document, register: Register) -> Bool {
  document.decision is not :release
    and entry.document.container_version() is some(version)
    and version.digest == file
    and was_above(entry, document.original.digest, register)
}

// A change to this row's decision recalls the file, as its original or as a version.
pub spec fn takes_back(row: Document, file: Digest, register: Register) -> Bool {
  (row.decision is not :release and file == row.original.digest)
    or takes_back_version(row, file, register)
}

pub spec fn takes_back_version(row: Document, file: Digest, register: Register) -> Bool {
  withdraws(row, file, register) or any entry: Entry { carried(entry, file, row, register) }
}

// The file stays recalled for as long as this document's decision stands. An earlier release may
// have left a container unrecalled, and then that's only refused for what's inside it.
pub spec fn keeps_recalled(document: Document, file: Digest, register: Register) -> Bool {
  withdraws(document, file, register) or any entry: Entry {
    carried(entry, file, document, register) and was_recalled(entry.first_page, register)
  }
}

// What one sheet's changes take back from all that a case has issued.
pub type Recalled {
  pub readonly register: read Register,
  issued: [Issued],
  issued_versions: Versions,
  pub readonly versions: Set<Digest>,
  pub readonly files: Set<Digest>,  // Those versions, and the originals that are now kept back.
}
  claim history.lists(@issued, @register)
  claim has_all_versions(@issued_versions, @register)

// Each of the rows changes its original's decision.
pub fn Recalled.new(register: Register, issued: [Issued], rows: [Document]) -> Recalled {
  from register, issued
  proved require history.lists(issued, register)
  claim identical(result.register, register)
  claim every file: Digest {
    result.versions.has(file) == any row in rows { takes_back_version(row, file, register) }
  }

  claim every file: Digest {
    result.files.has(file) == any row in rows { takes_back(row, file, register) }
  }

  issued_versions = versions_in(issued)
  prove has_all_versions(issued_versions, register)
  versions = Set.of(rows.flat_map(row => versions_withdrawn_by(row, issued_versions)))
    .union(container_versions(containers_above(rows, register)))
  files = versions.union(unreleased_originals(rows))
  Recalled { register, issued, issued_versions, versions, files }
}

// Returns the first page of each copy that hasn't been recalled before, in order.
pub fn Recalled.pages(self) -> List<Page> {
  claim every page: Page {
    result.has(page)
      == (not was_recalled(page, @register) and any entry: Entry {
        is_issued(entry, @register)
          and entry.first_page == page
          and entry.document.hands_over_any(@files)
      })
  }

  if @files.is_empty() { return [] }

  @issued
    .filter(each => not each.is_recalled and each.entry.document.hands_over_any(@files))
    .map(each => each.entry.first_page)
}

// Returns a ruling on each version that's recalled now, or that a standing decision keeps recalled.
pub fn Recalled.rulings(self, standing: [Reviewed]) -> Map<Digest, Ruling> {
  claim every file: Digest {
    result.has(file)
      == ((@versions.has(file)
          or any each in standing { keeps_recalled(each.document, file, @register) })
        and any entry: Entry {
          is_issued(entry, @register) and hands_over(entry.document, file)
        })
  }

  withdrawn =
    Set.of(standing.flat_map(each => versions_withdrawn_by(each.document, @issued_versions)))
  still_recalled = withdrawn.union(containers_still_recalled(standing, @register))
  rulings_on(@versions.union(still_recalled), @issued)
}

// Returns a ruling for each of these recalled files, which cites its first delivered copy.
fn rulings_on(files: Set<Digest>, issued: [Issued]) -> Map<Digest, Ruling> {
  claim every file: Digest {
    result.has(file)
      == (files.has(file) and any each in issued { hands_over(each.entry.document, file) })
  }

  if files.is_empty() { return Map() }

  var rulings = Map<Digest, Ruling>()
  for each in issued {
    file = each.entry.document.approved() else continue
    if not files.has(file.digest) or rulings.has(file.digest) { continue }
    rulings[file.digest] = Ruling {
      file: file.digest,
      path: file.path,
      stance: :recalled,
      id: each.entry.document.id,
      origin: :installment(each.installment),
    }
  }

  rulings
}

// For each original, the blacked-out versions that have ever been issued.
type Versions = Map<Digest, Set<Digest>>

spec fn has_version(versions: Versions, original: Digest, file: Digest) -> Bool {
  versions.get(original) is some(files) and files.has(file)
}

spec fn is_withdrawn(file: Digest, document: Document, versions: Versions) -> Bool {
  document.decision is not :release
    and has_version(versions, document.original.digest, file)
    and not hands_over(document, file)
}

spec fn has_all_versions(versions: Versions, register: Register) -> Bool {
  every document: Document {
    every file: Digest {
      withdraws(document, file, register) == is_withdrawn(file, document, versions)
    }
  }
}

fn versions_in(issued: [Issued]) -> Versions {
  claim every original: Digest {
    every file: Digest {
      has_version(result, original, file)
        == any each in issued { blacks_out(each.entry.document, original, file) }
    }
  }

  var versions: Versions = Map()
  for each in issued {
    :redact(version) = each.entry.document.decision else continue
    versions.get_or_insert(each.entry.document.original.digest, Set()).add(version.digest)
  }

  versions
}

// Returns the issued versions of the document's original that its decision no longer allows.
fn versions_withdrawn_by(document: Document, versions: Versions) -> List<Digest> {
  claim every file: Digest { result.has(file) == is_withdrawn(file, document, versions) }

  if document.decision is :release { return [] }
  earlier = versions.get(document.original.digest) else return []
  earlier.keys()
    .filter(file => not (document.decision is :redact(version) and version.digest == file))
}

fn containers_still_recalled(standing: [Reviewed], register: Register) -> Set<Digest> {
  claim every file: Digest {
    result.has(file) == any each in standing {
      any entry: Entry {
        carried(entry, file, each.document, register) and was_recalled(entry.first_page, register)
      }
    }
  }

  pages = Set.of(register.recalls())
  prove every page: Page { pages.has(page) == was_recalled(page, register) }
  if pages.is_empty() { return Set() }

  above = containers_above(standing.map(each => each.document), register)
  container_versions(above.filter(entry => pages.has(entry.first_page)))
}

// Returns the blacked-out containers that were issued above an original that these keep back, at
// any depth.
fn containers_above(decided: [Document], register: Register) -> List<Entry> {
  claim every entry: Entry {
    result.has(entry)
      == (entry.document.container_version() is some(version)
        and any document in decided { carried(entry, version.digest, document, register) })
  }

  originals = unreleased_originals(decided)
  if originals.is_empty() { return [] }

  above = register.installments.flat_map(each => containers_in_installment(each.entries, originals))
  prove every entry: Entry {
    above.has(entry)
      == (entry.document.container_version() is not none
        and any original in originals { was_above(entry, original, register) })
  }

  above
}

fn containers_in_installment(entries: [Entry], originals: Set<Digest>) -> List<Entry> {
  claim every entry: Entry {
    result.has(entry)
      == (entries.has(entry)
        and entry.document.container_version() is not none
        and any original in originals { has_below(entry.document.id, original, entries, 0) })
  }

  var ids = Set<Text>()
  for at, entry in reverse entries {
    invariant every id: Text {
      ids.has(id) == any original in originals { has_below(id, original, entries, at) }
    }

    parent = entry.document.parent else continue
    if originals.has(entry.document.original.digest) or ids.has(entry.document.id) {
      ids.add(parent)
    }
  }

  entries.filter(
    entry => ids.has(entry.document.id) and entry.document.container_version() is not none
  )
}

fn unreleased_originals(decided: [Document]) -> Set<Digest> {
  claim every file: Digest {
    result.has(file) == any each in decided {
      each.decision is not :release and each.original.digest == file
    }
  }

  Set.of(decided.filter_map(each => {
    if each.decision is :release { none } else { each.original.digest }
  }))
}

fn container_versions(entries: [Entry]) -> Set<Digest> {
  claim every file: Digest {
    result.has(file) == any entry in entries {
      entry.document.container_version() is some(version) and version.digest == file
    }
  }

  Set.of(entries.filter_map(entry => entry.document.container_version()?.digest))
}
