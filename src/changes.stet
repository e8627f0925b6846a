// Works out what a sheet's changes mean for the issued documents: which go out again, and whose
// decisions still stand.
import ./conflicts { Reviewed, Ruling }
import ./documents { Digest, Document, Group, hands_over }
import ./history { is_current, is_issued, Issued }
import ./numbering { Entry, Page }
import ./recalls { Versions }
import ./register { Register }
import ./replaces_cells { is_change }

pub data Changes {
  due: Set<Digest>,  // The fingerprints of the groups that have to go out again.
  replaced: List<Entry>,  // Their current documents, in page order.
  standing: List<Reviewed>,  // The issued decisions that still count.
  recalls: List<Page>,  // The first page of each copy that's recalled now, in order.
  recalled_versions: Map<Digest, Ruling>,  // Those that can't go out, whenever they were recalled.
}

pub spec fn is_changed(original: Digest, register: Register, groups: [Group]) -> Bool {
  any row: Document {
    is_change(row, register, groups) and row.original.digest == original
  }
}

// The document keeps its original back, and the file is some other version that was issued for it.
spec fn withdraws(document: Document, file: Digest, register: Register) -> Bool {
  document.decision is not :release and not hands_over(document, file) and any entry: Entry {
    is_issued(entry, register)
      and recalls.blacks_out(entry.document, document.original.digest, file)
  }
}

// The entry handed over this file as a blacked-out container, above the original that `document`
// keeps back.
spec fn carried(entry: Entry, file: Digest, document: Document, register: Register) -> Bool {
  document.decision is not :release
    and entry.document.container_version() is some(version)
    and version.digest == file
    and history.was_above(entry, document.original.digest, register)
}

spec fn is_recalled_now(file: Digest, register: Register, groups: [Group]) -> Bool {
  opaque
  any row: Document {
    is_change(row, register, groups)
      and row.decision is not :release
      and (file == row.original.digest
        or withdraws(row, file, register)
        or any entry: Entry { carried(entry, file, row, register) })
  }
}

spec fn is_taken_back(entry: Entry, register: Register, groups: [Group]) -> Bool {
  entry.document.approved() is some(file) and is_recalled_now(file.digest, register, groups)
}

spec fn is_recalled_at(page: Page, register: Register, groups: [Group]) -> Bool {
  not history.was_recalled(page, register) and any entry: Entry {
    is_issued(entry, register)
      and entry.first_page == page
      and is_taken_back(entry, register, groups)
  }
}

// The current group with this fingerprint has a changed original or a recalled file.
pub spec fn is_due(fingerprint: Digest, register: Register, groups: [Group]) -> Bool {
  opaque
  any entry: Entry {
    is_current(entry, register)
      and entry.group == fingerprint
      and (is_changed(entry.document.original.digest, register, groups)
        or is_taken_back(entry, register, groups))
  }
}

// The document is current, and the sheet doesn't change its decision.
pub spec fn stands(document: Document, register: Register, groups: [Group]) -> Bool {
  opaque
  any entry: Entry {
    is_current(entry, register)
      and not is_changed(entry.document.original.digest, register, groups)
      and document
        == if is_due(entry.group, register, groups) {
          Document { ..entry.document, encloses_kept_back: false }
        } else {
          entry.document
        }
  }
}

pub spec fn are_standing(reviewed: [Reviewed], register: Register, groups: [Group]) -> Bool {
  every document: Document {
    stands(document, register, groups) == any each in reviewed { each.document == document }
  }
}

pub spec fn is_recalled_version(file: Digest, register: Register, groups: [Group]) -> Bool {
  opaque
  (any document: Document {
    (is_change(document, register, groups) or stands(document, register, groups))
      and withdraws(document, file, register)
  }) or is_recalled_container(file, register, groups)
}

// A container stays recalled while the file below it is kept back. An earlier release may have left
// one unrecalled, and then it's only refused for what's inside it.
spec fn is_recalled_container(file: Digest, register: Register, groups: [Group]) -> Bool {
  any document: Document {
    any entry: Entry {
      carried(entry, file, document, register)
        and (is_change(document, register, groups)
          or (stands(document, register, groups)
            and history.was_recalled(entry.first_page, register)))
    }
  }
}

pub fn find(register: Register, groups: [Group]) -> Changes {
  claim if groups.all(group => group.requests.is_empty()) { succeeds }

  claim if succeeds {
    every group: Digest { result.due.has(group) == is_due(group, register, groups) }
  }

  claim if succeeds {
    every entry: Entry {
      result.replaced.has(entry)
        == (is_current(entry, register) and is_due(entry.group, register, groups))
    }
  }

  claim if succeeds { are_standing(result.standing, register, groups) }

  // Every copy of a recalled file is recalled, even if it has been replaced, but only once.
  claim if succeeds {
    every page: Page {
      result.recalls.has(page) == is_recalled_at(page, register, groups)
    }
  }

  // After a clawback, the other side has no copy of the original that hasn't been recalled.
  claim if succeeds {
    every row: Document {
      every entry: Entry {
        if is_change(row, register, groups)
            and row.decision is not :release
            and is_issued(entry, register)
            and hands_over(entry.document, row.original.digest) {
          result.recalls.has(entry.first_page) or history.was_recalled(entry.first_page, register)
        }
      }
    }
  }

  // Nor any copy of a blacked-out container that was issued above it, and that can't go out again.
  claim if succeeds {
    every row: Document {
      every outer: Entry {
        if is_change(row, register, groups)
            and row.decision is not :release
            and history.was_above(outer, row.original.digest, register)
            and outer.document.container_version() is some(version) {
          result.recalled_versions.has(version.digest) and every entry: Entry {
            if is_issued(entry, register) and hands_over(entry.document, version.digest) {
              result.recalls.has(entry.first_page)
                or history.was_recalled(entry.first_page, register)
            }
          }
        }
      }
    }
  }

  claim if succeeds {
    every file: Digest {
      result.recalled_versions.has(file) == is_recalled_version(file, register, groups)
    }
  }

  survey = Survey(register, groups)
  standing = survey.standing()
  Changes {
    due: survey.due(),
    replaced: survey.replaced(),
    recalls: survey.pages_to_recall(),
    recalled_versions: survey.recalled_versions(standing),
    standing,
  }
}

// What a case has issued, and the rows of a sheet that change it.
type Survey {
  register: read Register,
  groups: [Group],
  issued: List<Issued>,
  versions: Versions,
  rows: List<Document>,
}
  claim history.lists(@issued, @register)
  claim has_all_versions(@versions, @register)
  claim every row: Document { @rows.has(row) == is_change(row, @register, @groups) }

spec fn has_all_versions(versions: Versions, register: Register) -> Bool {
  every document: Document {
    every file: Digest {
      withdraws(document, file, register) == recalls.is_withdrawn(file, document, versions)
    }
  }
}

fn Survey.new(register: Register, groups: [Group]) -> Survey {
  claim if groups.all(group => group.requests.is_empty()) { succeeds }
  claim if succeeds {
    identical(result.register, register) and identical(result.groups, groups)
  }

  issued = history.of(register)
  versions = recalls.versions_in(issued)
  prove has_all_versions(versions, register)
  rows = replaces_cells.changing_rows(register.prefix, issued, groups)
  Survey { register, groups, issued, versions, rows }
}

fn Survey.changed_originals(self) -> Set<Digest> {
  claim every file: Digest { result.has(file) == is_changed(file, @register, @groups) }

  Set.of(@rows.map(row => row.original.digest))
}

fn Survey.recalled_files(self) -> Set<Digest> {
  claim every file: Digest {
    result.has(file) == is_recalled_now(file, @register, @groups)
  }

  files = Set.of(@rows.flat_map(row => recalls.files_recalled_by(row, @versions)))
  files.union(versions_of(containers_above(@rows, @register)))
}

// Returns the blacked-out containers that were issued above an original that these keep back.
fn containers_above(decided: [Document], register: Register) -> List<Entry> {
  claim every entry: Entry {
    result.has(entry)
      == (entry.document.container_version() is some(version)
        and any document in decided { carried(entry, version.digest, document, register) })
  }

  originals =
    decided.filter(each => each.decision is not :release).map(each => each.original.digest)
  if originals.is_empty() { return [] }
  recalls.containers_above(Set.of(originals), register)
}

fn versions_of(entries: [Entry]) -> Set<Digest> {
  claim every file: Digest {
    result.has(file) == any entry in entries {
      entry.document.container_version() is some(version) and version.digest == file
    }
  }

  Set.of(entries.filter_map(entry => entry.document.container_version()?.digest))
}

fn Survey.due(self) -> Set<Digest> {
  claim every group: Digest { result.has(group) == is_due(group, @register, @groups) }

  (changed, recalled) = (@changed_originals(), @recalled_files())
  groups_affected(@issued, changed, recalled)
}

fn groups_affected(issued: [Issued], changed: Set<Digest>, recalled: Set<Digest>) -> Set<Digest> {
  claim every group: Digest {
    result.has(group) == any each in issued {
      each.is_current
        and each.entry.group == group
        and (changed.has(each.entry.document.original.digest)
          or hands_over_any(each.entry.document, recalled))
    }
  }

  if changed.is_empty() and recalled.is_empty() { return Set() }

  affected = issued.filter(each => {
    document = each.entry.document
    each.is_current
      and (changed.has(document.original.digest) or hands_over_any(document, recalled))
  })

  Set.of(affected.map(each => each.entry.group))
}

fn Survey.replaced(self) -> List<Entry> {
  claim every entry: Entry {
    result.has(entry) == (is_current(entry, @register) and is_due(entry.group, @register, @groups))
  }

  due = @due()
  @issued.filter(each => each.is_current and due.has(each.entry.group)).map(each => each.entry)
}

fn Survey.pages_to_recall(self) -> List<Page> {
  claim every page: Page { result.has(page) == is_recalled_at(page, @register, @groups) }

  recalled = @recalled_files()
  if recalled.is_empty() { return [] }

  @issued
    .filter(each => not each.is_recalled and hands_over_any(each.entry.document, recalled))
    .map(each => each.entry.first_page)
}

fn hands_over_any(document: Document, files: Set<Digest>) -> Bool {
  document.approved() is some(file) and files.has(file.digest)
}

fn Survey.recalled_versions(self, standing: [Reviewed]) -> Map<Digest, Ruling> {
  proved require are_standing(standing, @register, @groups)
  claim every file: Digest {
    result.has(file) == is_recalled_version(file, @register, @groups)
  }

  files = withdrawn_versions(@rows, standing, @versions).union(@recalled_containers(standing))
  recalls.rulings_on(files, @issued)
}

fn Survey.recalled_containers(self, standing: [Reviewed]) -> Set<Digest> {
  proved require are_standing(standing, @register, @groups)
  claim every file: Digest {
    result.has(file) == is_recalled_container(file, @register, @groups)
  }

  versions_of(containers_above(@rows, @register)).union(still_recalled(standing, @register))
}

fn still_recalled(standing: [Reviewed], register: Register) -> Set<Digest> {
  claim every file: Digest {
    result.has(file) == any each in standing {
      any entry: Entry {
        carried(entry, file, each.document, register)
          and history.was_recalled(entry.first_page, register)
      }
    }
  }

  pages = Set.of(register.recalls())
  prove every page: Page { pages.has(page) == history.was_recalled(page, register) }
  if pages.is_empty() { return Set() }

  above = containers_above(standing.map(each => each.document), register)
  versions_of(above.filter(entry => pages.has(entry.first_page)))
}

fn withdrawn_versions(rows: [Document], standing: [Reviewed], versions: Versions) -> Set<Digest> {
  claim every file: Digest {
    result.has(file)
      == ((any row in rows { recalls.is_withdrawn(file, row, versions) })
        or any each in standing { recalls.is_withdrawn(file, each.document, versions) })
  }

  Set.of(
    rows.flat_map(row => recalls.versions_withdrawn_by(row, versions))
      + standing.flat_map(each => recalls.versions_withdrawn_by(each.document, versions))
  )
}

fn Survey.standing(self) -> List<Reviewed> {
  claim are_standing(result, @register, @groups)

  (changed, due) = (@changed_originals(), @due())
  @issued
    .filter(each => each.is_current and not changed.has(each.entry.document.original.digest))
    .map(each => decision_of(each, due))
}

// A document that goes out again keeps its decision, but its new row says what it encloses.
fn decision_of(issued: Issued, due: Set<Digest>) -> Reviewed {
  var document = issued.entry.document
  if due.has(issued.entry.group) { document.encloses_kept_back = false }
  Reviewed { document, origin: :installment(issued.installment) }
}
