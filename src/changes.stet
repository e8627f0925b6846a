// Works out what a sheet's changes mean for the issued documents: which go out again, and whose
// decisions still stand.
import ./conflicts { Reviewed, Ruling }
import ./documents { Digest, Document, Group, hands_over }
import ./history { is_current, is_issued, Issued }
import ./numbering { Entry, Page }
import ./recalls { Recalled }
import ./register { Register }
import ./replaces_cells { is_change }

pub data Changes {
  due: Set<Digest>,  // The fingerprints of the groups that have to go out again.
  replaced: List<Entry>,  // Their current documents, in page order.
  standing: List<Reviewed>,  // The issued decisions that still count.
  recalls: List<Page>,  // The first page of each copy that's recalled now, in order.
  recalled_versions: Map<Digest, Ruling>,  // Those that can't go out, whenever they were recalled.
}

pub spec fn is_changed(original: Digest, register: Register, groups: [Group]) -> Bool {
  any row: Document {
    is_change(row, register, groups) and row.original.digest == original
  }
}

spec fn is_recalled_now(file: Digest, register: Register, groups: [Group]) -> Bool {
  opaque
  any row: Document {
    is_change(row, register, groups) and recalls.takes_back(row, file, register)
  }
}

spec fn is_taken_back(entry: Entry, register: Register, groups: [Group]) -> Bool {
  entry.document.approved() is some(file) and is_recalled_now(file.digest, register, groups)
}

spec fn is_recalled_at(page: Page, register: Register, groups: [Group]) -> Bool {
  not history.was_recalled(page, register) and any entry: Entry {
    is_issued(entry, register)
      and entry.first_page == page
      and is_taken_back(entry, register, groups)
  }
}

// The current group with this fingerprint has a changed original or a recalled file.
pub spec fn is_due(fingerprint: Digest, register: Register, groups: [Group]) -> Bool {
  opaque
  any entry: Entry {
    is_current(entry, register)
      and entry.group == fingerprint
      and (is_changed(entry.document.original.digest, register, groups)
        or is_taken_back(entry, register, groups))
  }
}

// The document is current, and the sheet doesn't change its decision.
pub spec fn stands(document: Document, register: Register, groups: [Group]) -> Bool {
  opaque
  any entry: Entry {
    is_current(entry, register)
      and not is_changed(entry.document.original.digest, register, groups)
      and document
        == if is_due(entry.group, register, groups) {
          Document { ..entry.document, encloses_kept_back: false }
        } else {
          entry.document
        }
  }
}

pub spec fn are_standing(reviewed: [Reviewed], register: Register, groups: [Group]) -> Bool {
  every document: Document {
    stands(document, register, groups) == any each in reviewed { each.document == document }
  }
}

pub spec fn is_recalled_version(file: Digest, register: Register, groups: [Group]) -> Bool {
  opaque
  any document: Document {
    (is_change(document, register, groups) and recalls.takes_back_version(document, file, register))
      or (stands(document, register, groups) and recalls.keeps_recalled(document, file, register))
  }
}

pub fn find(register: Register, groups: [Group]) -> Changes {
  claim if groups.all(group => group.requests.is_empty()) { succeeds }

  claim if succeeds {
    every group: Digest { result.due.has(group) == is_due(group, register, groups) }
  }

  claim if succeeds {
    every entry: Entry {
      result.replaced.has(entry)
        == (is_current(entry, register) and is_due(entry.group, register, groups))
    }
  }

  claim if succeeds { are_standing(result.standing, register, groups) }

  // Every copy of a recalled file is recalled, even if it has been replaced, but only once.
  claim if succeeds {
    every page: Page {
      result.recalls.has(page) == is_recalled_at(page, register, groups)
    }
  }

  // After a clawback, the other side has no copy of the original that hasn't been recalled.
  claim if succeeds {
    every row: Document {
      every entry: Entry {
        if is_change(row, register, groups)
            and row.decision is not :release
            and is_issued(entry, register)
            and hands_over(entry.document, row.original.digest) {
          result.recalls.has(entry.first_page) or history.was_recalled(entry.first_page, register)
        }
      }
    }
  }

  // Nor any copy of a blacked-out container that was issued above it, and that can't go out again.
  claim if succeeds {
    every row: Document {
      every outer: Entry {
        if is_change(row, register, groups)
            and row.decision is not :release
            and history.was_above(outer, row.original.digest, register)
            and outer.document.container_version() is some(version) {
          result.recalled_versions.has(version.digest) and every entry: Entry {
            if is_issued(entry, register) and hands_over(entry.document, version.digest) {
              result.recalls.has(entry.first_page)
                or history.was_recalled(entry.first_page, register)
            }
          }
        }
      }
    }
  }

  claim if succeeds {
    every file: Digest {
      result.recalled_versions.has(file) == is_recalled_version(file, register, groups)
    }
  }

  issued = history.of(register)
  survey = Survey(register, groups, issued)
  standing = survey.standing()
  Changes {
    due: survey.due,
    replaced: survey.replaced(),
    recalls: survey.recalled.pages(),
    recalled_versions: survey.recalled_versions(standing),
    standing,
  }
}

// What a case has issued, and how a sheet's changes bear on it.
type Survey {
  register: read Register,
  groups: [Group],
  issued: [Issued],
  changed: Set<Digest>,  // The originals that get another decision.
  recalled: Recalled,
  due: Set<Digest>,
}
  claim history.lists(@issued, @register) and identical(@recalled.register, @register)
  claim every file: Digest { @changed.has(file) == is_changed(file, @register, @groups) }
  claim every file: Digest {
    @recalled.files.has(file) == is_recalled_now(file, @register, @groups)
  }
  claim every file: Digest {
    @recalled.versions.has(file) == any row: Document {
      is_change(row, @register, @groups) and recalls.takes_back_version(row, file, @register)
    }
  }
  claim every group: Digest { @due.has(group) == is_due(group, @register, @groups) }

fn Survey.new(register: Register, groups: [Group], issued: [Issued]) -> Survey {
  proved require history.lists(issued, register)
  claim if groups.all(group => group.requests.is_empty()) { succeeds }
  claim if succeeds {
    identical(result.register, register) and identical(result.groups, groups)
  }

  rows = replaces_cells.changing_rows(register.prefix, issued, groups)
  prove every row: Document { rows.has(row) == is_change(row, register, groups) }
  changed = Set.of(rows.map(row => row.original.digest))
  prove every file: Digest { changed.has(file) == is_changed(file, register, groups) }
  recalled = Recalled(register, issued, rows)
  prove every file: Digest {
    recalled.files.has(file) == is_recalled_now(file, register, groups)
  }

  due = groups_affected(issued, changed, recalled.files)
  Survey { register, groups, issued, changed, recalled, due }
}

fn groups_affected(issued: [Issued], changed: Set<Digest>, recalled: Set<Digest>) -> Set<Digest> {
  claim every group: Digest {
    result.has(group) == any each in issued {
      each.is_current
        and each.entry.group == group
        and (changed.has(each.entry.document.original.digest)
          or each.entry.document.hands_over_any(recalled))
    }
  }

  if changed.is_empty() and recalled.is_empty() { return Set() }

  affected = issued.filter(each => {
    document = each.entry.document
    each.is_current and (changed.has(document.original.digest) or document.hands_over_any(recalled))
  })

  Set.of(affected.map(each => each.entry.group))
}

fn Survey.replaced(self) -> List<Entry> {
  claim every entry: Entry {
    result.has(entry) == (is_current(entry, @register) and is_due(entry.group, @register, @groups))
  }

  @issued.filter(each => each.is_current and @due.has(each.entry.group)).map(each => each.entry)
}

fn Survey.recalled_versions(self, standing: [Reviewed]) -> Map<Digest, Ruling> {
  proved require are_standing(standing, @register, @groups)
  claim every file: Digest {
    result.has(file) == is_recalled_version(file, @register, @groups)
  }

  // Each has gone out, so there's a copy for its ruling to cite.
  prove every file: Digest {
    if is_recalled_version(file, @register, @groups) {
      any entry: Entry {
        is_issued(entry, @register) and hands_over(entry.document, file)
      }
    }
  }

  @recalled.rulings(standing)
}

fn Survey.standing(self) -> List<Reviewed> {
  claim are_standing(result, @register, @groups)

  @issued
    .filter(each => each.is_current and not @changed.has(each.entry.document.original.digest))
    .map(each => decision_of(each, @due))
}

// A document that goes out again keeps its decision, but its new row says what it encloses.
fn decision_of(issued: Issued, due: Set<Digest>) -> Reviewed {
  var document = issued.entry.document
  if due.has(issued.entry.group) { document.encloses_kept_back = false }
  Reviewed { document, origin: :installment(issued.installment) }
}
