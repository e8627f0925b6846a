// Decides which groups go into the next installment, and numbers them.
import ./changes { Changes, is_changed, is_due, is_recalled_version }
import ./conflicts { Conflict, Conflicts, Reviewed, disagree, exposes, is_contested }
import ./counterparts { Replacement }
import ./documents { Digest, Document, Group }
import ./history { is_current }
import ./kept_back { is_kept_back, KeptBack }
import ./names
import ./numbering { Entry, fingerprint_for_each, runs_from }
import ./register { Register }

pub type Outcome = included | repeated | blocked

pub data Verdict { group: Group, outcome: Outcome }

pub data Plan {
  verdicts: List<Verdict>,  // One for each group, in the sheet's order.
  conflicts: Conflicts,
  kept_back: KeptBack,
  entries: List<Entry>,
  blocked_rows: List<Document>,  // Those that the register has once this plan has been issued.
  changes: Changes,
  replacements: List<Replacement>,  // In the order of the earlier pages.
}

// A group that has to go out again, and can't. If it has no conflicts, the sheet doesn't list it.
pub data Stuck { first_page: Text, conflicts: List<Conflict> }

pub data Unreplaced { groups: List<Stuck> }

// A later sheet mends a blocked row by listing the same file under the same id. A copy at another
// path won't do, since sheets may use the same ids for different rows.
pub spec fn is_restated(document: Document, groups: [Group]) -> Bool {
  any group in groups {
    any each in group.documents {
      each.id == document.id
        and each.original.path == document.original.path
        and each.original.digest == document.original.digest
    }
  }
}

// The document is in the sheet, or was blocked earlier and hasn't been mended.
spec fn is_row(document: Document, register: Register, groups: [Group]) -> Bool {
  (any group in groups { group.documents.has(document) })
    or (register.blocked_rows.has(document) and not is_restated(document, groups))
}

// The document is such a row, or has an issued decision that still stands.
pub spec fn is_known(document: Document, register: Register, groups: [Group]) -> Bool {
  is_row(document, register, groups) or changes.stands(document, register, groups)
}

pub spec fn hands_over_recalled(document: Document, register: Register, groups: [Group]) -> Bool {
  document.approved() is some(file) and is_recalled_version(file.digest, register, groups)
}

spec fn exposes_original(a: Document, b: Document) -> Bool {
  exposes(a, b) and a.approved() is some(file) and file.digest == b.original.digest
}

spec fn is_released(path: Str, groups: [Group]) -> Bool {
  any group in groups {
    any each in group.documents { each.original.path == path and each.decision is :release }
  }
}

// Every current copy of its original has the same decision, unless a row changes that.
spec fn keeps_or_changes(document: Document, register: Register, groups: [Group]) -> Bool {
  is_changed(document.original.digest, register, groups) or every entry: Entry {
    if is_current(entry, register) and entry.document.original.digest == document.original.digest {
      conflicts.is_same_decision(document.decision, entry.document.decision)
    }
  }
}

spec fn was_issued(fingerprint: Digest, register: Register) -> Bool {
  any installment in register.installments {
    any entry in installment.entries { entry.group == fingerprint }
  }
}

pub fn make(register: Register, groups: [Group]) -> Plan {
  // Nothing that's handed over is identical to a file that anyone has decided to keep back.
  claim if succeeds {
    every entry in result.entries {
      every other: Document {
        if is_known(other, register, groups) { not exposes(entry.document, other) }
      }
    }
  }

  // An original that a blocked row keeps back is only handed over if the sheet releases that very
  // file.
  claim if succeeds {
    every entry in result.entries {
      every blocked in register.blocked_rows {
        if exposes_original(entry.document, blocked) { is_released(blocked.original.path, groups) }
      }
    }
  }

  // No group goes out if one of its documents disagrees with another.
  claim if succeeds {
    every verdict in result.verdicts {
      every document in verdict.group.documents {
        every other: Document {
          if is_known(other, register, groups) and disagree(document, other) {
            verdict.outcome is :blocked
          }
        }
      }
    }
  }

  // Nor does one that hands over a recalled version.
  claim if succeeds {
    every verdict in result.verdicts {
      every document in verdict.group.documents {
        if hands_over_recalled(document, register, groups) { verdict.outcome is :blocked }
      }
    }
  }

  claim if succeeds {
    every entry in result.entries { not hands_over_recalled(entry.document, register, groups) }
  }

  // No group is blocked for any other reason.
  claim if succeeds {
    every verdict in result.verdicts {
      if verdict.outcome is :blocked {
        any document in verdict.group.documents {
          hands_over_recalled(document, register, groups) or any other: Document {
            is_known(other, register, groups) and disagree(document, other)
          }
        }
      }
    }
  }

  // Any other group is dropped just when the same one is in the register and isn't to be
  // replaced, or is included before it.
  claim if succeeds {
    every at, verdict in result.verdicts {
      verdict.outcome is :blocked
        or (verdict.outcome is :repeated)
          == ((was_issued(verdict.group.fingerprint, register)
              and not is_due(verdict.group.fingerprint, register, groups))
            or includes(result.verdicts[..at], verdict.group.fingerprint))
    }
  }

  // The register gets the rows that are blocked now, and those blocked earlier that aren't mended.
  claim if succeeds {
    every document: Document {
      result.blocked_rows.has(document)
        == ((register.blocked_rows.has(document) and not is_restated(document, groups))
          or any verdict in result.verdicts {
            verdict.outcome is :blocked and verdict.group.documents.has(document)
          })
    }
  }

  claim if succeeds {
    every entry in result.entries {
      any group in groups { group.documents.has(entry.document) }
    }
  }

  // Each entry has its own group's fingerprint, which later sheets are compared with.
  claim if succeeds {
    result.entries.map(entry => entry.group)
      == groups_with(result.verdicts, :included).flat_map(fingerprint_for_each)
  }

  // The installment is exactly the included groups, each one whole, and it leaves no gap.
  claim if succeeds {
    result.verdicts.map(verdict => verdict.group) == groups
      and result.entries.map(entry => entry.document)
        == groups_with(result.verdicts, :included).flat_map(group => group.documents)
      and runs_from(register.next_page(), result.entries)
  }

  // An issued decision only changes by a row that names a current document.
  claim if succeeds {
    every entry in result.entries { keeps_or_changes(entry.document, register, groups) }
  }

  // Then no group is left with the old decision, or with a recalled file.
  claim if succeeds {
    every group: Digest {
      if is_due(group, register, groups) { includes(result.verdicts, group) }
    }
  }

  claim if succeeds {
    every file: Digest {
      result.kept_back.has(file) == is_kept_back(file, register, groups)
    }
  }

  // The changes are passed on as they were found, so all that `changes.find` claims holds of them.
  claim if succeeds { identical(result.changes, changes.find(register, groups)) }

  changed = changes.find(register, groups)
  unmended = still_blocked(register, groups)
  rows = rows_that_count(unmended, groups)
  prove every document: Document {
    is_row(document, register, groups) == any each in rows { each.document == document }
  }

  kept = kept_back.find(changed, rows)
  prove every file: Digest { kept.has(file) == is_kept_back(file, register, groups) }
  found = conflicts.find_with_recalls(changed.standing, rows, changed.recalled_versions)
  prove every group in groups {
    every document in group.documents {
      is_contested(found, document)
        == (hands_over_recalled(document, register, groups) or any other: Document {
          is_known(other, register, groups) and disagree(document, other)
        })
    }
  }

  verdicts = judge(groups, found, issued_fingerprints(register).difference(changed.due))
  check_replaced(register.prefix, changed.replaced, verdicts, found)
  entries = numbering.number(register.next_page(), groups_with(verdicts, :included))
  proof entries_are_included(entries, verdicts)
  proof mending_releases(entries, register, groups)
  prove every entry in entries { keeps_or_changes(entry.document, register, groups) } by {
    agreeing_keeps(entry.document, register, groups)
  }

  blocked_rows = unmended + blocked_documents(verdicts)
  replacements = counterparts.pair(changed.replaced, entries)
  Plan {
    verdicts,
    conflicts: found,
    kept_back: kept,
    entries,
    blocked_rows,
    changes: changed,
    replacements,
  }
}

// A decision changes for every copy at once, or not at all.
fn check_replaced(prefix: Str, replaced: [Entry], verdicts: [Verdict], found: Conflicts) {
  claim succeeds == every entry in replaced { includes(verdicts, entry.group) }

  included = Set.of(verdicts.filter_map(verdict => {
    if verdict.outcome is :included { verdict.group.fingerprint } else { none }
  }))

  left = replaced.filter(entry => not included.has(entry.group))
  if not left.is_empty() {
    fail Unreplaced { groups: stuck_groups(prefix, left, verdicts, found) }
  }
}

fn stuck_groups(prefix: Str, left: [Entry], verdicts: [Verdict], found: Conflicts) -> List<Stuck> {
  blocked = groups_with(verdicts, :blocked).group_by(group => group.fingerprint)
  left.filter(entry => entry.document.parent is none).map(top => {
    var cited: Conflicts = Map()
    if blocked.get(top.group) is some(listings) {
      for document in listings[0].documents {
        conflict = conflicts.conflict_over(found, document) else continue
        cited[conflict.one.file] = conflict
      }
    }

    Stuck { first_page: names.page(prefix, top.first_page), conflicts: cited.values() }
  })
}

proof fn entries_are_included(entries: [Entry], verdicts: [Verdict]) {
  require entries.map(entry => entry.document)
    == verdicts
      .filter(verdict => verdict.outcome == :included)
      .map(verdict => verdict.group)
      .flat_map(group => group.documents)

  claim every entry in entries {
    any verdict in verdicts {
      verdict.outcome is :included and verdict.group.documents.has(entry.document)
    }
  }

  prove every entry in entries { entries.map(each => each.document).has(entry.document) }
}

proof fn agreeing_keeps(document: Document, register: Register, groups: [Group]) {
  require every other: Document {
    if is_known(other, register, groups) { not disagree(document, other) }
  }

  claim keeps_or_changes(document, register, groups)
}

// A blocked row that no longer counts has been restated, and the new row does count.
proof fn mending_releases(entries: [Entry], register: Register, groups: [Group]) {
  require every entry in entries {
    every other: Document {
      if is_known(other, register, groups) { not exposes(entry.document, other) }
    }
  }

  claim every entry in entries {
    every blocked in register.blocked_rows {
      if exposes_original(entry.document, blocked) { is_released(blocked.original.path, groups) }
    }
  }

  prove every group in groups {
    every each in group.documents { is_known(each, register, groups) }
  }
}

pub fn blocked_documents(verdicts: [Verdict]) -> List<Document> {
  claim every document: Document {
    result.has(document) == any verdict in verdicts {
      verdict.outcome is :blocked and verdict.group.documents.has(document)
    }
  }

  groups_with(verdicts, :blocked).flat_map(group => group.documents)
}

// Returns the documents that were blocked earlier, and that this sheet leaves out.
pub fn still_blocked(register: Register, groups: [Group]) -> List<Document> {
  claim every document: Document {
    result.has(document)
      == (register.blocked_rows.has(document) and not is_restated(document, groups))
  }

  listed = Set.of(groups.flat_map(group => group.documents).map(row_key))
  register.blocked_rows.filter(document => not listed.has(row_key(document)))
}

pub type RowKey = (Text, Text, Digest)

pub fn row_key(document: Document) -> RowKey {
  (document.id, document.original.path, document.original.digest)
}

pub fn groups_with(verdicts: [Verdict], outcome: Outcome) -> List<Group> {
  verdicts.filter(verdict => verdict.outcome == outcome).map(verdict => verdict.group)
}

pub fn rows_that_count(unmended: [Document], groups: [Group]) -> List<Reviewed> {
  claim every document: Document {
    (any each in result { each.document == document })
      == (unmended.has(document) or any group in groups { group.documents.has(document) })
  }

  earlier = unmended.map(document => Reviewed { document, origin: :blocked_earlier })
  earlier + groups
    .flat_map(group => group.documents)
    .map(document => Reviewed { document, origin: :this_sheet })
}

fn issued_fingerprints(register: Register) -> Set<Digest> {
  claim every fingerprint: Digest { result.has(fingerprint) == was_issued(fingerprint, register) }

  Set.of(register.installments.flat_map(installment => installment.entries.map(each => each.group)))
}

// A conflict comes first, so that dropping a repeat never hides one.
fn judge(groups: [Group], found: Conflicts, issued: Set<Digest>) -> List<Verdict> {
  claim result.map(verdict => verdict.group) == groups
  claim every verdict in result {
    (verdict.outcome is :blocked) == verdict.group.documents.any(each => is_contested(found, each))
  }

  // A group is dropped just when the same group has been issued, or is included before it.
  claim every at, verdict in result {
    verdict.outcome is :blocked
      or (verdict.outcome is :repeated)
        == (issued.has(verdict.group.fingerprint)
          or includes(result[..at], verdict.group.fingerprint))
  }

  var verdicts = List<Verdict>(), seen = copy issued
  for group in groups {
    invariant every fingerprint: Digest {
      seen.has(fingerprint) == (issued.has(fingerprint) or includes(verdicts, fingerprint))
    }

    outcome: Outcome = if group.documents.any(each => is_contested(found, each)) {
      :blocked
    } else if seen.has(group.fingerprint) {
      :repeated
    } else {
      :included
    }

    if outcome is :included { seen.add(group.fingerprint) }
    verdicts.push(Verdict { group, outcome })
  }

  verdicts
}

spec fn includes(verdicts: [Verdict], fingerprint: Digest) -> Bool {
  any verdict in verdicts {
    verdict.outcome is :included and verdict.group.fingerprint == fingerprint
  }
}
