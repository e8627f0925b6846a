// Decides which groups go into the next installment, and numbers them.
import ./conflicts { Conflicts, Reviewed, disagree, exposes, is_contested }
import ./documents { Digest, Document, Group }
import ./numbering { Entry, fingerprint_for_each, runs_from }
import ./register { Register }

pub type Outcome = included | repeated | blocked

pub data Verdict { group: Group, outcome: Outcome }

pub data Plan {
  verdicts: List<Verdict>,  // One for each group, in the sheet's order.
  conflicts: Conflicts,
  entries: List<Entry>,
  held: List<Document>,  // What the register holds once this plan has been issued.
}

// A later sheet mends a blocked row by listing the same file under the same id. A copy at another
// path won't do, since sheets may use the same ids for different rows.
spec fn is_restated(document: Document, groups: [Group]) -> Bool {
  any group in groups {
    any each in group.documents {
      each.id == document.id
        and each.original.path == document.original.path
        and each.original.digest == document.original.digest
    }
  }
}

// The document is in the sheet, was blocked earlier and hasn't been mended, or has been issued.
pub spec fn is_known(document: Document, register: Register, groups: [Group]) -> Bool {
  (any group in groups { group.documents.has(document) })
    or (register.held.has(document) and not is_restated(document, groups))
    or any installment in register.installments {
      any entry in installment.entries { entry.document == document }
    }
}

spec fn exposes_original(a: Document, b: Document) -> Bool {
  exposes(a, b) and a.approved() is some(file) and file.digest == b.original.digest
}

spec fn is_released(path: Str, groups: [Group]) -> Bool {
  any group in groups {
    any each in group.documents { each.original.path == path and each.decision is :release }
  }
}

spec fn was_issued(fingerprint: Digest, register: Register) -> Bool {
  any installment in register.installments {
    any entry in installment.entries { entry.group == fingerprint }
  }
}

pub fn make(register: Register, groups: [Group]) -> Plan {
  // Nothing that's handed over is identical to a file that anyone has decided to keep back.
  claim if succeeds {
    every entry in result.entries {
      every other: Document {
        if is_known(other, register, groups) { not exposes(entry.document, other) }
      }
    }
  }

  // An original that a blocked row keeps back is only handed over if the sheet releases that very
  // file.
  claim if succeeds {
    every entry in result.entries {
      every blocked in register.held {
        if exposes_original(entry.document, blocked) { is_released(blocked.original.path, groups) }
      }
    }
  }

  // No group goes out if one of its documents disagrees with another.
  claim if succeeds {
    every verdict in result.verdicts {
      every document in verdict.group.documents {
        every other: Document {
          if is_known(other, register, groups) and disagree(document, other) {
            verdict.outcome is :blocked
          }
        }
      }
    }
  }

  // No group is blocked without such a disagreement.
  claim if succeeds {
    every verdict in result.verdicts {
      if verdict.outcome is :blocked {
        any document in verdict.group.documents {
          any other: Document {
            is_known(other, register, groups) and disagree(document, other)
          }
        }
      }
    }
  }

  // Any other group is dropped just when the same one is in the register, or is included before it.
  claim if succeeds {
    every at, verdict in result.verdicts {
      verdict.outcome is :blocked
        or (verdict.outcome is :repeated)
          == (was_issued(verdict.group.fingerprint, register)
            or includes(result.verdicts[..at], verdict.group.fingerprint))
    }
  }

  // What's held is the rows that are blocked now, and those blocked earlier that aren't mended.
  claim if succeeds {
    every document: Document {
      result.held.has(document)
        == ((register.held.has(document) and not is_restated(document, groups))
          or any verdict in result.verdicts {
            verdict.outcome is :blocked and verdict.group.documents.has(document)
          })
    }
  }

  claim if succeeds {
    every entry in result.entries {
      any group in groups { group.documents.has(entry.document) }
    }
  }

  // Each entry has its own group's fingerprint, which later sheets are compared with.
  claim if succeeds {
    result.entries.map(entry => entry.group)
      == groups_with(result.verdicts, :included).flat_map(fingerprint_for_each)
  }

  // The installment is exactly the included groups, each one whole, and it leaves no gap.
  claim if succeeds {
    result.verdicts.map(verdict => verdict.group) == groups
      and result.entries.map(entry => entry.document)
        == groups_with(result.verdicts, :included).flat_map(group => group.documents)
      and runs_from(register.next_page(), result.entries)
  }

  found = conflicts.find(decisions_that_count(register, groups))
  verdicts = judge(groups, found, issued_fingerprints(register))
  entries = numbering.number(register.next_page(), groups_with(verdicts, :included))
  prove every entry in entries { entries.map(each => each.document).has(entry.document) }
  prove every entry in entries {
    any verdict in verdicts {
      verdict.outcome is :included and verdict.group.documents.has(entry.document)
    }
  }

  proof mending_releases(entries, register, groups)
  held = still_held(register, groups) + blocked_documents(verdicts)
  Plan { verdicts, conflicts: found, entries, held }
}

// A blocked row that no longer counts has been restated, and the new row does count.
proof fn mending_releases(entries: [Entry], register: Register, groups: [Group]) {
  require every entry in entries {
    every other: Document {
      if is_known(other, register, groups) { not exposes(entry.document, other) }
    }
  }

  claim every entry in entries {
    every blocked in register.held {
      if exposes_original(entry.document, blocked) { is_released(blocked.original.path, groups) }
    }
  }

  prove every group in groups {
    every each in group.documents { is_known(each, register, groups) }
  }
}

pub fn blocked_documents(verdicts: [Verdict]) -> List<Document> {
  claim every document: Document {
    result.has(document) == any verdict in verdicts {
      verdict.outcome is :blocked and verdict.group.documents.has(document)
    }
  }

  groups_with(verdicts, :blocked).flat_map(group => group.documents)
}

// Returns the documents that were blocked earlier, and that this sheet leaves out.
pub fn still_held(register: Register, groups: [Group]) -> List<Document> {
  claim every document: Document {
    result.has(document) == (register.held.has(document) and not is_restated(document, groups))
  }

  listed = Set.of(groups.flat_map(group => group.documents).map(row_key))
  register.held.filter(document => not listed.has(row_key(document)))
}

pub fn row_key(document: Document) -> (Text, Text, Digest) {
  (document.id, document.original.path, document.original.digest)
}

pub fn groups_with(verdicts: [Verdict], outcome: Outcome) -> List<Group> {
  verdicts.filter(verdict => verdict.outcome == outcome).map(verdict => verdict.group)
}

fn decisions_that_count(register: Register, groups: [Group]) -> List<Reviewed> {
  claim every document: Document {
    if is_known(document, register, groups) {
      any each in result { each.document == document }
    }
  }

  claim every each in result { is_known(each.document, register, groups) }

  var reviewed = List<Reviewed>()
  for at, installment in register.installments {
    reviewed.append(installment.entries.map(entry => {
      Reviewed { document: entry.document, origin: :installment(at + 1) }
    }))
  }

  reviewed.append(still_held(register, groups)
    .map(document => Reviewed { document, origin: :held }))
  reviewed + groups
    .flat_map(group => group.documents)
    .map(document => Reviewed { document, origin: :this_sheet })
}

fn issued_fingerprints(register: Register) -> Set<Digest> {
  claim every fingerprint: Digest { result.has(fingerprint) == was_issued(fingerprint, register) }

  Set.of(register.installments.flat_map(installment => installment.entries.map(each => each.group)))
}

// A conflict comes first, so that dropping a repeat never hides one.
fn judge(groups: [Group], found: Conflicts, issued: Set<Digest>) -> List<Verdict> {
  claim result.map(verdict => verdict.group) == groups
  claim every verdict in result {
    (verdict.outcome is :blocked) == verdict.group.documents.any(each => is_contested(found, each))
  }

  // A group is dropped just when the same group has been issued, or is included before it.
  claim every at, verdict in result {
    verdict.outcome is :blocked
      or (verdict.outcome is :repeated)
        == (issued.has(verdict.group.fingerprint)
          or includes(result[..at], verdict.group.fingerprint))
  }

  var verdicts = List<Verdict>(), seen = copy issued
  for group in groups {
    invariant every fingerprint: Digest {
      seen.has(fingerprint) == (issued.has(fingerprint) or includes(verdicts, fingerprint))
    }

    outcome: Outcome = if group.documents.any(each => is_contested(found, each)) {
      :blocked
    } else if seen.has(group.fingerprint) {
      :repeated
    } else {
      :included
    }

    if outcome is :included { seen.add(group.fingerprint) }
    verdicts.push(Verdict { group, outcome })
  }

  verdicts
}

spec fn includes(verdicts: [Verdict], fingerprint: Digest) -> Bool {
  any verdict in verdicts {
    verdict.outcome is :included and verdict.group.fingerprint == fingerprint
  }
}
