// Finds identical files whose decisions conflict.
import ./documents { Decision, Digest, Document, hands_over, keeps_back }

pub type Origin = this_sheet | installment(Int) | blocked_earlier

// A document whose decision counts, and where that decision was made.
pub data Reviewed { document: Document, origin: Origin }

// What a decision means for one file. A redaction rules on two: the original is to be replaced, and
// the blacked-out version goes out.
pub type Stance = goes_out | withheld | encloses_kept_back | replaced_by(Digest) | recalled

pub data Ruling { file: Digest, path: Text, stance: Stance, id: Text, origin: Origin }

// Two rulings that differ about the same file.
pub data Conflict { one: Ruling, other: Ruling }

pub type Conflicts = Map<Digest, Conflict>

// Two different blacked-out versions conflict too, since each may show what the other hides.
pub spec fn is_same_decision(a: Decision, b: Decision) -> Bool {
  if a is :redact(one) and b is :redact(other) { one.digest == other.digest } else { a == b }
}

// The version that `a` hands over is a file that `b` keeps back.
pub spec fn exposes(a: Document, b: Document) -> Bool {
  a.approved() is some(file) and keeps_back(b, file.digest)
}

pub spec fn disagree(a: Document, b: Document) -> Bool {
  (a.original.digest == b.original.digest and not is_same_decision(a.decision, b.decision))
    or exposes(a, b)
    or exposes(b, a)
}

pub fn find(reviewed: [Reviewed]) -> Conflicts {
  claim every one in reviewed {
    is_contested(result, one.document)
      == any other in reviewed { disagree(one.document, other.document) }
  }

  rulings = reviewed.flat_map(rulings_of)
  found = among(rulings)

  // A document is contested just when a file that it rules on is.
  prove every one in reviewed {
    is_contested(found, one.document) == any ruling in rulings_of(one) { found.has(ruling.file) }
  }

  prove every one in reviewed {
    (any ruling in rulings_of(one) { found.has(ruling.file) })
      == any other in reviewed { clash(rulings_of(one), rulings_of(other)) }
  }

  // Two documents' rulings clash just when the documents disagree.
  prove every one in reviewed {
    every other in reviewed {
      disagree(one.document, other.document) == clash(rulings_of(one), rulings_of(other))
    }
  }

  found
}

// Only a row conflicts with a recall, since an issued copy of a recalled version is being replaced.
pub fn find_with_recalls(
  issued: [Reviewed],
  take rows: List<Reviewed>,
  recalled: Map<Digest, Ruling>,
) -> Conflicts {
  claim every one in old rows {
    is_contested(result, one.document)
      == ((one.document.approved() is some(file) and recalled.has(file.digest))
        or (any other in issued { disagree(one.document, other.document) })
        or any other in old rows { disagree(one.document, other.document) })
  }

  var reviewed = copy issued
  reviewed.append(rows)
  var found = find(reviewed)
  add_recalls(edit found, recalled, reviewed[issued.size..])
  found
}

// Adds a conflict between each recalled version and the first of `rows` to hand it over.
fn add_recalls(edit found: Conflicts, recalled: Map<Digest, Ruling>, rows: [Reviewed]) {
  claim every file: Digest {
    found.has(file)
      == ((old found).has(file)
        or (recalled.has(file) and any row in rows { hands_over(row.document, file) }))
  }

  for row in reverse rows {
    file = row.document.approved() else continue
    recall = recalled.get(file.digest) else continue
    found[file.digest] = Conflict { one: recall, other: ruling_on(file, :goes_out, row) }
  }
}

spec fn clash(these: [Ruling], those: [Ruling]) -> Bool {
  any a in these {
    any b in those { a.file == b.file and a.stance != b.stance }
  }
}

pub fn is_contested(conflicts: Conflicts, document: Document) -> Bool {
  conflict_over(conflicts, document) is not none
}

// Returns a conflict over the document's original or its blacked-out version.
pub fn conflict_over(conflicts: Conflicts, document: Document) -> read Conflict? {
  if document.decision is :redact(version) and conflicts.has(version.digest) {
    return conflicts.get(version.digest)
  }

  conflicts.get(document.original.digest)
}

pub fn rulings_of(reviewed: Reviewed) -> List<Ruling> {
  original = reviewed.document.original
  match reviewed.document.decision {
    :release if reviewed.document.encloses_kept_back => [
      ruling_on(original, :goes_out, reviewed),
      ruling_on(original, :encloses_kept_back, reviewed),
    ]
    :release => [ruling_on(original, :goes_out, reviewed)]
    :withhold => [ruling_on(original, :withheld, reviewed)]
    :redact(version) if reviewed.document.encloses_kept_back and version.is_container => [
      ruling_on(original, :replaced_by(version.digest), reviewed),
      ruling_on(version, :goes_out, reviewed),
      ruling_on(version, :encloses_kept_back, reviewed),
    ]
    :redact(version) => [
      ruling_on(original, :replaced_by(version.digest), reviewed),
      ruling_on(version, :goes_out, reviewed),
    ]
  }
}

pub fn ruling_on(file: documents.Source, take stance: Stance, by: Reviewed) -> Ruling {
  Ruling { file: file.digest, path: file.path, stance, id: by.document.id, origin: by.origin }
}

fn among(rulings: [Ruling]) -> Conflicts {
  claim every a in rulings {
    result.has(a.file) == any b in rulings { a.file == b.file and a.stance != b.stance }
  }

  var first_rulings = Map<Digest, Int>(), conflicts: Conflicts = Map()
  for at, ruling in rulings {
    invariant every file, position in first_rulings {
      0 <= position < at and rulings[position].file == file
    }

    invariant every done in rulings[..at] {
      first_rulings.get(done.file) is some(position)
        and (conflicts.has(done.file) or done.stance == rulings[position].stance)
    }

    invariant every file, conflict in conflicts {
      rulings.has(conflict.one)
        and rulings.has(conflict.other)
        and conflict.one.file == file
        and conflict.other.file == file
        and conflict.one.stance != conflict.other.stance
    }

    first = rulings[first_rulings.get_or_insert(ruling.file, at)]
    if first.stance != ruling.stance and not conflicts.has(ruling.file) {
      conflicts[ruling.file] = Conflict { one: first, other: ruling }
    }
  }

  conflicts
}
