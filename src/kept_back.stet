// Finds the files that may not go out. An issue and a rebuild both ask here.
import ./changes { Changes, is_recalled_version }
import ./conflicts { Reviewed, Ruling, rulings_of }
import ./documents { Digest, Document, Group, keeps_back }
import ./history { is_current }
import ./numbering { Entry }
import ./planning { is_known }
import ./register { Register }

// Each file that's kept back, with the ruling that a refusal cites for it.
pub type KeptBack = Map<Digest, Ruling>

// The file is a recalled version, or a decision that counts keeps an identical one back.
pub spec fn is_kept_back(file: Digest, register: Register, groups: [Group]) -> Bool {
  is_recalled_version(file, register, groups) or any document: Document {
    is_known(document, register, groups) and keeps_back(document, file)
  }
}

// With no sheet, every current document and every blocked row counts.
pub proof fn without_a_sheet(file: Digest, register: Register) {
  claim is_kept_back(file, register, [])
    == (is_recalled_version(file, register, [])
      or (any entry: Entry {
        is_current(entry, register) and keeps_back(entry.document, file)
      })
      or any row in register.blocked_rows { keeps_back(row, file) })
}

// `rows` come from `planning.rows_that_count`. A recall is cited before an issued decision, and
// that before a row.
pub fn find(changed: Changes, rows: [Reviewed]) -> KeptBack {
  claim every file: Digest {
    result.has(file)
      == (changed.recalled_versions.has(file)
        or (any each in changed.standing { keeps_back(each.document, file) })
        or any each in rows { keeps_back(each.document, file) })
  }

  var found = copy changed.recalled_versions
  add_rulings(edit found, changed.standing)
  add_rulings(edit found, rows)
  found
}

fn add_rulings(edit found: KeptBack, reviewed: [Reviewed]) {
  claim every file: Digest {
    found.has(file)
      == ((old found).has(file) or any each in reviewed { keeps_back(each.document, file) })
  }

  for each in reviewed { add_rulings_of(edit found, each) }
}

fn add_rulings_of(edit found: KeptBack, reviewed: Reviewed) {
  claim every file: Digest {
    found.has(file) == ((old found).has(file) or keeps_back(reviewed.document, file))
  }

  // Most documents keep nothing back, so this saves making their rulings.
  if reviewed.document.decision is :release and not reviewed.document.encloses_kept_back { return }

  for ruling in take rulings_of(reviewed) {
    if ruling.stance is :goes_out { continue }
    file = copy ruling.file
    _ = found.get_or_insert(file, ruling)
  }
}
