// Lays out an issued delivery again from the register, and decides whether it may still go out.
import ./changes
import ./conflicts { Conflict, Conflicts, Reviewed }
import ./counterparts
import ./delivery { Item, stands_for }
import ./documents { Digest, is_approved, Source }
import ./enclosures
import ./hidden_files
import ./history { is_issued }
import ./inventory { Inventory }
import ./kept_back { is_kept_back, KeptBack }
import ./names
import ./numbering { Entry }
import ./planning
import ./register { Register }

// A document of the delivery that can't go out. If it has no conflict, its page was once recalled.
pub data Objection { first_page: Text, conflict: Conflict? }

pub data Barred { objections: List<Objection> }

// An issued delivery that may go out again. Only `make` gives one.
pub type Rebuild {
  pub readonly name: Text,
  pub readonly entries: List<Entry>,
  pub readonly items: List<Item>,
}

// The file has been handed over before, and nothing keeps an identical one back today.
pub spec fn may_go_out_again(file: Source, register: Register) -> Bool {
  (any entry: Entry {
    is_issued(entry, register) and is_approved(file, entry.document)
  }) and not is_kept_back(file.digest, register, [])
}

// Returns the position of the installment that has exactly this name.
pub fn find(register: Register, name: Str) -> Int? {
  claim if result is some(at) {
    0 <= at < register.installments.size and names.installment(at + 1) == name
  }

  for at in 0..register.installments.size {
    if names.installment(at + 1) == name { return at }
  }

  none
}

// A rebuilt delivery is handed over like any other, so it's judged by today's decisions. `missed`
// comes from `missed_containers.find`.
pub fn make(register: Register, at: Int, missed: Set<Digest>) -> Rebuild {
  require 0 <= at < register.installments.size
  claim if succeeds {
    result.name == names.installment(at + 1) and result.items == lay_out(register, at)
  }

  // A page is only recalled once, so nobody would ask for it back if it went out again.
  claim if succeeds {
    result.entries == register.installments[at].entries
      and every entry in result.entries { not history.was_recalled(entry.first_page, register) }
  }

  claim if succeeds {
    every item in result.items {
      if item.contents is :copy_of(file) { may_go_out_again(file, register) }
    }
  }

  entries = register.installments[at].entries
  check_parents(entries)
  today = changes.find(register, [])
  rows = planning.rows_that_count(register.blocked_rows, [])
  kept = kept_back.find(today, rows)
  check_decisions(register, at, kept, conflicts.find(today.standing + rows))

  var known = Inventory(register, [])
  known.add_missed(missed)
  hidden_files.check(entries, known, enclosures.remembered(register), kept)
  Rebuild { name: names.installment(at + 1), entries, items: lay_out(register, at) }
}

// The index gives each parent's page, which a damaged register may have lost.
fn check_parents(entries: [Entry]) {
  ids = Set.of(entries.map(entry => entry.document.id))
  for entry in entries {
    parent = entry.document.parent else continue
    if not ids.has(parent) { fail counterparts.Mismatch { page: entry.first_page } }
  }
}

fn check_decisions(register: Register, at: Int, kept: KeptBack, found: Conflicts) {
  proved require every file: Digest { kept.has(file) == is_kept_back(file, register, []) }
  claim if succeeds {
    every entry in register.installments[at].entries {
      not history.was_recalled(entry.first_page, register)
        and if entry.document.approved() is some(file) { not kept.has(file.digest) }
    }
  }

  recalled = Set.of(register.recalls())
  objections = register.installments[at].entries.filter_map(entry => {
    issued = Reviewed { document: entry.document, origin: :installment(at + 1) }
    conflict = conflict_with(issued, kept, found)
    if conflict is none and not recalled.has(entry.first_page) { return none }
    Objection { first_page: names.page(register.prefix, entry.first_page), conflict }
  })

  if not objections.is_empty() { fail Barred { objections } }
}

// An old decision needn't be today's: a placeholder may go out again after its original's release.
fn conflict_with(issued: Reviewed, kept: KeptBack, found: Conflicts) -> Conflict? {
  if issued.document.approved() is some(file) and kept.get(file.digest) is some(ruling) {
    return Conflict { one: ruling, other: conflicts.ruling_on(file, :goes_out, issued) }
  }

  try conflicts.conflict_over(found, issued.document)
}

// Returns the files that the installment at this position was issued with.
pub fn lay_out(register: Register, at: Int) -> List<Item> {
  require 0 <= at < register.installments.size

  // Each document has its file or placeholder, in order, and the rest are generated.
  spec entries = register.installments[at].entries
  claim if succeeds {
    result.size > entries.size
      and (every position, entry in entries { stands_for(result[position], entry.document) })
      and every item in result[entries.size..] { item.contents is :written(_) }
  }

  installment = register.installments[at]
  replacements = counterparts.pair(history.replaced_by(register, at), installment.entries)
  recalls = delivery.recalls_at(register, installment.recalls)
  delivery.lay_out(register.prefix, installment.entries)
    + delivery.notices(register.prefix, replacements, recalls)
}
