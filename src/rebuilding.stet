// Lays out an issued delivery again from the register, and decides whether it may still go out.
import ./changes
import ./conflicts { Conflict, Conflicts, Reviewed, Ruling }
import ./counterparts
import ./delivery { Item }
import ./documents { Digest }
import ./enclosures
import ./history
import ./names
import ./numbering { Entry }
import ./register { Register }

// A document of the delivery that today's decisions don't let out.
pub data Objection { first_page: Text, conflict: Conflict }

pub data Barred { objections: List<Objection> }

// An issued delivery that may go out again. Only `make` gives one.
pub type Rebuild {
  pub readonly name: Text,
  pub readonly entries: List<Entry>,
  pub readonly items: List<Item>,
}

// Returns the position of the installment that has exactly this name.
pub fn find(register: Register, name: Str) -> Int? {
  for at in 0..register.installments.size {
    if names.installment(at + 1) == name { return at }
  }

  none
}

// A rebuilt delivery is handed over like any other, so it's judged by today's decisions. `missed`
// comes from `collection.missed_containers`.
pub fn make(register: Register, at: Int, missed: Set<Digest>) -> Rebuild {
  require 0 <= at < register.installments.size

  entries = register.installments[at].entries
  check_parents(entries)
  today = changes.find(register, [])
  decided = today.standing + register.held.map(document => Reviewed { document, origin: :held })
  kept_back = conflicts.keeping_back(decided, today.recalled_versions)
  check_decisions(register, at, kept_back, conflicts.find(decided))
  enclosures.check_issued(register, entries, Set.of(kept_back.keys()), missed)
  Rebuild { name: names.installment(at + 1), entries, items: lay_out(register, at) }
}

// The index gives each parent's page, which a damaged register may have lost.
fn check_parents(entries: [Entry]) {
  ids = Set.of(entries.map(entry => entry.document.id))
  for entry in entries {
    parent = entry.document.parent else continue
    if not ids.has(parent) { fail counterparts.Mismatch { page: entry.first_page } }
  }
}

fn check_decisions(register: Register, at: Int, kept_back: Map<Digest, Ruling>, found: Conflicts) {
  objections = register.installments[at].entries.filter_map(entry => {
    issued = Reviewed { document: entry.document, origin: :installment(at + 1) }
    conflict = try conflict_with(issued, kept_back, found)
    Objection { first_page: names.page(register.prefix, entry.first_page), conflict }
  })

  if not objections.is_empty() { fail Barred { objections } }
}

// An old decision needn't be today's: a placeholder may go out again after its original's release.
fn conflict_with(issued: Reviewed, kept_back: Map<Digest, Ruling>, found: Conflicts) -> Conflict? {
  if issued.document.approved() is some(file) and kept_back.get(file.digest) is some(ruling) {
    return Conflict { one: ruling, other: conflicts.ruling_on(file, :goes_out, issued) }
  }

  try conflicts.conflict_over(found, issued.document)
}

// Returns the files that the installment at this position was issued with.
pub fn lay_out(register: Register, at: Int) -> List<Item> {
  require 0 <= at < register.installments.size

  installment = register.installments[at]
  replacements = counterparts.pair(history.replaced_by(register, at), installment.entries)
  recalls = delivery.recalls_at(register, installment.recalls)
  delivery.lay_out(register.prefix, installment.entries)
    + delivery.notices(register.prefix, replacements, recalls)
}
