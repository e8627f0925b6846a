// Looks for the harm itself, by what the sheets have said and what has gone out. The model is only
// used to draw the sheets, and to fill in their `replaces` cells.
import ./documents { Digest, Document, Source }
import ./history
import ./model { Edit, edited, File, Model, ModelRow, nested_sheet, overlapping_sheet }
import ./numbering { Entry }
import ./proposal
import ./rebuilding
import ./register { Register }
import ./samples { groups_of }
import ./warnings

// Returns each container, by its hash, with the originals that are below it at any depth.
fn nesting_in(rows: [Document], files_of: fn(Document) -> List<Source>) -> List<(Digest, Digest)> {
  by_id = Map.of(rows, row => (row.id, row))
  var pairs = List<(Digest, Digest)>()
  for row in rows {
    var parent = copy row.parent
    while parent is some(id) {
      outer = by_id[id]
      for file in files_of(outer) {
        if file.is_container { pairs.push((file.digest, row.original.digest)) }
      }

      parent = outer.parent
    }
  }

  pairs
}

fn approved_files(row: Document) -> List<Source> {
  if row.approved() is some(file) { [file] } else { [] }
}

fn kept_back_by(rows: [Document]) -> List<Digest> {
  rows.filter(row => row.decision is not :release).map(row => row.original.digest)
}

// Returns these files, and each container that has one of them inside it.
fn revealing(files: [Digest], nesting: [(Digest, Digest)]) -> Set<Digest> {
  Set.of(files + nesting.filter(((_, inner)) => files.has(inner)).map(((outer, _)) => outer))
}

fn hands_over_any(entry: Entry, files: Set<Digest>) -> Bool {
  entry.document.approved() is some(file) and files.has(file.digest)
}

fn expect_no_leak(first: [ModelRow], changes: [Edit]) {
  var register = Register("P", 1), case = Model {}, rows = copy first
  var recorded = List<(Digest, Digest)>(), delivered = List<(Digest, Digest)>()
  for step in 0..=changes.size {
    if step > 0 { rows = edited(rows, changes[step - 1]) }
    groups = groups_of(case.lines(rows))
    _ = case.issue(rows)
    proposed = proposal.make(register, groups) catch _ { continue }
    plan = proposed.plan

    // The sheet has taken back what an earlier one said, so that's all that can be checked.
    if warnings.lines(register, plan).any(line => line.contains("an earlier sheet had")) { return }

    listed = groups.flat_map(group => group.documents)
    recorded.append(nesting_in(listed, row => approved_files(row) + [row.original]))
    delivered.append(nesting_in(plan.entries.map(entry => entry.document), approved_files))
    proposed.record_in(edit register)

    issued = history.of(register)
    withheld = kept_back_by(issued.filter(each => each.is_current).map(each => each.entry.document))
    secret = revealing(withheld + kept_back_by(register.blocked_rows), recorded)
    expect not plan.entries.any(entry => hands_over_any(entry, secret))

    for at in 0..register.installments.size {
      rebuilt = rebuilding.make(register, at, Set()) catch _ { continue }
      expect not rebuilt.entries.any(entry => hands_over_any(entry, secret))
      expect not rebuilt.entries.any(entry => register.recalls().has(entry.first_page))
    }

    // A new row may withhold a version that has been replaced, but that's no clawback.
    to_return = revealing(withheld.filter(file => was_released(file, register)), delivered)
    expect issued.all(each => each.is_recalled or not hands_over_any(each.entry, to_return))
  }
}

fn was_released(file: Digest, register: Register) -> Bool {
  register.documents().any(each => each.original.digest == file and each.decision is :release)
}

type Edits = List<Edit> where it.size <= 12

test "no kept-back file goes out or stays out, even inside a container" (
  innermost: File,
  changes: Edits,
) {
  set_time_limit(120s)
  expect_no_leak(each(nested_sheet(innermost), overlapping_sheet()), changes)
}
