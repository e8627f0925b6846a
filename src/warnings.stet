// What a preview points out about a plan. None of it changes what's issued.
import printf
import ./conflicts
import ./documents { Digest, Document }
import ./enclosures
import ./names
import ./numbering { Page }
import ./outline { Outline }
import ./planning { Plan }
import ./register { Register }

// `plan` was made from `register`, and hasn't been added to it yet.
pub fn lines(register: Register, plan: Plan) -> List<Text> {
  var found = moved_attachments(register, plan) + changed_page_counts(register, plan)
  if cites_earlier_block(plan) {
    found.push(
      "To mend a row that was blocked in an earlier sheet, list it again with the same id and file."
    )
  }

  found.map(line => printf.replace_control_chars(line))
}

fn moved_attachments(register: Register, plan: Plan) -> List<Text> {
  earlier = enclosures.remembered(register)
  if earlier.is_empty() { return [] }

  rows = plan.verdicts.flat_map(verdict => verdict.group.documents)
  listed = Outline(rows)
  moved = earlier.filter(each => listed.separates(each)).group_by(each => each.attachment.id)

  // Two rows are remembered once for each blacked-out version that has been blocked.
  var found = Set<Text>()
  for row in rows {
    around = moved.get(row.id) else continue
    found.extend(around.map(each => {
      "Warning: an earlier sheet had {name_of(row)} inside {name_of(each.container)}, "
        + "and this one doesn't. Check that it isn't there."
    }))
  }

  found.keys()
}

fn changed_page_counts(register: Register, plan: Plan) -> List<Text> {
  latest = latest_copies(register)
  plan.entries.filter_map(entry => {
    row = entry.document
    file = try row.approved()
    earlier = try latest.get(file.digest)
    if earlier.pages == row.pages { return none }
    "Warning: {file.path} ({row.id}) has a page count of {row.pages}, but an identical file had "
      + "{earlier.pages}, from {names.page(register.prefix, earlier.first_page)}."
  })
}

data Delivered { first_page: Page, pages: Int }

fn latest_copies(register: Register) -> Map<Digest, Delivered> {
  var latest = Map<Digest, Delivered>()
  for installment in register.installments {
    for entry in installment.entries {
      file = entry.document.approved() else continue
      latest[file.digest] = Delivered { first_page: entry.first_page, pages: entry.document.pages }
    }
  }

  latest
}

// A row's details in the log give the two sides of its conflict.
fn cites_earlier_block(plan: Plan) -> Bool {
  plan.verdicts.any(verdict => verdict.group.documents.any(row => {
    conflicts.conflict_over(plan.conflicts, row) is some(conflict)
      and (conflict.one.origin is :blocked_earlier or conflict.other.origin is :blocked_earlier)
  }))
}

fn name_of(row: Document) -> Text { "{row.original.path} ({row.id})" }
