// A container still has its attachments inside it when a sheet stops listing them. This refuses a
// plan that would get round a block in that way.
import ./documents { Digest, Document, Group }
import ./planning { Plan, row_key }
import ./register { Register }

// By the rows of a blocked group, `container` has `attachment` inside it.
pub data Enclosure { container: Document, attachment: Document }

// `plan` was made from `register` and `groups`.
pub fn check(register: Register, groups: [Group], plan: Plan) {
  claim if plan.held.is_empty() { never fails }

  if plan.held.is_empty() { return }
  kept_back = files_kept_back(register, plan)
  delivered = Set.of(plan.entries.filter_map(entry => entry.document.approved()?.digest))
  blocked = planning.blocked_documents(plan.verdicts)
  for found in enclosures(blocked, each => kept_back.has(each.original.digest)) {
    if delivered.has(found.container.original.digest) { fail found }
  }

  left_out = Set.of(planning.still_held(register, groups).map(row_key))
  blocked_again = Set.of(blocked.map(row_key))
  unlisted = enclosures(register.held, each => {
    left_out.has(row_key(each)) and kept_back.has(each.original.digest)
  })

  for found in unlisted {
    if delivered.has(found.container.original.digest) { fail found }

    // Its new row would replace the old one, and the register would forget what's inside it.
    if blocked_again.has(row_key(found.container)) { fail found }
  }
}

fn files_kept_back(register: Register, plan: Plan) -> Set<Digest> {
  var files = Set.of(plan.held.filter_map(file_kept_back))
  for verdict in plan.verdicts {
    files.extend(verdict.group.documents.filter_map(file_kept_back))
  }

  for installment in register.installments {
    files.extend(installment.entries.filter_map(entry => file_kept_back(entry.document)))
  }

  files
}

fn file_kept_back(document: Document) -> Digest? {
  if document.decision is :release and not document.encloses_restricted { return none }
  document.original.digest
}

// Pairs each container with an attachment below it, at any depth, that `is_sought`. An id may
// recur, from another sheet, so a document's parent is the nearest one before it with that id.
fn enclosures(documents: [Document], is_sought: fn(Document) -> Bool) -> List<Enclosure> {
  var found = List<Enclosure>(), sought_below = Map<Text, Int>()
  for at, document in reverse documents {
    below = sought_below.swap_remove(document.id)
    if below is some(position) and document.original.is_container {
      found.push(Enclosure { container: document, attachment: documents[position] })
    }

    parent = document.parent else {
      sought_below.clear()  // Whatever comes before this is in another group.
      continue
    }

    if is_sought(document) {
      sought_below[parent] = at
    } else if below is some(position) {
      sought_below[parent] = position
    }
  }

  found
}
