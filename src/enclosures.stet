// A container still has its attachments inside it when a sheet stops listing them. This remembers
// what's inside a blocked one, and refuses a plan that would get round the block in that way.
import ./documents { Digest, Document, Enclosure, Group }
import ./planning { Plan, row_key }
import ./register { Register }

// Returns what the register is to remember once `plan`, made from it and `groups`, is issued.
pub fn check(register: Register, groups: [Group], plan: Plan) -> List<Enclosure> {
  claim if register.held.is_empty() and plan.held.is_empty() { never fails }

  if register.held.is_empty() and plan.held.is_empty() { return [] }

  // A wrong parent can only be corrected by a sheet that lists both rows.
  listed = Set.of(groups.flat_map(group => group.documents.map(row_key)))
  standing = remembered(register).filter(each => {
    not (listed.has(row_key(each.container)) and listed.has(row_key(each.attachment)))
  })

  known = standing + among(planning.blocked_documents(plan.verdicts))
  hidden = kept_back_inside(known, files_kept_back(register, plan))
  for entry in plan.entries {
    file = entry.document.approved() else continue
    if hidden.get(file.digest) is some(found) { fail found }
  }

  // A container that's no longer blocked has had its own decision issued, for good.
  held = Set.of(plan.held.map(row_key))
  known.filter(each => held.has(row_key(each.container)))
}

pub fn remembered(register: Register) -> List<Enclosure> {
  register.enclosures else among(register.held)
}

// Pairs each document with the nearest container above it. Parents come before their attachments.
fn among(documents: [Document]) -> List<Enclosure> {
  var found = List<Enclosure>(), nearest_container = Map<Text, Int>()
  for at, document in documents {
    if document.parent is none { nearest_container = Map() }  // Another sheet's ids may recur.
    if document.parent is some(parent) and nearest_container.get(parent) is some(above) {
      found.push(Enclosure { container: documents[above], attachment: document })
      nearest_container[document.id] = above
    }

    if document.original.is_container { nearest_container[document.id] = at }
  }

  found
}

// Finds a kept-back attachment for each container that has one, however deep inside it.
fn kept_back_inside(known: [Enclosure], kept_back: Set<Digest>) -> Map<Digest, Enclosure> {
  around = known.group_by(each => each.attachment.original.digest)
  var found = Map<Digest, Enclosure>()
  var waiting = known.filter(each => kept_back.has(each.attachment.original.digest))
  while waiting.pop() is some(inner) {
    file = inner.container.original.digest
    if found.has(file) { continue }
    found[file] = inner
    outers = around.get(file) else continue
    waiting.append(outers.map(outer => Enclosure { ..outer, attachment: inner.attachment }))
  }

  found
}

fn files_kept_back(register: Register, plan: Plan) -> Set<Digest> {
  var files = Set.of(plan.held.filter_map(file_kept_back))
  for verdict in plan.verdicts {
    files.extend(verdict.group.documents.filter_map(file_kept_back))
  }

  for installment in register.installments {
    files.extend(installment.entries.filter_map(entry => file_kept_back(entry.document)))
  }

  files
}

fn file_kept_back(document: Document) -> Digest? {
  if document.decision is :release and not document.encloses_restricted { return none }
  document.original.digest
}
