// A container still has its attachments inside it when a sheet stops listing them. This decides
// what the register remembers inside the containers of blocked groups.
import ./documents { Document, Enclosure, Group }
import ./older_registers
import ./outline { Outline }
import ./planning { is_restated, Plan, row_key, RowKey }
import ./register { Register }

pub fn remembered(register: Register) -> List<Enclosure> {
  (register.enclosures else []) + older_registers.unsaved_enclosures(register)
}

// Returns what the register is to remember once `plan`, made from it and `groups`, is issued.
pub fn to_remember(register: Register, groups: [Group], plan: Plan) -> List<Enclosure> {
  // Only a sheet that lists both rows makes the case forget that one was inside the other.
  claim every each in remembered(register) {
    result.has(each)
      or (is_restated(each.container, groups) and is_restated(each.attachment, groups))
  }

  unsettled(remembered(register), groups) + among(planning.blocked_documents(plan.verdicts))
}

// Leaves out the wrong parents that the sheet corrects, and the pairs that it says again. Those are
// recorded anew with their group, whether that's blocked or issued.
fn unsettled(earlier: [Enclosure], groups: [Group]) -> List<Enclosure> {
  claim every each in earlier {
    result.has(each)
      or (is_restated(each.container, groups) and is_restated(each.attachment, groups))
  }

  if earlier.is_empty() { return [] }

  rows = groups.flat_map(group => group.documents)
  paired = Set.of(among(rows).map(rows_of))
  listed = Outline(rows)
  earlier.filter(each => {
    not listed.separates(each) and not (paired.has(rows_of(each)) and keeps_version(each, listed))
  })
}

fn rows_of(enclosure: Enclosure) -> (RowKey, RowKey) {
  (row_key(enclosure.container), row_key(enclosure.attachment))
}

// The sheet still names the blacked-out container that the attachment was in, if there was one.
fn keeps_version(enclosure: Enclosure, listed: Outline) -> Bool {
  version = enclosure.container.container_version() else return true
  listed.find(enclosure.container)?.container_version()?.digest == version.digest
}

// Pairs each document with the nearest original above it that's a container, and with any nearer
// blacked-out version that's one. A version can be replaced, so it can't stand for the original.
pub fn among(documents: [Document]) -> List<Enclosure> {
  claim every each in result {
    documents.has(each.container) and documents.has(each.attachment)
  }

  in_versions = pair_with_nearest(documents, each => each.has_container())
    .filter(each => not each.container.original.is_container)
  pair_with_nearest(documents, each => each.original.is_container) + in_versions
}

// Parents come before their attachments.
fn pair_with_nearest(documents: [Document], is_container: fn(Document) -> Bool) -> List<Enclosure> {
  claim every each in result {
    documents.has(each.container) and documents.has(each.attachment)
  }

  var found = List<Enclosure>(), nearest_container = Map<Text, Int>()
  for at, document in documents {
    if document.parent is none { nearest_container = Map() }  // Another sheet's ids may recur.
    if document.parent is some(parent) and nearest_container.get(parent) is some(above) {
      found.push(Enclosure { container: documents[above], attachment: document })
      nearest_container[document.id] = above
    }

    if is_container(document) { nearest_container[document.id] = at }
  }

  found
}
