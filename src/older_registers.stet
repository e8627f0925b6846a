// Recovers what an earlier release didn't save of the attachments inside blocked containers.
import ./documents { Enclosure }
import ./enclosures
import ./register { Register }

pub fn unsaved_enclosures(register: Register) -> List<Enclosure> {
  if register.blocked_rows.is_empty() { return [] }

  // The first release saved none at all, but its blocked rows still say how they were nested.
  var found = List<Enclosure>()
  if register.enclosures is none { found.append(enclosures.among(register.blocked_rows)) }
  if not register.keeps_enclosures { found.append(forgotten(register)) }
  found
}

// An earlier release forgot what was inside a container once it was issued as kept back. Its row
// was mended under the same id, which the attachments that are still blocked have as their parent.
fn forgotten(register: Register) -> List<Enclosure> {
  containers = register.documents()
    .filter(each => each.original.is_container and each.decision is not :release)
    .group_by(each => each.id)

  // For each id, the one above it that's no longer blocked, or else the top of its group.
  var tops = Map<Text, Text>(), found = List<Enclosure>()
  for row in register.blocked_rows {
    if row.parent is none { tops = Map() }  // Another sheet's ids may recur.
    parent = row.parent else row.id
    top: Text = tops.get(parent) else parent
    tops[row.id] = top
    if not tops.has(top) and containers.get(top) is some(around) {
      found.append(around.map(container => Enclosure { container, attachment: row }))
    }
  }

  found
}
