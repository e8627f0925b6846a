// Gathers each message's row with those of its attachments, however deeply they're nested.
import ./sheet { Invalid, Mistake, Row }

// Returns a list of rows for each row that has no parent, in the sheet's order. In each list a
// document is followed by its attachments, and each of those by its own.
pub fn gather(rows: [Row]) -> List<List<Row>> {
  var attachments = List.filled(rows.size, List<Int>()), mistakes = List<Mistake>()
  positions = positions_by_id(rows)
  for at, row in rows {
    parent = row.parent else continue
    if positions.get(parent) is some(position) {
      attachments[position].push(at)
    } else {
      mistakes.push(Mistake { line: row.line, message: "its parent, {parent}, isn't in the sheet" })
    }
  }

  if not mistakes.is_empty() { fail Invalid { mistakes } }

  var families = List<List<Row>>(), is_gathered = List.filled(rows.size, false)
  for at, row in rows {
    if row.parent is not none { continue }
    members = descend(attachments, at)
    for member in members { is_gathered[member] = true }
    families.push(members.map(member => rows[member]))
  }

  for at, row in rows {
    if is_gathered[at] { continue }
    mistakes.push(Mistake { line: row.line, message: "the parents of {row.id} go in a circle" })
  }

  if not mistakes.is_empty() { fail Invalid { mistakes } }
  families
}

fn positions_by_id(rows: [Row]) -> Map<Text, Int> {
  var positions = Map<Text, Int>(), mistakes = List<Mistake>()
  for at, row in rows {
    if positions.get(row.id) is some(earlier) {
      message = "the id {row.id} is on line {rows[earlier].line} too"
      mistakes.push(Mistake { line: row.line, message })
    } else {
      positions[row.id] = at
    }
  }

  if not mistakes.is_empty() { fail Invalid { mistakes } }
  positions
}

// This keeps its own stack, since the sheet decides how deep the nesting goes.
fn descend(attachments: [List<Int>], top: Int) -> List<Int> {
  var members = List<Int>(), waiting: List<Int> = [top]
  while waiting.pop() is some(next) {
    members.push(next)
    waiting.append(attachments[next].reversed())
  }

  members
}
