// Gathers each message's row with those of its attachments, however deeply they're nested.
import ./sheet { Invalid, Mistake, Row }

// A message, and then only rows that are attached to an earlier one.
pub spec fn is_family(family: [Row]) -> Bool {
  family.size > 0 and family[0].parent is none and every at in 1..family.size {
    any above in 0..at { family[at].parent == family[above].id }
  }
}

pub spec fn has_all_attachments(family: [Row], rows: [Row]) -> Bool {
  every member in family {
    every row in rows {
      if row.parent == member.id { family.has(row) }
    }
  }
}

// Returns a list of rows for each row that has no parent, in the sheet's order. In each list a
// document is followed by its attachments, and each of those by its own.
pub fn gather(rows: [Row]) -> List<List<Row>> {
  claim if succeeds {
    every family in result { is_family(family) and has_all_attachments(family, rows) }
  }

  // No row is left out, and none is made up.
  claim if succeeds {
    every row in rows {
      any family in result { family.has(row) }
    }
  }

  claim if succeeds {
    every family in result {
      every row in family { rows.has(row) }
    }
  }

  attachments = attachments_of(rows)
  var families = List<List<Row>>(), is_gathered = List.filled(rows.size, false)
  for at, row in rows {
    invariant every position in 0..rows.size {
      if is_gathered[position] {
        any family in families { family.has(rows[position]) }
      }
    }

    if row.parent is not none { continue }
    members = descend(attachments, at)
    family = members.map(member => rows[member])
    prove has_all_attachments(family, rows)
    for member in members {
      invariant is_gathered.size == rows.size

      is_gathered[member] = true
    }

    families.push(family)
  }

  var mistakes = List<Mistake>()
  for at, row in rows {
    invariant if mistakes.is_empty() {
      every position in 0..at { is_gathered[position] }
    }

    if is_gathered[at] { continue }
    mistakes.push(Mistake { line: row.line, message: "the parents of {row.id} go in a circle" })
  }

  if not mistakes.is_empty() { fail Invalid { mistakes } }
  families
}

// Returns the positions of each row's own attachments.
fn attachments_of(rows: [Row]) -> List<List<Int>> {
  claim if succeeds { links(result, rows, rows.size) }

  var attachments = List.filled(rows.size, List<Int>()), mistakes = List<Mistake>()
  positions = positions_by_id(rows)
  for at, row in rows {
    invariant links(attachments, rows, at)

    parent = row.parent else continue
    if positions.get(parent) is some(position) {
      attachments[position].push(at)
    } else {
      mistakes.push(Mistake { line: row.line, message: "its parent, {parent}, isn't in the sheet" })
    }
  }

  if not mistakes.is_empty() { fail Invalid { mistakes } }
  attachments
}

// Each of the first `count` rows is listed under its parent, and nowhere else.
spec fn links(attachments: [List<Int>], rows: [Row], count: Int) -> Bool {
  attachments.size == rows.size
    and count <= rows.size
    and (every above in 0..rows.size {
      every at in attachments[above] { 0 <= at < count and rows[at].parent == rows[above].id }
    })
    and every above in 0..rows.size {
      every at in 0..count {
        if rows[at].parent == rows[above].id { attachments[above].has(at) }
      }
    }
}

fn positions_by_id(rows: [Row]) -> Map<Text, Int> {
  claim if succeeds {
    every at, row in rows { result.get(row.id) == at }
  }

  claim if succeeds {
    every id, at in result { 0 <= at < rows.size and rows[at].id == id }
  }

  var positions = Map<Text, Int>(), mistakes = List<Mistake>()
  for at, row in rows {
    invariant if mistakes.is_empty() {
      every done in 0..at { positions.get(rows[done].id) == done }
    }

    if positions.get(row.id) is some(earlier) {
      message = "the id {row.id} is on line {rows[earlier].line} too"
      mistakes.push(Mistake { line: row.line, message })
    } else {
      positions[row.id] = at
    }
  }

  if not mistakes.is_empty() { fail Invalid { mistakes } }
  positions
}

// This keeps its own stack, since the sheet decides how deep the nesting goes.
fn descend(attachments: [List<Int>], top: Int) -> List<Int> {
  claim result.size > 0 and result[0] == top
  claim every member in result {
    0 <= member < attachments.size and every below in attachments[member] { result.has(below) }
  }

  claim every at in 1..result.size { is_below(result[at], result[..at], attachments) }

  var members = List<Int>(), waiting: List<Int> = [top]
  while waiting.pop() is some(next) {
    invariant if members.is_empty() { waiting == [top] } else { members[0] == top }
    invariant every member in members {
      0 <= member < attachments.size
        and every below in attachments[member] { members.has(below) or waiting.has(below) }
    }

    invariant every at in 1..members.size { is_below(members[at], members[..at], attachments) }
    invariant members.is_empty() or every each in waiting { is_below(each, members, attachments) }

    members.push(next)
    waiting.append(attachments[next].reversed())
  }

  members
}

spec fn is_below(position: Int, members: [Int], attachments: [List<Int>]) -> Bool {
  any member in members {
    0 <= member < attachments.size and attachments[member].has(position)
  }
}
