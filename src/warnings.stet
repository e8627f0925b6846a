// What a preview points out about a plan. None of it changes what's issued.
import printf
import ./documents { Document }
import ./enclosures
import ./outline { Outline }
import ./planning { Plan }
import ./register { Register }

// `plan` was made from `register`, and hasn't been added to it yet.
pub fn lines(register: Register, plan: Plan) -> List<Text> {
  moved_attachments(register, plan).map(line => printf.replace_control_chars(line))
}

fn moved_attachments(register: Register, plan: Plan) -> List<Text> {
  earlier = enclosures.remembered(register)
  if earlier.is_empty() { return [] }

  rows = plan.verdicts.flat_map(verdict => verdict.group.documents)
  listed = Outline(rows)
  moved = earlier.filter(each => listed.separates(each)).group_by(each => each.attachment.id)

  // Two rows are remembered once for each blacked-out version that has been blocked.
  var found = Set<Text>()
  for row in rows {
    around = moved.get(row.id) else continue
    found.extend(around.map(each => {
      "Warning: an earlier sheet had {name_of(row)} inside {name_of(each.container)}, "
        + "and this one doesn't. Check that it isn't there."
    }))
  }

  found.keys()
}

fn name_of(row: Document) -> Text { "{row.original.path} ({row.id})" }
