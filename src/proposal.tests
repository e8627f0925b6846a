// Compares whole series of installments with the model. main.tests does so through the commands.
import ./model { Edit, edited, Fate, File, Model, ModelRow, nested_sheet, page, Sketch }
import ./samples { groups_of }

fn describe(row: ModelRow, fate: Fate) -> Text {
  match fate {
    :blocked => "{row.id} blocked"
    :repeated => "{row.id} repeated"
    :issued(_, first, last) => {
      "{row.id} {page(first)} {page(last)} {row.handed_over()?.path() else "placeholder"}"
    }
  }
}

fn results_of(proposal: Proposal) -> List<Text> {
  proposal.log.map(line => {
    if line.outcome is not :included { return "{line.id} {line.outcome.name}" }
    item = proposal.items.first_where(each => each.path == line.delivered_as) else return "lost"
    contents = if item.contents is :copy_of(file) { file.path } else { "placeholder" }
    "{line.id} {line.first_page} {line.last_page} {contents}"
  })
}

fn compare_with_model(sheets: [List<ModelRow>]) {
  var register = Register("P", 1), expected = Model {}
  for rows in sheets {
    fates = expected.issue(rows)
    proposal = make(
      register,
      groups_of(rows.map(row => row.line())),
    ) catch enclosures.Enclosure(_) {
      expect fates is none
      continue
    }

    expect results_of(proposal) == fates.map(all => all.map(((row, fate)) => describe(row, fate)))

    if not proposal.plan.entries.is_empty() { register.add(proposal.plan.entries, "") }
    register.set_held(proposal.plan.held)
    expect register.next_page() == expected.next_page
    expect register.held.map(each => (each.id, each.original.path))
      == expected.blocked.map(row => ("{row.id}", row.file.path()))
  }
}

fn series(first: [ModelRow], changes: [Edit]) -> List<List<ModelRow>> {
  var sheets: List<List<ModelRow>> = [copy first]
  for at, change in changes { sheets.push(edited(sheets[at], change)) }
  sheets
}

test "a series of sheets agrees with a simple model" (sheets: List<List<Sketch>>) {
  compare_with_model(sheets.map(sketches => edited([], :add(sketches))))
}

test "a sheet that's edited again and again agrees with it" (innermost: File, changes: List<Edit>) {
  compare_with_model(series(nested_sheet(innermost), changes))
}

test "any three small edits to a blocked container's rows agree with it" {
  var changes: List<Edit> = [:add([Sketch { file: :z }]), :add([Sketch { file: :d }])]
  for row in [u8(0), 1, 2] {
    changes.append([:delete(row), :detach(row), :decide(row, :out), :decide(row, :back)])
  }

  first = changes[each(0..changes.size)]
  for second in changes {
    for third in changes {
      compare_with_model(series(nested_sheet(:d), [first, second, third]))
    }
  }
}
