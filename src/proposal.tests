// Compares whole series of installments with a slow model that's written from the spec.
import ./samples { groups_of }

// With so few files, groups often repeat and conflict.
type File = a | b | c | d | e
type Ruled = out | back | blacked(File)

// A row usually has its file's usual decision, or nearly everything would be blocked.
data Sketch { file: File, parent: u8?, unusual: Ruled?, rarity: u8 }

data ModelRow { id: Int, parent: Int?, file: File, ruled: Ruled }

fn rows_from(sketches: [Sketch]) -> List<ModelRow> {
  List.filled_by(sketches.size, id => {
    sketch = sketches[id]
    usual: Ruled = match sketch.file {
      :a | :b | :c => :out
      :d => :back
      :e => :blacked(:c)
    }

    ModelRow {
      id,
      parent: if id == 0 { none } else { sketch.parent.map(parent => Int(parent) % id) },
      file: sketch.file,
      ruled: if sketch.rarity % 4 == 3 { sketch.unusual else usual } else { usual },
    }
  })
}

fn ModelRow.pages(self) -> Int { Int(@file) + 2 }

fn ModelRow.line(self) -> Text {
  decision = match @ruled {
    :out => "release,"
    :back => "withhold,"
    :blacked(version) => "redact,{version.name}"
  }

  "{@id},{@parent.map(id => "{id}") else ""},{@file.name},{@pages()},{decision}"
}

fn ModelRow.handed_over(self) -> File? {
  match @ruled {
    :out => @file
    :back => none
    :blacked(version) => version
  }
}

fn is_at_odds(one: ModelRow, other: ModelRow) -> Bool {
  (one.file == other.file and one.ruled != other.ruled)
    or (one.handed_over() == other.file and other.ruled is not :out)
    or (other.handed_over() == one.file and one.ruled is not :out)
}

fn family_of(top: ModelRow, rows: [ModelRow]) -> List<ModelRow> {
  [top] + rows.filter(row => row.parent == top.id).flat_map(row => family_of(row, rows))
}

fn shape_of(top: ModelRow, rows: [ModelRow]) -> Text {
  below = rows.filter(row => row.parent == top.id).map(row => shape_of(row, rows))
  "{top.file.name}({below.sorted().join("")})"
}

data Model {
  next_page: Int = 1,
  issued: List<ModelRow> = [],
  shapes: List<Text> = [],
  blocked: List<ModelRow> = [],
}

// Returns what becomes of each row.
fn Model.issue(edit self, rows: [ModelRow]) -> List<Text> {
  @blocked.retain(held => not rows.any(row => row.id == held.id and row.file == held.file))
  decided = @issued + @blocked + rows
  var results = List<Text>()
  for top in rows.filter(row => row.parent is none) {
    family = family_of(top, rows)
    if family.any(row => decided.any(other => is_at_odds(row, other))) {
      @blocked.extend(family)
      results.append(family.map(row => "{row.id} blocked"))
    } else if @shapes.has(shape_of(top, rows)) {
      results.append(family.map(row => "{row.id} repeated"))
    } else {
      @shapes.push(shape_of(top, rows))
      @issued.extend(family)
      for row in family {
        first = @next_page
        @next_page += if row.ruled is :back { 1 } else { row.pages() }
        range = "P-{first.zero_pad(7)} P-{(@next_page - 1).zero_pad(7)}"
        results.push("{row.id} {range} {row.handed_over()?.name else "placeholder"}")
      }
    }
  }

  results
}

fn results_of(proposal: Proposal) -> List<Text> {
  proposal.log.map(line => {
    if line.outcome is not :included { return "{line.id} {line.outcome.name}" }
    item = proposal.items.first_where(each => each.path == line.delivered_as) else return "lost"
    contents = if item.contents is :copy_of(file) { file.path } else { "placeholder" }
    "{line.id} {line.first_page} {line.last_page} {contents}"
  })
}

test "a series of sheets agrees with a simple model" (sheets: List<List<Sketch>>) {
  var register = Register("P", 1), model = Model {}
  for sketches in sheets {
    rows = rows_from(sketches)
    proposal = make(register, groups_of(rows.map(row => row.line())))
    expect results_of(proposal) == model.issue(rows)

    if not proposal.plan.entries.is_empty() { register.add(proposal.plan.entries, "") }
    register.set_held(proposal.plan.held)
    expect register.next_page() == model.next_page
  }
}
