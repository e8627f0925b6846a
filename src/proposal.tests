// Compares whole series of installments with the model. main.tests does so through the commands.
import ./model {
  Edit, edited, Fate, File, Model, ModelRow, nested_sheet, overlapping_sheet, page, Ruled, Sketch,
}
import ./rebuilding
import ./samples { groups_of }
import ./sheet { Invalid }
import ./warnings

fn describe(row: ModelRow, fate: Fate) -> Text {
  match fate {
    :blocked => "{row.id} blocked"
    :repeated => "{row.id} repeated"
    :issued(_, first, last) => {
      "{row.id} {page(first)} {page(last)} {row.handed_over()?.path() else "placeholder"}"
    }
  }
}

fn results_of(proposal: Proposal) -> List<Text> {
  proposal.log.map(line => {
    if line.outcome is not :included { return "{line.id} {line.outcome.name}" }
    item = proposal.items.first_where(each => each.path == line.delivered_as) else return "lost"
    contents = if item.contents is :copy_of(file) { file.path } else { "placeholder" }
    "{line.id} {line.first_page} {line.last_page} {contents}"
  })
}

fn compare_with_model(sheets: [List<ModelRow>]) {
  var register = Register("P", 1), expected = Model {}, delivered = List<List<Item>>()
  for rows in sheets {
    moved = expected.moved_by(rows)
    groups = groups_of(expected.lines(rows))
    fates = expected.issue(rows)
    proposal = make(register, groups) catch failure {
      expect fates is none
      expect failure is hidden_files.Hidden(_) | planning.Unreplaced(_) | Invalid(_)
      continue
    }

    expect results_of(proposal) == fates.map(all => all.map(((row, fate)) => describe(row, fate)))

    expect proposal.items[proposal.plan.entries.size + 1..]
      == expected.notices(register.installments.size + 1)
        .map(((path, text)) => Item { path, contents: :written(text) })

    pointed_out = warnings.lines(register, proposal.plan)
    expect pointed_out.any(line => line.starts_with("To mend"))
      == proposal.log.any(line => line.note.contains("blocked in an earlier sheet"))

    warned = pointed_out.filter_map(
      line => line.strip_prefix("Warning: an earlier sheet had ")?.cut(',').0
    )
    expect warned.map(each => copy each).sorted() == moved.keys().sorted()

    if not proposal.plan.entries.is_empty() { delivered.push(proposal.items) }
    proposal.record_in(edit register)
    expect register.next_page() == expected.next_page
    expect register.blocked_rows.map(each => (each.id, each.original.path))
      == expected.blocked.map(row => ("{row.id}", row.file.path()))
  }

  barred = expected.barred_volumes()
  for at, items in delivered {
    expect rebuilding.lay_out(register, at) == items
    rebuilt = rebuilding.make(register, at, Set()) catch failure {
      expect barred.has(at + 1)
      expect failure is rebuilding.Barred(_) | hidden_files.Hidden(_)
      continue
    }

    expect not barred.has(at + 1) and rebuilt.items == items
  }
}

fn series(first: [ModelRow], changes: [Edit]) -> List<List<ModelRow>> {
  var sheets: List<List<ModelRow>> = [copy first]
  for at, change in changes { sheets.push(edited(sheets[at], change)) }
  sheets
}

test "a series of sheets agrees with a simple model" (sheets: List<List<Sketch>>) {
  compare_with_model(sheets.map(sketches => edited([], :add(sketches))))
}

test "a sheet that's edited again and again agrees with the model" (
  innermost: File,
  changes: List<Edit>,
) {
  set_time_limit(300s)
  compare_with_model(series(nested_sheet(innermost), changes))
}

test "any three small edits to a blocked container's rows agree with the model" {
  var changes: List<Edit> = [:add([Sketch { file: :z }]), :add([Sketch { file: :d }])]
  for row in [u8(0), 1, 2] {
    changes.append([:delete(row), :detach(row), :decide(row, :out), :decide(row, :back)])
    changes.push(:change(row, :out, none))
  }

  first = changes[each(0..changes.size)]
  for second in changes {
    for third in changes {
      compare_with_model(series(nested_sheet(:d), [first, second, third]))
    }
  }
}

test "any three small edits to a blocked blacked-out version's rows agree with the model" {
  sheet = edited([], :add([
    Sketch { file: each(:b, :z), unusual: :blacked(:y), rarity: 3 },
    Sketch { file: :a, parent: 0 },
    Sketch { file: :d, parent: 1 },
  ]))

  var changes: List<Edit> = [
    :add([Sketch { file: :y }]),
    :decide(0, :blacked(:c)),
    :decide(1, :blacked(:z)),
    :decide(0, :back),
  ]

  for row in [u8(0), 1, 2] {
    changes.append([:delete(row), :detach(row), :decide(row, :out)])
  }

  first = changes[each(0..changes.size)]
  for second in changes {
    for third in changes { compare_with_model(series(sheet, [first, second, third])) }
  }
}

// A group of one row, or of two if it has an attachment. The file d is usually withheld.
fn group(file: File, ruled: Ruled, attachment: File? = none) -> List<Sketch> {
  var sketches: List<Sketch> = [Sketch { file, unusual: ruled, rarity: 3 }]
  if attachment is some(inner) { sketches.push(Sketch { file: inner, parent: 0 }) }
  sketches
}

// Compares every series of so many of these sheets, which may repeat.
fn compare_every_series(sheets: [List<ModelRow>], length: Int) {
  var all: List<List<List<ModelRow>>> = [[sheets[each(0..sheets.size)]]]
  for _ in 1..length {
    all = all.flat_map(start => sheets.map(next => start + [next]))
  }

  for one in all { compare_with_model(one) }
}

test "any four sheets that name a message's versions, or list their contents, agree with the model" {
  set_time_limit(300s)
  (original, other) = each((File.z, Ruled.out), (File.b, Ruled.blacked(:z)))
  listings: List<List<Sketch>> = [
    group(original, other, :d),
    group(original, :blacked(:y), :d),
    group(original, :blacked(:y)),
    group(original, :blacked(:y)) + group(original, :back),
    group(original, :blacked(:c)),
    group(original, :back) + group(original, :back),
    group(:y, :out),
  ]

  sheets = listings.map(sketches => edited([], :add(sketches)))
  compare_every_series(sheets + [edited(sheets[2], :change(0, :blacked(:y), none))], 4)
}

test "any four sheets that list containers with or without their contents agree with the model" {
  set_time_limit(300s)
  outer = each(group(:z, :out, :y), group(:b, :blacked(:z), :y))
  listings: List<List<Sketch>> = [
    group(:y, :out, :a),
    group(:y, :out, :a) + group(:a, :back),
    group(:y, :out),
    group(:c, :out, :y),
    group(:a, :back),
    outer,
    outer.first_items(1),
  ]

  compare_every_series(listings.map(sketches => edited([], :add(sketches))), 4)
}

test "a sheet whose issued decisions are edited agrees with the model" (changes: List<Edit>) {
  set_time_limit(300s)
  compare_with_model(series(overlapping_sheet(), changes))
}

test "any three changes to groups that share their files agree with the model" {
  set_time_limit(300s)
  var changes: List<Edit> = [
    :turn_over,
    :delete(3),
    :change(0, :blacked(:b), none),
    :change(0, :blacked(:c), none),
    :change(0, :back, :earliest),
    :change(2, :blacked(:y), none),
  ]

  for row in [u8(0), 1, 2, 3] {
    changes.append([:change(row, :out, none), :change(row, :back, none)])
  }

  first = changes[each(0..changes.size)]
  for second in changes {
    for third in changes {
      compare_with_model(series(overlapping_sheet(), [first, second, third]))
    }
  }
}

test "any three changes to a file and the containers above it agree with the model" {
  set_time_limit(300s)
  sheet = edited([], :add([
    Sketch { file: :b, unusual: :blacked(:y), rarity: 3 },
    Sketch { file: each(:c, :z), parent: 0 },
    Sketch { file: :a, parent: 1 },
  ]))

  // The message is released, which leaves its version with the other side.
  released = edited(sheet, :change(0, :out, none))
  changes: List<Edit> = [
    :add([Sketch { file: :y }]),
    :change(0, :blacked(:y), none),
    :change(0, :out, none),
    :change(1, :back, none),
    :change(2, :out, none),
    :change(2, :back, none),
    :change(2, :blacked(:y), none),
    :change(3, :back, none),
  ]

  first = changes[each(0..changes.size)]
  for second in changes {
    for third in changes {
      compare_with_model([sheet] + series(released, [first, second, third]))
    }
  }
}

test "a change to any row gives another code, even if the row is repeated or blocked" {
  lines: List<Text> = [
    "M,,m,2,release,", "A,M,a,3,redact,r", "B,M,b,4,withhold,", "N,,n,1,release,",
    "O,,n,1,release,", "P,,x,1,release,", "Q,,x,1,withhold,",
  ]

  (at, line) = each(
    (0, "M,,m.txt,2,release,"),
    (0, "M,,m,5,release,"),
    (1, "A,M,a,3,redact,r.txt"),
    (2, "B,A,b,4,withhold,"),
    (2, "C,M,b,4,withhold,"),
    (4, "O,,n.txt,1,release,"),
    (6, "Q,,x,1,redact,s"),
  )

  var changed = copy lines
  changed[at] = line
  code = make(Register("P", 1), groups_of(lines)).approval
  expect code.size == 12 and make(Register("P", 1), groups_of(changed)).approval != code
}

test "a code is for one installment, even if its sheet takes no numbers" {
  groups = groups_of(["A,,x,1,release,", "B,,x,1,withhold,"])
  var register = Register("P", 1)
  code = make(register, groups).approval
  register.add(make(register, groups_of(["M,,m,1,release,"])).plan.entries, "")
  expect make(register, groups).approval != code
}
