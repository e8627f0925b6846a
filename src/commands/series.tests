// Compares series of sheets with the model, down to each delivered byte.
import server/scenarios { run_command, write_file }
import ../documents
import ../model {
  Edit, edited, Fate, File, Model, ModelRow, nested_sheet, overlapping_sheet, page, Sketch,
}
import ../samples
import ./fixtures { with_plain_files }
import ./helpers {
  copy_without_deliveries, delivered_files, files_below, run_preview, run_rebuild, status,
}

fn contents_of(file: File) -> Text { "the text of {file.name}" }

// Adds the files that the model expects in this installment, which may be none.
fn add_delivery(edit expected: Map<Text, Text>, fates: [(ModelRow, Fate)]) {
  volume = "VOL{(expected.count((path, _) => path.ends_with("index.csv")) + 1).zero_pad(3)}"
  var index = "first_page,last_page,pages,attached_to,treatment,file,sha256\r\n"
  var first_pages = Map<Int, Text>()
  for (row, fate) in fates {
    :issued(folder, first, last) = fate else continue
    first_pages[row.id] = page(first)
    path = "{page(folder)}/{page(first)}.{row.handed_over()?.extension() else "txt"}"
    contents = row.handed_over().map(contents_of)
    expected["{volume}/{path}"] =
      contents else "{page(first)}\n\nThis document has been withheld.\n"

    parent = row.parent.map(id => first_pages[id]) else ""
    treatment = match row.ruled {
      :out => "released"
      :back => "withheld"
      :blacked(_) => "redacted"
    }

    hash = contents.map(text => documents.digest_of(text)) else ""
    index.add(
      "{page(first)},{page(last)},{last - first + 1},{parent},{treatment},{path},{hash}\r\n"
    )
  }

  if not first_pages.is_empty() { expected["{volume}/index.csv"] = index }
}

// Previews and issues each sheet. Every command starts afresh, from the saved register.
fn compare_with_model(first: [ModelRow], changes: [Edit]) {
  for file in File.all { write_file("docs/{file.path()}", contents_of(file)) }
  var rows = copy first, case = Model {}, expected = Map<Text, Text>()
  for step in 0..=changes.size {
    if step > 0 { rows = edited(rows, changes[step - 1]) }
    write_file("sheet.csv", samples.sheet_of(case.lines(rows)))
    volume = case.next_volume
    fates = case.issue(rows)
    exit_code = match fates {
      none => 2
      some(all) => if all.any(((_, fate)) => fate is :blocked) { 1 } else { 0 }
    }

    previewed = run_preview()
    expect previewed.exit_code == exit_code and delivered_files() == expected
    if previewed.stdout.cut_text("--approve ").1 is some(code) {
      expect run_command("issue case sheet.csv docs --approve {code.trim()}").exit_code == exit_code
    }

    add_delivery(edit expected, fates else [])
    for (name, text) in case.notices(volume) { expected["VOL{volume.zero_pad(3)}/{name}"] = text }
    expect delivered_files() == expected

    report = status()
    expect report.ends_with("from {page(case.next_page)}.\n")
    expect report.lines().filter_map(line => line.strip_prefix("Recall: ")).map(line => "{line}")
      == case.issued.filter(sent => sent.recalled_in is not none).map(sent => {
        "{page(sent.first)} to {page(sent.last)}, in VOL{sent.volume.zero_pad(3)}."
      })

    blocked = report.lines().filter(line => line.starts_with("  ")).map(line => line.words().list())
    expect blocked.map(words => "{words[0]} {words[2]}")
      == case.blocked.map(row => "{row.id} {row.file.path()}")
  }

  copy_without_deliveries()
  for volume in 1..case.next_volume {
    (name, is_allowed) = ("VOL{volume.zero_pad(3)}", not case.barred_volumes().has(volume))
    expect run_rebuild(name, "bare").exit_code == if is_allowed { 0 } else { 2 }
    if not is_allowed { expected.retain((path, _) => not path.starts_with(name)) }
  }

  expect files_below("bare/deliveries/") == expected
  expect files_below("bare/private/") == files_below("case/private/")
}

type FewEdits = List<Edit> where it.size <= 6

test "the commands deliver just what the model does" (innermost: File, changes: FewEdits)
    with scenarios {
  set_time_limit(300s)
  with_plain_files(() => compare_with_model(nested_sheet(innermost), changes))
}

test "a group that's blocked, refused, mended, repeated and extended agrees with the model"
    with scenarios {
  with_plain_files(() => compare_with_model(nested_sheet(:d), [
    :delete(2),
    :add([Sketch { file: :d, parent: 1 }]),
    :decide(0, :blacked(:y)),
    :decide(0, :blacked(:c)),
    :turn_over,
    :add([Sketch { file: :e, parent: 2 }, Sketch { file: :b }]),
    :decide(0, :out),
  ]))
}

test "decisions that are changed, refused and changed back agree with the model" with scenarios {
  with_plain_files(() => compare_with_model(overlapping_sheet(), [
    :change(6, :out, none),
    :change(1, :back, none),
    :change(2, :blacked(:b), none),
    :change(0, :back, none),
    :change(3, :back, none),
    :turn_over,
    :change(5, :out, :earliest),
    :change(5, :out, none),
    :change(5, :back, none),
  ]))
}
