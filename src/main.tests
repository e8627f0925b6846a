// These tests, and those in commands/, run the real main on a simulated machine.
import sim
import server/scenarios {
  check_all_or_nothing, check_concurrent, CommandResult, read_file, remove_file, run_command,
  write_file,
}
import ./documents
import ./model {
  Edit, edited, Fate, File, Model, ModelRow, nested_sheet, overlapping_sheet, page, Sketch,
}
import ./samples
import ./commands/fixtures {
  advice_below_m, attach_advice_as_pdf, clawback, court_order, first_release_register,
  forwarded_email, has_advice, issue_as_if_plain, with_containers, with_one_installment,
  with_plain_files,
}
import ./commands/helpers {
  copy_without_deliveries, delivered_files, files_below, issue_blocked_sheet, issue_command,
  issue_sheet, refusal, register_file, run_preview, run_rebuild, status, write_sheet,
}

pub fn with_empty_machine(scene: fn()) { scenarios.run(main, autostart: false, scene) }

// The last release before deliveries could be rebuilt saved this.
const register_before_rebuilds: [u8] = embed "golden/before_rebuilds.json"

// VOL002 releases the advice that VOL001 withheld, and VOL003's letter is lost. No delivery or log
// is left, nor any original that's kept back.
fn with_deliveries_moved_away(scene: fn()) {
  with_empty_machine(() => {
    write_file(register_file, register_before_rebuilds)
    for folder in ["docs", "edited"] {
      write_file("{folder}/offer.txt", "Our offer\n")
      write_file("{folder}/mail/prices.pdf", "%PDF-1.4\nPrices\n")
    }

    write_file("docs/advice.pdf", "%PDF-1.4\nOur advice is to settle.\n")
    write_file("docs/terms-1.pdf", "%PDF-1.4\nPay XX by May\n")
    write_file("edited/advice.pdf", "%PDF-1.4\nOur advice is to appeal.\n")
    scene()
  })
}

test "an existing case's deliveries are rebuilt, or refused with the reason" with scenarios {
  with_deliveries_moved_away(() => {
    expect run_rebuild("VOL001") == CommandResult {
      stdout: "Rebuilt VOL001: ACME-0000001 to ACME-0000009, 5 documents, 9 pages\n"
        + "Hand over deliveries/VOL001.\n",
    }

    expect run_rebuild("VOL001")
      == refusal("VOL001 can't be rebuilt: deliveries/VOL001 is still there")
    expect run_command("rebuild case VOL002 edited")
      == refusal("VOL002 can't be rebuilt: advice.pdf has changed since it was issued")
    expect delivered_files().size == 6 and scenarios.count_files_containing("appeal") == 1

    expect run_rebuild("VOL002") == CommandResult {
      stdout: "Rebuilt VOL002: ACME-0000010 to ACME-0000018, 3 documents, 9 pages\n"
        + "Hand over deliveries/VOL002.\n",
    }

    expect run_rebuild("VOL003") == refusal("docs/letter.txt: no such file or folder")
    expect status() == """
      VOL001: ACME-0000001 to ACME-0000009, 5 documents, 9 pages
      VOL002: ACME-0000010 to ACME-0000018, 3 documents, 9 pages
      VOL003: ACME-0000019 to ACME-0000019, 1 document, 1 page
      Next is VOL004, from ACME-0000020.

      """
    expect delivered_files().size == 11
    expect files_below("case/private/").values() == [register_before_rebuilds.utf8_lossy()]
  })
}

test "an installment has to be named exactly as the status has it" with scenarios {
  with_deliveries_moved_away(() => {
    name = each("VOL004", "VOL000", "VOL1", "VOL0001", "VOL+01", "vol001", "VOL001/", "1")
    expect run_rebuild(name)
      == refusal("{name} can't be rebuilt: no such installment has been issued")
    expect delivered_files().is_empty()
  })
}

test "a rebuild replaces nothing that has the delivery's name" with scenarios {
  with_deliveries_moved_away(() => {
    write_file("case/deliveries/VOL001{each("", "/letter.txt")}", "ours")
    expect run_rebuild("VOL001")
      == refusal("VOL001 can't be rebuilt: deliveries/VOL001 is still there")
    expect delivered_files().values() == ["ours"]
  })
}

test "a clawback is rebuilt, but not the deliveries that it recalls from" with scenarios {
  with_one_installment(() => {
    issue_sheet(court_order)
    issue_sheet(clawback)
    copy_without_deliveries()
    withheld = "conflict: prices.pdf (P in VOL003) is withheld, but prices.pdf"
    expect run_rebuild("VOL001", "bare") == refusal("""
      VOL001 can't be rebuilt: these documents can't go out now:
        ACME-0000003: {withheld} (P in VOL001) is handed over
        ACME-0000008: {withheld} (Q in VOL001) is handed over
        ACME-0000011: conflict: terms-1.pdf (T in VOL001) is recalled, but terms-1.pdf (T in VOL001) is handed over
      """)

    expect run_rebuild("VOL002", "bare").exit_code == 2
    expect run_rebuild("VOL003", "bare").exit_code == 0
    var expected = files_below("case/")
    expected.retain((path, _) => not path.starts_with("deliveries/VOL002"))
    expect files_below("bare/") == expected
  })
}

test "a container that an earlier release let out with a withheld file inside isn't rebuilt"
    with scenarios {
  with_containers(() => {
    attach_advice_as_pdf()
    (name, decision) = each(("m.eml", "release,"), ("m-black.eml", "redact,m-black.eml"))
    attachment = each("withhold", "release")
    issue_as_if_plain(name, ["M,,m.eml,1,{decision},\nA,M,advice.pdf,3,{attachment},,"])
    copy_without_deliveries()

    result = run_rebuild("VOL001", "bare")
    if attachment == "release" {
      expect result.exit_code == 0
    } else {
      expect result == refusal(
        "VOL001 can't be rebuilt: {name} (M) has advice.pdf (A) inside it, which is kept back"
      )
    }
  })
}

test "a case from the first release can be rebuilt, whatever else it has blocked" with scenarios {
  with_plain_files(() => {
    write_file(register_file, first_release_register)
    expect run_rebuild("VOL001").exit_code == 0 and delivered_files().size == 7
    expect read_file(register_file) == first_release_register.utf8_lossy()
  })
}

test "a group that's damaged in the register isn't rebuilt" with scenarios {
  with_deliveries_moved_away(() => {
    write_file(register_file, register_before_rebuilds.replace(`"id":"M"`, `"id":""`))
    expect run_rebuild("VOL001")
      == refusal("the case's register is damaged: page 3 doesn't fit its group")
  })
}

// Leaves the case `bare` with two installments and no delivery. The last is the one that `open`
// would finish.
fn issue_two_and_move_them() {
  issue_sheet("N,,memo.pdf,1,release,,")
  issue_sheet("M,,offer.txt,2,release,,\nA,M,advice.doc,3,withhold,,")
  copy_without_deliveries()
}

test "whatever fails, a delivery is rebuilt whole or not at all" with scenarios {
  set_time_limit(300s)
  with_plain_files(() => {
    issue_two_and_move_them()
    check_all_or_nothing("rebuild bare VOL002 docs", ignored_files: ["bare/private/staging/"])
  })
}

test "a rebuild and another run act as if one ran after the other" with scenarios {
  set_time_limit(300s)
  with_plain_files(() => {
    issue_two_and_move_them()
    write_sheet("P,,prices.xls,1,withhold,,")
    first = "rebuild bare VOL001 docs"
    second = each(first, "rebuild bare VOL002 docs", issue_command().replace("case", "bare"))
    check_concurrent(first, second)
  })
}

test "a file that changes during a rebuild isn't delivered" with scenarios {
  set_time_limit(300s)
  with_plain_files(() => {
    issue_two_and_move_them()
    operation = each(1..=120)
    (result, swap) = sim.pause_at_file_operation(
      operation,
      1m,
      () => run_rebuild("VOL001", "bare"),
      _ => write_file("docs/memo.pdf", "SECRET"),
    )

    if operation == 120 { expect swap is none }  // So no operation was left out.

    expect files_below("bare/deliveries/VOL001/")
      == if result.exit_code == 0 { files_below("case/deliveries/VOL001/") } else { Map() }
  })
}

test "a version isn't rebuilt once a file inside its original is kept back" with scenarios {
  with_containers(() => {
    issue_sheet("M,,m.eml,1,redact,m-black.eml,")
    issue_blocked_sheet("M,,m.eml,1,release,,\n{advice_below_m}")
    issue_sheet("M,,m.eml,1,redact,m-black.eml,")
    copy_without_deliveries()
    expect run_rebuild("VOL001", "bare")
      == refusal("VOL001 can't be rebuilt: {has_advice("m-black.eml (M)")}")
  })
}

test "nor is it rebuilt, in a delivery that has it without that attachment" with scenarios {
  with_containers(() => {
    (name, decision) = each(("m.eml", "release,"), ("m-black.eml", "redact,m-black.eml"))
    whole = "M,,m.eml,1,{decision},\n{advice_below_m}"
    issue_as_if_plain(name, [whole, forwarded_email(decision)])
    copy_without_deliveries()
    expect run_rebuild("VOL002", "bare")
      == refusal("VOL002 can't be rebuilt: {has_advice("{name} (M)")}")
  })
}

test "a recalled page isn't rebuilt, even once its file is released again" with scenarios {
  with_containers(() => {
    issue_sheet("A,,note.txt,1,release,,")
    issue_sheet("A,,note.txt,1,withhold,, > ACME-0000001")
    issue_sheet("A,,note.txt,1,release,, > ACME-0000002")
    copy_without_deliveries()
    expect run_rebuild("VOL001", "bare") == refusal("""
      VOL001 can't be rebuilt: these documents can't go out now:
        ACME-0000001: this page has been recalled
      """)

    expect files_below("bare/deliveries/").is_empty()
    expect run_rebuild(each("VOL002", "VOL003"), "bare").exit_code == 0
  })
}

test "a new case goes from init to status, with a repeat and a conflict on the way" with scenarios {
  with_empty_machine(() => {
    write_file("docs/offer.txt", "Our offer\n")
    write_file("docs/prices.pdf", "%PDF-1.4\nPay 90\n")
    write_file("docs/prices-black.pdf", "%PDF-1.4\nPay XX\n")
    write_file("docs/advice.txt", "Our advice is to settle.\n")
    write_file("docs/Notes on J.Smith", "Met on Monday\n")
    write_file("docs/notes copy.txt", "Met on Monday\n")
    write_file("docs/draft.txt", "A draft\n")
    write_file("docs/draft copy.txt", "A draft\n")
    write_file("docs/cover.txt", "See the draft\n")
    write_sheet("""
      B,A,advice.txt,40,withhold,,privileged
      C,,cover.txt,1,release,,
      D,C,draft.txt,2,release,,
      A,M,prices.pdf,3,redact,prices-black.pdf,trade secret
      M,,offer.txt,2,release,,
      N,,Notes on J.Smith,1,release,,
      O,,notes copy.txt,1,release,,
      E,,draft copy.txt,2,withhold,,privileged
      """)

    expect run_command("init case --prefix ACME --start 501")
      == CommandResult { stdout: "Next is VOL001, from ACME-0000501.\n" }
    expect run_preview() == CommandResult {
      exit_code: 1,
      stdout: """
        Delivery VOL001: ACME-0000501 to ACME-0000507, 4 documents, 7 pages
          ACME-0000501/ACME-0000501.txt  copy of offer.txt
          ACME-0000501/ACME-0000503.pdf  copy of prices-black.pdf
          ACME-0000501/ACME-0000506.txt  generated
          ACME-0000507/ACME-0000507.bin  copy of Notes on J.Smith
          index.csv                      generated

        Private log, not for handover
          id  parent  decision  reason        outcome   details
          C           release                 blocked   blocked with its group
          D   C       release                 blocked   conflict: draft.txt (D) is handed over, but draft copy.txt (E) is withheld
          M           release                 included  ACME-0000501 to ACME-0000502
          A   M       redact    trade secret  included  ACME-0000503 to ACME-0000505
          B   A       withhold  privileged    included  ACME-0000506 to ACME-0000506
          N           release                 included  ACME-0000507 to ACME-0000507
          O           release                 repeated  repeats the group at ACME-0000507
          E           withhold  privileged    blocked   conflict: draft.txt (D) is handed over, but draft copy.txt (E) is withheld

        Groups: 2 included, 1 repeated, 2 blocked.
        To issue VOL001, run `stager issue` with --approve 4adebf8ad6cb

        """,
    }

    command = "issue case sheet.csv docs --approve 4adebf8ad6cb"
    expect run_command(command) == CommandResult {
      exit_code: 1,
      stdout: """
        Groups: 2 included, 1 repeated, 2 blocked.
        Issued VOL001: ACME-0000501 to ACME-0000507, 4 documents, 7 pages
        Hand over deliveries/VOL001, and keep private/VOL001-log.csv.

        """,
    }

    expect run_command(command) == refusal("that preview has already been issued, as VOL001")
    expect run_command("status case") == CommandResult {
      stdout: """
        VOL001: ACME-0000501 to ACME-0000507, 4 documents, 7 pages
        Blocked, and not yet mended:
          C  release   cover.txt
          D  release   draft.txt
          E  withhold  draft copy.txt
        Next is VOL002, from ACME-0000508.

        """,
    }
  })
}

// m.eml was released above its withheld advice, and isn't marked as a container.
const register_with_missed_container: [u8] = embed "golden/missed_container.json"

test "a rebuild finds the container that an older register doesn't mark" with scenarios {
  with_containers(() => {
    write_file(register_file, register_with_missed_container)
    remove_file("docs/advice.txt")
    expect run_rebuild("VOL001") == refusal("VOL001 can't be rebuilt: {has_advice("m.eml (M)")}")
  })
}

fn contents_of(file: File) -> Text { "the text of {file.name}" }

// Adds the files that the model expects in this installment, which may be none.
fn add_delivery(edit expected: Map<Text, Text>, fates: [(ModelRow, Fate)]) {
  volume = "VOL{(expected.count((path, _) => path.ends_with("index.csv")) + 1).zero_pad(3)}"
  var index = "first_page,last_page,pages,attached_to,treatment,file,sha256\r\n"
  var first_pages = Map<Int, Text>()
  for (row, fate) in fates {
    :issued(folder, first, last) = fate else continue
    first_pages[row.id] = page(first)
    path = "{page(folder)}/{page(first)}.{row.handed_over()?.extension() else "txt"}"
    contents = row.handed_over().map(contents_of)
    expected["{volume}/{path}"] =
      contents else "{page(first)}\n\nThis document has been withheld.\n"

    parent = row.parent.map(id => first_pages[id]) else ""
    treatment = match row.ruled {
      :out => "released"
      :back => "withheld"
      :blacked(_) => "redacted"
    }

    hash = contents.map(text => documents.digest_of(text)) else ""
    index.add(
      "{page(first)},{page(last)},{last - first + 1},{parent},{treatment},{path},{hash}\r\n"
    )
  }

  if not first_pages.is_empty() { expected["{volume}/index.csv"] = index }
}

// Previews and issues each sheet. Every command starts afresh, from the saved register.
fn compare_with_model(first: [ModelRow], changes: [Edit]) {
  for file in File.all { write_file("docs/{file.path()}", contents_of(file)) }
  var rows = copy first, case = Model {}, expected = Map<Text, Text>()
  for step in 0..=changes.size {
    if step > 0 { rows = edited(rows, changes[step - 1]) }
    write_file("sheet.csv", samples.sheet_of(case.lines(rows)))
    volume = case.next_volume
    fates = case.issue(rows)
    exit_code = match fates {
      none => 2
      some(all) => if all.any(((_, fate)) => fate is :blocked) { 1 } else { 0 }
    }

    previewed = run_preview()
    expect previewed.exit_code == exit_code and delivered_files() == expected
    if previewed.stdout.cut_text("--approve ").1 is some(code) {
      expect run_command("issue case sheet.csv docs --approve {code.trim()}").exit_code == exit_code
    }

    add_delivery(edit expected, fates else [])
    for (name, text) in case.notices(volume) { expected["VOL{volume.zero_pad(3)}/{name}"] = text }
    expect delivered_files() == expected

    report = status()
    expect report.ends_with("from {page(case.next_page)}.\n")
    expect report.lines().filter_map(line => line.strip_prefix("Recall: ")).map(line => "{line}")
      == case.issued.filter(sent => sent.recalled_in is not none).map(sent => {
        "{page(sent.first)} to {page(sent.last)}, in VOL{sent.volume.zero_pad(3)}."
      })

    blocked = report.lines().filter(line => line.starts_with("  ")).map(line => line.words().list())
    expect blocked.map(words => "{words[0]} {words[2]}")
      == case.blocked.map(row => "{row.id} {row.file.path()}")
  }

  copy_without_deliveries()
  for volume in 1..case.next_volume {
    (name, is_allowed) = ("VOL{volume.zero_pad(3)}", not case.barred_volumes().has(volume))
    expect run_rebuild(name, "bare").exit_code == if is_allowed { 0 } else { 2 }
    if not is_allowed { expected.retain((path, _) => not path.starts_with(name)) }
  }

  expect files_below("bare/deliveries/") == expected
  expect files_below("bare/private/") == files_below("case/private/")
}

type FewEdits = List<Edit> where it.size <= 6

test "the commands deliver just what the model does" (innermost: File, changes: FewEdits)
    with scenarios {
  set_time_limit(300s)
  with_plain_files(() => compare_with_model(nested_sheet(innermost), changes))
}

test "a group that's blocked, refused, mended, repeated and extended agrees with the model"
    with scenarios {
  with_plain_files(() => compare_with_model(nested_sheet(:d), [
    :delete(2),
    :add([Sketch { file: :d, parent: 1 }]),
    :decide(0, :blacked(:y)),
    :decide(0, :blacked(:c)),
    :turn_over,
    :add([Sketch { file: :e, parent: 2 }, Sketch { file: :b }]),
    :decide(0, :out),
  ]))
}

test "decisions that are changed, refused and changed back agree with the model" with scenarios {
  with_plain_files(() => compare_with_model(overlapping_sheet(), [
    :change(6, :out, none),
    :change(1, :back, none),
    :change(2, :blacked(:b), none),
    :change(0, :back, none),
    :change(3, :back, none),
    :turn_over,
    :change(5, :out, :earliest),
    :change(5, :out, none),
    :change(5, :back, none),
  ]))
}
