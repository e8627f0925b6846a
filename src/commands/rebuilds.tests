// Rebuilding a delivery, and what stops one.
import sim
import server/scenarios {
  check_all_or_nothing, check_concurrent, CommandResult, read_file, remove_file, run_command,
  write_file,
}
import ./fixtures {
  advice_below_m, attach_advice_as_pdf, clawback, court_order, first_release_register,
  forwarded_email, has_advice, issue_as_if_plain, register_before_rebuilds, with_containers,
  with_deliveries_moved_away, with_one_installment, with_plain_files,
}
import ./helpers {
  copy_without_deliveries, delivered_files, files_below, issue_blocked_sheet, issue_command,
  issue_sheet, refusal, register_file, run_rebuild, status, write_sheet,
}

test "an existing case's deliveries are rebuilt, or refused with the reason" with scenarios {
  with_deliveries_moved_away(() => {
    expect run_rebuild("VOL001") == CommandResult {
      stdout: "Rebuilt VOL001: ACME-0000001 to ACME-0000009, 5 documents, 9 pages\n"
        + "Hand over deliveries/VOL001.\n",
    }

    expect run_rebuild("VOL001")
      == refusal("VOL001 can't be rebuilt: deliveries/VOL001 is still there")
    expect run_command("rebuild case VOL002 edited")
      == refusal("VOL002 can't be rebuilt: advice.pdf has changed since it was issued")
    expect delivered_files().size == 6 and scenarios.count_files_containing("appeal") == 1

    expect run_rebuild("VOL002") == CommandResult {
      stdout: "Rebuilt VOL002: ACME-0000010 to ACME-0000018, 3 documents, 9 pages\n"
        + "Hand over deliveries/VOL002.\n",
    }

    expect run_rebuild("VOL003") == refusal("docs/letter.txt: no such file or folder")
    expect status() == """
      VOL001: ACME-0000001 to ACME-0000009, 5 documents, 9 pages
      VOL002: ACME-0000010 to ACME-0000018, 3 documents, 9 pages
      VOL003: ACME-0000019 to ACME-0000019, 1 document, 1 page
      Next is VOL004, from ACME-0000020.

      """
    expect delivered_files().size == 11
    expect files_below("case/private/").values() == [register_before_rebuilds.utf8_lossy()]
  })
}

test "an installment has to be named exactly as the status has it" with scenarios {
  with_deliveries_moved_away(() => {
    name = each("VOL004", "VOL000", "VOL1", "VOL0001", "VOL+01", "vol001", "VOL001/", "1")
    expect run_rebuild(name)
      == refusal("{name} can't be rebuilt: no such installment has been issued")
    expect delivered_files().is_empty()
  })
}

test "a rebuild replaces nothing that has the delivery's name" with scenarios {
  with_deliveries_moved_away(() => {
    write_file("case/deliveries/VOL001{each("", "/letter.txt")}", "ours")
    expect run_rebuild("VOL001")
      == refusal("VOL001 can't be rebuilt: deliveries/VOL001 is still there")
    expect delivered_files().values() == ["ours"]
  })
}

test "a case from the first release can be rebuilt, whatever else it has blocked" with scenarios {
  with_plain_files(() => {
    write_file(register_file, first_release_register)
    expect run_rebuild("VOL001").exit_code == 0 and delivered_files().size == 7
    expect read_file(register_file) == first_release_register.utf8_lossy()
  })
}

test "a group that's damaged in the register isn't rebuilt" with scenarios {
  with_deliveries_moved_away(() => {
    write_file(register_file, register_before_rebuilds.replace(`"id":"M"`, `"id":""`))
    expect run_rebuild("VOL001")
      == refusal("the case's register is damaged: page 3 doesn't fit its group")
  })
}

test "a clawback is rebuilt, but not the deliveries that it recalls from" with scenarios {
  with_one_installment(() => {
    issue_sheet(court_order)
    issue_sheet(clawback)
    copy_without_deliveries()
    withheld = "conflict: prices.pdf (P in VOL003) is withheld, but prices.pdf"
    expect run_rebuild("VOL001", "bare") == refusal("""
      VOL001 can't be rebuilt: these documents can't go out now:
        ACME-0000003: {withheld} (P in VOL001) is handed over
        ACME-0000008: {withheld} (Q in VOL001) is handed over
        ACME-0000011: conflict: terms-1.pdf (T in VOL001) is recalled, but terms-1.pdf (T in VOL001) is handed over
      """)

    expect run_rebuild("VOL002", "bare").exit_code == 2
    expect run_rebuild("VOL003", "bare").exit_code == 0
    var expected = files_below("case/")
    expected.retain((path, _) => not path.starts_with("deliveries/VOL002"))
    expect files_below("bare/") == expected
  })
}

test "a recalled page isn't rebuilt, even once its file is released again" with scenarios {
  with_containers(() => {
    issue_sheet("A,,note.txt,1,release,,")
    issue_sheet("A,,note.txt,1,withhold,, > ACME-0000001")
    issue_sheet("A,,note.txt,1,release,, > ACME-0000002")
    copy_without_deliveries()
    expect run_rebuild("VOL001", "bare") == refusal("""
      VOL001 can't be rebuilt: these documents can't go out now:
        ACME-0000001: this page has been recalled
      """)

    expect files_below("bare/deliveries/").is_empty()
    expect run_rebuild(each("VOL002", "VOL003"), "bare").exit_code == 0
  })
}

test "a version isn't rebuilt once a file inside its original is kept back" with scenarios {
  with_containers(() => {
    issue_sheet("M,,m.eml,1,redact,m-black.eml,")
    issue_blocked_sheet("M,,m.eml,1,release,,\n{advice_below_m}")
    issue_sheet("M,,m.eml,1,redact,m-black.eml,")
    copy_without_deliveries()
    expect run_rebuild("VOL001", "bare")
      == refusal("VOL001 can't be rebuilt: {has_advice("m-black.eml (M)")}")
  })
}

test "a container that an earlier release let out with a withheld file inside isn't rebuilt"
    with scenarios {
  with_containers(() => {
    attach_advice_as_pdf()
    (name, decision) = each(("m.eml", "release,"), ("m-black.eml", "redact,m-black.eml"))
    attachment = each("withhold", "release")
    issue_as_if_plain(name, ["M,,m.eml,1,{decision},\nA,M,advice.pdf,3,{attachment},,"])
    copy_without_deliveries()

    result = run_rebuild("VOL001", "bare")
    if attachment == "release" {
      expect result.exit_code == 0
    } else {
      expect result == refusal(
        "VOL001 can't be rebuilt: {name} (M) has advice.pdf (A) inside it, which is kept back"
      )
    }
  })
}

test "a container that an earlier release missed isn't rebuilt, even without its attachment"
    with scenarios {
  with_containers(() => {
    (name, decision) = each(("m.eml", "release,"), ("m-black.eml", "redact,m-black.eml"))
    whole = "M,,m.eml,1,{decision},\n{advice_below_m}"
    issue_as_if_plain(name, [whole, forwarded_email(decision)])
    copy_without_deliveries()
    expect run_rebuild("VOL002", "bare")
      == refusal("VOL002 can't be rebuilt: {has_advice("{name} (M)")}")
  })
}

// m.eml was released above its withheld advice, and isn't marked as a container.
const register_with_missed_container: [u8] = embed "../golden/missed_container.json"

test "a rebuild finds the container that an older register doesn't mark" with scenarios {
  with_containers(() => {
    write_file(register_file, register_with_missed_container)
    remove_file("docs/advice.txt")
    expect run_rebuild("VOL001") == refusal("VOL001 can't be rebuilt: {has_advice("m.eml (M)")}")
  })
}

// Leaves the case `bare` with two installments and no delivery. The last is the one that `open`
// would finish.
fn issue_two_and_move_them() {
  issue_sheet("N,,memo.pdf,1,release,,")
  issue_sheet("M,,offer.txt,2,release,,\nA,M,advice.doc,3,withhold,,")
  copy_without_deliveries()
}

test "whatever fails, a delivery is rebuilt whole or not at all" with scenarios {
  set_time_limit(300s)
  with_plain_files(() => {
    issue_two_and_move_them()
    check_all_or_nothing("rebuild bare VOL002 docs", ignored_files: ["bare/private/staging/"])
  })
}

test "a rebuild and another run act as if one ran after the other" with scenarios {
  set_time_limit(300s)
  with_plain_files(() => {
    issue_two_and_move_them()
    write_sheet("P,,prices.xls,1,withhold,,")
    first = "rebuild bare VOL001 docs"
    second = each(first, "rebuild bare VOL002 docs", issue_command().replace("case", "bare"))
    check_concurrent(first, second)
  })
}

test "a file that changes during a rebuild isn't delivered" with scenarios {
  set_time_limit(300s)
  with_plain_files(() => {
    issue_two_and_move_them()
    operation = each(1..=120)
    (result, swap) = sim.pause_at_file_operation(
      operation,
      1m,
      () => run_rebuild("VOL001", "bare"),
      _ => write_file("docs/memo.pdf", "SECRET"),
    )

    if operation == 120 { expect swap is none }  // So no operation was left out.

    expect files_below("bare/deliveries/VOL001/")
      == if result.exit_code == 0 { files_below("case/deliveries/VOL001/") } else { Map() }
  })
}
