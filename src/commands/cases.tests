// Starting a case, and opening one whose register is old, damaged or restored.
import server/scenarios {
  check_all_or_nothing, check_concurrent, CommandResult, read_file, remove_file, run_command,
  write_file,
}
import ../case_folder
import ./fixtures { first_release_register, with_plain_files }
import ./helpers { refusal, register_file, run_issue, run_preview, status, write_sheet }

test "a case starts at page 1, or where it's told to" with scenarios {
  with_plain_files(() => {
    expect run_command("status case")
      == CommandResult { stdout: "Next is VOL001, from P-0000001.\n" }
    expect run_command("init other --prefix ACME --start 501").exit_code == 0
    expect run_command("status other").stdout == "Next is VOL001, from ACME-0000501.\n"
  })
}

test "a bad prefix or first page starts no case" with scenarios {
  with_plain_files(() => {
    options = each("", "--prefix ../A", "--prefix A --start 0")
    expect run_command("init other {options}").exit_code == 2
    expect run_command("status other") == refusal(case_folder.Problem.no_case.message)
  })
}

test "a prefix of more than 64 characters is refused, and nothing is made" with scenarios {
  with_plain_files(() => {
    result = run_command("init other --prefix {"A".repeat(each(65, 250))}")
    expect result.exit_code == 2 and result.stdout == "" and result.stderr.contains("64")
    expect not scenarios.main_host()
      .edit_disk((edit disk) => { disk.files.any((path, _) => path.contains("other")) })
  })
}

test "a case that already has a longer prefix still opens, and can be issued" with scenarios {
  with_plain_files(() => {
    prefix = "A".repeat(100)
    write_file(
      register_file,
      `{"prefix":"P","first_page":1,"installments":[]}`.replace("P", prefix),
    )
    expect run_issue().exit_code == 0
    expect status().ends_with("Next is VOL002, from {prefix}-0000008.\n")
  })
}

test "a case can't be started again, even if its register is lost" with scenarios {
  with_plain_files(() => {
    expect run_command("init case --prefix Q") == refusal(case_folder.Problem.case_exists.message)
    remove_file(register_file)
    write_file("case/private/VOL001-log.csv", "")
    expect run_command("init case --prefix P") == refusal(case_folder.Problem.case_exists.message)
  })
}

test "a case can't be started in a folder that has only deliveries left" with scenarios {
  with_plain_files(() => {
    write_file("other/deliveries/VOL001/index.csv", "")
    expect run_command("init other --prefix P") == refusal(case_folder.Problem.case_exists.message)
  })
}

test "of two runs that start the same case at once, only one does" with scenarios {
  set_time_limit(300s)
  with_plain_files(() => check_concurrent("init other --prefix A", "init other --prefix B"))
}

test "whatever fails, a case can still be started" with scenarios {
  with_plain_files(() => check_all_or_nothing("init other --prefix Q", reads: ["status other"]))
}

test "a damaged register is reported, and left as it is" with scenarios {
  with_plain_files(() => {
    write_file(register_file, "\{")
    result = run_command("status case")
    expect result.exit_code == 2
      and result.stderr.starts_with("stager: the case's register is damaged")
    expect read_file(register_file) == "\{"
  })
}

test "a register from an old backup can't issue the same numbers again" with scenarios {
  with_plain_files(() => {
    backup = read_file(register_file) else panic("the case has a register")
    expect run_issue().exit_code == 0
    write_file(register_file, backup)
    expect run_preview() == refusal(
      "deliveries/VOL001 exists, but isn't in the case's register. Restore the latest register"
    )
  })
}

test "an old register is refused if any later delivery or log is left" with scenarios {
  with_plain_files(() => {
    (found, inside) = each(
      ("deliveries/VOL002", "/index.csv"),
      ("private/VOL001-log.csv", ""),
      ("private/VOL1000-log.csv", ""),
    )

    write_file("case/{found}{inside}", "")
    expect run_preview()
      == refusal("{found} exists, but isn't in the case's register. Restore the latest register")
  })
}

test "the team's own files in a case aren't taken for a later installment's" with scenarios {
  with_plain_files(() => {
    write_file("case/private/VOL002-sheet.csv", "")
    write_file("case/deliveries/VOL002-letter.pdf", "")
    expect run_issue().exit_code == 0
  })
}

test "a case from the first release keeps its numbers, its repeats and its blocked rows"
    with scenarios {
  with_plain_files(() => {
    write_file(register_file, first_release_register)
    write_file("docs/draft.doc", "a draft")
    write_file("docs/new.pdf", "a new letter")
    write_sheet("""
      1,,offer.txt,2,release,,
      2,1,memo.pdf,1,release,,
      3,1,prices.xls,3,redact,prices-r.pdf,
      4,3,advice.doc,40,withhold,,
      5,1,memo.pdf,1,release,,
      6,,memo.pdf,1,release,,
      7,,draft.doc,1,release,,
      8,,new.pdf,2,release,,
      """)

    expect run_issue().stdout.starts_with("Groups: 1 included, 2 repeated, 1 blocked.\n")
    expect status() == """
      VOL001: P-0000001 to P-0000009, 6 documents, 9 pages
      VOL002: P-0000010 to P-0000011, 1 document, 2 pages
      Blocked, and not yet mended:
        Z  release   bundle.zip
        Y  withhold  draft.doc
        7  release   draft.doc
      Next is VOL003, from P-0000012.

      """
  })
}
