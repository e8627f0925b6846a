// Blocking groups for their conflicts, and mending their rows.
import server/scenarios { check_all_or_nothing, CommandResult, write_file }
import ./fixtures { with_empty_case, with_plain_files }
import ./helpers {
  approval, issue_blocked_sheet, issue_command, issue_sheet, run_issue, run_preview, status,
  write_sheet,
}

test "a preview exits with 1 if a group is blocked" with scenarios {
  with_plain_files(() => {
    write_sheet("A,,advice.doc,1,withhold,,\nB,,advice copy.doc,1,release,,")
    result = run_preview()
    expect result.exit_code == 1
    expect result.stdout.ends_with(
      "0 included, 0 repeated, 2 blocked.\nThere's nothing to issue. To record which rows are "
        + "blocked, run `stager issue` with --approve {approval()}\n"
    )
  })
}

test "blocked groups take no numbers, and go out later once they're mended" with scenarios {
  with_plain_files(() => {
    rest = "\nB,,advice.doc,1,withhold,,\nC,,memo.pdf,4,release,,"
    issue_blocked_sheet("A,,advice copy.doc,1,release,,{rest}")
    issue_sheet("A,,advice copy.doc,1,withhold,,{rest}")
    expect status() == """
      VOL001: P-0000001 to P-0000004, 1 document, 4 pages
      VOL002: P-0000005 to P-0000005, 1 document, 1 page
      Next is VOL003, from P-0000006.

      """
  })
}

test "blocked rows are remembered, even if their sheet delivers nothing" with scenarios {
  with_plain_files(() => {
    other_row = each("", "C,,memo.pdf,1,release,,")
    issue_blocked_sheet("A,,advice.doc,1,withhold,,\nB,,advice copy.doc,1,release,,\n{other_row}")
    expect status().contains("mended:\n  A  withhold  advice.doc\n  B  release   advice copy.doc\n")

    write_sheet("B,,advice copy.doc,1,release,,")
    expect run_preview().stdout.contains("advice.doc (A, blocked in an earlier sheet) is withheld")
  })
}

test "a preview says how to mend a row that was blocked earlier, and doing so frees its file"
    with scenarios {
  with_empty_case("ACME", () => {
    write_file("docs/a.pdf", "%PDF-1.4\nPrices\n")
    write_file("docs/b.pdf", "%PDF-1.4\nTerms\n")
    issue_blocked_sheet("1,,a.pdf,1,release,,\n2,,a.pdf,1,withhold,,")
    write_sheet("1,,a.pdf,1,release,,\n2,,b.pdf,1,withhold,,")
    expect run_preview() == CommandResult {
      exit_code: 1,
      stdout: """
        Delivery VOL001: ACME-0000001 to ACME-0000001, 1 document, 1 page
          ACME-0000001/ACME-0000001.txt  generated
          index.csv                      generated

        Private log, not for handover
          id  parent  decision  reason  outcome   details
          1           release           blocked   conflict: a.pdf (2, blocked in an earlier sheet) is withheld, but a.pdf (1) is handed over
          2           withhold          included  ACME-0000001 to ACME-0000001

        To mend a row that was blocked in an earlier sheet, list it again with the same id and file.
        Groups: 1 included, 0 repeated, 1 blocked.
        To issue VOL001, run `stager issue` with --approve 81285697aa05

        """,
    }

    expect run_issue().stdout.starts_with("Groups: 1 included, 0 repeated, 1 blocked.\n")
    write_sheet("1,,a.pdf,1,release,,\n2,,a.pdf,1,release,,")
    expect run_issue().exit_code == 0 and not status().contains("Blocked")
  })
}

test "whatever fails, blocked rows are all remembered or none is" with scenarios {
  set_time_limit(300s)
  with_plain_files(() => {
    write_sheet("A,,advice.doc,1,withhold,,\nB,,advice copy.doc,1,release,,")
    check_all_or_nothing(issue_command(), reads: ["status case"])
  })
}
