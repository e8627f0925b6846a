// These tests run the real main on a simulated machine.
import sim
import server/scenarios {
  check_all_or_nothing, check_concurrent, CommandResult, read_file, remove_file, run_command,
  write_file,
}
import ./commands/fixtures {
  advice_as_pdf, attach_advice_as_pdf, clawback, court_order, first_release_register, first_sheet,
  issue_as_if_plain, offer_email, register_before_changes, with_containers, with_empty_case,
  with_one_installment, with_plain_files,
}
import ./commands/helpers {
  approval, copy_without_deliveries, delivered_files, files_below, issue_blocked_sheet,
  issue_command, issue_sheet, refusal, register_file, run_issue, run_preview, run_rebuild, status,
  write_sheet,
}
import ./documents
import ./model {
  Edit, edited, Fate, File, Model, ModelRow, nested_sheet, overlapping_sheet, page, Sketch,
}
import ./samples

pub fn with_empty_machine(scene: fn()) { scenarios.run(main, autostart: false, scene) }

test "a case starts at page 1, or where it's told to" with scenarios {
  with_plain_files(() => {
    expect run_command("status case")
      == CommandResult { stdout: "Next is VOL001, from P-0000001.\n" }
    expect run_command("init other --prefix ACME --start 501").exit_code == 0
    expect run_command("status other").stdout == "Next is VOL001, from ACME-0000501.\n"
  })
}

test "a bad prefix or first page starts no case" with scenarios {
  with_plain_files(() => {
    options = each("", "--prefix ../A", "--prefix A --start 0")
    expect run_command("init other {options}").exit_code == 2
    expect run_command("status other") == refusal(case_folder.Problem.no_case.message)
  })
}

test "a prefix of more than 64 characters is refused, and nothing is made" with scenarios {
  with_plain_files(() => {
    result = run_command("init other --prefix {"A".repeat(each(65, 250))}")
    expect result.exit_code == 2 and result.stdout == "" and result.stderr.contains("64")
    expect not scenarios.main_host()
      .edit_disk((edit disk) => { disk.files.any((path, _) => path.contains("other")) })
  })
}

test "a case that already has a longer prefix still opens, and can be issued" with scenarios {
  with_plain_files(() => {
    prefix = "A".repeat(100)
    write_file(
      register_file,
      `{"prefix":"P","first_page":1,"installments":[]}`.replace("P", prefix),
    )
    expect run_issue().exit_code == 0
    expect status().ends_with("Next is VOL002, from {prefix}-0000008.\n")
  })
}

test "a case can't be started again, even if its register is lost" with scenarios {
  with_plain_files(() => {
    expect run_command("init case --prefix Q") == refusal(case_folder.Problem.case_exists.message)
    remove_file(register_file)
    write_file("case/private/VOL001-log.csv", "")
    expect run_command("init case --prefix P") == refusal(case_folder.Problem.case_exists.message)
  })
}

test "a case can't be started in a folder that has only deliveries left" with scenarios {
  with_plain_files(() => {
    write_file("other/deliveries/VOL001/index.csv", "")
    expect run_command("init other --prefix P") == refusal(case_folder.Problem.case_exists.message)
  })
}

test "of two runs that start the same case at once, only one does" with scenarios {
  set_time_limit(300s)
  with_plain_files(() => check_concurrent("init other --prefix A", "init other --prefix B"))
}

test "a damaged register is reported, and left as it is" with scenarios {
  with_plain_files(() => {
    write_file(register_file, "\{")
    result = run_command("status case")
    expect result.exit_code == 2
      and result.stderr.starts_with("stager: the case's register is damaged")
    expect read_file(register_file) == "\{"
  })
}

test "a preview shows the delivery and the private log, and issues nothing" with scenarios {
  with_plain_files(() => {
    saved = read_file(register_file)
    result = run_preview()
    expect result.exit_code == 0 and result.stdout.cut_text("--approve").0 == """
      Delivery VOL001: P-0000001 to P-0000007, 4 documents, 7 pages
        P-0000001/P-0000001.txt  copy of offer.txt
        P-0000001/P-0000003.pdf  copy of prices-r.pdf
        P-0000001/P-0000006.txt  generated
        P-0000007/P-0000007.pdf  copy of memo.pdf
        index.csv                generated

      Private log, not for handover
        id  parent  decision  reason        outcome   details
        M1          release                 included  P-0000001 to P-0000002
        A1  M1      redact    trade secret  included  P-0000003 to P-0000005
        A2  A1      withhold  privileged    included  P-0000006 to P-0000006
        M2          release                 included  P-0000007 to P-0000007
        M3          release                 repeated  repeats the group at P-0000007

      Groups: 2 included, 1 repeated, 0 blocked.
      To issue VOL001, run `stager issue` with\u{20}
      """
    expect read_file(register_file) == saved and run_preview() == result
  })
}

test "one long reason doesn't lengthen the preview's other lines" with scenarios {
  with_plain_files(() => {
    write_sheet(first_sheet.replace("privileged", "privileged ".repeat(100)))
    expect run_preview().stdout.lines().count(line => line.size > 100) == 1
  })
}

test "a long cell is shown whole, and only lengthens the lines that show it" with scenarios {
  with_plain_files(() => {
    long = "long/".repeat(40) + "name"
    write_file("docs/{long}", "a new letter")
    row = each(
      "{long},M1,memo.pdf,1,release,,\nC,{long},memo.pdf,1,release,,",
      "B,M1,{long},1,release,,",
      "B,M1,memo.pdf,1,release,,{long}",
    )

    write_sheet("{first_sheet}\n{row}\n{each("", "D,,offer.txt,2,withhold,,")}")
    output = run_preview().stdout + run_issue().stdout + status()
    expect output.contains(long)
    expect output.lines().all(line => line.contains(long) or line.size < long.size)
  })
}

test "a preview exits with 1 if a group is blocked" with scenarios {
  with_plain_files(() => {
    write_sheet("A,,advice.doc,1,withhold,,\nB,,advice copy.doc,1,release,,")
    result = run_preview()
    expect result.exit_code == 1
    expect result.stdout.ends_with(
      "0 included, 0 repeated, 2 blocked.\nThere's nothing to issue. To record which rows are "
        + "blocked, run `stager issue` with --approve {approval()}\n"
    )
  })
}

test "each file that's missing or outside the documents' folder is reported" with scenarios {
  with_plain_files(() => {
    write_sheet("A,,gone.doc,1,withhold,,\nB,,memo.pdf,1,redact,../sheet.csv,")
    expect run_preview() == refusal("""
      the sheet can't be used:
        line 2: docs/gone.doc: no such file or folder
        line 3: docs/../sheet.csv (a path in a folder can't have . or .. as a name, an extra slash or a NUL): the path or the operation is invalid
      """)
  })
}

test "a file whose name has a space at one end is never taken for another" with scenarios {
  with_plain_files(() => {
    name = each(" memo.pdf", "memo.pdf ")
    write_sheet(
      each("A,,{name},1,release,,", "A,,{name},1,withhold,,", "A,,offer.txt,1,redact,{name},")
    )
    expect run_preview().exit_code == 0  // So far, it's just a stray space.

    write_file("docs/{name}", "another memo")
    expect run_preview() == refusal(
      "the sheet can't be used:\n  line 2: rename \"{name}\", which begins or ends with a space"
    )
  })
}

test "an issue copies out the approved versions, and keeps the log apart" with scenarios {
  with_plain_files(() => {
    expect run_issue() == CommandResult {
      stdout: """
        Groups: 2 included, 1 repeated, 0 blocked.
        Issued VOL001: P-0000001 to P-0000007, 4 documents, 7 pages
        Hand over deliveries/VOL001, and keep private/VOL001-log.csv.

        """,
    }

    group = "case/deliveries/VOL001/P-0000001"
    expect read_file("{group}/P-0000001.txt") == "the offer"
    expect read_file("{group}/P-0000003.pdf") == "###### prices"
    expect read_file("{group}/P-0000006.txt") == "P-0000006\n\nThis document has been withheld.\n"
    expect read_file("case/deliveries/VOL001/index.csv")?.lines().size == 5
    expect scenarios.holds(read_file("case/private/VOL001-log.csv"), "privileged,40,advice.doc")
    expect scenarios.count_files_containing("SECRET") == 3  // Just those in docs.
  })
}

test "the next installment continues the numbers, even if the last one's files are gone"
    with scenarios {
  with_plain_files(() => {
    expect run_issue().exit_code == 0
    remove_file("case/deliveries/VOL001/index.csv")
    remove_file("case/private/VOL001-log.csv")
    write_file("docs/new.pdf", "a new letter")
    write_sheet("N,,new.pdf,5,release,,\n{first_sheet}")
    expect run_issue().stdout.contains("Issued VOL002: P-0000008 to P-0000012, 1 document")
    expect read_file("case/deliveries/VOL002/P-0000008/P-0000008.pdf") == "a new letter"
  })
}

test "nothing is issued if the sheet, a file or the case has changed since the preview"
    with scenarios {
  with_plain_files(() => {
    command = issue_command()
    match each(0..4) {
      0 => write_sheet(first_sheet.replace("2,release", "2,withhold"))
      1 => write_file("docs/prices-r.pdf", "SECRET prices, badly blacked out")
      2 => write_file("docs/advice.doc", "other advice")
      else => {
        issue_sheet("N,,offer.txt,2,release,,")
        write_sheet(first_sheet)
      }
    }

    before = status()
    expect run_command(command)
      == refusal("that isn't the code for what would be issued now. Preview it again")
    expect status() == before
  })
}

test "a preview is issued only once" with scenarios {
  with_plain_files(() => {
    command = issue_command()
    expect run_command(command).exit_code == 0
    expect run_command(command) == refusal("that preview has already been issued, as VOL001")
  })
}

test "blocked groups take no numbers, and go out later once they're mended" with scenarios {
  with_plain_files(() => {
    rest = "\nB,,advice.doc,1,withhold,,\nC,,memo.pdf,4,release,,"
    issue_blocked_sheet("A,,advice copy.doc,1,release,,{rest}")
    issue_sheet("A,,advice copy.doc,1,withhold,,{rest}")
    expect status() == """
      VOL001: P-0000001 to P-0000004, 1 document, 4 pages
      VOL002: P-0000005 to P-0000005, 1 document, 1 page
      Next is VOL003, from P-0000006.

      """
  })
}

test "a register from an old backup can't issue the same numbers again" with scenarios {
  with_plain_files(() => {
    backup = read_file(register_file) else panic("the case has a register")
    expect run_issue().exit_code == 0
    write_file(register_file, backup)
    expect run_preview() == refusal(
      "deliveries/VOL001 exists, but isn't in the case's register. Restore the latest register"
    )
  })
}

test "an old register is refused if any later delivery or log is left" with scenarios {
  with_plain_files(() => {
    (found, inside) = each(
      ("deliveries/VOL002", "/index.csv"),
      ("private/VOL001-log.csv", ""),
      ("private/VOL1000-log.csv", ""),
    )

    write_file("case/{found}{inside}", "")
    expect run_preview()
      == refusal("{found} exists, but isn't in the case's register. Restore the latest register")
  })
}

test "the team's own files in a case aren't taken for a later installment's" with scenarios {
  with_plain_files(() => {
    write_file("case/private/VOL002-sheet.csv", "")
    write_file("case/deliveries/VOL002-letter.pdf", "")
    expect run_issue().exit_code == 0
  })
}

test "whatever fails, an installment is issued whole or not at all" with scenarios {
  set_time_limit(300s)
  with_plain_files(() => {
    issue_sheet("N,,memo.pdf,1,release,,")
    write_sheet("M,,offer.txt,2,release,,\nA,M,advice.doc,3,withhold,,")
    check_all_or_nothing(issue_command(), reads: ["status case"])
  })
}

test "whatever fails, blocked rows are all remembered or none is" with scenarios {
  set_time_limit(300s)
  with_plain_files(() => {
    write_sheet("A,,advice.doc,1,withhold,,\nB,,advice copy.doc,1,release,,")
    check_all_or_nothing(issue_command(), reads: ["status case"])
  })
}

test "whatever fails, a case can still be started" with scenarios {
  with_plain_files(() => check_all_or_nothing("init other --prefix Q", reads: ["status other"]))
}

test "two runs at once act as if one ran after the other" with scenarios {
  set_time_limit(300s)
  with_plain_files(() => {
    first = issue_command()
    write_sheet("N,,memo.pdf,1,release,,", "other.csv")
    code = run_command("preview case other.csv docs").stdout.cut_last(' ').1 else ""
    second = each(
      "issue case other.csv docs --approve {code.trim()}",
      first,
      "preview case other.csv docs",
    )

    check_concurrent(first, second)
  })
}

test "an original that's put in place of its approved version mid-issue isn't delivered"
    with scenarios {
  set_time_limit(300s)
  with_plain_files(() => {
    write_sheet("A,,prices.xls,3,redact,prices-r.pdf,")
    command = issue_command()
    operation = each(1..=200)
    (result, swap) = sim.pause_at_file_operation(
      operation,
      1m,
      () => run_command(command),
      _ => write_file("docs/prices-r.pdf", "SECRET prices"),
    )

    if operation == 200 { expect swap is none }  // So no operation was left out.

    delivered = read_file("case/deliveries/VOL001/P-0000001/P-0000001.pdf")
    expect delivered == if result.exit_code == 0 { "###### prices" } else { none }
    expect status().starts_with("VOL001") == (result.exit_code == 0)
  })
}

test "blocked rows are remembered, even if their sheet delivers nothing" with scenarios {
  with_plain_files(() => {
    other_row = each("", "C,,memo.pdf,1,release,,")
    issue_blocked_sheet("A,,advice.doc,1,withhold,,\nB,,advice copy.doc,1,release,,\n{other_row}")
    expect status().contains("mended:\n  A  withhold  advice.doc\n  B  release   advice copy.doc\n")

    write_sheet("B,,advice copy.doc,1,release,,")
    expect run_preview().stdout.contains("advice.doc (A, blocked in an earlier sheet) is withheld")
  })
}

test "a preview says how to mend a row that was blocked earlier, and doing so frees its file"
    with scenarios {
  with_empty_case("ACME", () => {
    write_file("docs/a.pdf", "%PDF-1.4\nPrices\n")
    write_file("docs/b.pdf", "%PDF-1.4\nTerms\n")
    issue_blocked_sheet("1,,a.pdf,1,release,,\n2,,a.pdf,1,withhold,,")
    write_sheet("1,,a.pdf,1,release,,\n2,,b.pdf,1,withhold,,")
    expect run_preview() == CommandResult {
      exit_code: 1,
      stdout: """
        Delivery VOL001: ACME-0000001 to ACME-0000001, 1 document, 1 page
          ACME-0000001/ACME-0000001.txt  generated
          index.csv                      generated

        Private log, not for handover
          id  parent  decision  reason  outcome   details
          1           release           blocked   conflict: a.pdf (2, blocked in an earlier sheet) is withheld, but a.pdf (1) is handed over
          2           withhold          included  ACME-0000001 to ACME-0000001

        To mend a row that was blocked in an earlier sheet, list it again with the same id and file.
        Groups: 1 included, 0 repeated, 1 blocked.
        To issue VOL001, run `stager issue` with --approve 81285697aa05

        """,
    }

    expect run_issue().stdout.starts_with("Groups: 1 included, 0 repeated, 1 blocked.\n")
    write_sheet("1,,a.pdf,1,release,,\n2,,a.pdf,1,release,,")
    expect run_issue().exit_code == 0 and not status().contains("Blocked")
  })
}

test "a message isn't released with a withheld attachment still inside it" with scenarios {
  with_plain_files(() => {
    write_file(
      "docs/m.eml",
      "Content-Type: multipart/mixed; boundary=x\n\n--x\n\nSECRET advice\n--x--",
    )
    write_sheet("M,,m.eml,1,release,,\nA,M,advice.doc,1,withhold,,")
    result = run_preview()
    expect result.exit_code == 1
    expect result.stdout.contains("m.eml (M) has a withheld or blacked-out attachment inside it")
  })
}

test "a blocked message isn't released by deleting its attachment's row" with scenarios {
  with_plain_files(() => {
    write_file("docs/m.msg", "See this: SECRET advice")
    issue_blocked_sheet("M,,m.msg,1,release,,\nA,M,advice.doc,1,withhold,,")

    write_sheet("M,,m.msg,1,release,,")
    refused = refusal(
      "m.msg (M) has advice.doc (A) inside it, which is kept back. List that with each copy of it, "
        + "or keep it back too"
    )
    expect run_preview() == refused and run_issue() == refused
  })
}

const blacked_out_email = "M,,m.eml,1,redact,m-black.eml,"
const email_as_text = "M,,m.eml,1,redact,m-black.txt,"
const withheld_advice = "A,M,advice.pdf,3,withhold,,"

const advice_is_inside = "m-black.eml (M) has advice.pdf (A) inside it, which is kept back. "
  + "List that with each copy of it, or keep it back too"

test "a blacked-out message doesn't go out with a withheld attachment still inside it"
    with scenarios {
  with_containers(() => {
    attach_advice_as_pdf()
    write_sheet("{blacked_out_email}\n{withheld_advice}")
    expect run_preview() == CommandResult {
      exit_code: 1,
      stdout: """
        Private log, not for handover
          id  parent  decision  reason  outcome  details
          M           redact            blocked  conflict: m-black.eml (M) is handed over, but m-black.eml (M) has a withheld or blacked-out attachment inside it
          A   M       withhold          blocked  blocked with its group

        Groups: 0 included, 0 repeated, 1 blocked.
        There's nothing to issue. To record which rows are blocked, run `stager issue` with --approve 94ad5e04d570

        """,
    }

    expect run_issue() == CommandResult {
      exit_code: 1,
      stdout: "Groups: 0 included, 0 repeated, 1 blocked.\nThere's nothing to issue.\n",
    }

    write_sheet(blacked_out_email)
    expect run_preview() == refusal(advice_is_inside)

    write_sheet("{email_as_text}\n{withheld_advice}")
    expect run_preview() == CommandResult {
      stdout: """
        Delivery VOL001: ACME-0000001 to ACME-0000002, 2 documents, 2 pages
          ACME-0000001/ACME-0000001.txt  copy of m-black.txt
          ACME-0000001/ACME-0000002.txt  generated
          index.csv                      generated

        Private log, not for handover
          id  parent  decision  reason  outcome   details
          M           redact            included  ACME-0000001 to ACME-0000001
          A   M       withhold          included  ACME-0000002 to ACME-0000002

        Groups: 1 included, 0 repeated, 0 blocked.
        To issue VOL001, run `stager issue` with --approve 071b7771994e

        """,
    }
  })
}

test "a blocked version stays refused once its row has been mended with another" with scenarios {
  with_containers(() => {
    attach_advice_as_pdf()
    issue_blocked_sheet("{blacked_out_email}\n{withheld_advice}")
    mended = "{email_as_text}\n{withheld_advice}"
    if each(false, true) { issue_sheet(mended) }

    write_file("docs/copy.eml", offer_email("XX", advice_as_pdf))
    write_sheet("{mended}\nN,,copy.eml,1,release,,")
    expect run_preview() == refusal(advice_is_inside)
  })
}

test "a preview warns of an attachment that's taken out of its container, and an issue doesn't"
    with scenarios {
  with_containers(() => {
    attach_advice_as_pdf()
    issue_blocked_sheet("M,,m.eml,1,release,,\n{withheld_advice}")
    write_sheet("M,,m.eml,1,release,,\nA,,advice.pdf,3,withhold,,")
    expect run_preview() == CommandResult {
      stdout: """
        Delivery VOL001: ACME-0000001 to ACME-0000002, 2 documents, 2 pages
          ACME-0000001/ACME-0000001.eml  copy of m.eml
          ACME-0000002/ACME-0000002.txt  generated
          index.csv                      generated

        Private log, not for handover
          id  parent  decision  reason  outcome   details
          M           release           included  ACME-0000001 to ACME-0000001
          A           withhold          included  ACME-0000002 to ACME-0000002

        Warning: an earlier sheet had advice.pdf (A) inside m.eml (M), and this one doesn't. Check that it isn't there.
        Groups: 2 included, 0 repeated, 0 blocked.
        To issue VOL001, run `stager issue` with --approve 1d00d80ce391

        """,
    }

    issued = run_issue()
    expect issued.exit_code == 0 and issued.stdout.starts_with("Groups: 2 included")
    expect scenarios.count_files_containing("Warning") == 0
  })
}

test "identical files that go out have to have the same page count" with scenarios {
  with_plain_files(() => {
    write_sheet("A,,memo.pdf,1,release,,\nB,,prices.xls,2,redact,memo copy.pdf,")
    expect run_preview() == refusal(
      "the sheet can't be used:\n  line 3: pages is 2, but it's 1 for an identical file on line 2"
    )
  })
}

test "a preview warns of a page count that differs from an earlier installment's" with scenarios {
  with_empty_case("ACME", () => {
    write_file("docs/a.pdf", "%PDF-1.4\nPrices\n")
    write_file("docs/b.pdf", "%PDF-1.4\nTerms\n")
    write_file("docs/m.txt", "First note\n")
    write_file("docs/n.txt", "Second note\n")
    issue_sheet("A,,a.pdf,3,release,,\nB,,b.pdf,4,release,,")
    write_sheet("M,,m.txt,1,release,,\nB,M,b.pdf,2,release,,")
    issued = run_issue()
    expect issued.exit_code == 0 and issued.stdout.starts_with("Groups: 1 included")

    write_file(
      "sheet.csv",
      """
        id,parent,file,pages,decision,Notes,Notes
        N,,n.txt,1,release,x,y
        A,N,a.pdf,5,release,x,y
        B,N,b.pdf,2,release,x,y
        """,
    )

    expect run_preview() == CommandResult {
      stdout: """
        Delivery VOL003: ACME-0000011 to ACME-0000018, 3 documents, 8 pages
          ACME-0000011/ACME-0000011.txt  copy of n.txt
          ACME-0000011/ACME-0000012.pdf  copy of a.pdf
          ACME-0000011/ACME-0000017.pdf  copy of b.pdf
          index.csv                      generated

        Private log, not for handover
          id  parent  decision  reason  outcome   details
          N           release           included  ACME-0000011 to ACME-0000011
          A   N       release           included  ACME-0000012 to ACME-0000016
          B   N       release           included  ACME-0000017 to ACME-0000018

        Warning: a.pdf (A) has a page count of 5, but an identical file had 3, from ACME-0000001.
        Groups: 1 included, 0 repeated, 0 blocked.
        To issue VOL003, run `stager issue` with --approve 528d16c2b96d

        """,
    }
  })
}

test "a withheld file's page counts may differ, since they fix no numbers" with scenarios {
  with_plain_files(() => {
    write_sheet("A,,advice.doc,1,withhold,,\nB,,advice copy.doc,2,withhold,,")
    expect run_preview().exit_code == 0
  })
}

test "no delivered file or name shows an id, a file's name or a reason" with scenarios {
  with_plain_files(() => {
    for name in ["a.hush", "b.doc", "c.pdf", "d.xls"] {
      write_file("docs/hush/hush-{name}", name[..1])
    }

    write_sheet("""
      hush1,,hush/hush-a.hush,1,release,,hush
      hush2,hush1,hush/hush-b.doc,1,redact,hush/hush-c.pdf,hush
      hush3,hush2,hush/hush-d.xls,1,withhold,,hush
      """)

    expect run_issue().exit_code == 0 and delivered_files().size == 4
    expect not delivered_files().any((path, contents) => "{path} {contents}".contains("hush"))
  })
}

test "a case from the first release keeps its numbers, its repeats and its blocked rows"
    with scenarios {
  with_plain_files(() => {
    write_file(register_file, first_release_register)
    write_file("docs/draft.doc", "a draft")
    write_file("docs/new.pdf", "a new letter")
    write_sheet("""
      1,,offer.txt,2,release,,
      2,1,memo.pdf,1,release,,
      3,1,prices.xls,3,redact,prices-r.pdf,
      4,3,advice.doc,40,withhold,,
      5,1,memo.pdf,1,release,,
      6,,memo.pdf,1,release,,
      7,,draft.doc,1,release,,
      8,,new.pdf,2,release,,
      """)

    expect run_issue().stdout.starts_with("Groups: 1 included, 2 repeated, 1 blocked.\n")
    expect status() == """
      VOL001: P-0000001 to P-0000009, 6 documents, 9 pages
      VOL002: P-0000010 to P-0000011, 1 document, 2 pages
      Blocked, and not yet mended:
        Z  release   bundle.zip
        Y  withhold  draft.doc
        7  release   draft.doc
      Next is VOL003, from P-0000012.

      """
  })
}

test "a case from the first release still knows what's inside its blocked archive" with scenarios {
  with_plain_files(() => {
    write_file(register_file, first_release_register)
    if each(false, true) {
      write_file("docs/draft.doc", "a draft")
      issue_sheet("Y,,draft.doc,1,withhold,,")
    }

    write_file("docs/bundle.zip", "a bundle")
    write_sheet("Z,,bundle.zip,1,release,,")
    expect run_preview().stderr.starts_with("stager: bundle.zip (Z) has draft.doc (Y) inside it")
  })
}

test "a withheld document is released later, with the rest of its group" with scenarios {
  with_one_installment(() => {
    write_sheet(court_order)
    expect run_preview() == CommandResult {
      stdout: """
        Delivery VOL002: ACME-0000013 to ACME-0000021, 3 documents, 9 pages
          ACME-0000013/ACME-0000013.txt  copy of offer.txt
          ACME-0000013/ACME-0000015.pdf  copy of prices.pdf
          ACME-0000013/ACME-0000018.pdf  copy of advice.pdf
          index.csv                      generated
          replacements.csv               generated

        Private log, not for handover
          id  parent  decision  reason  outcome   details
          M           release           included  ACME-0000013 to ACME-0000014, replaces ACME-0000001
          P   M       release           included  ACME-0000015 to ACME-0000017, replaces ACME-0000003
          A   M       release           included  ACME-0000018 to ACME-0000021, replaces ACME-0000006
          N           release           repeated  repeats the group at ACME-0000007
          Q   N       release           repeated  repeats the group at ACME-0000007

        Groups: 1 included, 1 repeated, 0 blocked.
        To issue VOL002, run `stager issue` with --approve a3150610effb

        """,
    }

    expect run_issue() == CommandResult {
      stdout: """
        Groups: 1 included, 1 repeated, 0 blocked.
        Issued VOL002: ACME-0000013 to ACME-0000021, 3 documents, 9 pages
        Hand over deliveries/VOL002, and keep private/VOL002-log.csv.

        """,
    }
  })
}

test "a clawback replaces each group, and recalls every copy" with scenarios {
  with_one_installment(() => {
    issue_sheet(court_order)
    write_sheet(clawback)
    expect run_preview() == CommandResult {
      stdout: """
        Delivery VOL003: ACME-0000022 to ACME-0000033, 7 documents, 12 pages
          ACME-0000022/ACME-0000022.txt  copy of offer.txt
          ACME-0000022/ACME-0000024.pdf  copy of advice.pdf
          ACME-0000022/ACME-0000028.txt  generated
          ACME-0000029/ACME-0000029.txt  copy of letter.txt
          ACME-0000030/ACME-0000030.txt  copy of note.txt
          ACME-0000030/ACME-0000031.txt  generated
          ACME-0000032/ACME-0000032.pdf  copy of terms-2.pdf
          index.csv                      generated
          replacements.csv               generated
          recalls.csv                    generated

        Private log, not for handover
          id  parent  decision  reason  outcome   details
          M           release           included  ACME-0000022 to ACME-0000023, replaces ACME-0000013
          A   M       release           included  ACME-0000024 to ACME-0000027, replaces ACME-0000018
          P   M       withhold          included  ACME-0000028 to ACME-0000028, replaces ACME-0000015
          L           release           included  ACME-0000029 to ACME-0000029
          N2          release           included  ACME-0000030 to ACME-0000030, replaces ACME-0000007
          Q2  N2      withhold          included  ACME-0000031 to ACME-0000031, replaces ACME-0000008
          T           redact            included  ACME-0000032 to ACME-0000033, replaces ACME-0000011

        Recall: ACME-0000003 to ACME-0000005, in VOL001.
        Recall: ACME-0000008 to ACME-0000010, in VOL001.
        Recall: ACME-0000011 to ACME-0000012, in VOL001.
        Recall: ACME-0000015 to ACME-0000017, in VOL002.
        Groups: 4 included, 0 repeated, 0 blocked.
        To issue VOL003, run `stager issue` with --approve d245c03eb3be

        """,
    }

    expect run_issue() == CommandResult {
      stdout: """
        Recall: ACME-0000003 to ACME-0000005, in VOL001.
        Recall: ACME-0000008 to ACME-0000010, in VOL001.
        Recall: ACME-0000011 to ACME-0000012, in VOL001.
        Recall: ACME-0000015 to ACME-0000017, in VOL002.
        Groups: 4 included, 0 repeated, 0 blocked.
        Issued VOL003: ACME-0000022 to ACME-0000033, 7 documents, 12 pages
        Hand over deliveries/VOL003, and keep private/VOL003-log.csv.

        """,
    }

    expect run_command("status case") == CommandResult {
      stdout: """
        VOL001: ACME-0000001 to ACME-0000012, 6 documents, 12 pages
        VOL002: ACME-0000013 to ACME-0000021, 3 documents, 9 pages
        VOL003: ACME-0000022 to ACME-0000033, 7 documents, 12 pages
        Recall: ACME-0000003 to ACME-0000005, in VOL001.
        Recall: ACME-0000008 to ACME-0000010, in VOL001.
        Recall: ACME-0000011 to ACME-0000012, in VOL001.
        Recall: ACME-0000015 to ACME-0000017, in VOL002.
        Next is VOL004, from ACME-0000034.

        """,
    }

    expect read_file("case/deliveries/VOL003/replacements.csv")
      == """
        old_first_page,old_last_page,new_first_page,new_last_page
        ACME-0000007,ACME-0000007,ACME-0000030,ACME-0000030
        ACME-0000008,ACME-0000010,ACME-0000031,ACME-0000031
        ACME-0000011,ACME-0000012,ACME-0000032,ACME-0000033
        ACME-0000013,ACME-0000014,ACME-0000022,ACME-0000023
        ACME-0000015,ACME-0000017,ACME-0000028,ACME-0000028
        ACME-0000018,ACME-0000021,ACME-0000024,ACME-0000027

        """.replace("\n", "\r\n")

    expect read_file("case/deliveries/VOL003/recalls.csv")
      == """
        first_page,last_page,installment,file
        ACME-0000003,ACME-0000005,VOL001,ACME-0000001/ACME-0000003.pdf
        ACME-0000008,ACME-0000010,VOL001,ACME-0000007/ACME-0000008.pdf
        ACME-0000011,ACME-0000012,VOL001,ACME-0000011/ACME-0000011.pdf
        ACME-0000015,ACME-0000017,VOL002,ACME-0000013/ACME-0000015.pdf

        """.replace("\n", "\r\n")
  })
}

test "a clawback's sheet can be used again, but not to hand over a recalled version"
    with scenarios {
  with_one_installment(() => {
    issue_sheet(court_order)
    issue_sheet(clawback)
    write_sheet("{clawback}\nX,,copy.pdf,2,release,,")
    expect run_preview() == CommandResult {
      exit_code: 1,
      stdout: """
        Private log, not for handover
          id  parent  decision  reason  outcome   details
          M           release           repeated  repeats the group at ACME-0000022
          A   M       release           repeated  repeats the group at ACME-0000022
          P   M       withhold          repeated  repeats the group at ACME-0000022
          L           release           repeated  repeats the group at ACME-0000029
          N2          release           repeated  repeats the group at ACME-0000030
          Q2  N2      withhold          repeated  repeats the group at ACME-0000030
          T           redact            repeated  repeats the group at ACME-0000032
          X           release           blocked   conflict: terms-1.pdf (T in VOL001) is recalled, but copy.pdf (X) is handed over

        Groups: 0 included, 4 repeated, 1 blocked.
        There's nothing to issue. To record which rows are blocked, run `stager issue` with --approve a232e9724467

        """,
    }

    expect run_issue().exit_code == 1 and status().contains("in VOL002.\nBlocked, and not yet")
  })
}

test "a change is refused with each group that's missing or blocked, and records nothing"
    with scenarios {
  with_one_installment(() => {
    issue_sheet(court_order)
    saved = read_file(register_file)
    short = clawback.lines()[..3].join("\n")
    missing = """
      the sheet changes an issued decision, so these groups have to go out again:
        the group at ACME-0000007 isn't in the sheet
      """

    write_sheet(short)
    expect run_preview() == refusal(missing)

    write_sheet("{short}\nT,,terms.pdf,2,withhold,, > ACME-0000011\nU,,terms.pdf,2,release,,")
    refused = refusal("""
      {missing}
        the group at ACME-0000011 is blocked
          conflict: terms.pdf (T) is withheld, but terms.pdf (U) is handed over
      """)

    expect run_preview() == refused and run_issue() == refused
    expect read_file(register_file) == saved
  })
}

test "a change that names a replaced document is told where it is now" with scenarios {
  with_one_installment(() => {
    issue_sheet(court_order)
    issue_sheet(clawback)
    write_sheet("""
      M,,offer.txt,2,release,,
      A,M,advice.pdf,4,release,,
      P,M,prices.pdf,3,release,, > ACME-0000003
      N,,note.txt,1,release,,
      Q,N,prices.pdf,3,release,,
      """)

    expect run_preview() == refusal(
      "the sheet can't be used:\n  line 4: ACME-0000003 has been replaced, and is now ACME-0000028"
    )
  })
}

test "a change to a group that's damaged in the register is refused" with scenarios {
  with_one_installment(() => {
    (from, to, first) = each((`"id":"M"`, `"id":""`, 3), ("990ee050", "", 1))
    write_file(register_file, register_before_changes.replace(from, to))
    write_sheet(court_order)
    expect run_preview()
      == refusal("the case's register is damaged: page {first} doesn't fit its group")
  })
}

test "recalls come before any warning, and the status has them all in page order" with scenarios {
  with_one_installment(() => {
    write_sheet("T,,terms.pdf,2,withhold,, > ACME-0000011\nP,,prices.pdf,4,release,,")
    expect run_preview().stdout
      .contains("\n\nRecall: ACME-0000011 to ACME-0000012, in VOL001.\nWarning")
    expect run_issue().exit_code == 0
    issue_sheet("N,,note.txt,1,withhold,, > ACME-0000007\nQ,N,prices.pdf,3,release,,")
    expect status().lines().filter(line => line.starts_with("Recall")) == [
      "Recall: ACME-0000007 to ACME-0000007, in VOL001.",
      "Recall: ACME-0000011 to ACME-0000012, in VOL001.",
    ]
  })
}

test "whatever fails, a clawback is issued whole or not at all" with scenarios {
  set_time_limit(300s)
  with_one_installment(() => {
    write_sheet("T,,terms.pdf,2,withhold,, > ACME-0000011")
    check_all_or_nothing(issue_command(), reads: ["status case"])
  })
}

// The last release before deliveries could be rebuilt saved this.
const register_before_rebuilds: [u8] = embed "golden/before_rebuilds.json"

// VOL002 releases the advice that VOL001 withheld, and VOL003's letter is lost. No delivery or log
// is left, nor any original that's kept back.
fn with_deliveries_moved_away(scene: fn()) {
  with_empty_machine(() => {
    write_file(register_file, register_before_rebuilds)
    for folder in ["docs", "edited"] {
      write_file("{folder}/offer.txt", "Our offer\n")
      write_file("{folder}/mail/prices.pdf", "%PDF-1.4\nPrices\n")
    }

    write_file("docs/advice.pdf", "%PDF-1.4\nOur advice is to settle.\n")
    write_file("docs/terms-1.pdf", "%PDF-1.4\nPay XX by May\n")
    write_file("edited/advice.pdf", "%PDF-1.4\nOur advice is to appeal.\n")
    scene()
  })
}

test "an existing case's deliveries are rebuilt, or refused with the reason" with scenarios {
  with_deliveries_moved_away(() => {
    expect run_rebuild("VOL001") == CommandResult {
      stdout: "Rebuilt VOL001: ACME-0000001 to ACME-0000009, 5 documents, 9 pages\n"
        + "Hand over deliveries/VOL001.\n",
    }

    expect run_rebuild("VOL001")
      == refusal("VOL001 can't be rebuilt: deliveries/VOL001 is still there")
    expect run_command("rebuild case VOL002 edited")
      == refusal("VOL002 can't be rebuilt: advice.pdf has changed since it was issued")
    expect delivered_files().size == 6 and scenarios.count_files_containing("appeal") == 1

    expect run_rebuild("VOL002") == CommandResult {
      stdout: "Rebuilt VOL002: ACME-0000010 to ACME-0000018, 3 documents, 9 pages\n"
        + "Hand over deliveries/VOL002.\n",
    }

    expect run_rebuild("VOL003") == refusal("docs/letter.txt: no such file or folder")
    expect status() == """
      VOL001: ACME-0000001 to ACME-0000009, 5 documents, 9 pages
      VOL002: ACME-0000010 to ACME-0000018, 3 documents, 9 pages
      VOL003: ACME-0000019 to ACME-0000019, 1 document, 1 page
      Next is VOL004, from ACME-0000020.

      """
    expect delivered_files().size == 11
    expect files_below("case/private/").values() == [register_before_rebuilds.utf8_lossy()]
  })
}

test "an installment has to be named exactly as the status has it" with scenarios {
  with_deliveries_moved_away(() => {
    name = each("VOL004", "VOL000", "VOL1", "VOL0001", "VOL+01", "vol001", "VOL001/", "1")
    expect run_rebuild(name)
      == refusal("{name} can't be rebuilt: no such installment has been issued")
    expect delivered_files().is_empty()
  })
}

test "a rebuild replaces nothing that has the delivery's name" with scenarios {
  with_deliveries_moved_away(() => {
    write_file("case/deliveries/VOL001{each("", "/letter.txt")}", "ours")
    expect run_rebuild("VOL001")
      == refusal("VOL001 can't be rebuilt: deliveries/VOL001 is still there")
    expect delivered_files().values() == ["ours"]
  })
}

test "a clawback is rebuilt, but not the deliveries that it recalls from" with scenarios {
  with_one_installment(() => {
    issue_sheet(court_order)
    issue_sheet(clawback)
    copy_without_deliveries()
    withheld = "conflict: prices.pdf (P in VOL003) is withheld, but prices.pdf"
    expect run_rebuild("VOL001", "bare") == refusal("""
      VOL001 can't be rebuilt: these documents can't go out now:
        ACME-0000003: {withheld} (P in VOL001) is handed over
        ACME-0000008: {withheld} (Q in VOL001) is handed over
        ACME-0000011: conflict: terms-1.pdf (T in VOL001) is recalled, but terms-1.pdf (T in VOL001) is handed over
      """)

    expect run_rebuild("VOL002", "bare").exit_code == 2
    expect run_rebuild("VOL003", "bare").exit_code == 0
    var expected = files_below("case/")
    expected.retain((path, _) => not path.starts_with("deliveries/VOL002"))
    expect files_below("bare/") == expected
  })
}

test "a container that an earlier release let out with a withheld file inside isn't rebuilt"
    with scenarios {
  with_containers(() => {
    attach_advice_as_pdf()
    (name, decision) = each(("m.eml", "release,"), ("m-black.eml", "redact,m-black.eml"))
    attachment = each("withhold", "release")
    issue_as_if_plain(name, ["M,,m.eml,1,{decision},\nA,M,advice.pdf,3,{attachment},,"])
    copy_without_deliveries()

    result = run_rebuild("VOL001", "bare")
    if attachment == "release" {
      expect result.exit_code == 0
    } else {
      expect result == refusal(
        "VOL001 can't be rebuilt: {name} (M) has advice.pdf (A) inside it, which is kept back"
      )
    }
  })
}

test "a case from the first release can be rebuilt, whatever else it has blocked" with scenarios {
  with_plain_files(() => {
    write_file(register_file, first_release_register)
    expect run_rebuild("VOL001").exit_code == 0 and delivered_files().size == 7
    expect read_file(register_file) == first_release_register.utf8_lossy()
  })
}

test "a group that's damaged in the register isn't rebuilt" with scenarios {
  with_deliveries_moved_away(() => {
    write_file(register_file, register_before_rebuilds.replace(`"id":"M"`, `"id":""`))
    expect run_rebuild("VOL001")
      == refusal("the case's register is damaged: page 3 doesn't fit its group")
  })
}

// Leaves the case `bare` with two installments and no delivery. The last is the one that `open`
// would finish.
fn issue_two_and_move_them() {
  issue_sheet("N,,memo.pdf,1,release,,")
  issue_sheet("M,,offer.txt,2,release,,\nA,M,advice.doc,3,withhold,,")
  copy_without_deliveries()
}

test "whatever fails, a delivery is rebuilt whole or not at all" with scenarios {
  set_time_limit(300s)
  with_plain_files(() => {
    issue_two_and_move_them()
    check_all_or_nothing("rebuild bare VOL002 docs", ignored_files: ["bare/private/staging/"])
  })
}

test "a rebuild and another run act as if one ran after the other" with scenarios {
  set_time_limit(300s)
  with_plain_files(() => {
    issue_two_and_move_them()
    write_sheet("P,,prices.xls,1,withhold,,")
    first = "rebuild bare VOL001 docs"
    second = each(first, "rebuild bare VOL002 docs", issue_command().replace("case", "bare"))
    check_concurrent(first, second)
  })
}

test "a file that changes during a rebuild isn't delivered" with scenarios {
  set_time_limit(300s)
  with_plain_files(() => {
    issue_two_and_move_them()
    operation = each(1..=120)
    (result, swap) = sim.pause_at_file_operation(
      operation,
      1m,
      () => run_rebuild("VOL001", "bare"),
      _ => write_file("docs/memo.pdf", "SECRET"),
    )

    if operation == 120 { expect swap is none }  // So no operation was left out.

    expect files_below("bare/deliveries/VOL001/")
      == if result.exit_code == 0 { files_below("case/deliveries/VOL001/") } else { Map() }
  })
}

fn has_advice(container: Str) -> Text {
  "{container} has advice.txt (A) inside it, which is kept back"
}

// The sheet is refused for the advice that's in this container, and nothing is recorded.
fn expect_advice_found(rows: Str, container: Str) {
  before = files_below("case/")
  write_sheet(rows)
  refused = refusal("{has_advice(container)}. List that with each copy of it, or keep it back too")
  expect run_preview() == refused and run_issue() == refused
  expect files_below("case/") == before
}

const advice_below_m = "A,M,advice.txt,1,withhold,,"

test "a blocked e-mail doesn't go out by being blacked out, unless that's as plain text"
    with scenarios {
  with_containers(() => {
    issue_blocked_sheet("M,,m.eml,1,release,,\n{advice_below_m}")
    expect_advice_found("M,,m.eml,1,redact,m-black.eml,", "m-black.eml (M)")

    write_sheet("M,,m.eml,1,redact,m-black.txt,")
    expect run_preview() == CommandResult {
      stdout: """
        Delivery VOL001: ACME-0000001 to ACME-0000001, 1 document, 1 page
          ACME-0000001/ACME-0000001.txt  copy of m-black.txt
          index.csv                      generated

        Private log, not for handover
          id  parent  decision  reason  outcome   details
          M           redact            included  ACME-0000001 to ACME-0000001

        Groups: 1 included, 0 repeated, 0 blocked.
        To issue VOL001, run `stager issue` with --approve 45d172039337

        """,
    }
  })
}

test "nor if another version was blocked first" with scenarios {
  with_containers(() => {
    original = each("m.eml", "offer.txt")
    issue_blocked_sheet("M,,{original},1,redact,m-other.eml,\n{advice_below_m}")
    expect_advice_found("M,,{original},1,redact,m-black.eml,", "m-black.eml (M)")
  })
}

test "nor by being withheld alone, and then changed" with scenarios {
  with_containers(() => {
    issue_blocked_sheet("M,,m.eml,1,release,,\n{advice_below_m}")
    issue_sheet("M,,m.eml,1,withhold,,")
    expect_advice_found("M,,m.eml,1,redact,m-black.eml, > ACME-0000001", "m-black.eml (M)")
  })
}

test "a version isn't rebuilt once a file inside its original is kept back" with scenarios {
  with_containers(() => {
    issue_sheet("M,,m.eml,1,redact,m-black.eml,")
    issue_blocked_sheet("M,,m.eml,1,release,,\n{advice_below_m}")
    issue_sheet("M,,m.eml,1,redact,m-black.eml,")
    copy_without_deliveries()
    expect run_rebuild("VOL001", "bare")
      == refusal("VOL001 can't be rebuilt: {has_advice("m-black.eml (M)")}")
  })
}

const archive_with_advice = "Z,,b.zip,1,release,,\nA,Z,advice.txt,1,release,,"
const forwarded_archive = "M,,fwd.txt,1,release,,\nZ,M,b.zip,1,release,,"
const advice_alone = "A,,advice.txt,1,withhold,,"

test "an issued archive doesn't go out again while a blocked row withholds a file inside it"
    with scenarios {
  with_containers(() => {
    issue_sheet(archive_with_advice)
    expect_advice_found("{advice_alone}\n{forwarded_archive}", "b.zip (Z)")

    issue_blocked_sheet(advice_alone)
    expect_advice_found(forwarded_archive, "b.zip (Z)")

    issue_sheet("A,,advice.txt,1,release,,\n{forwarded_archive}")
  })
}

test "no later sheet can take a file out of an issued archive" with scenarios {
  with_containers(() => {
    issue_sheet(archive_with_advice)
    expect_advice_found("Z,,b.zip,1,release,,\n{advice_alone}", "b.zip (Z)")
  })
}

fn forwarded_email(decision: Str) -> Text { "N,,fwd.txt,1,release,,\nM,N,m.eml,1,{decision}," }

test "nor does a container that an earlier release issued with its attachment withheld"
    with scenarios {
  with_containers(() => {
    (name, decision) = each(("m.eml", "release,"), ("m-black.eml", "redact,m-black.eml"))
    issue_as_if_plain(name, ["M,,m.eml,1,{decision},\n{advice_below_m}"])
    expect_advice_found(forwarded_email(decision), "{name} (M)")
  })
}

test "nor is it rebuilt, in a delivery that has it without that attachment" with scenarios {
  with_containers(() => {
    (name, decision) = each(("m.eml", "release,"), ("m-black.eml", "redact,m-black.eml"))
    whole = "M,,m.eml,1,{decision},\n{advice_below_m}"
    issue_as_if_plain(name, [whole, forwarded_email(decision)])
    copy_without_deliveries()
    expect run_rebuild("VOL002", "bare")
      == refusal("VOL002 can't be rebuilt: {has_advice("{name} (M)")}")
  })
}

const archive_alone = "Z,,b.zip,1,release,,"
const forwarded_copy = "M,,fwd.txt,1,release,,\nY,M,b.zip,1,release,,"

test "repeating a blocked archive's row doesn't make the case forget what's inside it"
    with scenarios {
  with_containers(() => {
    issue_sheet(archive_alone)
    issue_blocked_sheet("{archive_alone}\nA,Z,advice.txt,1,withhold,,")
    write_sheet("{archive_alone}\nN,,note.txt,1,release,,")
    expect run_command("issue case sheet.csv docs --approve ab2e5e760251") == CommandResult {
      stdout: """
        Groups: 1 included, 1 repeated, 0 blocked.
        Issued VOL002: ACME-0000002 to ACME-0000002, 1 document, 1 page
        Hand over deliveries/VOL002, and keep private/VOL002-log.csv.

        """,
    }

    expect_advice_found(forwarded_copy, "b.zip (Z)")
    copy_without_deliveries()
    expect run_rebuild("VOL001", "bare")
      == refusal("VOL001 can't be rebuilt: {has_advice("b.zip (Z)")}")
  })
}

test "nor does issuing it without the row of an attachment that's only withheld later"
    with scenarios {
  with_containers(() => {
    archive = each(archive_alone, "Z,,offer.txt,1,redact,b.zip,")
    issue_blocked_sheet("{archive}\nA,Z,advice.txt,1,release,,\nN,Z,note.txt,1,withhold,,")
    issue_sheet("{archive}\nN,Z,note.txt,1,release,,")
    expect_advice_found("{advice_alone}\n{forwarded_copy}", "b.zip (Z)")

    // With both of the blocked rows, it's a sheet that corrects a wrong parent.
    write_sheet("{advice_alone}\n{archive}")
    corrected = run_preview()
    expect corrected.exit_code == 0
    expect corrected.stdout.contains("Warning: an earlier sheet had advice.txt (A) inside")
  })
}

const advice_clawback = "M,,offer.txt,1,release,,\nA,M,advice.txt,1,withhold,, > ACME-0000004"

// VOL001 has the advice below a blacked-out e-mail, and VOL002 below that e-mail's plain original.
fn black_out_offer_then_release_it() {
  issue_sheet("M,,offer.txt,1,redact,m-black.eml,\nA,M,advice.txt,1,release,,")
  issue_sheet("M,,offer.txt,1,release,, > ACME-0000001\nA,M,advice.txt,1,release,,")
}

test "a clawback recalls a blacked-out container that was issued above the file" with scenarios {
  with_containers(() => {
    black_out_offer_then_release_it()
    recalls = """
      Recall: ACME-0000001 to ACME-0000001, in VOL001.
      Recall: ACME-0000002 to ACME-0000002, in VOL001.
      Recall: ACME-0000004 to ACME-0000004, in VOL002.
      """

    write_sheet(advice_clawback)
    expect run_preview() == CommandResult {
      stdout: """
        Delivery VOL003: ACME-0000005 to ACME-0000006, 2 documents, 2 pages
          ACME-0000005/ACME-0000005.txt  copy of offer.txt
          ACME-0000005/ACME-0000006.txt  generated
          index.csv                      generated
          replacements.csv               generated
          recalls.csv                    generated

        Private log, not for handover
          id  parent  decision  reason  outcome   details
          M           release           included  ACME-0000005 to ACME-0000005, replaces ACME-0000003
          A   M       withhold          included  ACME-0000006 to ACME-0000006, replaces ACME-0000004

        {recalls}
        Groups: 1 included, 0 repeated, 0 blocked.
        To issue VOL003, run `stager issue` with --approve b68a44d99569

        """,
    }

    expect run_issue().stdout.starts_with(recalls) and status().contains(recalls)
    expect read_file("case/deliveries/VOL003/recalls.csv")
      == """
        first_page,last_page,installment,file
        ACME-0000001,ACME-0000001,VOL001,ACME-0000001/ACME-0000001.eml
        ACME-0000002,ACME-0000002,VOL001,ACME-0000001/ACME-0000002.txt
        ACME-0000004,ACME-0000004,VOL002,ACME-0000003/ACME-0000004.txt

        """.replace("\n", "\r\n")
  })
}

test "that container is a recalled version until the file is released again" with scenarios {
  with_containers(() => {
    black_out_offer_then_release_it()
    issue_sheet(advice_clawback)
    copied = "X,,m-black.eml,1,release,,"
    write_sheet(copied)
    blocked = run_preview()
    expect blocked.exit_code == 1
    expect blocked.stdout.contains(
      "conflict: m-black.eml (M in VOL001) is recalled, but m-black.eml (X) is handed over"
    )

    issue_sheet("M,,offer.txt,1,release,,\nA,M,advice.txt,1,release,, > ACME-0000006\n{copied}")
  })
}

test "a recalled page isn't rebuilt, even once its file is released again" with scenarios {
  with_containers(() => {
    issue_sheet("A,,note.txt,1,release,,")
    issue_sheet("A,,note.txt,1,withhold,, > ACME-0000001")
    issue_sheet("A,,note.txt,1,release,, > ACME-0000002")
    copy_without_deliveries()
    expect run_rebuild("VOL001", "bare") == refusal("""
      VOL001 can't be rebuilt: these documents can't go out now:
        ACME-0000001: this page has been recalled
      """)

    expect files_below("bare/deliveries/").is_empty()
    expect run_rebuild(each("VOL002", "VOL003"), "bare").exit_code == 0
  })
}

test "a new case goes from init to status, with a repeat and a conflict on the way" with scenarios {
  with_empty_machine(() => {
    write_file("docs/offer.txt", "Our offer\n")
    write_file("docs/prices.pdf", "%PDF-1.4\nPay 90\n")
    write_file("docs/prices-black.pdf", "%PDF-1.4\nPay XX\n")
    write_file("docs/advice.txt", "Our advice is to settle.\n")
    write_file("docs/Notes on J.Smith", "Met on Monday\n")
    write_file("docs/notes copy.txt", "Met on Monday\n")
    write_file("docs/draft.txt", "A draft\n")
    write_file("docs/draft copy.txt", "A draft\n")
    write_file("docs/cover.txt", "See the draft\n")
    write_sheet("""
      B,A,advice.txt,40,withhold,,privileged
      C,,cover.txt,1,release,,
      D,C,draft.txt,2,release,,
      A,M,prices.pdf,3,redact,prices-black.pdf,trade secret
      M,,offer.txt,2,release,,
      N,,Notes on J.Smith,1,release,,
      O,,notes copy.txt,1,release,,
      E,,draft copy.txt,2,withhold,,privileged
      """)

    expect run_command("init case --prefix ACME --start 501")
      == CommandResult { stdout: "Next is VOL001, from ACME-0000501.\n" }
    expect run_preview() == CommandResult {
      exit_code: 1,
      stdout: """
        Delivery VOL001: ACME-0000501 to ACME-0000507, 4 documents, 7 pages
          ACME-0000501/ACME-0000501.txt  copy of offer.txt
          ACME-0000501/ACME-0000503.pdf  copy of prices-black.pdf
          ACME-0000501/ACME-0000506.txt  generated
          ACME-0000507/ACME-0000507.bin  copy of Notes on J.Smith
          index.csv                      generated

        Private log, not for handover
          id  parent  decision  reason        outcome   details
          C           release                 blocked   blocked with its group
          D   C       release                 blocked   conflict: draft.txt (D) is handed over, but draft copy.txt (E) is withheld
          M           release                 included  ACME-0000501 to ACME-0000502
          A   M       redact    trade secret  included  ACME-0000503 to ACME-0000505
          B   A       withhold  privileged    included  ACME-0000506 to ACME-0000506
          N           release                 included  ACME-0000507 to ACME-0000507
          O           release                 repeated  repeats the group at ACME-0000507
          E           withhold  privileged    blocked   conflict: draft.txt (D) is handed over, but draft copy.txt (E) is withheld

        Groups: 2 included, 1 repeated, 2 blocked.
        To issue VOL001, run `stager issue` with --approve 4adebf8ad6cb

        """,
    }

    command = "issue case sheet.csv docs --approve 4adebf8ad6cb"
    expect run_command(command) == CommandResult {
      exit_code: 1,
      stdout: """
        Groups: 2 included, 1 repeated, 2 blocked.
        Issued VOL001: ACME-0000501 to ACME-0000507, 4 documents, 7 pages
        Hand over deliveries/VOL001, and keep private/VOL001-log.csv.

        """,
    }

    expect run_command(command) == refusal("that preview has already been issued, as VOL001")
    expect run_command("status case") == CommandResult {
      stdout: """
        VOL001: ACME-0000501 to ACME-0000507, 4 documents, 7 pages
        Blocked, and not yet mended:
          C  release   cover.txt
          D  release   draft.txt
          E  withhold  draft copy.txt
        Next is VOL002, from ACME-0000508.

        """,
    }
  })
}

// m-black.eml was blocked as a version of m.eml, which was then issued above its withheld advice.
const register_with_mended_version: [u8] = embed "golden/mended_version.json"

test "a saved case knows a version's original, even once its blocked row is mended" with scenarios {
  with_containers(() => {
    write_file(register_file, register_with_mended_version)
    expect_advice_found("X,,m-black.eml,1,release,,", "m-black.eml (M)")
  })
}

// m.eml was issued as withheld, and only the advice's blocked row still says what's inside it.
const register_with_forgotten_enclosure: [u8] = embed "golden/forgotten_enclosure.json"

test "an e-mail isn't released with a blocked attachment that an earlier release forgot"
    with scenarios {
  with_containers(() => {
    write_file(register_file, register_with_forgotten_enclosure)
    expect_advice_found("M,,m.eml,1,release,, > ACME-0000001", "m.eml (M)")
  })
}

// m.eml was released above its withheld advice, and isn't marked as a container.
const register_with_missed_container: [u8] = embed "golden/missed_container.json"

test "a rebuild finds the container that an older register doesn't mark" with scenarios {
  with_containers(() => {
    write_file(register_file, register_with_missed_container)
    remove_file("docs/advice.txt")
    expect run_rebuild("VOL001") == refusal("VOL001 can't be rebuilt: {has_advice("m.eml (M)")}")
  })
}

fn contents_of(file: File) -> Text { "the text of {file.name}" }

// Adds the files that the model expects in this installment, which may be none.
fn add_delivery(edit expected: Map<Text, Text>, fates: [(ModelRow, Fate)]) {
  volume = "VOL{(expected.count((path, _) => path.ends_with("index.csv")) + 1).zero_pad(3)}"
  var index = "first_page,last_page,pages,attached_to,treatment,file,sha256\r\n"
  var first_pages = Map<Int, Text>()
  for (row, fate) in fates {
    :issued(folder, first, last) = fate else continue
    first_pages[row.id] = page(first)
    path = "{page(folder)}/{page(first)}.{row.handed_over()?.extension() else "txt"}"
    contents = row.handed_over().map(contents_of)
    expected["{volume}/{path}"] =
      contents else "{page(first)}\n\nThis document has been withheld.\n"

    parent = row.parent.map(id => first_pages[id]) else ""
    treatment = match row.ruled {
      :out => "released"
      :back => "withheld"
      :blacked(_) => "redacted"
    }

    hash = contents.map(text => documents.digest_of(text)) else ""
    index.add(
      "{page(first)},{page(last)},{last - first + 1},{parent},{treatment},{path},{hash}\r\n"
    )
  }

  if not first_pages.is_empty() { expected["{volume}/index.csv"] = index }
}

// Previews and issues each sheet. Every command starts afresh, from the saved register.
fn compare_with_model(first: [ModelRow], changes: [Edit]) {
  for file in File.all { write_file("docs/{file.path()}", contents_of(file)) }
  var rows = copy first, case = Model {}, expected = Map<Text, Text>()
  for step in 0..=changes.size {
    if step > 0 { rows = edited(rows, changes[step - 1]) }
    write_file("sheet.csv", samples.sheet_of(case.lines(rows)))
    volume = case.next_volume
    fates = case.issue(rows)
    exit_code = match fates {
      none => 2
      some(all) => if all.any(((_, fate)) => fate is :blocked) { 1 } else { 0 }
    }

    previewed = run_preview()
    expect previewed.exit_code == exit_code and delivered_files() == expected
    if previewed.stdout.cut_text("--approve ").1 is some(code) {
      expect run_command("issue case sheet.csv docs --approve {code.trim()}").exit_code == exit_code
    }

    add_delivery(edit expected, fates else [])
    for (name, text) in case.notices(volume) { expected["VOL{volume.zero_pad(3)}/{name}"] = text }
    expect delivered_files() == expected

    report = status()
    expect report.ends_with("from {page(case.next_page)}.\n")
    expect report.lines().filter_map(line => line.strip_prefix("Recall: ")).map(line => "{line}")
      == case.issued.filter(sent => sent.recalled_in is not none).map(sent => {
        "{page(sent.first)} to {page(sent.last)}, in VOL{sent.volume.zero_pad(3)}."
      })

    blocked = report.lines().filter(line => line.starts_with("  ")).map(line => line.words().list())
    expect blocked.map(words => "{words[0]} {words[2]}")
      == case.blocked.map(row => "{row.id} {row.file.path()}")
  }

  copy_without_deliveries()
  for volume in 1..case.next_volume {
    (name, is_allowed) = ("VOL{volume.zero_pad(3)}", not case.barred_volumes().has(volume))
    expect run_rebuild(name, "bare").exit_code == if is_allowed { 0 } else { 2 }
    if not is_allowed { expected.retain((path, _) => not path.starts_with(name)) }
  }

  expect files_below("bare/deliveries/") == expected
  expect files_below("bare/private/") == files_below("case/private/")
}

type FewEdits = List<Edit> where it.size <= 6

test "the commands deliver just what the model does" (innermost: File, changes: FewEdits)
    with scenarios {
  set_time_limit(300s)
  with_plain_files(() => compare_with_model(nested_sheet(innermost), changes))
}

test "a group that's blocked, refused, mended, repeated and extended agrees with the model"
    with scenarios {
  with_plain_files(() => compare_with_model(nested_sheet(:d), [
    :delete(2),
    :add([Sketch { file: :d, parent: 1 }]),
    :decide(0, :blacked(:y)),
    :decide(0, :blacked(:c)),
    :turn_over,
    :add([Sketch { file: :e, parent: 2 }, Sketch { file: :b }]),
    :decide(0, :out),
  ]))
}

test "decisions that are changed, refused and changed back agree with the model" with scenarios {
  with_plain_files(() => compare_with_model(overlapping_sheet(), [
    :change(6, :out, none),
    :change(1, :back, none),
    :change(2, :blacked(:b), none),
    :change(0, :back, none),
    :change(3, :back, none),
    :turn_over,
    :change(5, :out, :earliest),
    :change(5, :out, none),
    :change(5, :back, none),
  ]))
}
