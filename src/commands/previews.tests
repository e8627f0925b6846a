// What a preview shows, and the mistakes that it finds in a sheet.
import server/scenarios { CommandResult, read_file, write_file }
import ./fixtures { first_sheet, with_empty_case, with_plain_files }
import ./helpers {
  issue_sheet, refusal, register_file, run_issue, run_preview, status, write_sheet,
}

test "a preview shows the delivery and the private log, and issues nothing" with scenarios {
  with_plain_files(() => {
    saved = read_file(register_file)
    result = run_preview()
    expect result.exit_code == 0 and result.stdout.cut_text("--approve").0 == """
      Delivery VOL001: P-0000001 to P-0000007, 4 documents, 7 pages
        P-0000001/P-0000001.txt  copy of offer.txt
        P-0000001/P-0000003.pdf  copy of prices-r.pdf
        P-0000001/P-0000006.txt  generated
        P-0000007/P-0000007.pdf  copy of memo.pdf
        index.csv                generated

      Private log, not for handover
        id  parent  decision  reason        outcome   details
        M1          release                 included  P-0000001 to P-0000002
        A1  M1      redact    trade secret  included  P-0000003 to P-0000005
        A2  A1      withhold  privileged    included  P-0000006 to P-0000006
        M2          release                 included  P-0000007 to P-0000007
        M3          release                 repeated  repeats the group at P-0000007

      Groups: 2 included, 1 repeated, 0 blocked.
      To issue VOL001, run `stager issue` with\u{20}
      """
    expect read_file(register_file) == saved and run_preview() == result
  })
}

test "one long reason doesn't lengthen the preview's other lines" with scenarios {
  with_plain_files(() => {
    write_sheet(first_sheet.replace("privileged", "privileged ".repeat(100)))
    expect run_preview().stdout.lines().count(line => line.size > 100) == 1
  })
}

test "a long cell is shown whole, and only lengthens the lines that show it" with scenarios {
  with_plain_files(() => {
    long = "long/".repeat(40) + "name"
    write_file("docs/{long}", "a new letter")
    row = each(
      "{long},M1,memo.pdf,1,release,,\nC,{long},memo.pdf,1,release,,",
      "B,M1,{long},1,release,,",
      "B,M1,memo.pdf,1,release,,{long}",
    )

    write_sheet("{first_sheet}\n{row}\n{each("", "D,,offer.txt,2,withhold,,")}")
    output = run_preview().stdout + run_issue().stdout + status()
    expect output.contains(long)
    expect output.lines().all(line => line.contains(long) or line.size < long.size)
  })
}

test "each file that's missing or outside the documents' folder is reported" with scenarios {
  with_plain_files(() => {
    write_sheet("A,,gone.doc,1,withhold,,\nB,,memo.pdf,1,redact,../sheet.csv,")
    expect run_preview() == refusal("""
      the sheet can't be used:
        line 2: docs/gone.doc: no such file or folder
        line 3: docs/../sheet.csv (a path in a folder can't have . or .. as a name, an extra slash or a NUL): the path or the operation is invalid
      """)
  })
}

test "a file whose name has a space at one end is never taken for another" with scenarios {
  with_plain_files(() => {
    name = each(" memo.pdf", "memo.pdf ")
    write_sheet(
      each("A,,{name},1,release,,", "A,,{name},1,withhold,,", "A,,offer.txt,1,redact,{name},")
    )
    expect run_preview().exit_code == 0  // So far, it's just a stray space.

    write_file("docs/{name}", "another memo")
    expect run_preview() == refusal(
      "the sheet can't be used:\n  line 2: rename \"{name}\", which begins or ends with a space"
    )
  })
}

test "identical files that go out have to have the same page count" with scenarios {
  with_plain_files(() => {
    write_sheet("A,,memo.pdf,1,release,,\nB,,prices.xls,2,redact,memo copy.pdf,")
    expect run_preview() == refusal(
      "the sheet can't be used:\n  line 3: pages is 2, but it's 1 for an identical file on line 2"
    )
  })
}

test "a withheld file's page counts may differ, since they fix no numbers" with scenarios {
  with_plain_files(() => {
    write_sheet("A,,advice.doc,1,withhold,,\nB,,advice copy.doc,2,withhold,,")
    expect run_preview().exit_code == 0
  })
}

test "a preview warns of a page count that differs from an earlier installment's" with scenarios {
  with_empty_case("ACME", () => {
    write_file("docs/a.pdf", "%PDF-1.4\nPrices\n")
    write_file("docs/b.pdf", "%PDF-1.4\nTerms\n")
    write_file("docs/m.txt", "First note\n")
    write_file("docs/n.txt", "Second note\n")
    issue_sheet("A,,a.pdf,3,release,,\nB,,b.pdf,4,release,,")
    write_sheet("M,,m.txt,1,release,,\nB,M,b.pdf,2,release,,")
    issued = run_issue()
    expect issued.exit_code == 0 and issued.stdout.starts_with("Groups: 1 included")

    write_file(
      "sheet.csv",
      """
        id,parent,file,pages,decision,Notes,Notes
        N,,n.txt,1,release,x,y
        A,N,a.pdf,5,release,x,y
        B,N,b.pdf,2,release,x,y
        """,
    )

    expect run_preview() == CommandResult {
      stdout: """
        Delivery VOL003: ACME-0000011 to ACME-0000018, 3 documents, 8 pages
          ACME-0000011/ACME-0000011.txt  copy of n.txt
          ACME-0000011/ACME-0000012.pdf  copy of a.pdf
          ACME-0000011/ACME-0000017.pdf  copy of b.pdf
          index.csv                      generated

        Private log, not for handover
          id  parent  decision  reason  outcome   details
          N           release           included  ACME-0000011 to ACME-0000011
          A   N       release           included  ACME-0000012 to ACME-0000016
          B   N       release           included  ACME-0000017 to ACME-0000018

        Warning: a.pdf (A) has a page count of 5, but an identical file had 3, from ACME-0000001.
        Groups: 1 included, 0 repeated, 0 blocked.
        To issue VOL003, run `stager issue` with --approve 528d16c2b96d

        """,
    }
  })
}
