// Issuing what was previewed, whole or not at all.
import sim
import server/scenarios {
  check_all_or_nothing, check_concurrent, CommandResult, read_file, remove_file, run_command,
  write_file,
}
import ./fixtures { first_sheet, with_plain_files }
import ./helpers {
  delivered_files, issue_command, issue_sheet, refusal, run_issue, status, write_sheet,
}

test "an issue copies out the approved versions, and keeps the log apart" with scenarios {
  with_plain_files(() => {
    expect run_issue() == CommandResult {
      stdout: """
        Groups: 2 included, 1 repeated, 0 blocked.
        Issued VOL001: P-0000001 to P-0000007, 4 documents, 7 pages
        Hand over deliveries/VOL001, and keep private/VOL001-log.csv.

        """,
    }

    group = "case/deliveries/VOL001/P-0000001"
    expect read_file("{group}/P-0000001.txt") == "the offer"
    expect read_file("{group}/P-0000003.pdf") == "###### prices"
    expect read_file("{group}/P-0000006.txt") == "P-0000006\n\nThis document has been withheld.\n"
    expect read_file("case/deliveries/VOL001/index.csv")?.lines().size == 5
    expect scenarios.holds(read_file("case/private/VOL001-log.csv"), "privileged,40,advice.doc")
    expect scenarios.count_files_containing("SECRET") == 3  // Just those in docs.
  })
}

test "no delivered file or name shows an id, a file's name or a reason" with scenarios {
  with_plain_files(() => {
    for name in ["a.hush", "b.doc", "c.pdf", "d.xls"] {
      write_file("docs/hush/hush-{name}", name[..1])
    }

    write_sheet("""
      hush1,,hush/hush-a.hush,1,release,,hush
      hush2,hush1,hush/hush-b.doc,1,redact,hush/hush-c.pdf,hush
      hush3,hush2,hush/hush-d.xls,1,withhold,,hush
      """)

    expect run_issue().exit_code == 0 and delivered_files().size == 4
    expect not delivered_files().any((path, contents) => "{path} {contents}".contains("hush"))
  })
}

test "the next installment continues the numbers, even if the last one's files are gone"
    with scenarios {
  with_plain_files(() => {
    expect run_issue().exit_code == 0
    remove_file("case/deliveries/VOL001/index.csv")
    remove_file("case/private/VOL001-log.csv")
    write_file("docs/new.pdf", "a new letter")
    write_sheet("N,,new.pdf,5,release,,\n{first_sheet}")
    expect run_issue().stdout.contains("Issued VOL002: P-0000008 to P-0000012, 1 document")
    expect read_file("case/deliveries/VOL002/P-0000008/P-0000008.pdf") == "a new letter"
  })
}

test "nothing is issued if the sheet, a file or the case has changed since the preview"
    with scenarios {
  with_plain_files(() => {
    command = issue_command()
    match each(0..4) {
      0 => write_sheet(first_sheet.replace("2,release", "2,withhold"))
      1 => write_file("docs/prices-r.pdf", "SECRET prices, badly blacked out")
      2 => write_file("docs/advice.doc", "other advice")
      else => {
        issue_sheet("N,,offer.txt,2,release,,")
        write_sheet(first_sheet)
      }
    }

    before = status()
    expect run_command(command)
      == refusal("that isn't the code for what would be issued now. Preview it again")
    expect status() == before
  })
}

test "a preview is issued only once" with scenarios {
  with_plain_files(() => {
    command = issue_command()
    expect run_command(command).exit_code == 0
    expect run_command(command) == refusal("that preview has already been issued, as VOL001")
  })
}

test "whatever fails, an installment is issued whole or not at all" with scenarios {
  set_time_limit(300s)
  with_plain_files(() => {
    issue_sheet("N,,memo.pdf,1,release,,")
    write_sheet("M,,offer.txt,2,release,,\nA,M,advice.doc,3,withhold,,")
    check_all_or_nothing(issue_command(), reads: ["status case"])
  })
}

test "two runs at once act as if one ran after the other" with scenarios {
  set_time_limit(300s)
  with_plain_files(() => {
    first = issue_command()
    write_sheet("N,,memo.pdf,1,release,,", "other.csv")
    code = run_command("preview case other.csv docs").stdout.cut_last(' ').1 else ""
    second = each(
      "issue case other.csv docs --approve {code.trim()}",
      first,
      "preview case other.csv docs",
    )

    check_concurrent(first, second)
  })
}

test "an original that's put in place of its approved version mid-issue isn't delivered"
    with scenarios {
  set_time_limit(300s)
  with_plain_files(() => {
    write_sheet("A,,prices.xls,3,redact,prices-r.pdf,")
    command = issue_command()
    operation = each(1..=200)
    (result, swap) = sim.pause_at_file_operation(
      operation,
      1m,
      () => run_command(command),
      _ => write_file("docs/prices-r.pdf", "SECRET prices"),
    )

    if operation == 200 { expect swap is none }  // So no operation was left out.

    delivered = read_file("case/deliveries/VOL001/P-0000001/P-0000001.pdf")
    expect delivered == if result.exit_code == 0 { "###### prices" } else { none }
    expect status().starts_with("VOL001") == (result.exit_code == 0)
  })
}
