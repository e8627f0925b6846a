// Changing an issued decision: later releases, clawbacks and their recalls.
import server/scenarios { check_all_or_nothing, CommandResult, read_file, run_command, write_file }
import ./fixtures {
  clawback, court_order, register_before_changes, with_containers, with_one_installment,
}
import ./helpers {
  issue_command, issue_sheet, refusal, register_file, run_issue, run_preview, status, write_sheet,
}

test "a withheld document is released later, with the rest of its group" with scenarios {
  with_one_installment(() => {
    write_sheet(court_order)
    expect run_preview() == CommandResult {
      stdout: """
        Delivery VOL002: ACME-0000013 to ACME-0000021, 3 documents, 9 pages
          ACME-0000013/ACME-0000013.txt  copy of offer.txt
          ACME-0000013/ACME-0000015.pdf  copy of prices.pdf
          ACME-0000013/ACME-0000018.pdf  copy of advice.pdf
          index.csv                      generated
          replacements.csv               generated

        Private log, not for handover
          id  parent  decision  reason  outcome   details
          M           release           included  ACME-0000013 to ACME-0000014, replaces ACME-0000001
          P   M       release           included  ACME-0000015 to ACME-0000017, replaces ACME-0000003
          A   M       release           included  ACME-0000018 to ACME-0000021, replaces ACME-0000006
          N           release           repeated  repeats the group at ACME-0000007
          Q   N       release           repeated  repeats the group at ACME-0000007

        Groups: 1 included, 1 repeated, 0 blocked.
        To issue VOL002, run `stager issue` with --approve a3150610effb

        """,
    }

    expect run_issue() == CommandResult {
      stdout: """
        Groups: 1 included, 1 repeated, 0 blocked.
        Issued VOL002: ACME-0000013 to ACME-0000021, 3 documents, 9 pages
        Hand over deliveries/VOL002, and keep private/VOL002-log.csv.

        """,
    }
  })
}

test "a clawback replaces each group, and recalls every copy" with scenarios {
  with_one_installment(() => {
    issue_sheet(court_order)
    write_sheet(clawback)
    expect run_preview() == CommandResult {
      stdout: """
        Delivery VOL003: ACME-0000022 to ACME-0000033, 7 documents, 12 pages
          ACME-0000022/ACME-0000022.txt  copy of offer.txt
          ACME-0000022/ACME-0000024.pdf  copy of advice.pdf
          ACME-0000022/ACME-0000028.txt  generated
          ACME-0000029/ACME-0000029.txt  copy of letter.txt
          ACME-0000030/ACME-0000030.txt  copy of note.txt
          ACME-0000030/ACME-0000031.txt  generated
          ACME-0000032/ACME-0000032.pdf  copy of terms-2.pdf
          index.csv                      generated
          replacements.csv               generated
          recalls.csv                    generated

        Private log, not for handover
          id  parent  decision  reason  outcome   details
          M           release           included  ACME-0000022 to ACME-0000023, replaces ACME-0000013
          A   M       release           included  ACME-0000024 to ACME-0000027, replaces ACME-0000018
          P   M       withhold          included  ACME-0000028 to ACME-0000028, replaces ACME-0000015
          L           release           included  ACME-0000029 to ACME-0000029
          N2          release           included  ACME-0000030 to ACME-0000030, replaces ACME-0000007
          Q2  N2      withhold          included  ACME-0000031 to ACME-0000031, replaces ACME-0000008
          T           redact            included  ACME-0000032 to ACME-0000033, replaces ACME-0000011

        Recall: ACME-0000003 to ACME-0000005, in VOL001.
        Recall: ACME-0000008 to ACME-0000010, in VOL001.
        Recall: ACME-0000011 to ACME-0000012, in VOL001.
        Recall: ACME-0000015 to ACME-0000017, in VOL002.
        Groups: 4 included, 0 repeated, 0 blocked.
        To issue VOL003, run `stager issue` with --approve d245c03eb3be

        """,
    }

    expect run_issue() == CommandResult {
      stdout: """
        Recall: ACME-0000003 to ACME-0000005, in VOL001.
        Recall: ACME-0000008 to ACME-0000010, in VOL001.
        Recall: ACME-0000011 to ACME-0000012, in VOL001.
        Recall: ACME-0000015 to ACME-0000017, in VOL002.
        Groups: 4 included, 0 repeated, 0 blocked.
        Issued VOL003: ACME-0000022 to ACME-0000033, 7 documents, 12 pages
        Hand over deliveries/VOL003, and keep private/VOL003-log.csv.

        """,
    }

    expect run_command("status case") == CommandResult {
      stdout: """
        VOL001: ACME-0000001 to ACME-0000012, 6 documents, 12 pages
        VOL002: ACME-0000013 to ACME-0000021, 3 documents, 9 pages
        VOL003: ACME-0000022 to ACME-0000033, 7 documents, 12 pages
        Recall: ACME-0000003 to ACME-0000005, in VOL001.
        Recall: ACME-0000008 to ACME-0000010, in VOL001.
        Recall: ACME-0000011 to ACME-0000012, in VOL001.
        Recall: ACME-0000015 to ACME-0000017, in VOL002.
        Next is VOL004, from ACME-0000034.

        """,
    }

    expect read_file("case/deliveries/VOL003/replacements.csv")
      == """
        old_first_page,old_last_page,new_first_page,new_last_page
        ACME-0000007,ACME-0000007,ACME-0000030,ACME-0000030
        ACME-0000008,ACME-0000010,ACME-0000031,ACME-0000031
        ACME-0000011,ACME-0000012,ACME-0000032,ACME-0000033
        ACME-0000013,ACME-0000014,ACME-0000022,ACME-0000023
        ACME-0000015,ACME-0000017,ACME-0000028,ACME-0000028
        ACME-0000018,ACME-0000021,ACME-0000024,ACME-0000027

        """.replace("\n", "\r\n")

    expect read_file("case/deliveries/VOL003/recalls.csv")
      == """
        first_page,last_page,installment,file
        ACME-0000003,ACME-0000005,VOL001,ACME-0000001/ACME-0000003.pdf
        ACME-0000008,ACME-0000010,VOL001,ACME-0000007/ACME-0000008.pdf
        ACME-0000011,ACME-0000012,VOL001,ACME-0000011/ACME-0000011.pdf
        ACME-0000015,ACME-0000017,VOL002,ACME-0000013/ACME-0000015.pdf

        """.replace("\n", "\r\n")
  })
}

test "a clawback's sheet can be used again, but not to hand over a recalled version"
    with scenarios {
  with_one_installment(() => {
    issue_sheet(court_order)
    issue_sheet(clawback)
    write_sheet("{clawback}\nX,,copy.pdf,2,release,,")
    expect run_preview() == CommandResult {
      exit_code: 1,
      stdout: """
        Private log, not for handover
          id  parent  decision  reason  outcome   details
          M           release           repeated  repeats the group at ACME-0000022
          A   M       release           repeated  repeats the group at ACME-0000022
          P   M       withhold          repeated  repeats the group at ACME-0000022
          L           release           repeated  repeats the group at ACME-0000029
          N2          release           repeated  repeats the group at ACME-0000030
          Q2  N2      withhold          repeated  repeats the group at ACME-0000030
          T           redact            repeated  repeats the group at ACME-0000032
          X           release           blocked   conflict: terms-1.pdf (T in VOL001) is recalled, but copy.pdf (X) is handed over

        Groups: 0 included, 4 repeated, 1 blocked.
        There's nothing to issue. To record which rows are blocked, run `stager issue` with --approve a232e9724467

        """,
    }

    expect run_issue().exit_code == 1 and status().contains("in VOL002.\nBlocked, and not yet")
  })
}

test "a change is refused with each group that's missing or blocked, and records nothing"
    with scenarios {
  with_one_installment(() => {
    issue_sheet(court_order)
    saved = read_file(register_file)
    short = clawback.lines()[..3].join("\n")
    missing = """
      the sheet changes an issued decision, so these groups have to go out again:
        the group at ACME-0000007 isn't in the sheet
      """

    write_sheet(short)
    expect run_preview() == refusal(missing)

    write_sheet("{short}\nT,,terms.pdf,2,withhold,, > ACME-0000011\nU,,terms.pdf,2,release,,")
    refused = refusal("""
      {missing}
        the group at ACME-0000011 is blocked
          conflict: terms.pdf (T) is withheld, but terms.pdf (U) is handed over
      """)

    expect run_preview() == refused and run_issue() == refused
    expect read_file(register_file) == saved
  })
}

test "a change that names a replaced document is told where it is now" with scenarios {
  with_one_installment(() => {
    issue_sheet(court_order)
    issue_sheet(clawback)
    write_sheet("""
      M,,offer.txt,2,release,,
      A,M,advice.pdf,4,release,,
      P,M,prices.pdf,3,release,, > ACME-0000003
      N,,note.txt,1,release,,
      Q,N,prices.pdf,3,release,,
      """)

    expect run_preview() == refusal(
      "the sheet can't be used:\n  line 4: ACME-0000003 has been replaced, and is now ACME-0000028"
    )
  })
}

test "a change to a group that's damaged in the register is refused" with scenarios {
  with_one_installment(() => {
    (from, to, first) = each((`"id":"M"`, `"id":""`, 3), ("990ee050", "", 1))
    write_file(register_file, register_before_changes.replace(from, to))
    write_sheet(court_order)
    expect run_preview()
      == refusal("the case's register is damaged: page {first} doesn't fit its group")
  })
}

test "recalls come before any warning, and the status has them all in page order" with scenarios {
  with_one_installment(() => {
    write_sheet("T,,terms.pdf,2,withhold,, > ACME-0000011\nP,,prices.pdf,4,release,,")
    expect run_preview().stdout
      .contains("\n\nRecall: ACME-0000011 to ACME-0000012, in VOL001.\nWarning")
    expect run_issue().exit_code == 0
    issue_sheet("N,,note.txt,1,withhold,, > ACME-0000007\nQ,N,prices.pdf,3,release,,")
    expect status().lines().filter(line => line.starts_with("Recall")) == [
      "Recall: ACME-0000007 to ACME-0000007, in VOL001.",
      "Recall: ACME-0000011 to ACME-0000012, in VOL001.",
    ]
  })
}

const advice_clawback = "M,,offer.txt,1,release,,\nA,M,advice.txt,1,withhold,, > ACME-0000004"

// VOL001 has the advice below a blacked-out e-mail, and VOL002 below that e-mail's plain original.
fn black_out_offer_then_release_it() {
  issue_sheet("M,,offer.txt,1,redact,m-black.eml,\nA,M,advice.txt,1,release,,")
  issue_sheet("M,,offer.txt,1,release,, > ACME-0000001\nA,M,advice.txt,1,release,,")
}

test "a clawback recalls a blacked-out container that was issued above the file" with scenarios {
  with_containers(() => {
    black_out_offer_then_release_it()
    recalls = """
      Recall: ACME-0000001 to ACME-0000001, in VOL001.
      Recall: ACME-0000002 to ACME-0000002, in VOL001.
      Recall: ACME-0000004 to ACME-0000004, in VOL002.
      """

    write_sheet(advice_clawback)
    expect run_preview() == CommandResult {
      stdout: """
        Delivery VOL003: ACME-0000005 to ACME-0000006, 2 documents, 2 pages
          ACME-0000005/ACME-0000005.txt  copy of offer.txt
          ACME-0000005/ACME-0000006.txt  generated
          index.csv                      generated
          replacements.csv               generated
          recalls.csv                    generated

        Private log, not for handover
          id  parent  decision  reason  outcome   details
          M           release           included  ACME-0000005 to ACME-0000005, replaces ACME-0000003
          A   M       withhold          included  ACME-0000006 to ACME-0000006, replaces ACME-0000004

        {recalls}
        Groups: 1 included, 0 repeated, 0 blocked.
        To issue VOL003, run `stager issue` with --approve b68a44d99569

        """,
    }

    expect run_issue().stdout.starts_with(recalls) and status().contains(recalls)
    expect read_file("case/deliveries/VOL003/recalls.csv")
      == """
        first_page,last_page,installment,file
        ACME-0000001,ACME-0000001,VOL001,ACME-0000001/ACME-0000001.eml
        ACME-0000002,ACME-0000002,VOL001,ACME-0000001/ACME-0000002.txt
        ACME-0000004,ACME-0000004,VOL002,ACME-0000003/ACME-0000004.txt

        """.replace("\n", "\r\n")
  })
}

test "a container above a clawed-back file is a recalled version until the file is released again"
    with scenarios {
  with_containers(() => {
    black_out_offer_then_release_it()
    issue_sheet(advice_clawback)
    copied = "X,,m-black.eml,1,release,,"
    write_sheet(copied)
    blocked = run_preview()
    expect blocked.exit_code == 1
    expect blocked.stdout.contains(
      "conflict: m-black.eml (M in VOL001) is recalled, but m-black.eml (X) is handed over"
    )

    issue_sheet("M,,offer.txt,1,release,,\nA,M,advice.txt,1,release,, > ACME-0000006\n{copied}")
  })
}

test "whatever fails, a clawback is issued whole or not at all" with scenarios {
  set_time_limit(300s)
  with_one_installment(() => {
    write_sheet("T,,terms.pdf,2,withhold,, > ACME-0000011")
    check_all_or_nothing(issue_command(), reads: ["status case"])
  })
}
