// Sheets that would hand over a container with a kept-back file inside it.
import server/scenarios { CommandResult, run_command, write_file }
import ./fixtures {
  advice_as_pdf, advice_below_m, attach_advice_as_pdf, first_release_register, forwarded_email,
  has_advice, issue_as_if_plain, offer_email, with_containers, with_plain_files,
}
import ./helpers {
  copy_without_deliveries, files_below, issue_blocked_sheet, issue_sheet, refusal, register_file,
  run_issue, run_preview, run_rebuild, write_sheet,
}

// The sheet is refused for the advice that's in this container, and nothing is recorded.
fn expect_advice_found(rows: Str, container: Str) {
  before = files_below("case/")
  write_sheet(rows)
  refused = refusal("{has_advice(container)}. List that with each copy of it, or keep it back too")
  expect run_preview() == refused and run_issue() == refused
  expect files_below("case/") == before
}

test "a message isn't released with a withheld attachment still inside it" with scenarios {
  with_plain_files(() => {
    write_file(
      "docs/m.eml",
      "Content-Type: multipart/mixed; boundary=x\n\n--x\n\nSECRET advice\n--x--",
    )
    write_sheet("M,,m.eml,1,release,,\nA,M,advice.doc,1,withhold,,")
    result = run_preview()
    expect result.exit_code == 1
    expect result.stdout.contains("m.eml (M) has a withheld or blacked-out attachment inside it")
  })
}

test "a blocked message isn't released by deleting its attachment's row" with scenarios {
  with_plain_files(() => {
    write_file("docs/m.msg", "See this: SECRET advice")
    issue_blocked_sheet("M,,m.msg,1,release,,\nA,M,advice.doc,1,withhold,,")

    write_sheet("M,,m.msg,1,release,,")
    refused = refusal(
      "m.msg (M) has advice.doc (A) inside it, which is kept back. List that with each copy of it, "
        + "or keep it back too"
    )
    expect run_preview() == refused and run_issue() == refused
  })
}

const blacked_out_email = "M,,m.eml,1,redact,m-black.eml,"
const email_as_text = "M,,m.eml,1,redact,m-black.txt,"
const withheld_advice = "A,M,advice.pdf,3,withhold,,"

const advice_is_inside = "m-black.eml (M) has advice.pdf (A) inside it, which is kept back. "
  + "List that with each copy of it, or keep it back too"

test "a blacked-out message doesn't go out with a withheld attachment still inside it"
    with scenarios {
  with_containers(() => {
    attach_advice_as_pdf()
    write_sheet("{blacked_out_email}\n{withheld_advice}")
    expect run_preview() == CommandResult {
      exit_code: 1,
      stdout: """
        Private log, not for handover
          id  parent  decision  reason  outcome  details
          M           redact            blocked  conflict: m-black.eml (M) is handed over, but m-black.eml (M) has a withheld or blacked-out attachment inside it
          A   M       withhold          blocked  blocked with its group

        Groups: 0 included, 0 repeated, 1 blocked.
        There's nothing to issue. To record which rows are blocked, run `stager issue` with --approve 94ad5e04d570

        """,
    }

    expect run_issue() == CommandResult {
      exit_code: 1,
      stdout: "Groups: 0 included, 0 repeated, 1 blocked.\nThere's nothing to issue.\n",
    }

    write_sheet(blacked_out_email)
    expect run_preview() == refusal(advice_is_inside)

    write_sheet("{email_as_text}\n{withheld_advice}")
    expect run_preview() == CommandResult {
      stdout: """
        Delivery VOL001: ACME-0000001 to ACME-0000002, 2 documents, 2 pages
          ACME-0000001/ACME-0000001.txt  copy of m-black.txt
          ACME-0000001/ACME-0000002.txt  generated
          index.csv                      generated

        Private log, not for handover
          id  parent  decision  reason  outcome   details
          M           redact            included  ACME-0000001 to ACME-0000001
          A   M       withhold          included  ACME-0000002 to ACME-0000002

        Groups: 1 included, 0 repeated, 0 blocked.
        To issue VOL001, run `stager issue` with --approve 071b7771994e

        """,
    }
  })
}

test "a blocked version stays refused once its row has been mended with another" with scenarios {
  with_containers(() => {
    attach_advice_as_pdf()
    issue_blocked_sheet("{blacked_out_email}\n{withheld_advice}")
    mended = "{email_as_text}\n{withheld_advice}"
    if each(false, true) { issue_sheet(mended) }

    write_file("docs/copy.eml", offer_email("XX", advice_as_pdf))
    write_sheet("{mended}\nN,,copy.eml,1,release,,")
    expect run_preview() == refusal(advice_is_inside)
  })
}

test "a preview warns of an attachment that's taken out of its container, and an issue doesn't"
    with scenarios {
  with_containers(() => {
    attach_advice_as_pdf()
    issue_blocked_sheet("M,,m.eml,1,release,,\n{withheld_advice}")
    write_sheet("M,,m.eml,1,release,,\nA,,advice.pdf,3,withhold,,")
    expect run_preview() == CommandResult {
      stdout: """
        Delivery VOL001: ACME-0000001 to ACME-0000002, 2 documents, 2 pages
          ACME-0000001/ACME-0000001.eml  copy of m.eml
          ACME-0000002/ACME-0000002.txt  generated
          index.csv                      generated

        Private log, not for handover
          id  parent  decision  reason  outcome   details
          M           release           included  ACME-0000001 to ACME-0000001
          A           withhold          included  ACME-0000002 to ACME-0000002

        Warning: an earlier sheet had advice.pdf (A) inside m.eml (M), and this one doesn't. Check that it isn't there.
        Groups: 2 included, 0 repeated, 0 blocked.
        To issue VOL001, run `stager issue` with --approve 1d00d80ce391

        """,
    }

    issued = run_issue()
    expect issued.exit_code == 0 and issued.stdout.starts_with("Groups: 2 included")
    expect scenarios.count_files_containing("Warning") == 0
  })
}

test "a blocked e-mail doesn't go out by being blacked out, unless that's as plain text"
    with scenarios {
  with_containers(() => {
    issue_blocked_sheet("M,,m.eml,1,release,,\n{advice_below_m}")
    expect_advice_found("M,,m.eml,1,redact,m-black.eml,", "m-black.eml (M)")

    write_sheet("M,,m.eml,1,redact,m-black.txt,")
    expect run_preview() == CommandResult {
      stdout: """
        Delivery VOL001: ACME-0000001 to ACME-0000001, 1 document, 1 page
          ACME-0000001/ACME-0000001.txt  copy of m-black.txt
          index.csv                      generated

        Private log, not for handover
          id  parent  decision  reason  outcome   details
          M           redact            included  ACME-0000001 to ACME-0000001

        Groups: 1 included, 0 repeated, 0 blocked.
        To issue VOL001, run `stager issue` with --approve 45d172039337

        """,
    }
  })
}

test "a blacked-out e-mail is refused if another of its versions was blocked first" with scenarios {
  with_containers(() => {
    original = each("m.eml", "offer.txt")
    issue_blocked_sheet("M,,{original},1,redact,m-other.eml,\n{advice_below_m}")
    expect_advice_found("M,,{original},1,redact,m-black.eml,", "m-black.eml (M)")
  })
}

test "a blocked e-mail doesn't go out by being withheld alone, and then blacked out"
    with scenarios {
  with_containers(() => {
    issue_blocked_sheet("M,,m.eml,1,release,,\n{advice_below_m}")
    issue_sheet("M,,m.eml,1,withhold,,")
    expect_advice_found("M,,m.eml,1,redact,m-black.eml, > ACME-0000001", "m-black.eml (M)")
  })
}

const archive_with_advice = "Z,,b.zip,1,release,,\nA,Z,advice.txt,1,release,,"
const forwarded_archive = "M,,fwd.txt,1,release,,\nZ,M,b.zip,1,release,,"
const advice_alone = "A,,advice.txt,1,withhold,,"

test "an issued archive doesn't go out again while a blocked row withholds a file inside it"
    with scenarios {
  with_containers(() => {
    issue_sheet(archive_with_advice)
    expect_advice_found("{advice_alone}\n{forwarded_archive}", "b.zip (Z)")

    issue_blocked_sheet(advice_alone)
    expect_advice_found(forwarded_archive, "b.zip (Z)")

    issue_sheet("A,,advice.txt,1,release,,\n{forwarded_archive}")
  })
}

test "no later sheet can take a file out of an issued archive" with scenarios {
  with_containers(() => {
    issue_sheet(archive_with_advice)
    expect_advice_found("Z,,b.zip,1,release,,\n{advice_alone}", "b.zip (Z)")
  })
}

const archive_alone = "Z,,b.zip,1,release,,"
const forwarded_copy = "M,,fwd.txt,1,release,,\nY,M,b.zip,1,release,,"

test "repeating a blocked archive's row doesn't make the case forget what's inside it"
    with scenarios {
  with_containers(() => {
    issue_sheet(archive_alone)
    issue_blocked_sheet("{archive_alone}\nA,Z,advice.txt,1,withhold,,")
    write_sheet("{archive_alone}\nN,,note.txt,1,release,,")
    expect run_command("issue case sheet.csv docs --approve ab2e5e760251") == CommandResult {
      stdout: """
        Groups: 1 included, 1 repeated, 0 blocked.
        Issued VOL002: ACME-0000002 to ACME-0000002, 1 document, 1 page
        Hand over deliveries/VOL002, and keep private/VOL002-log.csv.

        """,
    }

    expect_advice_found(forwarded_copy, "b.zip (Z)")
    copy_without_deliveries()
    expect run_rebuild("VOL001", "bare")
      == refusal("VOL001 can't be rebuilt: {has_advice("b.zip (Z)")}")
  })
}

test "a blocked archive that's issued without an attachment's row still has that inside it"
    with scenarios {
  with_containers(() => {
    archive = each(archive_alone, "Z,,offer.txt,1,redact,b.zip,")
    issue_blocked_sheet("{archive}\nA,Z,advice.txt,1,release,,\nN,Z,note.txt,1,withhold,,")
    issue_sheet("{archive}\nN,Z,note.txt,1,release,,")
    expect_advice_found("{advice_alone}\n{forwarded_copy}", "b.zip (Z)")

    // With both of the blocked rows, it's a sheet that corrects a wrong parent.
    write_sheet("{advice_alone}\n{archive}")
    corrected = run_preview()
    expect corrected.exit_code == 0
    expect corrected.stdout.contains("Warning: an earlier sheet had advice.txt (A) inside")
  })
}

test "a case from the first release still knows what's inside its blocked archive" with scenarios {
  with_plain_files(() => {
    write_file(register_file, first_release_register)
    if each(false, true) {
      write_file("docs/draft.doc", "a draft")
      issue_sheet("Y,,draft.doc,1,withhold,,")
    }

    write_file("docs/bundle.zip", "a bundle")
    write_sheet("Z,,bundle.zip,1,release,,")
    expect run_preview().stderr.starts_with("stager: bundle.zip (Z) has draft.doc (Y) inside it")
  })
}

test "a container that an earlier release issued with its attachment withheld isn't issued again"
    with scenarios {
  with_containers(() => {
    (name, decision) = each(("m.eml", "release,"), ("m-black.eml", "redact,m-black.eml"))
    issue_as_if_plain(name, ["M,,m.eml,1,{decision},\n{advice_below_m}"])
    expect_advice_found(forwarded_email(decision), "{name} (M)")
  })
}

// m-black.eml was blocked as a version of m.eml, which was then issued above its withheld advice.
const register_with_mended_version: [u8] = embed "../golden/mended_version.json"

test "a saved case knows a version's original, even once its blocked row is mended" with scenarios {
  with_containers(() => {
    write_file(register_file, register_with_mended_version)
    expect_advice_found("X,,m-black.eml,1,release,,", "m-black.eml (M)")
  })
}

// m.eml was issued as withheld, and only the advice's blocked row still says what's inside it.
const register_with_forgotten_enclosure: [u8] = embed "../golden/forgotten_enclosure.json"

test "an e-mail isn't released with a blocked attachment that an earlier release forgot"
    with scenarios {
  with_containers(() => {
    write_file(register_file, register_with_forgotten_enclosure)
    expect_advice_found("M,,m.eml,1,release,, > ACME-0000001", "m.eml (M)")
  })
}
