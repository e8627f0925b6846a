// These tests, and those in commands/, run the real main on a simulated machine.
import server/scenarios { CommandResult, run_command, write_file }
import ./commands/helpers { refusal, run_preview, write_sheet }

pub fn with_empty_machine(scene: fn()) { scenarios.run(main, autostart: false, scene) }

test "a new case goes from init to status, with a repeat and a conflict on the way" with scenarios {
  with_empty_machine(() => {
    write_file("docs/offer.txt", "Our offer\n")
    write_file("docs/prices.pdf", "%PDF-1.4\nPay 90\n")
    write_file("docs/prices-black.pdf", "%PDF-1.4\nPay XX\n")
    write_file("docs/advice.txt", "Our advice is to settle.\n")
    write_file("docs/Notes on J.Smith", "Met on Monday\n")
    write_file("docs/notes copy.txt", "Met on Monday\n")
    write_file("docs/draft.txt", "A draft\n")
    write_file("docs/draft copy.txt", "A draft\n")
    write_file("docs/cover.txt", "See the draft\n")
    write_sheet("""
      B,A,advice.txt,40,withhold,,privileged
      C,,cover.txt,1,release,,
      D,C,draft.txt,2,release,,
      A,M,prices.pdf,3,redact,prices-black.pdf,trade secret
      M,,offer.txt,2,release,,
      N,,Notes on J.Smith,1,release,,
      O,,notes copy.txt,1,release,,
      E,,draft copy.txt,2,withhold,,privileged
      """)

    expect run_command("init case --prefix ACME --start 501")
      == CommandResult { stdout: "Next is VOL001, from ACME-0000501.\n" }
    expect run_preview() == CommandResult {
      exit_code: 1,
      stdout: """
        Delivery VOL001: ACME-0000501 to ACME-0000507, 4 documents, 7 pages
          ACME-0000501/ACME-0000501.txt  copy of offer.txt
          ACME-0000501/ACME-0000503.pdf  copy of prices-black.pdf
          ACME-0000501/ACME-0000506.txt  generated
          ACME-0000507/ACME-0000507.bin  copy of Notes on J.Smith
          index.csv                      generated

        Private log, not for handover
          id  parent  decision  reason        outcome   details
          C           release                 blocked   blocked with its group
          D   C       release                 blocked   conflict: draft.txt (D) is handed over, but draft copy.txt (E) is withheld
          M           release                 included  ACME-0000501 to ACME-0000502
          A   M       redact    trade secret  included  ACME-0000503 to ACME-0000505
          B   A       withhold  privileged    included  ACME-0000506 to ACME-0000506
          N           release                 included  ACME-0000507 to ACME-0000507
          O           release                 repeated  repeats the group at ACME-0000507
          E           withhold  privileged    blocked   conflict: draft.txt (D) is handed over, but draft copy.txt (E) is withheld

        Groups: 2 included, 1 repeated, 2 blocked.
        To issue VOL001, run `stager issue` with --approve 4adebf8ad6cb

        """,
    }

    command = "issue case sheet.csv docs --approve 4adebf8ad6cb"
    expect run_command(command) == CommandResult {
      exit_code: 1,
      stdout: """
        Groups: 2 included, 1 repeated, 2 blocked.
        Issued VOL001: ACME-0000501 to ACME-0000507, 4 documents, 7 pages
        Hand over deliveries/VOL001, and keep private/VOL001-log.csv.

        """,
    }

    expect run_command(command) == refusal("that preview has already been issued, as VOL001")
    expect run_command("status case") == CommandResult {
      stdout: """
        VOL001: ACME-0000501 to ACME-0000507, 4 documents, 7 pages
        Blocked, and not yet mended:
          C  release   cover.txt
          D  release   draft.txt
          E  withhold  draft copy.txt
        Next is VOL002, from ACME-0000508.

        """,
    }
  })
}
