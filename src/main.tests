// These tests run the real main on a simulated machine.
import server/scenarios { CommandResult, read_file, remove_file, run_command, write_file }

const register_file = "case/private/register.json"

const header = "id,parent,file,pages,decision,redacted_file,reason\n"

const first_sheet = """
  M1,,offer.txt,2,release,,
  A1,M1,prices.xls,3,redact,prices-r.pdf,trade secret
  A2,A1,advice.doc,40,withhold,,privileged
  M2,,memo.pdf,1,release,,
  M3,,memo copy.pdf,1,release,,
  """

const files: [(Str, Str); 7] = [
  ("offer.txt", "the offer"),
  ("prices.xls", "SECRET prices"),
  ("prices-r.pdf", "###### prices"),
  ("advice.doc", "SECRET advice"),
  ("advice copy.doc", "SECRET advice"),
  ("memo.pdf", "a memo"),
  ("memo copy.pdf", "a memo"),
]

fn write_sheet(rows: Str) { write_file("sheet.csv", header + rows) }

fn run_preview() -> CommandResult { run_command("preview case sheet.csv docs") }

// Runs a test's commands on a machine that has a new case, some documents and their sheet.
fn with_case(scene: fn()) {
  scenarios.run(main, autostart: false, () => {
    for (name, contents) in files { write_file("docs/{name}", contents) }
    write_sheet(first_sheet)
    expect run_command("init case --prefix P").exit_code == 0
    scene()
  })
}

fn refusal(message: Str) -> CommandResult {
  CommandResult { exit_code: 2, stderr: "stager: {message}\n" }
}

test "a case starts at page 1, or where it's told to" with scenarios {
  with_case(() => {
    expect run_command("status case")
      == CommandResult { stdout: "Next is VOL001, from P-0000001.\n" }
    expect run_command("init other --prefix ACME --start 501").exit_code == 0
    expect run_command("status other").stdout == "Next is VOL001, from ACME-0000501.\n"
  })
}

test "a bad prefix or first page starts no case" with scenarios {
  with_case(() => {
    options = each("", "--prefix ../A", "--prefix A --start 0")
    expect run_command("init other {options}").exit_code == 2
    expect run_command("status other") == refusal(case_folder.Problem.no_case.message)
  })
}

test "a case can't be started again, even if its register is lost" with scenarios {
  with_case(() => {
    expect run_command("init case --prefix Q") == refusal(case_folder.Problem.case_exists.message)
    remove_file(register_file)
    write_file("case/private/VOL001-log.csv", "")
    expect run_command("init case --prefix P") == refusal(case_folder.Problem.case_exists.message)
  })
}

test "a damaged register is reported, and left as it is" with scenarios {
  with_case(() => {
    write_file(register_file, "\{")
    result = run_command("status case")
    expect result.exit_code == 2
      and result.stderr.starts_with("stager: the case's register is damaged")
    expect read_file(register_file) == "\{"
  })
}

test "a preview shows the delivery and the private log, and issues nothing" with scenarios {
  with_case(() => {
    saved = read_file(register_file)
    result = run_preview()
    expect result.exit_code == 0 and result.stdout.cut_text("--approve").0 == """
      Delivery VOL001: P-0000001 to P-0000007, 4 documents, 7 pages
        P-0000001/P-0000001.txt  copy of offer.txt
        P-0000001/P-0000003.pdf  copy of prices-r.pdf
        P-0000001/P-0000006.txt  generated
        P-0000007/P-0000007.pdf  copy of memo.pdf
        index.csv                generated

      Private log, not for handover
        id  parent  decision  reason        outcome   details
        M1          release                 included  P-0000001 to P-0000002
        A1  M1      redact    trade secret  included  P-0000003 to P-0000005
        A2  A1      withhold  privileged    included  P-0000006 to P-0000006
        M2          release                 included  P-0000007 to P-0000007
        M3          release                 repeated  repeats the group at P-0000007

      Groups: 2 included, 1 repeated, 0 blocked.
      To issue VOL001, run `stager issue` with\u{20}
      """
    expect read_file(register_file) == saved and run_preview() == result
  })
}

test "a preview exits with 1 if a group is blocked" with scenarios {
  with_case(() => {
    write_sheet("A,,advice.doc,1,withhold,,\nB,,advice copy.doc,1,release,,")
    result = run_preview()
    expect result.exit_code == 1
    expect result.stdout.ends_with(
      "0 included, 0 repeated, 2 blocked.\nThere's nothing to issue.\n"
    )
  })
}

test "each file that's missing or outside the documents' folder is reported" with scenarios {
  with_case(() => {
    write_sheet("A,,gone.doc,1,withhold,,\nB,,memo.pdf,1,redact,../sheet.csv,")
    expect run_preview() == refusal("""
      the sheet can't be used:
        line 2: docs/gone.doc: no such file or folder
        line 3: docs/../sheet.csv (a path in a folder can't have . or .. as a name, an extra slash or a NUL): the path or the operation is invalid
      """)
  })
}
