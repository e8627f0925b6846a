import ./issuing { issue_each }
import ./samples { groups_of, source }

// Returns the log of a second installment. The first had a message with a withheld attachment.
fn log_of(rows: [Text]) -> List<Line> {
  issue_each([["M,,m,2,release,", "A,M,a,9,withhold,"], rows]).proposed.log
}

test "a repeat names the group that went out, in an earlier installment or this one" {
  log = log_of(["1,,m,2,release,", "2,1,a,9,withhold,", "3,,n,2,release,", "4,,n,2,release,"])
  expect log.map(line => line.note) == [
    "repeats the group at P-0000001",
    "repeats the group at P-0000001",
    "",
    "repeats the group at P-0000004",
  ]
  expect log.map(line => line.last_page) == ["", "", "P-0000005", ""]
}

test "a blocked document names both sides of its conflict" {
  expect log_of(["N,,n,1,release,", "B,N,a.pdf,9,release,"]).map(line => line.note) == [
    "blocked with its group",
    "conflict: a (A in VOL001) is withheld, but a.pdf (B) is handed over",
  ]
}

test "the log ties each number to the team's own id and files" {
  expect to_csv(log_of(["N,,n.doc,3,redact,r.pdf"])).split_text("\r\n").list() == [
    "\u{feff}id,parent,outcome,first_page,last_page,delivered_as,note,decision,reason,pages,file,"
      + "sha256,redacted_file,redacted_sha256",
    "N,,included,P-0000004,P-0000006,P-0000004/P-0000004.pdf,,redact,,3,n.doc,"
      + "{source("n").digest},r.pdf,{source("r").digest}",
    "",
  ]
}

test "a file's name can't run as a spreadsheet formula" {
  expect to_csv(log_of(["N,,=cmd(),1,release,"])).contains("'=cmd()")
}

test "a repeat is logged even if the register's copy of its group has no top document" {
  groups = groups_of(["M,,m,2,release,"])
  var register = Register("P", 1), entries = numbering.number(1, groups)
  entries[0].document.parent = "damaged"
  register.add(entries, "")
  expect lines(register, planning.make(register, groups))[0].note
    == "repeats the group at P-0000001"
}

test "a replacing row names its counterpart, and a repeat names the current group" {
  log = log_of([
    "1,,m,2,release,",
    "2,1,a,9,release, > P-0000003",
    "3,,m,2,release,",
    "4,3,a,9,release,",
  ])

  expect log.map(line => line.note) == [
    "replaces P-0000001",
    "replaces P-0000003",
    "repeats the group at P-0000004",
    "repeats the group at P-0000004",
  ]
}
