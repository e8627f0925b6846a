// These follow series of sheets, so they also test older_registers, inventory and hidden_files.
import json
import ./hidden_files { Hidden }
import ./issuing { issue_each, LastIssue }
import ./numbering
import ./samples { groups_of }

// Returns the first refusal, or else the ids that the last sheet delivers.
fn delivered(sheets: [List<Text>], register: Register = Register("P", 1)) -> Text {
  delivered_ids(issue_each(sheets, register)) catch Hidden(found) {
    "refused: {found.attachment.id} is in {found.container.id}"
  }
}

fn delivered_ids(last: LastIssue) -> Text {
  last.proposed.plan.entries.map(entry => entry.document.id).join(" ")
}

const archive = "M,,m.zip,1,release,"
const nested: List<Text> = [archive, "A,M,a,1,release,", "B,A,x,1,withhold,"]

test "leaving out a kept-back attachment's row doesn't release its container" {
  first: List<Text> = [archive, "B,M,x,1,{each("withhold,", "redact,r")}"]
  expect delivered([first, [archive]]) == "refused: B is in M"
  expect delivered([nested, ["O,,o,1,release,"], nested[..each(1, 2)]]) == "refused: B is in M"
}

test "leaving out an attachment that conflicts doesn't release its container" {
  (attached, withheld) = ("A,M,x,1,release,", "B,,x,1,withhold,")
  expect delivered([[archive, attached, withheld], [archive]]) == "refused: A is in M"
  expect delivered([[withheld], [archive, attached], [archive]]) == "refused: A is in M"
}

test "listing a copy of a blocked container with no attachments doesn't release it" {
  copied = each("N,,m.bin,1,release,", "N,,n,1,redact,m.zip")
  expect delivered([[archive, "A,M,x,1,release,", "B,,x,1,withhold,", copied]])
    == "refused: A is in M"
}

test "a container that's blocked again without its kept-back attachment still has it inside" {
  blocked_again: List<Text> = [archive, "C,M,y,1,withhold,"]
  expect delivered([nested, blocked_again]) == ""
  expect delivered([nested, blocked_again, [archive, "C,M,y,1,release,"]]) == "refused: B is in M"
}

test "a container is mended by keeping it back, or by listing its attachment anew" {
  expect delivered([nested, ["M,,m.zip,1,{each("withhold,", "redact,r")}"]]) == "M"
  expect delivered([nested, [archive, "B,M,x,1,release,"]]) == "M B"
  expect delivered([nested, [archive, "B,,x,1,withhold,"]]) == "M B"
}

test "a message that isn't a container can go out without its blocked attachment" {
  message = "M,,m,1,release,"
  expect delivered([[message, "A,M,x,1,release,", "B,,x,1,withhold,"], [message]]) == "M"
}

test "another group's blocked rows don't count against a container, even with the same ids" {
  other = "M,,n.zip,1,release,"
  expect delivered([[other, "A,M,y,1,withhold,"], nested, [other, "A,M,y,1,release,"]]) == "M A"
}

test "a container stays refused after its attachments have gone out without it" {
  printout: List<Text> = ["M,,printout,1,release,"] + nested[1..]
  expect delivered([nested, printout, [archive]]) == "refused: B is in M"
}

test "a container stays refused after the row between it and a kept-back attachment has gone out" {
  expect delivered([nested, ["A,,a,1,release,"], [archive]]) == "refused: B is in M"
}

test "an attachment whose container has been withheld isn't taken for another's" {
  other = "M,,n.zip,1,release,"
  mended: List<Text> = [other, "A,M,y,1,release,"]
  expect delivered([[other, "A,M,y,1,withhold,"], nested, ["M,,m.zip,1,withhold,"], mended])
    == "M A"
}

// Returns a sheet for each choice among the rows, with each attached to the one that's before it.
fn chains(rows: [(Str, Str)]) -> List<List<Text>> {
  var sheets: List<List<Text>> = [[]]
  for (id, rest) in rows {
    longer = sheets.map(lines => lines + ["{id},{lines.last()?.cut(',').0 else ""},{rest}"])
    sheets.append(longer)
  }

  sheets
}

// No sheet here releases x, or lists it outside a container that the sheet lists too.
test "whichever of its rows are listed in between, a withheld file's container never goes out" {
  top: (Str, Str) = ("M", "m.zip,1,release,")
  middle: (Str, Str) = ("A", each("a,1,release,", "a.zip,1,release,"))
  secret: (Str, Str) = ("B", "x,1,withhold,")
  whole = chains([top, middle, secret]).last() else panic("there's a sheet with every row")
  sheets = chains([top, middle, secret, ("C", "y,1,withhold,")])
    + chains([("M", "printout,1,release,"), middle, secret])

  second = sheets[each(0..sheets.size)]
  for third in sheets {
    expect delivered([whole, second, third, [archive]]).starts_with("refused")
  }
}

// No sheet here releases x, or lists it outside a container that the sheet lists too.
test "a version with a withheld file inside never goes out, under its own row or any other" {
  original = each("m", "m.zip")
  top: (Str, Str) = ("M", "{original},1,redact,v.zip")
  (middle, mended_middle) = each(
    ("a,1,release,", "a,1,release,"),
    ("a.zip,1,release,", "a.zip,1,withhold,"),
    ("a,1,redact,w.zip", "a,1,release,"),
  )

  secret: (Str, Str) = ("B", "x,1,withhold,")
  whole = chains([top, ("A", middle), secret]).last() else panic("there's a sheet with every row")
  sheets = chains([top, ("A", middle), secret])
    + chains([("M", "{original},1,redact,printout"), ("A", mended_middle), secret])

  second = sheets[each(0..sheets.size)]
  for third in sheets {
    for last in ["M,,{top.1}", "N,,v.bin,1,release,", "N,,n,1,redact,v.zip"] {
      found = delivered([whole, second, third, [last]])
      expect found == "" or found.starts_with("refused")
    }
  }
}

const with_version: List<Text> = ["M,,m,1,redact,v.zip", "A,M,x,1,withhold,"]

test "a blocked version goes out once its attachment is released, or moved" {
  attachment = each("A,M,x,1,release,", "A,,x,1,withhold,")
  expect delivered([with_version, [with_version[0], attachment]]) == "M A"
}

test "a wrong parent can still be corrected after a version has been replaced" {
  (mended, copied) = ("M,,m,1,redact,printout", "N,,v.zip,1,release,")
  expect delivered([with_version, [mended, with_version[1]], [copied]]) == "refused: A is in M"
  expect delivered([with_version, [mended, with_version[1]], [mended, "A,,x,1,withhold,", copied]])
    == "M A N"
}

test "the original that isn't a container can go out in place of a version that is" {
  expect delivered([with_version, ["M,,m,1,release,"]]) == "M"
}

test "a container that has a copy of a blocked version inside it is refused" {
  outer = "N,,n.zip,1,release,"
  expect delivered([with_version + [outer, "C,N,v.zip,1,release,"], [outer]]).starts_with("refused")
}

test "moving an attachment out of a version doesn't take it out of the original above" {
  first: List<Text> = [archive, "A,M,a,1,redact,v.zip", "B,A,x,1,withhold,"]
  expect delivered([first, ["A,,a,1,release,", "B,,x,1,withhold,"], [archive]])
    == "refused: B is in M"
}

test "a conflicting file is found through containers inside containers" {
  first: List<Text> = [archive, "A,M,a.zip,1,release,", "B,A,x,1,release,", "C,,x,1,withhold,"]
  expect delivered([first, [archive]]) == "refused: B is in M"
}

test "nesting a file deeper, and taking it out of there, doesn't take it out of the container" {
  secret = "B,M,x,1,withhold,"
  deeper: List<Text> = [archive, "A,M,a.zip,1,release,", "B,A,x,1,withhold,"]
  apart: List<Text> = ["A,,a.zip,1,release,", "B,,x,1,withhold,"]
  expect delivered([[archive, secret], deeper, apart, [archive]]) == "refused: B is in M"
}

const withheld_alone: List<Text> = ["M,,m.zip,1,withhold,"]

fn pairs_in(register: Register) -> List<Text> {
  remembered(register).map(each => "{each.attachment.id} in {each.container.original.path}")
}

test "what's inside a blocked container is still remembered once it's kept back" {
  alone: List<Text> = ["M,,m.zip,1,{each("withhold,", "redact,r")}"]
  last = issue_each([nested, alone, ["O,,o,1,release,"]])
  expect delivered_ids(last) == "O"
  expect pairs_in(last.after) == ["A in m.zip", "B in m.zip"]
}

// Returns the register that a release before `keeps_enclosures` left after these sheets, if no
// container is still blocked.
fn with_enclosures_forgotten(sheets: [List<Text>]) -> Register {
  saved = json.encode(issue_each(sheets).after)
  json.decode_saved<Register>(saved.cut_text(`"enclosures"`).0 + `"enclosures":[]}`)
}

test "what an earlier release forgot is found from the rows that are still blocked, and saved" {
  register = with_enclosures_forgotten([nested, withheld_alone])
  expect pairs_in(register) == ["A in m.zip", "B in m.zip"]
  last = issue_each([["B,,x,1,withhold,"]], register)
  expect delivered_ids(last) == "B"
  expect pairs_in(last.after) == ["A in m.zip", "B in m.zip"]
}

test "a blocked row isn't put in a container that only shares its parent's id" {
  message: List<Text> = ["M,,n,1,release,", "A,M,x,1,release,", "B,M,x,1,withhold,"]
  expect pairs_in(with_enclosures_forgotten([withheld_alone, message])) == []

  last = issue_each([withheld_alone, message, message[..1]])
  expect delivered_ids(last) == "M"
  expect pairs_in(last.after) == []
}

const changed_archive = "M,,m.zip,1,release, > P-0000001"

test "a blocked container doesn't get out by being withheld alone and then changed" {
  between: List<Text> = each([], ["B,,x,1,withhold,"], ["A,,a,1,release,", "B,A,x,1,withhold,"])
  expect delivered([nested, withheld_alone, between, [changed_archive]]) == "refused: B is in M"

  register = with_enclosures_forgotten([nested, withheld_alone])
  expect delivered([between, [changed_archive]], register) == "refused: B is in M"
}

test "a container that was withheld alone goes out once its attachment is released, or moved" {
  earlier: List<List<Text>> = [nested, withheld_alone, ["B,,x,1,withhold,"]]
  expect delivered(earlier + [[changed_archive, "C,,x,1,release, > P-0000002"]]) == "M C"
  expect delivered(earlier + [[changed_archive, "B,,x,1,withhold,"]]) == "M"
}

test "a container that's blocked for a recalled version doesn't go out without its row" {
  recall: List<List<Text>> = [["T,,t,1,redact,v"], ["T,,t,1,withhold, > P-0000001"]]
  expect delivered(recall + [[archive, "A,M,v,1,release,"], [archive]]) == "refused: A is in M"
}

const with_attachment: List<Text> = [archive, "A,M,x,1,release,"]
const clawback = "A,M,x,1,withhold, > P-0000002"

test "an attachment is only clawed back if its released container is changed too" {
  expect delivered([with_attachment, [archive, clawback]]) fails planning.Unreplaced { .. }
  changed = "M,,m.zip,1,{each("withhold,", "redact,printout")} > P-0000001"
  expect delivered([with_attachment, [changed, clawback]]) == "M A"
}

test "renaming a container doesn't let it out with a clawed-back attachment, then or later" {
  expect delivered([with_attachment, ["M,,m.docx,1,release,", clawback]]) == "refused: A is in M"
  expect delivered([
    with_attachment,
    ["M,,m.docx,1,withhold, > P-0000001", clawback],
    ["M,,m.docx,1,release, > P-0000003", clawback],
  ]) == "refused: A is in M"
}

const version_above_x: List<Text> = ["M,,m,1,redact,v.zip", with_attachment[1]]
const released_above_x: List<Text> = ["M,,m,1,release, > P-0000001", clawback]

test "a version that had a clawed-back file inside it doesn't go out again" {
  expect delivered([version_above_x, released_above_x, ["N,,v.zip,1,release,"]]) == ""
}

test "a version that an earlier release didn't recall is refused, and a later change recalls it" {
  var register = issue_each([version_above_x]).after
  register.add(numbering.number(3, groups_of(released_above_x)), "code", [2])
  expect delivered([["N,,v.zip,1,release,"]], register) == "refused: A is in M"

  last = issue_each([["M,,m,1,release,", "A,M,x,1,redact,r > P-0000004"]], register)
  expect delivered_ids(last) == "M A"
  expect last.after.recalls() == [2, 1]
}
