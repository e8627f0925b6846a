import ./proposal
import ./samples { groups_of }

// Issues each sheet in turn, and then says why VOL001 can't be rebuilt, if it can't.
fn outcome(sheets: [List<Text>]) -> Text {
  var register = Register("P", 1)
  for lines in sheets {
    proposed = proposal.make(register, groups_of(lines))
    plan = proposed.plan
    if not plan.entries.is_empty() { register.add(plan.entries, "code", plan.changes.recalls) }
    register.record_blocked(plan.blocked_rows, proposed.enclosures)
  }

  _ = make(register, 0, Set()) catch failure {
    return match failure {
      Barred(barred) => barred.objections.map(each => each.reason()).join("; ")
      hidden_files.Hidden(found) => "{found.file.path} has {found.attachment.original.path}"
      else => "failed"
    }
  }

  "rebuilt"
}

// A sheet that changes the decision on t, which is now at this page.
fn change(decision: Str, page: Int) -> List<Text> { ["T,,t,1,{decision} > P-{page.zero_pad(7)}"] }

const released: List<Text> = ["T,,t,1,release,"]
const blacked_out: List<Text> = ["T,,t,1,redact,v"]
const recalled_page = "this page has been recalled"

test "a later release doesn't stop the earlier delivery from being rebuilt" {
  expect outcome([["T,,t,1,{each("withhold,", "redact,v")}"], change("release,", 1)]) == "rebuilt"
}

test "a clawed-back original isn't rebuilt, even once it's released again" {
  sheets: List<List<Text>> = [released, change(each("withhold,", "redact,v"), 1)]
  expect outcome(sheets).starts_with("conflict: t (T in VOL002) is ")
  expect outcome(sheets + [change("release,", 2)]) == recalled_page
}

test "a recalled version isn't rebuilt, even once its original is released or changed back to it" {
  sheets: List<List<Text>> = [blacked_out, change(each("withhold,", "redact,w"), 1)]
  expect outcome(sheets)
    == "conflict: v (T in VOL001) is recalled, but v (T in VOL001) is handed over"
  expect outcome(sheets + [change(each("release,", "redact,v"), 2)]) == recalled_page
}

test "a replaced version that has since been withheld isn't rebuilt, though it was never recalled" {
  expect outcome([blacked_out, change("release,", 1), ["X,,v.pdf,1,withhold,"]])
    == "conflict: v.pdf (X in VOL003) is withheld, but v (T in VOL001) is handed over"
}

test "a blocked row that conflicts with the delivery stops it until it's mended" {
  (issued, blocked) =
    each(("release,", "withhold,"), ("redact,v", "redact,w"), ("withhold,", "release,"))
  sheets: List<List<Text>> = [["T,,t,1,{issued}"], ["X,,t.pdf,1,{blocked}"]]
  expect outcome(sheets).contains("t.pdf (X, blocked in an earlier sheet)")
  expect outcome(sheets + [["X,,t.pdf,1,{issued}"]]) == "rebuilt"
}

test "a blocked row that agrees with the delivery doesn't stop it" {
  expect outcome([released, released + ["A,T,a,1,release,", "B,,a,1,withhold,"]]) == "rebuilt"
}

test "a container that went out alone isn't rebuilt once a file inside it is kept back" {
  alone: List<Text> = ["Z,,z.zip,1,release,"]
  expect outcome([alone, alone + ["A,Z,a,1,withhold,"]]).contains("attachment inside it")
  expect outcome([alone, alone + ["A,Z,a,1,release,"], ["B,,a,1,withhold,"]]) == "z.zip has a"
}

test "a blacked-out container that went out alone, then above a clawed-back file, isn't rebuilt" {
  expect outcome([
    ["T,,t,1,redact,v.zip"],
    ["T,,t,1,redact,v.zip", "A,T,a,1,release,"],
    change("release,", 1) + ["U,,t,1,release,", "A,U,a,1,release,"],
    released + ["A,T,a,1,withhold, > P-0000006"],
  ]) == "conflict: v.zip (T in VOL001) is recalled, but v.zip (T in VOL001) is handed over"
}
