import ./planning { Unreplaced }
import ./private_log
import ./register { Register }
import ./samples { groups_of }

// Issues each sheet in turn. Returns the last one's conflicts, or else the pages that it recalls.
fn outcome(sheets: [List<Text>]) -> Text {
  var register = Register("P", 1), found = List<Text>()
  for lines in sheets {
    plan = planning.make(register, groups_of(lines)) catch Unreplaced(refusal) {
      stuck = refusal.groups.map(group => {
        ([group.first_page] + group.conflicts.map(private_log.explain)).join(" ")
      })

      return "refused: {stuck.join("; ")}"
    }

    notes = private_log.lines(register, plan).map(line => line.note)
    found = notes.filter(note => note.starts_with("conflict"))
      + plan.changes.recalls.map(page => "{page}")
    if not plan.entries.is_empty() { register.add(plan.entries, "code", plan.changes.recalls) }
    register.record_blocked(plan.blocked_rows, [])
  }

  found.join(" ")
}

// A sheet that changes the decision on t, which is now at this page.
fn change(decision: Str, page: Int) -> List<Text> { ["T,,t,1,{decision} > P-{page.zero_pad(7)}"] }

const blacked_out: List<Text> = ["T,,t,1,redact,v"]

test "a clawback recalls every copy, even one that has been replaced" {
  first: List<Text> = ["M,,m,1,withhold,", "A,M,t,1,release,", "B,M,t,1,release,"]
  second: List<Text> = ["M,,m,1,release, > P-0000001"] + first[1..]
  decision = each("withhold,", "redact,v")
  third: List<Text> = [second[0], "A,M,t,1,{decision}", "B,M,t,1,{decision} > P-0000005"]
  expect outcome([first, second]) == ""
  expect outcome([first, second, third]) == "2 3 5 6"
  expect outcome([first, second, third, third]) == ""
}

test "a clawback recalls the earlier versions too, except the one that's now approved" {
  released = change("release,", 1)
  expect outcome([blacked_out, released]) == ""
  expect outcome([blacked_out, released, change(each("withhold,", "redact,w"), 2)]) == "1 2"
  expect outcome([blacked_out, released, change("redact,v.pdf", 2)]) == "2"
}

test "no copy is recalled twice, and no placeholder at all" {
  sheets: List<List<Text>> = [blacked_out, change("withhold,", 1), change("redact,v", 2)]
  expect outcome(sheets) == ""
  expect outcome(sheets + [change("redact,w", 3)]) == "3"
}

test "a recalled version conflicts with a row that hands it over, but not one that keeps it back" {
  sheets: List<List<Text>> = [blacked_out, change(each("withhold,", "redact,w"), 1)]
  expect outcome(sheets + [[each("X,,v.pdf,1,release,", "X,,x,1,redact,v.pdf")]])
    == "conflict: v (T in VOL001) is recalled, but v.pdf (X) is handed over"
  expect outcome(sheets + [["X,,v.pdf,1,{each("withhold,", "redact,u")}"]]) == ""
}

test "a recalled version stops conflicting once its original is released or changed back to it" {
  sheets: List<List<Text>> = [blacked_out, change("redact,w", 1)]
  (decision, recalled) = each(("release,", ""), ("redact,v", "2"))
  freeing = change(decision, 2)
  expect outcome(sheets + [freeing + ["X,,v,1,release,"]]) == recalled
  expect outcome(sheets + [freeing, ["X,,v,1,release,"]]) == ""
}

test "a group that handed over a recalled version under another row has to change too" {
  (file, decision) = each(("v.pdf", "release,"), ("x", "redact,v.pdf"))
  other: List<Text> = ["X,,{file},1,{decision}"]
  clawback = change("withhold,", 2)
  expect outcome([other, blacked_out, clawback]) == "refused: P-0000001"
  expect outcome([other, blacked_out, clawback + other])
    == "refused: P-0000001 conflict: v.pdf (X in VOL001) is recalled, but v.pdf (X) is handed over"

  withheld = "X,,{file},1,withhold,"
  expect outcome([other, blacked_out, clawback + [withheld]]).ends_with("{file} (X) is withheld")
  expect outcome([other, blacked_out, clawback + ["{withheld} > P-0000001"]]) == "1 2"
}

test "a version that two originals have recalled stays so until both let it go" {
  sheets: List<List<Text>> = [
    blacked_out + ["X,,x,1,redact,v"],
    change("withhold,", 1) + ["X,,x,1,withhold, > P-0000002"],
  ]

  expect outcome(sheets + [change("redact,v", 3)]).starts_with("refused: P-0000003 conflict")
  expect outcome(sheets + [change("redact,v", 3) + ["X,,x,1,release, > P-0000004"]]) == ""
}
