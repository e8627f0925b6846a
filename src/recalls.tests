import ./issuing { issue_each }
import ./planning { Unreplaced }
import ./private_log
import ./samples { change }

// Returns the last sheet's conflicts and the pages that it recalls, or the groups that stop it.
fn recalls_after(sheets: [List<Text>]) -> Text {
  last = issue_each(sheets) catch Unreplaced(refusal) {
    stuck = refusal.groups.map(group => {
      ([group.first_page] + group.conflicts.map(private_log.explain)).join(" ")
    })

    return "refused: {stuck.join("; ")}"
  }

  notes = last.proposed.log.map(line => line.note).filter(note => note.starts_with("conflict"))
  (notes + last.proposed.plan.changes.recalls.map(page => "{page}")).join(" ")
}

const blacked_out: List<Text> = ["T,,t,1,redact,v"]

test "a clawback recalls every copy, even one that has been replaced" {
  first: List<Text> = ["M,,m,1,withhold,", "A,M,t,1,release,", "B,M,t,1,release,"]
  second: List<Text> = ["M,,m,1,release, > P-0000001"] + first[1..]
  decision = each("withhold,", "redact,v")
  third: List<Text> = [second[0], "A,M,t,1,{decision}", "B,M,t,1,{decision} > P-0000005"]
  expect recalls_after([first, second]) == ""
  expect recalls_after([first, second, third]) == "2 3 5 6"
  expect recalls_after([first, second, third, third]) == ""
}

test "a clawback recalls the earlier versions too, except the one that's now approved" {
  released = change("release,", 1)
  expect recalls_after([blacked_out, released]) == ""
  expect recalls_after([blacked_out, released, change(each("withhold,", "redact,w"), 2)]) == "1 2"
  expect recalls_after([blacked_out, released, change("redact,v.pdf", 2)]) == "2"
}

test "no copy is recalled twice, and no placeholder at all" {
  sheets: List<List<Text>> = [blacked_out, change("withhold,", 1), change("redact,v", 2)]
  expect recalls_after(sheets) == ""
  expect recalls_after(sheets + [change("redact,w", 3)]) == "3"
}

test "a recalled version conflicts with a row that hands it over, but not one that keeps it back" {
  sheets: List<List<Text>> = [blacked_out, change(each("withhold,", "redact,w"), 1)]
  expect recalls_after(sheets + [[each("X,,v.pdf,1,release,", "X,,x,1,redact,v.pdf")]])
    == "conflict: v (T in VOL001) is recalled, but v.pdf (X) is handed over"
  expect recalls_after(sheets + [["X,,v.pdf,1,{each("withhold,", "redact,u")}"]]) == ""
}

test "a recalled version stops conflicting once its original is released or changed back to it" {
  sheets: List<List<Text>> = [blacked_out, change("redact,w", 1)]
  (decision, recalled) = each(("release,", ""), ("redact,v", "2"))
  freeing = change(decision, 2)
  expect recalls_after(sheets + [freeing + ["X,,v,1,release,"]]) == recalled
  expect recalls_after(sheets + [freeing, ["X,,v,1,release,"]]) == ""
}

test "a group that handed over a recalled version under another row has to change too" {
  (file, decision) = each(("v.pdf", "release,"), ("x", "redact,v.pdf"))
  other: List<Text> = ["X,,{file},1,{decision}"]
  clawback = change("withhold,", 2)
  expect recalls_after([other, blacked_out, clawback]) == "refused: P-0000001"
  expect recalls_after([other, blacked_out, clawback + other])
    == "refused: P-0000001 conflict: v.pdf (X in VOL001) is recalled, but v.pdf (X) is handed over"

  withheld = "X,,{file},1,withhold,"
  expect recalls_after([other, blacked_out, clawback + [withheld]])
    .ends_with("{file} (X) is withheld")
  expect recalls_after([other, blacked_out, clawback + ["{withheld} > P-0000001"]]) == "1 2"
}

test "a version that two originals have recalled stays so until both let it go" {
  sheets: List<List<Text>> = [
    blacked_out + ["X,,x,1,redact,v"],
    change("withhold,", 1) + ["X,,x,1,withhold, > P-0000002"],
  ]

  expect recalls_after(sheets + [change("redact,v", 3)]).starts_with("refused: P-0000003 conflict")
  expect recalls_after(sheets + [change("redact,v", 3) + ["X,,x,1,release, > P-0000004"]]) == ""
}
