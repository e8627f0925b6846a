import ./samples { groups_of }

// The file a has gone out at pages 2, 4 and 6, and is now blacked out as s.
fn changes_or_mistakes(lines: [Text]) -> List<Text> {
  var register = Register("P", 1)
  for decision in ["withhold,", "redact,r", "redact,s"] {
    groups = groups_of(["M,,m,1,release,", "A,M,a,1,{decision}"])
    register.add(numbering.number(register.next_page(), groups), "code")
  }

  register.add(numbering.number(7, groups_of(["N,,n,2,release,"])), "code")
  changes = changing_rows("P", history.of(register), groups_of(lines)) catch Invalid(invalid) {
    return invalid.mistakes.map(each => "{each.line}: {each.message}")
  }

  changes.map(row => row.id)
}

test "a row changes a decision if it names a current document that has another" {
  decision = each("release,", "withhold,", "redact,r")
  expect changes_or_mistakes(["B,,a.pdf,1,{decision} > P-0000006", "C,,a,1,{decision}"]) == ["B"]
}

test "a cell does nothing if its row has the current decision, whichever issue it names" {
  expect changes_or_mistakes(["B,,a,1,redact,s.pdf > P-000000{each(2, 4, 6)}"]) == []
}

test "a change that names a replaced document is told the current one" {
  page = each("P-0000002", "P-0000004")
  expect changes_or_mistakes(["B,,a,1,{each("release,", "withhold,", "redact,r")} > {page}"])
    == ["2: {page} has been replaced, and is now P-0000006"]
}

test "a cell has to hold a first page just as it was printed, even if nothing changes" {
  page = each("P-0000008", "P-0000009", "P-7", "P-00000007", "p-0000007", "0000007", "P-+000007")
  expect changes_or_mistakes(["N,,n,2,{each("release,", "withhold,")} > {page}"])
    == ["2: replaces must be the first page of an issued document, not \"{page}\""]
}

test "a cell has to name its row's own original, and each that doesn't is reported" {
  expect changes_or_mistakes(["B,,a,1,release, > P-0000005", "C,,s,1,withhold, > P-0000006"]) == [
    "2: a isn't identical to the original of P-0000005",
    "3: s isn't identical to the original of P-0000006",
  ]
}
