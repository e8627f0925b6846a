import ./samples { groups_of }

// Issues each sheet in turn, and describes the plan for the last one.
fn planned(sheets: [List<Text>]) -> Text {
  var register = Register("ACME", 1), description = ""
  for lines in sheets {
    plan = make(register, groups_of(lines))
    outcomes = plan.verdicts.map(each => "{each.group.documents[0].id} {each.outcome.name}")
    pages = plan.entries.map(each => "{each.document.id} {each.first_page}-{each.last_page}")
    description = (outcomes + pages).join(", ")
    if not plan.entries.is_empty() { register.add(plan.entries, "code") }
    register.set_held(plan.held, [])
  }

  description
}

const message: List<Text> = ["M,,m,2,release,", "A,M,a,9,withhold,"]

test "a wholly repeated group is dropped, and takes no numbers" {
  expect planned([message + ["N,,m,2,release,", "B,N,a,9,withhold,", "O,,o,1,release,"]])
    == "M included, N repeated, O included, M 1-2, A 3-3, O 4-4"
}

test "a partly repeated group goes out whole" {
  expect planned([message + ["N,,n,1,release,", "B,N,a,9,withhold,", "O,,m,2,release,"]])
    == "M included, N included, O included, M 1-2, A 3-3, N 4-4, B 5-5, O 6-7"
}

test "a sheet that has grown gives only its new groups" {
  expect planned([message, ["O,,o,1,release,"] + message]) == "O included, M repeated, O 4-4"
}

test "a conflict blocks every group with that file, and the rest go ahead" {
  expect planned([
    message + ["N,,n,1,release,", "B,N,b,1,release,", "C,B,a,9,release,", "O,,n,1,release,"],
  ]) == "M blocked, N blocked, O included, O 1-1"
}

test "a repeat with another decision is a conflict" {
  expect planned([["M,,m,1,release,", "N,,m,1,withhold,"]]) == "M blocked, N blocked"
}

test "a decision can't go against an earlier installment's" {
  line = each("N,,a,9,release,", "N,,m,2,withhold,", "N,,m,2,redact,r", "N,,n,9,redact,a")
  expect planned([message, ["O,,o,1,release,"], [line]]) == "N blocked"
}

test "a version that an older release issued with its attachment inside doesn't go out again" {
  groups = groups_of(["M,,m.zip,1,redact,v.zip", "A,M,a,1,withhold,"])
  var register = Register("ACME", 1)
  register.add(numbering.number(1, groups), "code")
  plan = make(register, groups_of(["N,,v,1,release,", "O,,o,1,release,"]))
  expect plan.verdicts.map(each => each.outcome) == [:blocked, :included]
  expect plan.entries[0].first_page == 3
}

test "an empty sheet gives an empty plan" { expect planned([[]]) == "" }

const conflicting: List<Text> = ["A,,x,1,withhold,", "B,,x,1,release,", "C,B,y,1,withhold,"]

test "leaving a blocked row out of later sheets doesn't release what it withholds" {
  expect planned([conflicting, ["B,,x,1,release,"]]) == "B blocked"
  expect planned([conflicting, ["A,,z,1,release,"], ["D,,y,1,release,"]]) == "D blocked"
}

test "a blocked row is mended by listing it again" {
  expect planned([conflicting, ["A,,x,1,release,"]]) == "A included, A 1-1"
  expect planned([conflicting, ["A,,x,1,withhold,", "B,,x,1,withhold,"]])
    == "A included, B repeated, A 1-1"
}

test "a copy that takes over a blocked row's id doesn't mend that row" {
  first: List<Text> = ["1,,x.ann,1,withhold,", "2,,x.bob,1,release,"]
  expect planned([first, ["1,,x.bob,1,release,"]]) == "1 blocked"
}
