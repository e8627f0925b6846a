import ./issuing { issue_each }
import ./samples { groups_of }

// Describes the plan for the last sheet.
fn planned(sheets: [List<Text>]) -> Text {
  plan = issue_each(sheets, Register("ACME", 1)).proposed.plan
  outcomes = plan.verdicts.map(each => "{each.group.documents[0].id} {each.outcome.name}")
  pages = plan.entries.map(each => "{each.document.id} {each.first_page}-{each.last_page}")
  (outcomes + pages).join(", ")
}

const message: List<Text> = ["M,,m,2,release,", "A,M,a,9,withhold,"]

test "a wholly repeated group is dropped, and takes no numbers" {
  expect planned([message + ["N,,m,2,release,", "B,N,a,9,withhold,", "O,,o,1,release,"]])
    == "M included, N repeated, O included, M 1-2, A 3-3, O 4-4"
}

test "a partly repeated group goes out whole" {
  expect planned([message + ["N,,n,1,release,", "B,N,a,9,withhold,", "O,,m,2,release,"]])
    == "M included, N included, O included, M 1-2, A 3-3, N 4-4, B 5-5, O 6-7"
}

test "a sheet that has grown gives only its new groups" {
  expect planned([message, ["O,,o,1,release,"] + message]) == "O included, M repeated, O 4-4"
}

test "a conflict blocks every group with that file, and the rest go ahead" {
  expect planned([
    message + ["N,,n,1,release,", "B,N,b,1,release,", "C,B,a,9,release,", "O,,n,1,release,"],
  ]) == "M blocked, N blocked, O included, O 1-1"
}

test "a repeat with another decision is a conflict" {
  expect planned([["M,,m,1,release,", "N,,m,1,withhold,"]]) == "M blocked, N blocked"
}

test "a decision can't go against an earlier installment's" {
  line = each("N,,a,9,release,", "N,,m,2,withhold,", "N,,m,2,redact,r", "N,,n,9,redact,a")
  expect planned([message, ["O,,o,1,release,"], [line]]) == "N blocked"
}

test "a version that an older release issued with its attachment inside doesn't go out again" {
  groups = groups_of(["M,,m.zip,1,redact,v.zip", "A,M,a,1,withhold,"])
  var register = Register("ACME", 1)
  register.add(numbering.number(1, groups), "code")
  plan = make(register, groups_of(["N,,v,1,release,", "O,,o,1,release,"]))
  expect plan.verdicts.map(each => each.outcome) == [:blocked, :included]
  expect plan.entries[0].first_page == 3
}

test "an empty sheet gives an empty plan" { expect planned([[]]) == "" }

const conflicting: List<Text> = ["A,,x,1,withhold,", "B,,x,1,release,", "C,B,y,1,withhold,"]

test "leaving a blocked row out of later sheets doesn't release what it withholds" {
  expect planned([conflicting, ["B,,x,1,release,"]]) == "B blocked"
  expect planned([conflicting, ["A,,z,1,release,"], ["D,,y,1,release,"]]) == "D blocked"
}

test "a blocked row is mended by listing it again" {
  expect planned([conflicting, ["A,,x,1,release,"]]) == "A included, A 1-1"
  expect planned([conflicting, ["A,,x,1,withhold,", "B,,x,1,withhold,"]])
    == "A included, B repeated, A 1-1"
}

test "a copy that takes over a blocked row's id doesn't mend that row" {
  first: List<Text> = ["1,,x.ann,1,withhold,", "2,,x.bob,1,release,"]
  expect planned([first, ["1,,x.bob,1,release,"]]) == "1 blocked"
}

const other_message: List<Text> = ["N,,n,1,release,", "B,N,a,9,withhold,"]
const released: List<Text> = ["M,,m,2,release,", "A,M,a,9,release, > ACME-0000003"]

test "a changed group's first listing goes out again, in the sheet's order" {
  sheet: List<Text> = ["O,,o,1,release,", "1,,m.pdf,2,release,", "2,1,a.pdf,9,release,"]
  expect planned([message, sheet + released])
    == "O included, 1 included, M repeated, O 4-4, 1 5-6, 2 7-15"
}

test "after a change it's the new decision that counts, and the sheet can be used again" {
  expect planned([message, released, released]) == "M repeated"
  expect planned([message, released, ["B,,a,9,release,"]]) == "B included, B 15-23"
  expect planned([message, released, message]) == "M blocked"
}

test "a change is refused unless every group with that original is listed as it was" {
  other: List<Text> = each([], ["N,,n,1,release,", "B,,a,9,release,"])
  expect planned([message, other_message, released + other]) fails Unreplaced {
    groups: [Stuck { first_page: "ACME-0000004", conflicts: [] }],
  }
}

test "a change is refused if a group with that original is blocked" {
  sheet: List<Text> = each(
    ["M,,m,2,withhold,", released[1]],
    released + ["B,,a,9,withhold,"],
    released + ["B,,a,9,redact,r > ACME-0000003"],
  )

  expect planned([message, sheet]) fails Unreplaced {
    groups: [Stuck { first_page: "ACME-0000001", conflicts: [_] }],
  }
}

test "a blocked row counts against a change until it's mended" {
  blocked: List<Text> = ["B,,a,9,withhold,", "C,,a,9,release,"]
  expect planned([message, blocked, released]) fails Unreplaced { .. }
  expect planned([message, blocked, released + ["B,,a,9,release,"]])
    == "M included, B included, M 4-5, A 6-14, B 15-23"
}

test "the row that asks for a change may be in a group that's blocked for something else" {
  asking: List<Text> = ["N,,x,1,redact,x", "B,N,a,9,release, > ACME-0000003"]
  expect planned([message, asking + [message[0], "A,M,a,9,release,"]])
    == "N blocked, M included, M 4-5, A 6-14"
}

test "a version that an older release issued with its attachment inside is mended by a change" {
  var register = Register("ACME", 1)
  register.add(numbering.number(1, groups_of(["M,,m.zip,1,redact,v.zip", "A,M,a,1,withhold,"])), "")
  sheet: List<Text> = each(
    ["M,,m.zip,1,redact,v.zip", "A,M,a,1,release, > ACME-0000002"],
    ["M,,m.zip,1,redact,w > ACME-0000001", "A,M,a,1,withhold,"],
  )

  expect make(register, groups_of(sheet)).entries.map(entry => entry.first_page) == [3, 4]
}
