import ./samples { groups_of }

// Returns the ids of the documents that are caught in a conflict.
fn contested(lines: [Text]) -> Text {
  all = groups_of(lines).flat_map(group => group.documents)
  conflicts = find(all.map(document => Reviewed { document, origin: :this_sheet }))
  all.filter(each => is_contested(conflicts, each)).map(each => each.id).join(" ")
}

test "identical files conflict when their decisions differ, whatever they're called" {
  decisions = ["release,", "withhold,", "redact,r", "redact,s"]
  (one, other) = (each(0..4), each(0..4))
  expect contested([
    "A,,x.pdf,1,{decisions[one]}",
    "B,,x.txt,1,{decisions[other]}",
    "C,,y,1,release,",
  ]) == if one == other { "" } else { "A B" }
}

test "a conflict catches the copies that agree with each other too" {
  expect contested(["A,,x,1,release,", "B,,x,1,release,", "C,,x,1,withhold,"]) == "A B C"
}

test "a blacked-out version can't be its own original" {
  expect contested(["A,,x.pdf,1,redact,x.redacted.pdf"]) == "A"
}

test "a blacked-out version can't be another document that's kept back" {
  expect contested(["A,,x,1,redact,y", "B,,y,1,{each("withhold,", "redact,z")}"]) == "A B"
}

test "a blacked-out version may be released by itself, or stand for two originals" {
  expect contested(["A,,x,1,redact,r", "B,,r,1,release,", "C,,y,1,redact,r.pdf"]) == ""
}

test "a container can't be released with an attachment that's kept back inside it" {
  decision = each("withhold,", "redact,r")
  expect contested([
    "M,,m.zip,1,release,",
    "A,M,a,1,release,",
    "B,A,b,1,{decision}",
    "N,,m,1,release,",
  ]) == "M N"
}

test "a container can go out if its attachments do, or as a version that isn't one" {
  expect contested([
    "M,,m,1,release,", "A,M,a.zip,1,release,", "B,A,b,1,release,", "C,M,c,1,withhold,",
  ]) == ""
  expect contested(["M,,m.zip,1,redact,r.pdf", "A,M,a,1,withhold,"]) == ""
}

test "a blacked-out version that's a container is judged as a released one is" {
  top = "M,,{each("m", "m.zip")},1,redact,r.zip"
  copied = each("N,,r,1,release,", "N,,n,1,redact,r")
  expect contested([top, "A,M,a,1,release,", "B,A,b,1,release,", copied]) == ""

  decision = each("withhold,", "redact,s")
  expect contested([top, "A,M,a,1,release,", "B,A,b,1,{decision}", copied]) == "M N"
}
