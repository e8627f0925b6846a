import ./errors
import ./issuing { issue_each }
import ./samples { change }

// Says why VOL001 can't be rebuilt after these sheets, if it can't.
fn rebuild_after(sheets: [List<Text>]) -> Text {
  register = issue_each(sheets).after
  _ = make(register, 0, Set()) catch failure {
    return match failure {
      Barred(barred) => barred.objections.map(errors.explain_objection).join("; ")
      hidden_files.Hidden(found) => "{found.file.path} has {found.attachment.original.path}"
      else => "failed"
    }
  }

  "rebuilt"
}

const released: List<Text> = ["T,,t,1,release,"]
const blacked_out: List<Text> = ["T,,t,1,redact,v"]
const recalled_page = "this page has been recalled"

test "a later release doesn't stop the earlier delivery from being rebuilt" {
  expect rebuild_after([["T,,t,1,{each("withhold,", "redact,v")}"], change("release,", 1)])
    == "rebuilt"
}

test "a clawed-back original isn't rebuilt, even once it's released again" {
  sheets: List<List<Text>> = [released, change(each("withhold,", "redact,v"), 1)]
  expect rebuild_after(sheets).starts_with("conflict: t (T in VOL002) is ")
  expect rebuild_after(sheets + [change("release,", 2)]) == recalled_page
}

test "a recalled version isn't rebuilt, even once its original is released or changed back to it" {
  sheets: List<List<Text>> = [blacked_out, change(each("withhold,", "redact,w"), 1)]
  expect rebuild_after(sheets)
    == "conflict: v (T in VOL001) is recalled, but v (T in VOL001) is handed over"
  expect rebuild_after(sheets + [change(each("release,", "redact,v"), 2)]) == recalled_page
}

test "a replaced version that has since been withheld isn't rebuilt, though it was never recalled" {
  expect rebuild_after([blacked_out, change("release,", 1), ["X,,v.pdf,1,withhold,"]])
    == "conflict: v.pdf (X in VOL003) is withheld, but v (T in VOL001) is handed over"
}

test "a blocked row that conflicts with the delivery stops it until it's mended" {
  (issued, blocked) =
    each(("release,", "withhold,"), ("redact,v", "redact,w"), ("withhold,", "release,"))
  sheets: List<List<Text>> = [["T,,t,1,{issued}"], ["X,,t.pdf,1,{blocked}"]]
  expect rebuild_after(sheets).contains("t.pdf (X, blocked in an earlier sheet)")
  expect rebuild_after(sheets + [["X,,t.pdf,1,{issued}"]]) == "rebuilt"
}

test "a blocked row that agrees with the delivery doesn't stop it" {
  expect rebuild_after([released, released + ["A,T,a,1,release,", "B,,a,1,withhold,"]]) == "rebuilt"
}

test "a container that went out alone isn't rebuilt once a file inside it is kept back" {
  alone: List<Text> = ["Z,,z.zip,1,release,"]
  expect rebuild_after([alone, alone + ["A,Z,a,1,withhold,"]]).contains("attachment inside it")
  expect rebuild_after([alone, alone + ["A,Z,a,1,release,"], ["B,,a,1,withhold,"]]) == "z.zip has a"
}

test "a blacked-out container that went out alone, then above a clawed-back file, isn't rebuilt" {
  expect rebuild_after([
    ["T,,t,1,redact,v.zip"],
    ["T,,t,1,redact,v.zip", "A,T,a,1,release,"],
    change("release,", 1) + ["U,,t,1,release,", "A,U,a,1,release,"],
    released + ["A,T,a,1,withhold, > P-0000006"],
  ]) == "conflict: v.zip (T in VOL001) is recalled, but v.zip (T in VOL001) is handed over"
}
