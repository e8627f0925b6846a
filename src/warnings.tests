import ./issuing { issue_each }

// Returns what the last sheet's preview pointed out.
fn warned(sheets: [List<Text>]) -> List<Text> {
  last = issue_each(sheets)
  lines(last.before, last.proposed.plan)
}

fn moved(attachment: Str, container: Str) -> Text {
  "Warning: an earlier sheet had {attachment} inside {container}, and this one doesn't. "
    + "Check that it isn't there."
}

const archive = "M,,m.zip,1,release,"
const blocked: List<Text> = [archive, "A,M,a,1,release,", "B,M,x,1,withhold,"]

test "an attachment that's moved out of a blocked container is pointed out, once" {
  second: List<Text> = [
    archive,
    "A,M,a,1,release,",
    "N,,n,1,release,",
    "B,{each("", "N")},x,1,withhold,",
  ]
  expect warned([blocked, second]) == [moved("x (B)", "m.zip (M)")]
  expect warned([blocked, second, second]) == []
}

test "an attachment that's still below its container, or isn't listed with it, gets no warning" {
  second: List<Text> = each(
    blocked,
    [archive, "A,M,a,1,release,", "C,A,c,1,release,", "B,C,x,1,release,"],
    ["B,,x,1,withhold,"],
    ["M,,m.zip,1,withhold,", "B,,x.copy,1,withhold,"],
  )

  expect warned([blocked, second]) == []
}

test "moved attachments are in the log's order, whatever their decisions" {
  second: List<Text> = ["N,,n,1,release,", "A,,a,1,release,", "B,N,x,1,withhold,", archive]
  expect warned([blocked, second]) == [moved("x (B)", "m.zip (M)"), moved("a (A)", "m.zip (M)")]
}

test "a blacked-out container is named by its row's file, however many versions it has had" {
  first: List<Text> = ["M,,m,1,redact,v.zip", "B,M,x,1,withhold,"]
  second: List<Text> = ["M,,m,1,redact,w.zip", "B,M,x,1,withhold,"]
  expect warned([first, second, [second[0], "B,,x,1,withhold,"]]) == [moved("x (B)", "m (M)")]
}

test "an id can't start a line of its own" {
  id = "\"B\nC\""
  expect warned([[archive, "{id},M,x,1,withhold,"], [archive, "{id},,x,1,withhold,"]])
    == [moved("x (B\u{fffd}C)", "m.zip (M)")]
}

fn recounted(file: Str, now: Int, was: Int, first_page: Int) -> Text {
  "Warning: {file} has a page count of {now}, but an identical file had {was}, "
    + "from P-{first_page.zero_pad(7)}."
}

// A new message that has this attachment.
fn attached(message: Str, rest: Str) -> List<Text> {
  ["{message},,{message},1,release,", "A,{message},{rest}"]
}

test "a page count is compared with the latest copy that was delivered" {
  (first, second, third) = (each(3, 5), each(3, 5), each(3, 5, 7))
  expect warned([
    attached("m", "a,{first},release,"),
    attached("n", "a,{second},release,") + ["B,n,a,{second},release,"],
    ["O,,o,1,release,"],
    attached("p", "a.pdf,{third},release,"),
  ])
    == if third == second {
      []
    } else {
      [recounted("a.pdf (A)", third, second, 3 + first + second)]
    }
}

test "it's the file that's handed over whose count is compared" {
  first = each("A,,a,3,redact,r", "A,,r,3,release,")
  second = each("b,5,redact,r.pdf", "r.pdf,5,release,")
  expect warned([[first], attached("m", second)]) == [recounted("r.pdf (A)", 5, 3, 1)]
}

test "a row that's withheld, repeated or blocked has no count to warn of" {
  expect warned([["A,,a,3,withhold,"], attached("m", "a,5,withhold,")]) == []
  expect warned([["A,,a,3,release,"], ["A,,a,5,release,"]]) == []
  expect warned([["A,,a,3,release,"], attached("m", "a,5,release,") + ["B,,m,1,withhold,"]]) == []
}

test "page counts come after moved attachments, with a line for each row" {
  last: List<Text> = ["N,,n,1,release,", "C,N,d,2,release,", "D,N,c,2,release,", "E,N,d,2,release,"]
  expect warned([
    blocked + ["C,,c,1,release,", "D,,d,1,release,"],
    last + [archive, "A,M,a,1,release,", "B,,x,1,withhold,"],
  ])
    == [
      moved("x (B)", "m.zip (M)"),
      recounted("d (C)", 2, 1, 2),
      recounted("c (D)", 2, 1, 1),
      recounted("d (E)", 2, 1, 2),
    ]
}

const how_to_mend =
  "To mend a row that was blocked in an earlier sheet, list it again with the same id and file."

const conflicting: List<Text> = ["1,,x,1,withhold,", "2,,x,1,release,"]

test "how to mend a row is said once, after the warnings" {
  last = attached("m", "c,2,release,") + ["3,,x,1,release,", "4,,x,1,release,"]
  expect warned([conflicting + ["C,,c,1,release,"], last])
    == [recounted("c (A)", 2, 1, 1), how_to_mend]
}

test "how to mend a row isn't said if no row's details cite an earlier sheet's blocked row" {
  expect warned([conflicting]) == [] and warned([conflicting, conflicting]) == []
  expect warned([conflicting, ["3,,y,1,release,", "4,,y,1,withhold,"]]) == []
  expect warned([["1,,x,1,withhold,"], ["\"2, blocked in an earlier sheet\",,x,1,release,"]]) == []
}
