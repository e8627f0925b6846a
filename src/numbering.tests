import ./samples { groups_of }

fn ranges(first: NextPage, lines: [Text]) -> List<Text> {
  number(first, groups_of(lines))
    .map(entry => "{entry.document.id} {entry.first_page}-{entry.last_page}")
}

test "attachments are numbered right after their message, and a placeholder takes one number" {
  lines: List<Text> = [
    "M,,m,2,release,", "N,,n,1,release,", "A,M,a,40,withhold,", "B,A,b,3,redact,r",
  ]
  expect ranges(10, lines) == ["M 10-11", "A 12-12", "B 13-15", "N 16-16"]
}

test "the last number can be used, and nothing wraps around after it" {
  expect ranges(max_page, ["M,,m,1,release,"]) == ["M {max_page}-{max_page}"]
  expect ranges(max_page, ["M,,m,2,release,"]) fails OutOfNumbers {}
  expect ranges(max_page + 1, ["M,,m,1,release,"]) fails OutOfNumbers {}
  expect ranges(2, ["M,,m,{Int.max_value()},release,"]) fails OutOfNumbers {}
}
