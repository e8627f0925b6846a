const header = "id,parent,file,pages,decision,redacted_file,reason\n"

fn mistakes_in(text: Str) -> List<Text> {
  _ = parse(text) catch e { return e.mistakes.map(each => "{each.line}: {each.message}") }
  []
}

test "each decision is read" {
  rows =
    parse("{header}M,,m.pdf,2,release,,\nA,M,a.pdf,3,redact,r.pdf,\nB,A,b.pdf,1,withhold,,advice")
  expect rows.map(row => row.choice) == [:release, :redact("r.pdf"), :withhold]
  expect rows[0].parent is none
  expect rows[2] == Row {
    line: 4,
    id: "B",
    parent: "A",
    file: "b.pdf",
    pages: 1,
    choice: :withhold,
    reason: "advice",
  }
}

test "a spreadsheet's export is read, whatever its case, spaces and other columns" {
  rows = parse(
    "\u{feff}Decision,Author, ID ,Parent,File,Pages\r\n,,,,,\r\nRELEASE,Ann, M ,,\"a, b.pdf\", 2\r\n"
  )
  expect rows == [
    Row {
      line: 3,
      id: "M",
      parent: none,
      file: "a, b.pdf",
      pages: 2,
      choice: :release,
      reason: "",
    },
  ]
}

test "a row may name the document that it replaces" {
  rows = parse("id,parent,file,pages,decision,Replaces\nA,,a,1,release, P-01 \nB,,b,1,release, ")
  expect rows.map(row => row.replaces) == ["P-01", none]
}

test "a missing column is named" {
  expect mistakes_in("id,parnet,file,pages,decision\n") == ["1: there's no column called parent"]
  expect mistakes_in("").size == 5
}

test "two columns called Notes are ignored" {
  expect parse("id,parent,file,pages,decision,Notes,Notes\nN,,n.txt,1,release,x,y\n")
    == parse("id,parent,file,pages,decision\nN,,n.txt,1,release\n")
}

type FewColumns = List<(u8, u8)> where it.size <= 8

test "no other columns change what's read, wherever they are" (others: FewColumns) {
  names = ["Notes", "notes", " NOTES ", "", " ", "Author", "ids", "\"a,b\""]
  row = "A,M,a.pdf,3,redact,r.pdf,why"
  var headings: List<Text> = header.trim().split(',').map(name => "{name}")
  var cells: List<Text> = row.split(',').map(value => "{value}")
  for (name, place) in others {
    at = Int(place) % (cells.size + 1)
    headings.insert(at, names[Int(name) % names.size])
    cells.insert(at, "withhold")
  }

  expect parse("{headings.join(",")}\n{cells.join(",")}") == parse(header + row)
}

test "a column that's read can't be repeated, however it's spelled" {
  name = each("id", "parent", "file", "pages", "decision", "redacted_file", "reason", "replaces")
  again = each("{name}", " {name.upper_ascii()} ", "{name},{name}")
  expect mistakes_in("{header.trim()},replaces,{again}\n")
    == ["1: there's more than one column called {name}"]
}

test "a row has to have a cell for each column, even for those that are ignored" {
  row = each("A,,a,1,release", "A,,a,1,release,x,y", "A,,a,1,release,x,y,z", ",,")
  expect mistakes_in("id,parent,file,pages,decision,Notes\n\n{row}")
    == ["3: {csv.ErrorKind.wrong_cell_count.message()}"]
}

test "every bad row is reported" {
  rows = [
    ",,a,1,release,,",
    "B,,,1,release,,",
    "C,,a,1,,,",
    "D,,a,1,maybe,,",
    "E,,a,1,redact,,",
    "F,,a,1,release,r,",
    "G,,a,1,withhold,r,",
  ]

  expect mistakes_in(header + rows.join("\n")) == [
    "2: id is empty",
    "3: file is empty",
    "4: decision is empty",
    "5: decision must be release, withhold or redact, not \"maybe\"",
    "6: redacted_file is empty",
    "7: there's a redacted_file, but the decision is release",
    "8: there's a redacted_file, but the decision is withhold",
  ]
}

test "a page count is a whole number from 1 up" {
  pages = each("0", "-1", "1.5", "two", "99999999999999999999")
  expect mistakes_in("{header}A,,a,{pages},release,,")
    == ["2: pages must be a whole number from 1 up, not \"{pages}\""]
}

test "broken CSV is a mistake on its line" {
  expect parse("{header}A,,a,1,release,,\nB,,a") fails Invalid {
    mistakes: [Mistake { line: 3, .. }],
  }
}

test "a damaged sheet is read or refused, and never crashes" (position: u16, new_byte: u8?) {
  var input = concat([header, "M,,\"m.pdf\",2,release,,\nA,M,a.pdf,3,redact,r.pdf,why\n"])
  index = Int(position) % input.size
  if new_byte is some(byte) { input[index] = byte } else { input.truncate(index) }
  _ = mistakes_in(input.utf8_lossy())
}
