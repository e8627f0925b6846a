// Reads the case team's review sheet, a CSV file with a row for each document.
import csv

pub type PageCount = Int where it >= 1

pub type Choice = release | withhold | redact(redacted_file: Text)

pub data Row {
  line: Int,
  id: Text,
  parent: Text?,  // The id of the document that this one is attached to.
  file: Text,
  pages: PageCount,
  choice: Choice,
  reason: Text,
  replaces: Text? = none,            // The first page of an issued document, as it was printed.
  untrimmed_paths: List<Text> = [],  // Any of its paths that had spaces around them, as written.
}

pub data Mistake { line: Int, message: Text }

// The sheet can't be used. It lists all the mistakes that were found, to be mended in one go.
pub data Invalid { mistakes: List<Mistake> }

const required_columns: List<Text> = ["id", "parent", "file", "pages", "decision"]
const optional_columns: List<Text> = ["redacted_file", "reason", "replaces"]

// A row of the CSV file, with a value for each column's name.
type Cells { line: Int, names: [Text], values: [Text] }

fn Cells.get(self, column: Str) -> Str? { @values[try @names.find_where(name => name == column)] }

pub fn parse(text: Str) -> List<Row> {
  read_rows(text) catch csv.ParseError(e) {
    fail Invalid { mistakes: [Mistake { line: e.line, message: "{e.kind.message()}" }] }
  }
}

pub fn Row.files(self) -> List<Text> {
  if @choice is :redact(version) { [@file, version] } else { [@file] }
}

fn read_rows(text: Str) -> List<Row> {
  var reader = csv.reader(text, ',')  // A `named_reader` would refuse any repeated name.
  names = read_header(edit reader)
  var rows = List<Row>(), mistakes = List<Mistake>()
  while reader.next() {
    if reader.row.size != names.size {
      fail csv.ParseError { line: reader.line, kind: :wrong_cell_count }
    }

    if reader.row.all(value => value.is_blank()) { continue }
    row = read_row(Cells { line: reader.line, names, values: reader.row }) catch mistake {
      mistakes.push(mistake)
      continue
    }

    rows.push(row)
  }

  if not mistakes.is_empty() { fail Invalid { mistakes } }
  rows
}

fn read_header(edit reader: csv.Reader) -> List<Text> {
  names: List<Text> = if reader.next() {
    reader.row.map(name => name.trim().lower_ascii())
  } else {
    []
  }

  missing = required_columns
    .filter(column => not names.has(column))
    .map(column => Mistake { line: 1, message: "there's no column called {column}" })
  repeated = (required_columns + optional_columns)
    .filter(column => names.count(name => name == column) > 1)
    .map(column => Mistake {
      line: reader.line,
      message: "there's more than one column called {column}",
    })

  mistakes = missing + repeated
  if not mistakes.is_empty() { fail Invalid { mistakes } }
  names
}

fn read_row(cells: Cells) -> Row {
  Row {
    line: cells.line,
    id: filled_cell(cells, "id"),
    parent: optional_cell(cells, "parent"),
    file: filled_cell(cells, "file"),
    pages: read_pages(cells),
    choice: read_choice(cells),
    reason: cell(cells, "reason"),
    replaces: optional_cell(cells, "replaces"),
    untrimmed_paths: ["file", "redacted_file"].filter_map(column => padded_cell(cells, column)),
  }
}

fn read_pages(cells: Cells) -> PageCount {
  text = filled_cell(cells, "pages")
  if text.to_int() is some(number) and PageCount.of(number) is some(pages) { return pages }
  fail mistake_at(cells, "pages must be a whole number from 1 up, not \"{text}\"")
}

fn read_choice(cells: Cells) -> Choice {
  decision = filled_cell(cells, "decision")
  choice: Choice = match decision.lower_ascii() {
    "release" => :release
    "withhold" => :withhold
    "redact" => return :redact(filled_cell(cells, "redacted_file"))
    else => {
      fail mistake_at(cells, "decision must be release, withhold or redact, not \"{decision}\"")
    }
  }

  // Whoever made a blacked-out version may have forgotten to change the decision.
  if not cell(cells, "redacted_file").is_empty() {
    fail mistake_at(cells, "there's a redacted_file, but the decision is {decision}")
  }

  choice
}

// A column that the sheet may leave out reads as empty.
fn cell(cells: Cells, column: Str) -> Text { (cells.get(column) else "").trim() }

fn optional_cell(cells: Cells, column: Str) -> Text? {
  value = cell(cells, column)
  if value.is_empty() { none } else { value }
}

fn padded_cell(cells: Cells, column: Str) -> Text? {
  value = try cells.get(column)
  if value.is_blank() or value == value.trim() { none } else { value }
}

fn filled_cell(cells: Cells, column: Str) -> Text {
  value = cell(cells, column)
  if value.is_empty() { fail mistake_at(cells, "{column} is empty") }
  value
}

fn mistake_at(cells: Cells, message: Str) -> Mistake { Mistake { line: cells.line, message } }
