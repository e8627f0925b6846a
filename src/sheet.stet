// Reads the case team's review sheet, a CSV file with a row for each document.
import csv

pub type PageCount = Int where it >= 1

pub type Choice = release | withhold | redact(redacted_file: Text)

pub data Row {
  line: Int,
  id: Text,
  parent: Text?,  // The id of the document that this one is attached to.
  file: Text,
  pages: PageCount,
  choice: Choice,
  reason: Text,
  untrimmed_paths: List<Text> = [],  // Any of its paths that had spaces around them, as written.
}

pub data Mistake { line: Int, message: Text }

// The sheet can't be used. It lists all the mistakes that were found, to be mended in one go.
pub data Invalid { mistakes: List<Mistake> }

const required_columns: List<Text> = ["id", "parent", "file", "pages", "decision"]

pub fn parse(text: Str) -> List<Row> {
  read_rows(text) catch csv.ParseError(e) {
    fail Invalid { mistakes: [Mistake { line: e.line, message: "{e.kind.message()}" }] }
  }
}

pub fn Row.files(self) -> List<Text> {
  if @choice is :redact(version) { [@file, version] } else { [@file] }
}

fn read_rows(text: Str) -> List<Row> {
  var reader = csv.named_reader(text, ',')
  reader.rename_columns(name => name.trim().lower_ascii())

  var mistakes = required_columns
    .filter(name => not reader.names.has(name))
    .map(name => Mistake { line: 1, message: "there's no column called {name}" })
  if not mistakes.is_empty() { fail Invalid { mistakes } }

  var rows = List<Row>()
  while reader.next() {
    if reader.row.all(value => value.is_blank()) { continue }
    row = read_row(reader) catch mistake {
      mistakes.push(mistake)
      continue
    }

    rows.push(row)
  }

  if not mistakes.is_empty() { fail Invalid { mistakes } }
  rows
}

fn read_row(reader: csv.Reader) -> Row {
  parent = cell(reader, "parent")
  Row {
    line: reader.line,
    id: filled_cell(reader, "id"),
    parent: if parent.is_empty() { none } else { parent },
    file: filled_cell(reader, "file"),
    pages: read_pages(reader),
    choice: read_choice(reader),
    reason: cell(reader, "reason"),
    untrimmed_paths: ["file", "redacted_file"].filter_map(column => padded_cell(reader, column)),
  }
}

fn read_pages(reader: csv.Reader) -> PageCount {
  text = filled_cell(reader, "pages")
  if text.to_int() is some(number) and PageCount.of(number) is some(pages) { return pages }
  fail mistake_at(reader, "pages must be a whole number from 1 up, not \"{text}\"")
}

fn read_choice(reader: csv.Reader) -> Choice {
  decision = filled_cell(reader, "decision")
  choice: Choice = match decision.lower_ascii() {
    "release" => :release
    "withhold" => :withhold
    "redact" => return :redact(filled_cell(reader, "redacted_file"))
    else => {
      fail mistake_at(reader, "decision must be release, withhold or redact, not \"{decision}\"")
    }
  }

  // Whoever made a blacked-out version may have forgotten to change the decision.
  if not cell(reader, "redacted_file").is_empty() {
    fail mistake_at(reader, "there's a redacted_file, but the decision is {decision}")
  }

  choice
}

// A column that the sheet may leave out reads as empty.
fn cell(reader: csv.Reader, column: Str) -> Text { (reader.get(column) else "").trim() }

fn padded_cell(reader: csv.Reader, column: Str) -> Text? {
  value = try reader.get(column)
  if value.is_blank() or value == value.trim() { none } else { value }
}

fn filled_cell(reader: csv.Reader, column: Str) -> Text {
  value = cell(reader, column)
  if value.is_empty() { fail mistake_at(reader, "{column} is empty") }
  value
}

fn mistake_at(reader: csv.Reader, message: Str) -> Mistake {
  Mistake { line: reader.line, message }
}
