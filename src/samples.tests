// Builds sheets, groups and files for the tests, with no disk.
import codec
import ./documents { Group, Source }
import ./families
import ./sheet

// A file's contents are its name up to the first dot, so a.pdf and a.txt are identical.
pub fn source(path: Str) -> Source {
  Source {
    path,
    digest: documents.digest_of(path.cut('.').0),
    is_container: path.ends_with(".zip"),
  }
}

// Each line has a cell for each column. One that replaces a document ends as in " > P-0000001".
pub fn sheet_of(
  lines: [Text],
  columns: Str = "id,parent,file,pages,decision,redacted_file",
) -> Text {
  rows = lines.map(line => {
    (cells, replaces) = line.cut_text(" > ")
    "{cells},{replaces else ""}"
  })

  "{columns},replaces\n{rows.join("\n")}"
}

pub fn groups_of(lines: [Text]) -> List<Group> {
  rows = sheet.parse(sheet_of(lines))
  sources = Map.of(rows.flat_map(row => row.files()), path => (path, source(path)))
  families.gather(rows).map(family => Group.of(family, sources))
}

// A sheet that changes the decision on t, which is now at this page.
pub fn change(decision: Str, page: Int) -> List<Text> {
  ["T,,t,1,{decision} > P-{page.zero_pad(7)}"]
}

pub fn from_hex(digits: Str) -> List<u8> {
  codec.from_hex(digits) else panic("the sample is in hex")
}
