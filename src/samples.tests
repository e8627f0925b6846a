// Builds groups for the tests, with no disk.
import ./documents { Group, Source }
import ./families
import ./sheet

// A file's contents are its name up to the first dot, so a.pdf and a.txt are identical.
pub fn source(path: Str) -> Source {
  Source {
    path,
    digest: documents.digest_of(path.cut('.').0),
    is_container: path.ends_with(".zip"),
  }
}

// Each line has a cell for each column. One that replaces a document ends as in " > P-0000001".
pub fn sheet_of(
  lines: [Text],
  columns: Str = "id,parent,file,pages,decision,redacted_file",
) -> Text {
  rows = lines.map(line => {
    (cells, replaces) = line.cut_text(" > ")
    "{cells},{replaces else ""}"
  })

  "{columns},replaces\n{rows.join("\n")}"
}

pub fn groups_of(lines: [Text]) -> List<Group> {
  rows = sheet.parse(sheet_of(lines))
  sources = Map.of(rows.flat_map(row => row.files()), path => (path, source(path)))
  families.gather(rows).map(family => Group.of(family, sources))
}
