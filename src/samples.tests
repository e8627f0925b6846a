// Builds groups for the tests, with no disk.
import ./documents { Group, Source }
import ./families
import ./sheet

pub const header = "id,parent,file,pages,decision,redacted_file\n"

// A file's contents are its name up to the first dot, so a.pdf and a.txt are identical.
pub fn source(path: Str) -> Source {
  Source {
    path,
    digest: documents.digest_of(path.cut('.').0),
    is_container: path.ends_with(".zip"),
  }
}

// Each line is a row under `header`.
pub fn groups_of(lines: [Text]) -> List<Group> {
  rows = sheet.parse(header + lines.join("\n"))
  sources = Map.of(rows.flat_map(row => row.files()), path => (path, source(path)))
  families.gather(rows).map(family => Group.of(family, sources))
}
