// Reads the team's documents: the review sheet, and the files that it names.
import codec
import io
import sha256
import ./containers
import ./documents { Digest, Group, Source }
import ./families
import ./sheet { Invalid, Mistake, Row }

pub data Changed { path: Text }

// Every file has to be readable, even a withheld one, or its copies couldn't be recognized.
pub fn read_groups(sheet_path: Path, files: io.Folder) -> List<Group> {
  rows = sheet.parse(io.read_text(sheet_path))
  gathered = families.gather(rows)

  var sources = Map<Text, Source>(), mistakes = List<Mistake>()
  for row in rows {
    for path in row.files() {
      if sources.has(path) { continue }
      sources[path] = inspect(files, path) catch e {
        mistakes.push(Mistake { line: row.line, message: e.unquoted() })
        continue
      }
    }
  }

  if not mistakes.is_empty() { fail Invalid { mistakes } }
  check_page_counts(rows, sources)
  gathered.map(family => Group.of(family, sources))
}

// If identical files have two counts then one is wrong, and it would fix the numbers for good.
fn check_page_counts(rows: [Row], sources: Map<Text, Source>) {
  var first_rows = Map<Digest, Int>(), mistakes = List<Mistake>()
  for at, row in rows {
    path = match row.choice {
      :release => row.file
      :withhold => continue
      :redact(version) => version
    }

    first = rows[first_rows.get_or_insert(documents.source_at(sources, path).digest, at)]
    if first.pages != row.pages {
      message =
        "pages is {row.pages}, but it's {first.pages} for an identical file on line {first.line}"
      mistakes.push(Mistake { line: row.line, message })
    }
  }

  if not mistakes.is_empty() { fail Invalid { mistakes } }
}

fn inspect(files: io.Folder, path: Str) -> Source {
  var hash = sha256.Sha256.new(), head = List<u8>()
  files.open(path).read_with(chunk => {
    hash.add(chunk)
    head.extend(chunk.first_items(containers.head_size - head.size))
  })

  Source {
    path,
    digest: codec.hex(hash.digest()),
    is_container: containers.is_container(path, head),
  }
}

// Passes a file's bytes to `add`, and then fails unless they're the ones that were approved.
pub fn copy_out(files: io.Folder, source: Source, add: fn([u8]) fails io.Error) {
  var hash = sha256.Sha256.new()
  files.open(source.path).read_with(chunk => {
    hash.add(chunk)
    add(chunk)
  })

  if codec.hex(hash.digest()) != source.digest { fail Changed { path: source.path } }
}
