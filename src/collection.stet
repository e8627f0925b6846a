// Reads the team's documents: the review sheet, and the files that it names.
import codec
import io
import sha256
import ./containers
import ./documents { Digest, Document, Group, groups_allow, matches_family, matches_row, Source }
import ./families
import ./sheet { Invalid, Mistake, Row }

pub data Changed { path: Text }

// The groups have all the rows and no others, and each has all the attachments of its documents.
// They only ask to replace what a row does.
pub spec fn match_sheet(groups: [Group], rows: [Row]) -> Bool {
  (every row in rows {
    any group in groups { has_row(group, row) }
  })
    and (every group in groups {
      every request in group.requests { documents.is_from(request, group, rows) }
    })
    and every group in groups {
      every document in group.documents {
        (any row in rows { matches_row(document, row) }) and every row in rows {
          if row.parent == document.id { has_row(group, row) }
        }
      }
    }
}

spec fn has_row(group: Group, row: Row) -> Bool {
  any document in group.documents { matches_row(document, row) }
}

// A row releases this file, or names it as a blacked-out version. Every original that a row keeps
// back was read, and had another hash.
pub spec fn rows_allow(rows: [Row], file: Source) -> Bool {
  (any row in rows { approves(row, file) }) and every row in rows {
    row.choice is :release or any inspect(_, _) returned original {
      original.path == row.file and original.digest != file.digest
    }
  }
}

// If the file is a container, nothing is kept back below any row that hands it over.
pub spec fn carries_nothing_kept_back(gathered: [List<Row>], file: Source) -> Bool {
  not file.is_container or every family in gathered {
    every row in family {
      if approves(row, file) { not documents.has_kept_back_below(row.id, family, 0) }
    }
  }
}

spec fn approves(row: Row, file: Source) -> Bool {
  match row.choice {
    :release => row.file == file.path
    :withhold => false
    :redact(version) => version == file.path
  }
}

spec fn was_read(file: Source) -> Bool {
  any inspect(_, _) returned source { source == file }
}

// Every file has to be readable, even a withheld one, or its copies couldn't be recognized.
pub fn read_groups(sheet_path: Path, files: io.Folder) -> List<Group> {
  claim if succeeds { last sheet.parse returned rows and match_sheet(result, rows) }
  claim if succeeds {
    last sheet.parse returned rows and every file: Source {
      if groups_allow(result, file) { rows_allow(rows, file) }
    }
  }

  claim if succeeds {
    last families.gather returned gathered and every file: Source {
      if groups_allow(result, file) { carries_nothing_kept_back(gathered, file) }
    }
  }

  claim if succeeds {
    last families.gather returned gathered
      and result.size == gathered.size
      and every at, family in gathered { documents.marks_containers(result[at], family) }
  }

  rows = sheet.parse(io.read_text(sheet_path))
  gathered = families.gather(rows)
  check_padded_names(rows, files)
  sources = inspect_all(rows, files)
  check_page_counts(rows, sources)
  groups = gathered.map(family => Group.of(family, sources))
  proof families_match_sheet(groups, gathered, rows)
  prove every group in groups {
    every document in group.documents { was_read(document.original) }
  }

  groups
}

proof fn families_match_sheet(groups: [Group], gathered: [List<Row>], rows: [Row]) {
  require groups.size == gathered.size
  require every at, family in gathered { matches_family(groups[at], family) }
  require every row in rows {
    any family in gathered { family.has(row) }
  }

  require every family in gathered {
    families.has_all_attachments(family, rows) and every row in family { rows.has(row) }
  }

  claim match_sheet(groups, rows)

  prove every at, family in gathered {
    every row in family { has_row(groups[at], row) }
  }
}

fn inspect_all(rows: [Row], files: io.Folder) -> Map<Text, Source> {
  claim if succeeds {
    every path, source in result { source.path == path and was_read(source) }
  }

  var sources = Map<Text, Source>(), mistakes = List<Mistake>()
  for row in rows {
    for path in row.files() {
      if sources.has(path) { continue }
      sources[path] = inspect(files, path) catch e {
        mistakes.push(Mistake { line: row.line, message: e.unquoted() })
        continue
      }
    }
  }

  if not mistakes.is_empty() { fail Invalid { mistakes } }
  sources
}

// Spaces around a path are dropped, so a file that really has them would be taken for another.
fn check_padded_names(rows: [Row], files: io.Folder) {
  var mistakes = List<Mistake>()
  for row in rows {
    for path in row.untrimmed_paths {
      if not files.exists(path) { continue }
      message = "rename \"{path}\", which begins or ends with a space"
      mistakes.push(Mistake { line: row.line, message })
    }
  }

  if not mistakes.is_empty() { fail Invalid { mistakes } }
}

// If identical files have two counts then one is wrong, and it would fix the numbers for good.
fn check_page_counts(rows: [Row], sources: Map<Text, Source>) {
  var first_rows = Map<Digest, Int>(), mistakes = List<Mistake>()
  for at, row in rows {
    path = match row.choice {
      :release => row.file
      :withhold => continue
      :redact(version) => version
    }

    first = rows[first_rows.get_or_insert(documents.source_at(sources, path).digest, at)]
    if first.pages != row.pages {
      message =
        "pages is {row.pages}, but it's {first.pages} for an identical file on line {first.line}"
      mistakes.push(Mistake { line: row.line, message })
    }
  }

  if not mistakes.is_empty() { fail Invalid { mistakes } }
}

pub fn inspect(files: io.Folder, path: Str) -> Source {
  claim if succeeds { result.path == path }

  var hash = sha256.Sha256.new(), search = containers.Search(path)
  files.open(path).read_with(chunk => {
    hash.add(chunk)
    search.add(chunk)
  })

  Source { path, digest: codec.hex(hash.digest()), is_container: search.is_container() }
}

// Passes a file's bytes to `add`, and then fails unless they're the ones that were approved.
pub fn copy_out(files: io.Folder, source: Source, add: fn([u8]) fails io.Error) {
  var hash = sha256.Sha256.new()
  files.open(source.path).read_with(chunk => {
    hash.add(chunk)
    add(chunk)
  })

  if codec.hex(hash.digest()) != source.digest { fail Changed { path: source.path } }
}
