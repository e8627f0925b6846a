// A slow model of a case, written from SPEC.md and NOTES.md. It uses none of the program's code.

// With so few files, groups often repeat and conflict. y and z have their attachments inside them.
pub type File = a | b | c | d | e | y | z
pub type Ruled = out | back | blacked(File)

fn File.is_container(self) -> Bool { self is :y | :z }

pub fn File.extension(self) -> Str {
  if @is_container() { "zip" } else { "pdf" }
}

pub fn File.path(self) -> Text { "{@name}.{@extension()}" }

// A row usually has its file's usual decision, or nearly everything would be blocked.
pub data Sketch { file: File, parent: u8? = none, unusual: Ruled? = none, rarity: u8 = 0 }

pub data ModelRow { id: Int, parent: Int?, file: File, ruled: Ruled, encloses: Bool = false }

fn row_from(sketch: Sketch, earlier: [ModelRow]) -> ModelRow {
  usual: Ruled = match sketch.file {
    :a | :b | :c | :y | :z => :out
    :d => :back
    :e => :blacked(:c)
  }

  ids = earlier.map(row => row.id)
  ModelRow {
    id: (ids.max() else -1) + 1,
    parent: if ids.is_empty() { none } else { sketch.parent.map(at => ids[Int(at) % ids.size]) },
    file: sketch.file,
    ruled: if sketch.rarity % 4 == 3 { sketch.unusual else usual } else { usual },
  }
}

// How a team gets its next sheet from the last. A number picks a row.
pub type Edit =
  | start_anew(List<Sketch>)
  | add(List<Sketch>)
  | decide(u8, Ruled)
  | detach(u8)
  | delete(u8)
  | turn_over

pub fn edited(sheet: [ModelRow], change: Edit) -> List<ModelRow> {
  var rows = copy sheet
  match change {
    :start_anew(sketches) => return edited([], :add(sketches))
    :add(sketches) => for sketch in sketches { rows.push(row_from(sketch, rows)) }
    :turn_over => rows.reverse()
    _ if rows.is_empty() => {}
    :decide(at, ruled) => rows[Int(at) % sheet.size].ruled = ruled
    :detach(at) => rows[Int(at) % sheet.size].parent = none
    :delete(at) => {
      gone = family_of(sheet[Int(at) % sheet.size], sheet)
      rows.retain(row => not gone.has(row))
    }
  }

  rows
}

// A container with an attachment that has one of its own, which random sheets would seldom mend.
pub fn nested_sheet(innermost: File) -> List<ModelRow> {
  edited([], :add([
    Sketch { file: :z },
    Sketch { file: :a, parent: 0 },
    Sketch { file: innermost, parent: 1 },
  ]))
}

// Identical files that go out have to have the same count.
fn ModelRow.pages(self) -> Int { Int(@handed_over() else @file) + 2 }

pub fn ModelRow.line(self) -> Text {
  decision = match @ruled {
    :out => "release,"
    :back => "withhold,"
    :blacked(version) => "redact,{version.path()}"
  }

  "{@id},{@parent.map(id => "{id}") else ""},{@file.path()},{@pages()},{decision}"
}

pub fn ModelRow.handed_over(self) -> File? {
  match @ruled {
    :out => @file
    :back => none
    :blacked(version) => version
  }
}

// Those of its original and its blacked-out version that have its attachments inside them.
fn ModelRow.containers(self) -> List<File> {
  [@file, @handed_over() else @file].filter(file => file.is_container())
}

fn ModelRow.keeps_back(self, file: File?) -> Bool {
  (file == @file and @ruled is not :out) or (@encloses and @containers().any(each => file == each))
}

fn is_at_odds(one: ModelRow, other: ModelRow) -> Bool {
  (one.file == other.file and one.ruled != other.ruled)
    or other.keeps_back(one.handed_over())
    or one.keeps_back(other.handed_over())
}

fn family_of(top: ModelRow, rows: [ModelRow]) -> List<ModelRow> {
  [top] + rows.filter(row => row.parent == top.id).flat_map(row => family_of(row, rows))
}

fn shape_of(top: ModelRow, rows: [ModelRow]) -> Text {
  below = rows.filter(row => row.parent == top.id).map(row => shape_of(row, rows))
  "{top.file.name}({below.sorted().join("")})"
}

fn lists(rows: [ModelRow], wanted: ModelRow) -> Bool {
  rows.any(row => row.id == wanted.id and row.file == wanted.file)
}

// Returns the rows that it's attached to at any depth, nearest first.
fn rows_above(row: ModelRow, rows: [ModelRow]) -> List<ModelRow> {
  parent = rows.first_where(other => row.parent == other.id) else return []
  [parent] + rows_above(parent, rows)
}

// The nearest row above it that has a container, and the nearest whose original is one.
fn containers_of(row: ModelRow, rows: [ModelRow]) -> List<ModelRow> {
  above = rows_above(row, rows)
  var found: List<ModelRow> = above.filter(each => not each.containers().is_empty()).first_items(1)
  if above.first_where(each => each.file.is_container()) is some(outer) { found.push_unique(outer) }
  found
}

fn ModelRow.container_version(self) -> File? {
  if @ruled is :blacked(version) and version.is_container() { version } else { none }
}

// The sheet lists both rows, and takes the inner one out or has the outer one's files judged again.
fn is_settled(outer: ModelRow, inner: ModelRow, rows: [ModelRow]) -> Bool {
  now = rows.first_where(row => lists([row], outer)) else return false
  if not lists(rows, inner) { return false }
  outer.container_version() is none
    or now.ruled == outer.ruled
    or not lists(family_of(now, rows), inner)
}

pub type Fate = blocked | repeated | issued(folder: Int, first: Int, last: Int)

pub data Model {
  next_page: Int = 1,
  issued: List<ModelRow> = [],
  shapes: List<Text> = [],
  blocked: List<ModelRow> = [],
  inside: List<(ModelRow, ModelRow)> = [],  // A blocked container, and a row that's in it.
}

// Returns what becomes of each row, or none if the sheet is refused.
pub fn Model.issue(edit self, sheet: [ModelRow]) -> List<(ModelRow, Fate)>? {
  rows = sheet.map(row => ModelRow {
    ..row,
    encloses: family_of(row, sheet)[1..].any(inner => inner.ruled is not :out),
  })

  left_out = @blocked.filter(held => not lists(rows, held))
  decided = @issued + left_out + rows
  var next = Model { ..self, blocked: left_out }
  fates =
    rows.filter(row => row.parent is none).flat_map(top => next.issue_family(top, rows, decided))

  (sent, blocked) = (next.issued[@issued.size..], next.blocked[left_out.size..])
  next.inside.retain(((outer, inner)) => not is_settled(outer, inner, rows))
  next.inside.append(blocked.flat_map(row => containers_of(row, rows).map(outer => (outer, row))))
  for row in sent {
    file = row.handed_over() else continue
    if files_in(file, next.inside).any(inner => decided.any(other => other.keeps_back(inner))) {
      return none
    }
  }

  next.inside = next.inside.filter(((outer, _)) => {
    lists(next.blocked, outer)
      or (outer.file.is_container() and decided.any(row => row.keeps_back(outer.file)))
      or (outer.container_version() is some(version)
        and not sent.any(row => row.handed_over() == version))
  })

  self = next
  fates
}

// Returns each attachment and blocked container that the sheet lists apart.
pub fn Model.moved_by(self, sheet: [ModelRow]) -> Set<Text> {
  Set.of(
    @inside
      .filter(
        ((outer, inner)) => lists(sheet, outer)
          and lists(sheet, inner)
          and not lists(family_of(outer, sheet), inner)
      )
      .map(
        ((
          outer,
          inner,
        )) => "{inner.file.path()} ({inner.id}) inside {outer.file.path()} ({outer.id})"
      )
  )
}

fn files_in(container: File, inside: [(ModelRow, ModelRow)]) -> List<File> {
  var found = List<File>()
  for _ in File.all {
    for (outer, inner) in inside {
      if found.has(outer.file)
          or outer.containers().any(file => file == container or found.has(file)) {
        found.push_unique(inner.file)
      }
    }
  }

  found
}

fn Model.issue_family(
  edit self,
  top: ModelRow,
  rows: [ModelRow],
  decided: [ModelRow],
) -> List<(ModelRow, Fate)> {
  family = family_of(top, rows)
  if family.any(row => decided.any(other => is_at_odds(row, other))) {
    @blocked.extend(family)
    return family.map(row => (row, Fate.blocked))
  }

  if @shapes.has(shape_of(top, rows)) { return family.map(row => (row, Fate.repeated)) }

  @shapes.push(shape_of(top, rows))
  @issued.extend(family)
  folder = @next_page
  family.map(row => {
    first = @next_page
    @next_page += if row.ruled is :back { 1 } else { row.pages() }
    (row, Fate.issued(folder, first, @next_page - 1))
  })
}

pub fn page(number: Int) -> Text { "P-{number.zero_pad(7)}" }
