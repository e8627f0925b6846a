// A slow model of a case, written from SPEC.md, README.md and NOTES.md. It uses none of the
// program's code.

// With so few files, groups often repeat and conflict. y and z have their attachments inside them.
pub type File = a | b | c | d | e | y | z
pub type Ruled = out | back | blacked(File)

fn File.is_container(self) -> Bool { self is :y | :z }

pub fn File.extension(self) -> Str {
  if @is_container() { "zip" } else { "pdf" }
}

pub fn File.path(self) -> Text { "{@name}.{@extension()}" }

// A row usually has its file's usual decision, or nearly everything would be blocked.
pub data Sketch { file: File, parent: u8? = none, unusual: Ruled? = none, rarity: u8 = 0 }

// What a `replaces` cell holds: the page of its file's latest or earliest issue, or any low one.
pub type Cell = latest | earliest | low_page(u8)

pub data ModelRow {
  id: Int,
  parent: Int?,
  file: File,
  ruled: Ruled,
  encloses: Bool = false,
  cell: Cell? = none,
}

fn row_from(sketch: Sketch, earlier: [ModelRow]) -> ModelRow {
  usual: Ruled = match sketch.file {
    :a | :b | :c | :y | :z => :out
    :d => :back
    :e => :blacked(:c)
  }

  ids = earlier.map(row => row.id)
  ModelRow {
    id: (ids.max() else -1) + 1,
    parent: if ids.is_empty() { none } else { sketch.parent.map(at => ids[Int(at) % ids.size]) },
    file: sketch.file,
    ruled: if sketch.rarity % 4 == 3 { sketch.unusual else usual } else { usual },
  }
}

// How a team gets its next sheet from the last. A number picks a row.
pub type Edit =
  | start_anew(List<Sketch>)
  | add(List<Sketch>)
  | decide(u8, Ruled)
  | change(u8, Ruled, Cell?)  // For all the rows with that file. The cell is usually `latest`.
  | detach(u8)
  | delete(u8)
  | turn_over

pub fn edited(sheet: [ModelRow], change: Edit) -> List<ModelRow> {
  var rows = copy sheet
  match change {
    :start_anew(sketches) => return edited([], :add(sketches))
    :add(sketches) => for sketch in sketches { rows.push(row_from(sketch, rows)) }
    :turn_over => rows.reverse()
    _ if rows.is_empty() => {}
    :decide(at, ruled) => rows[Int(at) % sheet.size].ruled = ruled
    :change(at, ruled, cell) => {
      rows[Int(at) % sheet.size].cell = cell else Cell.latest
      for edit row in rows {
        if row.file == sheet[Int(at) % sheet.size].file { row.ruled = ruled }
      }
    }
    :detach(at) => rows[Int(at) % sheet.size].parent = none
    :delete(at) => {
      gone = family_of(sheet[Int(at) % sheet.size], sheet)
      rows.retain(row => not gone.has(row))
    }
  }

  rows
}

// A container with an attachment that has one of its own, which random sheets would seldom mend.
pub fn nested_sheet(innermost: File) -> List<ModelRow> {
  edited([], :add([
    Sketch { file: :z },
    Sketch { file: :a, parent: 0 },
    Sketch { file: innermost, parent: 1 },
  ]))
}

// Nothing here is blocked, and its groups share an attachment and a blacked-out version.
pub fn overlapping_sheet() -> List<ModelRow> {
  edited([], :add([
    Sketch { file: :e },
    Sketch { file: :a, parent: 0 },
    Sketch { file: :z },
    Sketch { file: :c },
    Sketch { file: :a, parent: 2 },
    Sketch { file: :a, parent: 0 },
    Sketch { file: :d, parent: 5 },
  ]))
}

// Identical files that go out have to have the same count.
fn ModelRow.pages(self) -> Int { Int(@handed_over() else @file) + 2 }

fn ModelRow.line(self) -> Text {
  decision = match @ruled {
    :out => "release,"
    :back => "withhold,"
    :blacked(version) => "redact,{version.path()}"
  }

  "{@id},{@parent.map(id => "{id}") else ""},{@file.path()},{@pages()},{decision}"
}

pub fn ModelRow.handed_over(self) -> File? {
  match @ruled {
    :out => @file
    :back => none
    :blacked(version) => version
  }
}

// Those of its original and its blacked-out version that have its attachments inside them.
fn ModelRow.containers(self) -> List<File> {
  [@file, @handed_over() else @file].filter(file => file.is_container())
}

fn ModelRow.keeps_back(self, file: File?) -> Bool {
  (file == @file and @ruled is not :out) or (@encloses and @containers().any(each => file == each))
}

fn is_at_odds(one: ModelRow, other: ModelRow) -> Bool {
  (one.file == other.file and one.ruled != other.ruled)
    or other.keeps_back(one.handed_over())
    or one.keeps_back(other.handed_over())
}

fn family_of(top: ModelRow, rows: [ModelRow]) -> List<ModelRow> {
  [top] + rows.filter(row => row.parent == top.id).flat_map(row => family_of(row, rows))
}

fn shape_of(top: ModelRow, rows: [ModelRow]) -> Text {
  below = rows.filter(row => row.parent == top.id).map(row => shape_of(row, rows))
  "{top.file.name}({below.sorted().join("")})"
}

fn lists(rows: [ModelRow], wanted: ModelRow) -> Bool {
  rows.any(row => row.id == wanted.id and row.file == wanted.file)
}

// Returns the rows that it's attached to at any depth, nearest first.
fn rows_above(row: ModelRow, rows: [ModelRow]) -> List<ModelRow> {
  parent = rows.first_where(other => row.parent == other.id) else return []
  [parent] + rows_above(parent, rows)
}

// The nearest row above it that has a container, and the nearest whose original is one.
fn containers_of(row: ModelRow, rows: [ModelRow]) -> List<ModelRow> {
  above = rows_above(row, rows)
  var found: List<ModelRow> = above.filter(each => not each.containers().is_empty()).first_items(1)
  if above.first_where(each => each.file.is_container()) is some(outer) { found.push_unique(outer) }
  found
}

fn ModelRow.container_version(self) -> File? {
  if @ruled is :blacked(version) and version.is_container() { version } else { none }
}

// The sheet lists both rows, and takes the inner one out or records just the same thing again.
fn is_settled(outer: ModelRow, inner: ModelRow, rows: [ModelRow]) -> Bool {
  now = rows.first_where(row => lists([row], outer)) else return false
  inner_now = rows.first_where(row => lists([row], inner)) else return false
  if not lists(family_of(now, rows), inner) { return true }
  lists(containers_of(inner_now, rows), outer)
    and (outer.container_version() is none or now.ruled == outer.ruled)
}

pub type Fate = blocked | repeated | issued(folder: Int, first: Int, last: Int)

// A document that has gone out. `folder` is its group's first page.
pub data Sent {
  row: ModelRow,
  volume: Int,
  folder: Int,
  first: Int,
  last: Int,
  replaced_by: Int? = none,  // A position in `Model.issued`.
  recalled_in: Int? = none,  // A volume.
}

pub data Model {
  next_page: Int = 1,
  next_volume: Int = 1,
  issued: List<Sent> = [],
  shapes: List<Text> = [],
  blocked: List<ModelRow> = [],
  inside: List<(ModelRow, ModelRow)> = [],  // A blocked container, and a row that's in it.
  versions: List<(File, File)> = [],  // An original, and a container that was named as its version.
  barred: List<(File, File)> = [],  // A kept-back file, and a version that it has recalled.
}

fn Model.page_named_by(self, row: ModelRow) -> Int? {
  copies = @issued.filter(sent => sent.row.file == row.file)
  match try row.cell {
    :latest => copies.last()?.first
    :earliest => copies.first()?.first
    :low_page(number) => Int(number) % 32
  }
}

pub fn Model.lines(self, sheet: [ModelRow]) -> List<Text> {
  sheet.map(row => row.line() + (@page_named_by(row).map(first => " > {page(first)}") else ""))
}

// Returns the rows that change a decision, or none if a cell is a mistake.
fn Model.changes_in(self, rows: [ModelRow]) -> List<ModelRow>? {
  var changes = List<ModelRow>()
  for row in rows {
    first = @page_named_by(row) else continue
    named = try @issued.first_where(sent => sent.first == first and sent.row.file == row.file)
    current = @issued.filter(sent => sent.replaced_by is none and sent.row.file == row.file)
    if current.all(sent => sent.row.ruled == row.ruled) { continue }
    if named.replaced_by is not none { return none }
    changes.push(row)
  }

  changes
}

fn Model.recall(edit self, change: ModelRow) {
  @barred.retain(((original, _)) => original != change.file)
  if change.ruled is :out { return }

  var files: List<File> = [change.file]
  for sent in @issued {
    :blacked(version) = sent.row.ruled else continue
    if sent.row.file != change.file or sent.row.ruled == change.ruled { continue }
    files.push(version)
    @barred.push((change.file, version))
  }

  for sent in @issued.filter(each => each.row.file == change.file) {
    for outer in rows_above(sent.row, @group_at(sent.folder)) {
      version = outer.container_version() else continue
      files.push(version)
      @barred.push((change.file, version))
    }
  }

  for edit sent in @issued {
    if sent.recalled_in is none and files.any(file => sent.row.handed_over() == file) {
      sent.recalled_in = @next_volume
    }
  }
}

fn Model.group_at(self, folder: Int) -> List<ModelRow> {
  @issued.filter(sent => sent.folder == folder).map(sent => sent.row)
}

fn Model.shape_at(self, at: Int) -> Text {
  shape_of(@issued[at].row, @group_at(@issued[at].folder))
}

fn Model.positions(self, is_wanted: fn(Sent) -> Bool) -> List<Int> {
  List.filled_by(@issued.size, at => Int(at)).filter(at => is_wanted(@issued[at]))
}

fn Model.attached_to(self, at: Int) -> List<Int> {
  @positions(sent => sent.folder == @issued[at].folder and sent.row.parent == @issued[at].row.id)
}

// Replaces each of `earlier` with the first of `later` that has its shape. Returns false if none
// has.
fn Model.replace_all(edit self, earlier: [Int], take later: List<Int>) -> Bool {
  for at in earlier {
    found = later.find_where(other => @shape_at(other) == @shape_at(at)) else return false
    counterpart = later.remove(found)
    @issued[at].replaced_by = counterpart
    if not @replace_all(@attached_to(at), @attached_to(counterpart)) { return false }
  }

  true
}

// Each container of a blocked or issued group, with a row that's in it.
fn Model.recorded_inside(self) -> List<(ModelRow, ModelRow)> {
  @inside + @issued.flat_map(sent => {
    containers_of(sent.row, @group_at(sent.folder)).map(outer => (outer, sent.row))
  })
}

fn Model.is_barred(self, file: File?) -> Bool { @barred.any(((_, version)) => file == version) }

// Returns what becomes of each row, or none if the sheet is refused.
pub fn Model.issue(edit self, sheet: [ModelRow]) -> List<(ModelRow, Fate)>? {
  rows = sheet.map(row => ModelRow {
    ..row,
    encloses: family_of(row, sheet)[1..].any(inner => inner.ruled is not :out),
  })

  changes = try @changes_in(rows)
  changed = changes.map(row => row.file)
  left_out = @blocked.filter(row => not lists(rows, row))
  var next = Model { ..self, blocked: left_out }
  for change in changes { next.recall(change) }
  for row in rows {
    if row.container_version() is some(version) { next.versions.push_unique((row.file, version)) }
  }

  current = next.issued.filter(sent => sent.replaced_by is none)
  affected = current.filter(sent => changed.has(sent.row.file) or sent.recalled_in is not none)
  due = @positions(top => affected.any(sent => sent.folder == top.first))
  next.shapes.retain(shape => not due.any(at => @shape_at(at) == shape))

  decided = current.map(sent => sent.row).filter(row => not changed.has(row.file)) + left_out + rows
  fates =
    rows.filter(row => row.parent is none).flat_map(top => next.issue_family(top, rows, decided))
  tops = next.positions(top => top.volume == @next_volume and top.row.parent is none)
  if not next.replace_all(due, tops) { return none }
  if not tops.is_empty() { next.next_volume += 1 }

  sent = next.issued[@issued.size..].map(each => each.row)
  blocked = next.blocked[left_out.size..]
  next.inside.retain(((outer, inner)) => not is_settled(outer, inner, rows))
  next.inside.append(blocked.flat_map(row => containers_of(row, rows).map(outer => (outer, row))))
  for file in File.all {
    if not file.is_container() or not sent.any(row => row.handed_over() == file) { continue }
    for inner in next.files_in(file, next.recorded_inside()) {
      if next.is_barred(inner) or decided.any(other => other.keeps_back(inner)) { return none }
    }
  }

  self = next
  fates
}

// Returns each attachment and blocked container that the sheet lists apart.
pub fn Model.moved_by(self, sheet: [ModelRow]) -> Set<Text> {
  Set.of(
    @inside
      .filter(
        ((outer, inner)) => lists(sheet, outer)
          and lists(sheet, inner)
          and not lists(family_of(outer, sheet), inner)
      )
      .map(
        ((
          outer,
          inner,
        )) => "{inner.file.path()} ({inner.id}) inside {outer.file.path()} ({outer.id})"
      )
  )
}

// A version holds whatever is inside its original, or inside another of its versions.
fn Model.with_sources(self, take files: List<File>) -> List<File> {
  for _ in @versions {
    for (original, version) in @versions {
      if files.has(version) and original.is_container() { files.push_unique(original) }
      for (other_original, other) in @versions {
        if files.has(version) and other_original == original { files.push_unique(other) }
      }
    }
  }

  files
}

fn Model.files_in(self, container: File, inside: [(ModelRow, ModelRow)]) -> List<File> {
  var found = List<File>()
  for _ in File.all {
    opened = @with_sources(found + [container])
    for (outer, inner) in inside {
      if found.has(outer.file) or outer.containers().any(file => opened.has(file)) {
        found.push_unique(inner.file)
      }
    }
  }

  found
}

fn Model.issue_family(
  edit self,
  top: ModelRow,
  rows: [ModelRow],
  decided: [ModelRow],
) -> List<(ModelRow, Fate)> {
  family = family_of(top, rows)
  if family.any(row => @is_barred(row.handed_over()))
      or family.any(row => decided.any(other => is_at_odds(row, other))) {
    @blocked.extend(family)
    return family.map(row => (row, Fate.blocked))
  }

  if @shapes.has(shape_of(top, rows)) { return family.map(row => (row, Fate.repeated)) }

  @shapes.push(shape_of(top, rows))
  folder = @next_page
  family.map(row => {
    first = @next_page
    @next_page += if row.ruled is :back { 1 } else { row.pages() }
    @issued.push(Sent { row, volume: @next_volume, folder, first, last: @next_page - 1 })
    (row, Fate.issued(folder, first, @next_page - 1))
  })
}

// Returns the volumes that can't go out again without breaking one of the rules 3, 4, 8 and 12 in
// NOTES.md.
pub fn Model.barred_volumes(self) -> Set<Int> {
  decided = @issued.filter(sent => sent.replaced_by is none).map(sent => sent.row) + @blocked
  inside = @recorded_inside()
  disputed = File.all.filter(file => is_disputed(file, decided))
  secret = File.all.filter(file => @is_barred(file) or decided.any(row => row.keeps_back(file)))
  revealing =
    secret + File.all.filter(file => @files_in(file, inside).any(each => secret.has(each)))
  stopped = @issued.filter(sent => {
    sent.recalled_in is not none
      or disputed.has(sent.row.file)
      or revealing.any(file => sent.row.handed_over() == file)
  })

  Set.of(stopped.map(sent => sent.volume))
}

fn is_disputed(file: File, decided: [ModelRow]) -> Bool {
  decided.any(one => decided.any(other => {
    (one.file == file and other.file == file and one.ruled != other.ruled)
      or (one.handed_over() == file and other.keeps_back(file))
  }))
}

// Returns the name and contents of each file that follows a volume's index.
pub fn Model.notices(self, volume: Int) -> List<(Text, Text)> {
  var replaced = "old_first_page,old_last_page,new_first_page,new_last_page\r\n"
  var recalled = "first_page,last_page,installment,file\r\n"
  for sent in @issued {
    pages = "{page(sent.first)},{page(sent.last)}"
    if sent.replaced_by is some(at) and @issued[at].volume == volume {
      replaced.add("{pages},{page(@issued[at].first)},{page(@issued[at].last)}\r\n")
    }

    if sent.recalled_in == volume and sent.row.handed_over() is some(file) {
      path = "{page(sent.folder)}/{page(sent.first)}.{file.extension()}"
      recalled.add("{pages},VOL{sent.volume.zero_pad(3)},{path}\r\n")
    }
  }

  files: List<(Text, Text)> = [("replacements.csv", replaced), ("recalls.csv", recalled)]
  files.filter(((_, contents)) => contents.lines().size > 1)
}

pub fn page(number: Int) -> Text { "P-{number.zero_pad(7)}" }
