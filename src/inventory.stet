// Gathers every document that a case knows of, and decides which of their files are containers.
import ./documents { Digest, Document, Group }
import ./register { Register }

// Every copy of one of the `containers` is marked as such in both lists.
pub type Inventory {
  // The issued groups and then the sheet's, with each parent before its attachments.
  pub readonly whole_groups: List<Document>,
  // Rows that earlier sheets had blocked. Their parents and attachments may be gone.
  pub readonly once_blocked: List<Document>,
  pub readonly containers: Set<Digest>,
}

spec fn has_as_container(document: Document, file: Digest) -> Bool {
  (document.original.is_container and document.original.digest == file)
    or (document.decision is :redact(version) and version.is_container and version.digest == file)
}

// The sheet or the register has found an identical file to be a container.
pub spec fn is_known_container(file: Digest, register: Register, rows: [Document]) -> Bool {
  any document: Document {
    has_as_container(document, file) and (is_recorded(document, register) or rows.has(document))
  }
}

spec fn is_recorded(document: Document, register: Register) -> Bool {
  (any installment in register.installments {
    any entry in installment.entries { entry.document == document }
  })
    or register.blocked_rows.has(document)
    or register.blocked_versions.has(document)
    or (register.enclosures is some(saved) and any each in saved { each.container == document })
}

pub fn Inventory.new(register: Register, groups: [Group]) -> Inventory {
  spec rows = groups.flat_map(group => group.documents)
  claim every file in result.containers { is_known_container(file, register, rows) }

  whole_groups = register.documents() + groups.flat_map(group => group.documents)
  once_blocked = rows_once_blocked(register)
  var containers = Set<Digest>()
  add_containers_in(whole_groups, edit containers)
  add_containers_in(once_blocked, edit containers)

  var known = Inventory { whole_groups, once_blocked, containers }
  known.mark_copies()
  known
}

// Adds containers that an earlier release didn't recognize.
pub fn Inventory.add_missed(edit self, files: Set<Digest>) {
  claim every file: Digest {
    @containers.has(file) == ((old @containers).has(file) or files.has(file))
  }

  if files.is_empty() { return }

  @containers.add_all(files)
  @mark_copies()
}

// A copy's name, or an earlier release, may have hidden that it's one of the containers.
fn Inventory.mark_copies(edit self) {
  for edit document in @whole_groups { mark(edit document, @containers) }
  for edit document in @once_blocked { mark(edit document, @containers) }
}

fn mark(edit document: Document, containers: Set<Digest>) {
  if containers.has(document.original.digest) { document.original.is_container = true }
  if edit document.decision is :redact(version) and containers.has(version.digest) {
    version.is_container = true
  }
}

// Returns the rows of blocked groups whose files are still known, whether or not they're mended.
fn rows_once_blocked(register: Register) -> List<Document> {
  claim every document in result { is_recorded(document, register) }

  register.blocked_rows
    + register.blocked_versions
    + (register.enclosures else []).map(each => each.container)
}

fn add_containers_in(documents: [Document], edit files: Set<Digest>) {
  claim every file: Digest {
    files.has(file)
      == ((old files).has(file) or any document in documents { has_as_container(document, file) })
  }

  for document in documents {
    if document.original.is_container { files.add(document.original.digest) }
    if document.container_version() is some(version) { files.add(version.digest) }
  }
}
