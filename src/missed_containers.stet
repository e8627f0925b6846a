// An earlier release knew fewer kinds of container, so a rebuild searches its files a second time.
import io
import ./collection { Changed }
import ./documents { Digest }
import ./enclosures
import ./register { Register }

// Returns the containers that the installment at this position handed over as plain files. It only
// reads a file if the case has attachments for that or for its original.
pub fn find(register: Register, at: Int, files: io.Folder) -> Set<Digest> {
  parents = files_with_attachments(register)
  var missed = Set<Digest>()
  for entry in register.installments[at].entries {
    file = entry.document.approved() else continue
    has_attachments = parents.has(file.digest) or parents.has(entry.document.original.digest)
    if file.is_container or not has_attachments { continue }
    found = collection.inspect(files, file.path)
    if found.digest != file.digest { fail Changed { path: file.path } }
    if found.is_container { missed.add(file.digest) }
  }

  missed
}

// Returns the originals and versions that the case has recorded with attachments.
fn files_with_attachments(register: Register) -> Set<Digest> {
  var parents = enclosures.remembered(register).map(each => each.container)
  for installment in register.installments {
    issued = installment.entries.map(entry => entry.document)
    ids = Set.of(issued.filter_map(document => document.parent))
    parents.append(issued.filter(document => ids.has(document.id)))
  }

  Set.of(
    parents.map(each => each.original.digest) + parents.filter_map(each => each.approved()?.digest)
  )
}
