// A case on disk. Only what's in deliveries/ is meant for the other side.
//
//   deliveries/VOL001/        an installment
//   private/VOL001-log.csv    its private log
//   private/register.json     every number that has been issued
//   private/staging/          an installment that's being written or rebuilt
import io
import json
import ./collection
import ./delivery { Item }
import ./names
import ./private_log
import ./proposal { Proposal }
import ./rebuilding { Rebuild }
import ./register { Register, extends }

const deliveries = "deliveries"
const private = "private"
const staging = "private/staging"
const register_file = "private/register.json"

// This isn't under the installment's name, or `open` would put a half-written one in place.
const staged_rebuild = "private/staging/rebuild"

pub table Problem | message: Str {
  no_case         | "there's no case in that folder. To start one, run `stager init`"
  case_exists     | "that folder already has a case, or the deliveries of one"
}

pub data DamagedRegister { reason: json.Error }

// The register doesn't have an installment whose files are there, as when a backup is restored.
pub data StaleRegister { found: Text }

// An issue failed at a point where its numbers may already be in the register.
pub data Unfinished { name: Text, reason: io.Error }

// Other runs wait for as long as this is kept.
pub type Case { folder: io.Folder, lock: io.Lock, pub readonly register: Register }

pub fn create(path: Path, register: Register) {
  folder = io.Folder.open_or_create(path)
  _lock = folder.lock()
  folder.make_folders(private, mode: 0o700)
  folder.make_folders(deliveries)

  // Deliveries and logs count too: with a new register, their numbers would be issued again.
  used = folder.list_names(private) + folder.list_names(deliveries)
  if used.any(name => not name.starts_with(".")) { fail Problem.case_exists }
  save_register(folder, register)
}

// Also finishes or discards an issue that was interrupted.
pub fn open(path: Path) -> Case {
  folder = io.Folder.open_to_edit(path) catch io.Error { reason: :missing, .. } {
    fail Problem.no_case
  }

  lock = folder.lock()
  register = load_register(folder)
  if path_of_later_installment(folder, register.installments.size) is some(found) {
    fail StaleRegister { found }
  }

  if folder.exists(staging) {
    folder.sync(private)  // The interrupted run may have saved the register, but not durably.
    put_in_place(folder, names.installment(register.installments.size))
  }

  Case { folder, lock, register }
}

// Looks for any delivery or log after the first `issued`, since the next may have been moved away.
fn path_of_later_installment(folder: io.Folder, issued: Int) -> Text? {
  for place in [deliveries, private] {
    listed = folder.list_names(place) catch io.Error { reason: :missing, .. } { continue }
    for file in listed {
      number = names.installment_number(file.cut('-').0) else continue
      (path, name) = ("{place}/{file}", names.installment(number))
      if number > issued and (path == delivery_path(name) or path == log_path(name)) { return path }
    }
  }

  none
}

pub fn delivery_path(name: Str) -> Text { "{deliveries}/{name}" }
pub fn log_path(name: Str) -> Text { "{private}/{log_name(name)}" }
fn log_name(name: Str) -> Text { "{name}-log.csv" }

// Records the blocked rows of a sheet that has nothing to deliver.
pub fn Case.record_blocked(edit self, proposal: Proposal) {
  proved require proposal.plan.entries.is_empty()
  claim before save_register(_, saved) { extends(old @register, saved) }

  proposal.record_in(edit @register)
  save_register(@folder, @register)
}

// Saving the register is what issues the numbers. Every file is ready before that, and none can be
// seen in deliveries/ until after it.
pub fn Case.issue(edit self, proposal: Proposal, files: io.Folder) {
  claim before save_register(_, saved) { stage returned _ and extends(old @register, saved) }
  claim before put_in_place(_, _) { save_register returned _ }

  stage(@folder, proposal, files)
  proposal.record_in(edit @register)
  {
    save_register(@folder, @register)
    put_in_place(@folder, proposal.name)
  } catch reason {
    fail Unfinished { name: proposal.name, reason }
  }
}

pub fn Case.has_delivery(self, name: Str) -> Bool { @folder.exists(delivery_path(name)) }

// The delivery appears in one step, once every file is ready.
pub fn Case.rebuild(self, rebuild: Rebuild, files: io.Folder) {
  claim before io.Folder.rename_new(_, _, _, _, _) {
    io.Folder.sync_tree returned _ and every item in rebuild.items { was_copied(item) }
  }

  claim if succeeds { io.Folder.rename_new returned _ }

  // It saves over no file, and a document can only get here through `copy_out`.
  claim never uses files except [
    collection.copy_out,
    io.Folder.make_folders,
    io.Folder.create_new,
    io.File.add,
    io.File.close,
    io.Folder.sync_tree,
    io.Folder.rename_new,
    discard_staging,
  ]

  {
    write_items(@folder, staged_rebuild, rebuild.items, files)
    @folder.sync_tree(staging)
  } catch failure {
    discard_staging(@folder)
    fail failure
  }

  deliver(@folder, staged_rebuild, rebuild.name)
  discard_staging(@folder)
}

// If this fails, the next command to open the case does it, or says why it can't.
fn discard_staging(folder: io.Folder) {
  folder.remove_tree(staging) catch _ {}
}

// An item that's generated needs no copy.
spec fn was_copied(item: Item) -> Bool {
  if item.contents is :copy_of(file) { collection.copy_out(source: file) returned _ } else { true }
}

fn stage(folder: io.Folder, proposal: Proposal, files: io.Folder) {
  // A document can only get here through `copy_out`, which checks its hash.
  claim never uses files except [
    collection.copy_out,
    io.Folder.make_folders,
    io.Folder.create_new,
    io.File.add,
    io.File.close,
    io.Folder.save,
    io.Folder.sync_tree,
  ]

  claim if succeeds { collection.copy_out never failed }
  claim if succeeds {
    every item in proposal.items { was_copied(item) }
  }

  folder.make_folders(staging)
  write_items(folder, "{staging}/{proposal.name}", proposal.items, files)
  folder.save("{staging}/{log_name(proposal.name)}", private_log.to_csv(proposal.log))
  folder.sync_tree(staging)
}

fn write_items(folder: io.Folder, staged: Str, items: [Item], files: io.Folder) {
  for item in items {
    path = "{staged}/{item.path}"
    folder.make_folders(path.cut_last('/').0, durable: false)
    file = folder.create_new(path, none)
    match item.contents {
      :copy_of(source) => collection.copy_out(files, source, chunk => file.add(chunk))
      :written(text) => file.add(text)
    }

    file.close()
  }
}

// Moves out whatever is still staged of this installment. Anything else was never issued.
fn put_in_place(folder: io.Folder, name: Str) {
  // The log is copied, since a crash can leave a moved file in both of its folders.
  staged_log = "{staging}/{log_name(name)}"
  if folder.exists(staged_log) { folder.save(log_path(name), folder.read(staged_log)) }

  staged_delivery = "{staging}/{name}"
  if folder.exists(staged_delivery) { deliver(folder, staged_delivery, name) }

  folder.remove_tree(staging)
}

fn deliver(folder: io.Folder, staged: Str, name: Str) {
  folder.make_folders(deliveries)  // The team may have moved it away.
  folder.rename_new(staged, delivery_path(name))
}

fn load_register(folder: io.Folder) -> Register {
  saved = folder.read(register_file) catch io.Error { reason: :missing, .. } {
    fail Problem.no_case
  }

  json.decode_saved<Register>(saved) catch reason { fail DamagedRegister { reason } }
}

fn save_register(folder: io.Folder, register: Register) {
  folder.save(register_file, json.encode(register))
}
