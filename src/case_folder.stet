// A case on disk. Only what's in deliveries/ is meant for the other side.
//
//   deliveries/VOL001/        an installment
//   private/VOL001-log.csv    its private log
//   private/register.json     every number that has been issued
import io
import json
import ./register { Register }

const deliveries = "deliveries"
const private = "private"
const register_file = "private/register.json"

pub table Problem | message: Str {
  no_case         | "there's no case in that folder. To start one, run `stager init`"
  case_exists     | "that folder already has a case, or the deliveries of one"
}

pub data DamagedRegister { reason: json.Error }

// Other runs wait for as long as this is kept.
pub type Case { folder: io.Folder, lock: io.Lock, pub readonly register: Register }

pub fn create(path: Path, register: Register) {
  folder = io.Folder.open_or_create(path)
  _lock = folder.lock()
  folder.make_folders(private, mode: 0o700)
  folder.make_folders(deliveries)

  // Deliveries and logs count too: with a new register, their numbers would be issued again.
  used = folder.list_names(private) + folder.list_names(deliveries)
  if used.any(name => not name.starts_with(".")) { fail Problem.case_exists }
  save_register(folder, register)
}

pub fn open(path: Path) -> Case {
  folder = io.Folder.open_to_edit(path) catch io.Error { reason: :missing, .. } {
    fail Problem.no_case
  }

  lock = folder.lock()
  register = load_register(folder)
  Case { folder, lock, register }
}

fn load_register(folder: io.Folder) -> Register {
  saved = folder.read(register_file) catch io.Error { reason: :missing, .. } {
    fail Problem.no_case
  }

  json.decode_saved<Register>(saved) catch reason { fail DamagedRegister { reason } }
}

fn save_register(folder: io.Folder, register: Register) {
  folder.save(register_file, json.encode(register))
}
