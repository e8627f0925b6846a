// The command line, its messages and its exit codes.
import cli
import io
import ./case_folder
import ./collection
import ./errors { Refusal }
import ./families
import ./hidden_files { Hidden }
import ./history
import ./missed_containers
import ./names
import ./numbering { Page }
import ./proposal { Proposal }
import ./rebuilding { Barred }
import ./register { extends, Prefix, Register }
import ./reports
import ./sheet
import ./warnings

// Stages legal documents for handover, with permanent page numbers.
data Options { command: Command }

type Command =
  | init(case: cli.File, Init)  // start a case in the folder CASE
  | preview(case: cli.File, sheet: cli.File, documents: cli.File)  // show what SHEET would issue
  | issue(case: cli.File, sheet: cli.File, documents: cli.File, Issue)  // issue what was previewed
  | rebuild(case: cli.File, installment: Text, documents: cli.File)  // make a delivery again
  | status(case: cli.File)  // list the installments, and the next page number

// A file's name has to have room for it. An existing case may have a longer one.
type NewPrefix = Prefix where it.size <= 64, "must be at most 64 characters"

data Init {
  prefix: NewPrefix,  // what comes before each page number, such as ACME
  start: Page = 1,    // the first page number
}

data Issue {
  approve: Text,  // the code that the preview printed
}

Options is cli.Cli { command as "COMMAND" }
Init is cli.Cli { prefix as "--prefix NAME", start as "--start N" }
Issue is cli.Cli { approve as "--approve CODE" }

const exit_blocked: u8 = 1
const exit_failed: u8 = 2

// A run that reads no sheet only copies out files that have been issued, and aren't kept back now.
claim before collection.copy_out(_, file, _) {
  if not sheet.parse called {
    last case_folder.load_register returned saved and rebuilding.may_go_out_again(file, saved)
  }
}

// In any other, every file that's copied out is one that a row of the sheet releases, or names as a
// blacked-out version. It hasn't the hash of any file that a row withholds or blacks out.
claim before collection.copy_out(_, file, _) {
  if sheet.parse called {
    last sheet.parse returned rows and collection.rows_allow(rows, file)
  }
}

// Whether it's released or blacked out, it isn't a container with a kept-back row below its own.
claim before collection.copy_out(_, file, _) {
  if sheet.parse called {
    last families.gather returned gathered and collection.carries_nothing_kept_back(gathered, file)
  }
}

// Nor does it go against the register that was read from the case's folder.
claim before collection.copy_out(_, file, _) {
  if sheet.parse called {
    last case_folder.load_register returned saved
      and last collection.read_groups returned groups
      and proposal.may_go_out(file, saved, groups)
  }
}

// No delivery is rebuilt if one of its pages has ever been recalled.
claim before case_folder.Case.rebuild(_, rebuilt, _) {
  last case_folder.load_register returned saved
    and every entry in rebuilt.entries { not history.was_recalled(entry.first_page, saved) }
}

// A register that's saved keeps every installment of the one that was read, or else is a new
// case's.
claim before case_folder.save_register(_, saved) {
  (last case_folder.load_register returned was and extends(was, saved))
    or (not case_folder.load_register called and saved.installments.is_empty())
}

claim never uses files except [
  files.read,
  case_folder.create,
  case_folder.open,
  case_folder.Case.record_blocked,
  case_folder.Case.issue,
  case_folder.Case.rebuild,
]

fn run(command: Command) -> u8 {
  match command {
    :init(case, init) => {
      register = Register(init.prefix, init.start)
      case_folder.create(case.path(), register)
      io.write_stdout(reports.status(register))
    }
    :preview(case, sheet_file, documents) => {
      return preview(case.path(), sheet_file.path(), documents.path())
    }
    :issue(case, sheet_file, documents, options) => {
      return issue(case.path(), sheet_file.path(), documents.path(), options.approve)
    }
    :rebuild(case, name, documents) => rebuild(case.path(), name, documents.path())
    :status(case) => io.write_stdout(reports.status(case_folder.open(case.path()).register))
  }

  0
}

fn preview(case_path: Path, sheet_path: Path, documents: Path) -> u8 {
  claim case_folder.save_register never called and case_folder.stage never called

  case = case_folder.open(case_path)
  groups = collection.read_groups(sheet_path, io.Folder.open_to_read(documents))
  proposed = proposal.make(case.register, groups)
  io.write_stdout(reports.preview(case.register, proposed))
  if proposed.has_blocked_groups() { exit_blocked } else { 0 }
}

spec fn records(proposed: Proposal, was: Register, now: Register) -> Bool {
  now.blocked_rows == proposed.plan.blocked_rows
    and now.enclosures == proposed.enclosures
    and if proposed.plan.entries.is_empty() {
      now.installments == was.installments
    } else {
      now.installments.size == was.installments.size + 1
        and now.installments[was.installments.size].entries == proposed.plan.entries
        and now.installments[was.installments.size].recalls == proposed.plan.changes.recalls
    }
}

fn issue(case_path: Path, sheet_path: Path, documents: Path, approval: Str) -> u8 {
  claim before case_folder.Case.issue(_, issued, _) { issued.approval == approval }

  // So the rules above about a sheet's files cover every copy.
  claim before collection.copy_out(_, _, _) { sheet.parse called }

  // The plan is made from the saved register and the whole sheet.
  claim before proposal.make(register, groups) {
    (last case_folder.load_register returned saved and register == saved)
      and (last sheet.parse returned rows and collection.match_sheet(groups, rows))
  }

  // What's saved is the approved plan, and it's never left unsaved.
  claim before case_folder.save_register(_, saved) {
    last case_folder.load_register returned was
      and last proposal.make returned proposed
      and proposed.approval == approval
      and records(proposed, was, saved)
  }

  claim if succeeds { case_folder.save_register returned _ }

  // So no warning can change what's issued, or what's printed about it.
  claim warnings.lines never called

  var case = case_folder.open(case_path)
  if case.register.issued_with(approval) is some(number) {
    fail Refusal.already_issued(names.installment(number))
  }

  files = io.Folder.open_to_read(documents)
  proposed = proposal.make(case.register, collection.read_groups(sheet_path, files))
  if proposed.approval != approval { fail Refusal.not_as_previewed }

  if proposed.plan.entries.is_empty() {
    case.record_blocked(proposed)
  } else {
    case.issue(proposed, files)
  }

  io.write_stdout(reports.issued(case.register.prefix, proposed))
  if proposed.has_blocked_groups() { exit_blocked } else { 0 }
}

fn rebuild(case_path: Path, name: Str, documents: Path) {
  claim case_folder.save_register never called and sheet.parse never called

  // What's written is the named installment of the saved register.
  claim before case_folder.Case.rebuild(_, rebuilt, _) { rebuilt.name == name }
  claim before rebuilding.make(register, _, _) {
    last case_folder.load_register returned saved and register == saved
  }

  claim if succeeds { case_folder.Case.rebuild returned _ }

  case = case_folder.open(case_path)
  at = rebuilding.find(case.register, name) else fail Refusal.not_rebuilt(name, :not_issued)
  if case.has_delivery(name) { fail Refusal.not_rebuilt(name, :still_there) }

  files = io.Folder.open_to_read(documents)
  {
    rebuilt = rebuilding.make(case.register, at, missed_containers.find(case.register, at, files))
    case.rebuild(rebuilt, files)
    io.write_stdout(reports.rebuilt(case.register.prefix, rebuilt))
  } catch failure {
    match failure {
      Barred(barred) => fail Refusal.not_rebuilt(name, :barred(barred))
      Hidden(found) => fail Refusal.not_rebuilt(name, :hidden(found))
      collection.Changed(file) => fail Refusal.not_rebuilt(name, :changed(file))
      else => fail failure
    }
  }
}

fn main() -> u8 {
  options = cli.read<Options>("stager") catch e { return cli.report(e) }
  errors.reporting(() => run(options.command)) else exit_failed
}
