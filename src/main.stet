// The command line, its messages and its exit codes.
import cli
import io
import ./case_folder
import ./numbering { Page }
import ./register { Prefix, Register }
import ./reports

// Stages legal documents for handover, with permanent page numbers.
data Options { command: Command }

type Command =
  | init(case: cli.File, Init)  // start a case in the folder CASE
  | status(case: cli.File)      // list the installments, and the next page number

data Init {
  prefix: Prefix,   // what comes before each page number, such as ACME
  start: Page = 1,  // the first page number
}

Options is cli.Cli { command as "COMMAND" }
Init is cli.Cli { prefix as "--prefix NAME", start as "--start N" }

const exit_failed: u8 = 2

fn run(command: Command) -> u8 {
  match command {
    :init(case, init) => {
      register = Register(init.prefix, init.start)
      case_folder.create(case.path(), register)
      io.write_stdout(reports.status(register))
    }
    :status(case) => io.write_stdout(reports.status(case_folder.open(case.path()).register))
  }

  0
}

fn main() -> u8 {
  options = cli.read<Options>("stager") catch e { return cli.report(e) }
  run(options.command) catch failure {
    message: Text = match failure {
      io.Error(e) => e.unquoted()
      case_folder.Problem(problem) => problem.message
      case_folder.DamagedRegister(damage) => "the case's register is damaged: {damage.reason}"
    }

    io.print_error("stager: {message}")
    exit_failed
  }
}
