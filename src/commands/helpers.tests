// Runs the commands on a simulated machine, and reads what they leave there.
import server/scenarios { CommandResult, run_command, write_file }
import ../samples

pub const register_file = "case/private/register.json"

// Each row has these seven cells. One that replaces a document ends as in " > P-0000001".
pub fn write_sheet(rows: Str, name: Str = "sheet.csv") {
  columns = "id,parent,file,pages,decision,redacted_file,reason"
  write_file(name, samples.sheet_of(rows.lines().map(row => copy row), columns))
}

pub fn run_preview() -> CommandResult { run_command("preview case sheet.csv docs") }

pub fn approval() -> Text {
  (run_preview().stdout.cut_text("--approve ").1 else "none").trim()
}

pub fn issue_command() -> Text { "issue case sheet.csv docs --approve {approval()}" }

pub fn run_issue() -> CommandResult { run_command(issue_command()) }

// Issues a sheet in which no group is blocked.
pub fn issue_sheet(rows: Str) {
  write_sheet(rows)
  expect run_issue().exit_code == 0
}

pub fn issue_blocked_sheet(rows: Str) {
  write_sheet(rows)
  expect run_issue().exit_code == 1
}

pub fn run_rebuild(name: Str, case: Str = "case") -> CommandResult {
  run_command("rebuild {case} {name} docs")
}

pub fn status() -> Text { run_command("status case").stdout }

pub fn refusal(message: Str) -> CommandResult {
  CommandResult { exit_code: 2, stderr: "stager: {message}\n" }
}

// Makes the folder `bare` what the case would be once its deliveries had been moved away.
pub fn copy_without_deliveries() {
  for name, contents in files_below("case/private/") { write_file("bare/private/{name}", contents) }
}

pub fn delivered_files() -> Map<Text, Text> { files_below("case/deliveries/") }

// Returns every file in the folder, by its path there.
pub fn files_below(folder: Str) -> Map<Text, Text> {
  scenarios.main_host().edit_disk((edit disk) => {
    var found = Map<Text, Text>()
    for path, contents in disk.files {
      if path.cut_text(folder).1 is some(name) { found[name] = contents.utf8_lossy() }
    }

    found
  })
}
