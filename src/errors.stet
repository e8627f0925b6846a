// What the commands print when they fail.
import io
import printf
import ./case_folder
import ./collection
import ./counterparts
import ./hidden_files { Hidden }
import ./numbering
import ./planning { Unreplaced }
import ./private_log
import ./rebuilding { Barred, Objection }
import ./sheet

pub type Refusal =
  | not_as_previewed
  | already_issued(name: Text)
  | not_rebuilt(name: Text, obstacle: Obstacle)

pub type Obstacle =
  | not_issued
  | still_there
  | barred(Barred)
  | hidden(Hidden)
  | changed(collection.Changed)

// Returns the command's exit code, or prints why it failed and returns none.
pub fn reporting(
  command: fn() -> u8 fails io.Error | Refusal | collection.Changed
    // These are faults in what a sheet asks for.
    | sheet.Invalid | Unreplaced | Hidden | numbering.OutOfNumbers
      // These are faults in the case's folder.
      | case_folder.Problem | case_folder.Unfinished | case_folder.StaleRegister
        // These are damage to its register.
        | case_folder.DamagedRegister | counterparts.Mismatch,
) -> u8? {
  command() catch failure {
    message: Text = match failure {
      io.Error(e) => e.unquoted()
      sheet.Invalid(invalid) => list_mistakes(invalid)
      Unreplaced(unreplaced) => list_unreplaced(unreplaced)
      Hidden(found) =>
        "{explain_hidden(found)}. List that with each copy of it, or keep it back too"
      numbering.OutOfNumbers(_) => "the page numbers would pass {numbering.max_page}"
      Refusal(:not_as_previewed) =>
        "that isn't the code for what would be issued now. Preview it again"
      Refusal(:already_issued(name)) => "that preview has already been issued, as {name}"
      Refusal(:not_rebuilt(name, obstacle)) =>
        "{name} can't be rebuilt: {explain_obstacle(name, obstacle)}"
      collection.Changed(file) => "{file.path} changed while it was being issued. Preview it again"
      case_folder.Unfinished(issue) => {
        "{issue.reason.unquoted()}\n{issue.name} may have been issued. Mend that, and run `stager status`"
      }
      case_folder.StaleRegister(stale) => {
        "{stale.found} exists, but isn't in the case's register. Restore the latest register"
      }
      case_folder.Problem(problem) => problem.message
      case_folder.DamagedRegister(damage) => "the case's register is damaged: {damage.reason}"
      counterparts.Mismatch(damage) =>
        "the case's register is damaged: page {damage.page} doesn't fit its group"
    }

    io.print_error("stager: {message}")
    return none
  }
}

fn explain_obstacle(name: Str, obstacle: Obstacle) -> Text {
  match obstacle {
    :not_issued => "no such installment has been issued"
    :still_there => "{case_folder.delivery_path(name)} is still there"
    :barred(barred) => list_objections(barred)
    :hidden(found) => explain_hidden(found)
    :changed(file) => "{file.path} has changed since it was issued"
  }
}

fn list_objections(barred: Barred) -> Text {
  lines = barred.objections.map(each => {
    printf.replace_control_chars("  {each.first_page}: {explain_objection(each)}")
  })

  "these documents can't go out now:\n{lines.join("\n")}"
}

pub fn explain_objection(objection: Objection) -> Text {
  objection.conflict.map(private_log.explain) else "this page has been recalled"
}

fn list_mistakes(invalid: sheet.Invalid) -> Text {
  lines =
    invalid.mistakes.map(each => "  line {each.line}: {printf.replace_control_chars(each.message)}")
  "the sheet can't be used:\n{lines.join("\n")}"
}

fn list_unreplaced(unreplaced: Unreplaced) -> Text {
  var lines: List<Text> = [
    "the sheet changes an issued decision, so these groups have to go out again:",
  ]
  for group in unreplaced.groups {
    problem = if group.conflicts.is_empty() { "isn't in the sheet" } else { "is blocked" }
    lines.push("  the group at {group.first_page} {problem}")
    lines.append(group.conflicts.map(conflict => "    {private_log.explain(conflict)}"))
  }

  lines.map(line => printf.replace_control_chars(line)).join("\n")
}

fn explain_hidden(found: Hidden) -> Text {
  (container, attachment) = (found.container, found.attachment)
  "{found.file.path} ({container.id}) has {attachment.original.path} ({attachment.id}) "
    + "inside it, which is kept back"
}
