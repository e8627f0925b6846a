// What the commands print when they succeed. src/errors.stet has the rest.
import unicode
import ./case_folder
import ./delivery { Item, Recall }
import ./names
import ./numbering { Entry }
import ./planning { Outcome, Plan }
import ./private_log
import ./proposal { Proposal }
import ./rebuilding { Rebuild }
import ./register { Register }
import ./warnings

pub fn status(register: Register) -> Text {
  var text = ""
  for at, installment in register.installments {
    text.add("{names.installment(at + 1)}: {extent(register.prefix, installment.entries)}\n")
  }

  text.add(recall_lines(delivery.recalls_at(register, register.recalls())))
  if not register.blocked_rows.is_empty() {
    rows: List<List<Text>> =
      register.blocked_rows.map(each => ["", each.id, each.decision.word(), each.original.path])
    text.add("Blocked, and not yet mended:\n{in_columns(rows)}")
  }

  next = names.installment(register.installments.size + 1)
  "{text}Next is {next}, from {names.page(register.prefix, register.next_page())}.\n"
}

pub fn preview(register: Register, proposal: Proposal) -> Text {
  warned = warnings.lines(register, proposal.plan).map(line => "{line}\n").join("")
  summary = recall_lines(proposal.recalls) + warned + tally(proposal.plan)
  log = "Private log, not for handover\n{log_table(proposal.log)}\n{summary}"
  how = "run `stager issue` with --approve {proposal.approval}"
  if proposal.plan.entries.is_empty() {
    if not proposal.changes_what_is_blocked(register) { return "{log}There's nothing to issue.\n" }
    return "{log}There's nothing to issue. To record which rows are blocked, {how}\n"
  }

  """
    Delivery {proposal.name}: {extent(register.prefix, proposal.plan.entries)}
    {delivery_table(proposal.items)}
    {log}To issue {proposal.name}, {how}

    """
}

pub fn issued(prefix: Str, proposal: Proposal) -> Text {
  if proposal.plan.entries.is_empty() { return "{tally(proposal.plan)}There's nothing to issue.\n" }

  summary = recall_lines(proposal.recalls) + tally(proposal.plan)
  """
    {summary}Issued {proposal.name}: {extent(prefix, proposal.plan.entries)}
    Hand over {case_folder.delivery_path(proposal.name)}, and keep {case_folder.log_path(proposal.name)}.

    """
}

pub fn rebuilt(prefix: Str, rebuild: Rebuild) -> Text {
  """
    Rebuilt {rebuild.name}: {extent(prefix, rebuild.entries)}
    Hand over {case_folder.delivery_path(rebuild.name)}.

    """
}

fn recall_lines(recalls: [Recall]) -> Text {
  recalls
    .map(each => "Recall: {each.first_page} to {each.last_page}, in {each.installment}.\n")
    .join("")
}

fn delivery_table(items: [Item]) -> Text {
  rows: List<List<Text>> = items.map(item => {
    [
      "",
      item.path,
      if item.contents is :copy_of(file) { "copy of {file.path}" } else { "generated" },
    ]
  })

  in_columns(rows)
}

fn log_table(log: [private_log.Line]) -> Text {
  var rows: List<List<Text>> = [["", "id", "parent", "decision", "reason", "outcome", "details"]]
  for line in log {
    details = details_of(line)
    rows.push(["", line.id, line.parent, line.decision, line.reason, line.outcome.name, details])
  }

  in_columns(rows)
}

fn details_of(line: private_log.Line) -> Text {
  if line.outcome is not :included { return line.note }
  pages = "{line.first_page} to {line.last_page}"
  if line.note.is_empty() { pages } else { "{pages}, {line.note}" }
}

const max_column_width = 60

// A row that would make a column too wide is laid out by itself, or every line would be as long.
fn in_columns(rows: [List<Text>]) -> Text {
  aligned = unicode.format_table(rows.filter(row => fits_columns(row)), [])
  lines = aligned.lines()
  var text = "", next_line = 0
  for row in rows {
    if fits_columns(row) {
      text.add("{lines[next_line]}\n")
      next_line += 1
    } else {
      text.add(unicode.format_table([row], []))
    }
  }

  text
}

// The last cell may be any width, since it isn't padded.
fn fits_columns(row: [Text]) -> Bool {
  row[..row.size - 1].all(cell => unicode.display_width(cell) <= max_column_width)
}

fn tally(plan: Plan) -> Text {
  counts = Outcome.all.map(outcome => {
    "{plan.verdicts.count(verdict => verdict.outcome == outcome)} {outcome.name}"
  })

  "Groups: {counts.join(", ")}.\n"
}

fn extent(prefix: Str, entries: [Entry]) -> Text {
  require entries.size > 0

  (first, last) = (entries[0].first_page, entries[entries.size - 1].last_page)
  documents = entries.size.with_noun("document", "documents")
  pages = (last - first + 1).with_noun("page", "pages")
  "{names.page(prefix, first)} to {names.page(prefix, last)}, {documents}, {pages}"
}
