// The team's own record of an installment. It says what became of every row of the sheet, and why.
import csv
import ./conflicts { Conflict, Conflicts, Ruling }
import ./delivery
import ./documents { Digest, Document }
import ./names
import ./numbering { Entry, Page }
import ./planning { Outcome, Plan }
import ./register { Register }

pub data Line {
  id: Text,
  parent: Text,
  outcome: Outcome,
  first_page: Text = "",
  last_page: Text = "",
  delivered_as: Text = "",
  note: Text = "",
  decision: Text,
  reason: Text,
  pages: Int,
  file: Text,
  sha256: Digest,
  redacted_file: Text = "",
  redacted_sha256: Digest = "",
}

Line is csv.Csv

// `plan` was made from `register`, and hasn't been added to it yet.
pub fn lines(register: Register, plan: Plan) -> List<Line> {
  paths = delivery.paths_of(register.prefix, plan.entries)
  starts = group_starts(register, plan)
  replaced = Map.of(plan.replacements, each => (each.later.first_page, each.earlier.first_page))
  var log = List<Line>(), next_entry = 0
  for verdict in plan.verdicts {
    for document in verdict.group.documents {
      var line = line_for(document, verdict.outcome)
      match verdict.outcome {
        :included => {
          line.first_page = names.page(register.prefix, plan.entries[next_entry].first_page)
          line.last_page = names.page(register.prefix, plan.entries[next_entry].last_page)
          line.delivered_as = paths[next_entry]
          if replaced.get(plan.entries[next_entry].first_page) is some(earlier) {
            line.note = "replaces {names.page(register.prefix, earlier)}"
          }

          next_entry += 1
        }
        :repeated => {
          start = starts.get(verdict.group.fingerprint) else panic("a repeated group has numbers")
          line.note = "repeats the group at {names.page(register.prefix, start)}"
        }
        :blocked => line.note = why_blocked(plan.conflicts, document)
      }

      log.push(line)
    }
  }

  log
}

// The byte-order mark makes Excel read the file as UTF-8.
pub fn to_csv(log: [Line]) -> Text {
  var writer = csv.Writer.for_people(',')
  writer.write_header<Line>()
  for line in log {
    writer.write_record(line) catch _ { panic("a Line fits its own header") }
  }

  "\u{feff}{writer.take_text()}"
}

fn line_for(document: Document, outcome: Outcome) -> Line {
  line = Line {
    id: document.id,
    parent: document.parent else "",
    outcome,
    decision: document.decision.word(),
    reason: document.reason,
    pages: document.pages,
    file: document.original.path,
    sha256: document.original.digest,
  }

  :redact(version) = document.decision else return line
  Line { ..line, redacted_file: version.path, redacted_sha256: version.digest }
}

fn group_starts(register: Register, plan: Plan) -> Map<Digest, Page> {
  var starts = Map<Digest, Page>()
  for installment in register.installments { add_starts(edit starts, installment.entries) }
  add_starts(edit starts, plan.entries)
  starts
}

// A group that goes out again takes the place of its earlier issue.
fn add_starts(edit starts: Map<Digest, Page>, entries: [Entry]) {
  for entry in reverse entries { starts[entry.group] = entry.first_page }
}

fn why_blocked(found: Conflicts, document: Document) -> Text {
  conflict = conflicts.conflict_over(found, document) else return "blocked with its group"
  explain(conflict)
}

pub fn explain(conflict: Conflict) -> Text {
  "conflict: {describe(conflict.one)}, but {describe(conflict.other)}"
}

fn describe(ruling: Ruling) -> Text {
  place = match ruling.origin {
    :this_sheet => ruling.id
    :installment(number) => "{ruling.id} in {names.installment(number)}"
    :blocked_earlier => "{ruling.id}, blocked in an earlier sheet"
  }

  stance = match ruling.stance {
    :goes_out => "is handed over"
    :withheld => "is withheld"
    :encloses_kept_back => "has a withheld or blacked-out attachment inside it"
    :replaced_by(version) => "is replaced by version {version.first_bytes(8)}"
    :recalled => "is recalled"
  }

  "{ruling.path} ({place}) {stance}"
}
