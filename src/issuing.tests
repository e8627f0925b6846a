// Issues sheets for the tests, with no disk. They leave the register that `stager issue` does.
import ./proposal { Proposal }
import ./register { Register }
import ./samples { groups_of }

fn issue(edit register: Register, lines: [Text]) -> Proposal {
  proposed = proposal.make(register, groups_of(lines))
  proposed.record_in(edit register)
  proposed
}

// The last sheet of a series: what it proposed, and the register on either side of it.
pub data LastIssue { before: Register, proposed: Proposal, after: Register }

// Issues each sheet in turn, and fails with the first refusal.
pub fn issue_each(sheets: [List<Text>], take register: Register = Register("P", 1)) -> LastIssue {
  require sheets.size > 0

  for lines in sheets[..sheets.size - 1] { _ = issue(edit register, lines) }
  before = copy register
  proposed = issue(edit register, sheets[sheets.size - 1])
  LastIssue { before, proposed, after: register }
}
