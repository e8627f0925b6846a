// Everything that issuing a sheet would write. A preview shows it, and an issue carries it out.
import ./delivery { Item }
import ./documents { Group }
import ./enclosures
import ./names
import ./planning { Plan }
import ./private_log
import ./register { Register }

pub type Proposal {
  pub readonly name: Text,
  pub readonly plan: Plan,
  pub readonly items: List<Item>,
  pub readonly log: List<private_log.Line>,
  pub readonly approval: Text,
}

pub fn make(register: Register, groups: [Group]) -> Proposal {
  name = names.installment(register.installments.size + 1)
  plan = planning.make(register, groups)
  enclosures.check(register, groups, plan)
  items = delivery.lay_out(register.prefix, plan.entries)
  log = private_log.lines(register, plan)

  // The log has each row's decision, hashes and numbers, so any change gives another code.
  approval = documents.digest_of(name + private_log.to_csv(log)).first_bytes(12)
  Proposal { name, plan, items, log, approval }
}

pub fn Proposal.has_blocked_groups(self) -> Bool {
  @plan.verdicts.any(verdict => verdict.outcome is :blocked)
}
