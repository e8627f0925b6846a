// Everything that issuing a sheet would write. A preview shows it, and an issue carries it out.
import ./delivery { Item, Recall, stands_for }
import ./documents { Enclosure, Group, groups_allow, Source }
import ./enclosures
import ./hidden_files
import ./inventory { Inventory, is_known_container }
import ./kept_back { is_kept_back }
import ./names
import ./planning { is_known, Plan }
import ./private_log
import ./register { Register }

pub type Proposal {
  pub readonly name: Text,
  pub readonly plan: Plan,
  pub readonly enclosures: List<Enclosure>,
  pub readonly recalls: List<Recall>,
  pub readonly items: List<Item>,
  pub readonly log: List<private_log.Line>,
  pub readonly approval: Text,
}

// The sheet approves this file, and no identical one is kept back.
pub spec fn may_go_out(file: Source, register: Register, groups: [Group]) -> Bool {
  groups_allow(groups, file) and not is_kept_back(file.digest, register, groups)
}

spec fn hands_over_container(plan: Plan, register: Register, groups: [Group]) -> Bool {
  any entry in plan.entries {
    entry.document.approved() is some(file)
      and is_known_container(file.digest, register, groups.flat_map(group => group.documents))
  }
}

pub fn make(register: Register, groups: [Group]) -> Proposal {
  // The plan is passed on as it was made, so all that `planning.make` claims holds of it.
  claim if succeeds { identical(result.plan, planning.make(register, groups)) }

  // There's a file for each of the plan's entries, and then the index. Any others are generated
  // too, and are only there if something is replaced or recalled.
  claim if succeeds {
    result.items.size > result.plan.entries.size
      and (result.items.size == result.plan.entries.size + 1)
        == (result.plan.replacements.is_empty() and result.recalls.is_empty())
      and (every item in result.items[result.plan.entries.size..] { item.contents is :written(_) })
      and every at, entry in result.plan.entries { stands_for(result.items[at], entry.document) }
  }

  claim if succeeds {
    every item in result.items {
      if item.contents is :copy_of(file) { may_go_out(file, register, groups) }
    }
  }

  claim if succeeds {
    result.enclosures == enclosures.to_remember(register, groups, result.plan)
  }

  // No plan gets past the check for what's inside containers.
  claim if succeeds {
    hidden_files.check(
      result.plan.entries,
      Inventory(register, groups),
      result.enclosures,
      result.plan.kept_back,
    ) succeeds
  }

  // A plan is never refused if it hands over no container.
  claim if planning.make(register, groups) returns plan
      and not hands_over_container(plan, register, groups) {
    never fails
  }

  name = names.installment(register.installments.size + 1)
  plan = planning.make(register, groups)
  remembered = enclosures.to_remember(register, groups, plan)
  hidden_files.check(plan.entries, Inventory(register, groups), remembered, plan.kept_back)
  recalls = delivery.recalls_at(register, plan.changes.recalls)
  items = delivery.lay_out(register.prefix, plan.entries)
    + delivery.notices(register.prefix, plan.replacements, recalls)
  log = private_log.lines(register, plan)
  prove every group in groups {
    every each in group.documents { is_known(each, register, groups) }
  }

  // The log has each row's decision, hashes and numbers, so any change gives another code.
  approval = documents.digest_of(name + private_log.to_csv(log)).first_bytes(12)
  Proposal { name, plan, enclosures: remembered, recalls, items, log, approval }
}

// Updates the register that this was made from, as an issue does before it saves that.
pub fn Proposal.record_in(self, edit register: Register) {
  if not @plan.entries.is_empty() {
    // allow(slow-guard): it runs once, and shows that the proposal continues this register.
    register.add(@plan.entries, @approval, @plan.changes.recalls)
  }

  register.record_blocked(@plan.blocked_rows, @enclosures)
}

pub fn Proposal.has_blocked_groups(self) -> Bool {
  @plan.verdicts.any(verdict => verdict.outcome is :blocked)
}

pub fn Proposal.changes_what_is_blocked(self, register: Register) -> Bool {
  @plan.blocked_rows != register.blocked_rows or @enclosures != enclosures.remembered(register)
}
