// The documents that a case has issued, and which of them are current or recalled.
import ./documents { Digest }
import ./numbering { Entry, Page }
import ./register { Installment, Register }

pub data Issued { entry: Entry, installment: Int, is_current: Bool, is_recalled: Bool }

pub spec fn is_issued(entry: Entry, register: Register) -> Bool {
  any installment in register.installments { installment.entries.has(entry) }
}

// A group only goes out again to replace itself, so its latest issue is the current one.
pub spec fn is_current(entry: Entry, register: Register) -> Bool {
  opaque
  any at, installment in register.installments {
    installment.entries.has(entry) and is_absent_after(at, entry.group, register.installments)
  }
}

spec fn is_absent_after(at: Int, group: Digest, installments: [Installment]) -> Bool {
  every later, installment in installments {
    later <= at or not has_group(installment.entries, group)
  }
}

spec fn has_group(entries: [Entry], group: Digest) -> Bool {
  any entry in entries { entry.group == group }
}

pub spec fn was_recalled(page: Page, register: Register) -> Bool {
  any installment in register.installments { installment.recalls.has(page) }
}

// From `start` on, a document with this original is attached to `id`, or to one of its attachments.
pub spec fn has_below(id: Str, original: Digest, entries: [Entry], start: Int) -> Bool {
  decreases max(entries.size - start, 0)

  any at in max(start, 0)..entries.size {
    entries[at].document.parent is some(parent)
      and parent == id
      and (entries[at].document.original.digest == original
        or has_below(entries[at].document.id, original, entries, at + 1))
  }
}

// The entry was issued with this original attached below it, at any depth.
pub spec fn was_above(entry: Entry, original: Digest, register: Register) -> Bool {
  opaque
  any installment in register.installments {
    installment.entries.has(entry)
      and has_below(entry.document.id, original, installment.entries, 0)
  }
}

// The list has just the register's documents, and says rightly which are current or recalled.
pub spec fn lists(issued: [Issued], register: Register) -> Bool {
  (every entry: Entry {
    is_issued(entry, register) == any each in issued { each.entry == entry }
  })
    and (every entry: Entry {
      is_current(entry, register) == any each in issued { each.entry == entry and each.is_current }
    })
    and every each in issued {
      each.is_recalled == was_recalled(each.entry.first_page, register)
    }
}

// Returns them in page order.
pub fn of(register: Register) -> List<Issued> {
  claim lists(result, register)

  latest = latest_installments(register)
  recalled = Set.of(register.recalls())
  prove every page: Page { recalled.has(page) == was_recalled(page, register) }
  var issued = List<Issued>()
  for at, installment in register.installments {
    invariant every each: Issued {
      issued.has(each) == (each.installment <= at and describes(each, register))
    }

    issued.append(installment.entries.map(entry => {
      Issued {
        entry,
        installment: at + 1,
        is_current: latest.get(entry.group) == at,
        is_recalled: recalled.has(entry.first_page),
      }
    }))
  }

  proof descriptions_list(issued, register)
  issued
}

spec fn describes(issued: Issued, register: Register) -> Bool {
  1 <= issued.installment <= register.installments.size
    and register.installments[issued.installment - 1].entries.has(issued.entry)
    and issued.is_current
      == is_absent_after(issued.installment - 1, issued.entry.group, register.installments)
    and issued.is_recalled == was_recalled(issued.entry.first_page, register)
}

proof fn descriptions_list(issued: [Issued], register: Register) {
  require every each: Issued { issued.has(each) == describes(each, register) }
  claim lists(issued, register)

  prove every at, installment in register.installments {
    every entry in installment.entries {
      issued.has(Issued {
        entry,
        installment: at + 1,
        is_current: is_absent_after(at, entry.group, register.installments),
        is_recalled: was_recalled(entry.first_page, register),
      })
    }
  }
}

// Returns the documents that the installment at this position replaced, in page order. They're the
// last issue before it of each of its groups.
pub fn replaced_by(register: Register, at: Int) -> List<Entry> {
  var groups = Set.of(register.installments[at].entries.map(entry => entry.group))
  var replaced = List<Entry>()
  for earlier in reverse register.installments[..at] {
    found = earlier.entries.filter(entry => groups.has(entry.group))
    for entry in found { _ = groups.swap_remove(entry.group) }
    replaced.append(found)
  }

  replaced.sort_by_int(entry => entry.first_page)
  replaced
}

// For each fingerprint, returns the position of the last installment that has it.
fn latest_installments(register: Register) -> Map<Digest, Int> {
  claim every at, installment in register.installments {
    every entry in installment.entries {
      (result.get(entry.group) == at) == is_absent_after(at, entry.group, register.installments)
    }
  }

  var latest = Map<Digest, Int>()
  for at, installment in register.installments {
    invariant every group, position in latest {
      0 <= position < at and has_group(register.installments[position].entries, group)
    }

    invariant every done in 0..at {
      every entry in register.installments[done].entries {
        latest.get(entry.group) is some(position) and position >= done
      }
    }

    spec before = latest
    for done, entry in installment.entries {
      invariant every group: Digest {
        latest.get(group)
          == if has_group(installment.entries[..done], group) {
            some(at)
          } else {
            before.get(group)
          }
      }

      latest[entry.group] = at
    }
  }

  latest
}
