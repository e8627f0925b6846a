// The documents that a case has issued, and which of them are current or recalled.
import ./documents { Digest }
import ./numbering { Entry }
import ./register { Register }

pub data Issued { entry: Entry, installment: Int, is_current: Bool, is_recalled: Bool }

// Returns them in page order. A group only goes out again to replace itself, so its latest issue is
// the current one.
pub fn of(register: Register) -> List<Issued> {
  latest = latest_installments(register)
  recalled = Set.of(register.recalls())
  var issued = List<Issued>()
  for at, installment in register.installments {
    issued.append(installment.entries.map(entry => {
      Issued {
        entry,
        installment: at + 1,
        is_current: latest.get(entry.group) == at,
        is_recalled: recalled.has(entry.first_page),
      }
    }))
  }

  issued
}

// For each fingerprint, returns the position of the last installment that has it.
fn latest_installments(register: Register) -> Map<Digest, Int> {
  var latest = Map<Digest, Int>()
  for at, installment in register.installments {
    for entry in installment.entries { latest[entry.group] = at }
  }

  latest
}
