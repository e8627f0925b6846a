// Lays out an issued delivery again, from the register alone.
import ./counterparts
import ./delivery { Item }
import ./history
import ./register { Register }

// Returns the files that the installment at this position was issued with.
pub fn lay_out(register: Register, at: Int) -> List<Item> {
  require 0 <= at < register.installments.size

  installment = register.installments[at]
  replacements = counterparts.pair(history.replaced_by(register, at), installment.entries)
  recalls = delivery.recalls_at(register, installment.recalls)
  delivery.lay_out(register.prefix, installment.entries)
    + delivery.notices(register.prefix, replacements, recalls)
}
