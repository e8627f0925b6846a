// What the commands print.
import ./names
import ./numbering { Entry }
import ./register { Register }

pub fn status(register: Register) -> Text {
  var text = ""
  for at, installment in register.installments {
    text.add("{names.installment(at + 1)}: {extent(register.prefix, installment.entries)}\n")
  }

  next = names.installment(register.installments.size + 1)
  "{text}Next is {next}, from {names.page(register.prefix, register.next_page())}.\n"
}

fn extent(prefix: Str, entries: [Entry]) -> Text {
  require entries.size > 0

  (first, last) = (entries[0].first_page, entries[entries.size - 1].last_page)
  documents = entries.size.with_noun("document", "documents")
  pages = (last - first + 1).with_noun("page", "pages")
  "{names.page(prefix, first)} to {names.page(prefix, last)}, {documents}, {pages}"
}
