import ./samples { groups_of }

fn with_two_installments() -> Register {
  var register = Register("ACME", 5)
  for line in ["M,,m,2,release,", "N,,n,3,redact,r"] {
    register.add(numbering.number(register.next_page(), groups_of([line])), "code")
  }

  register
}

test "each installment continues from the one before" {
  register = with_two_installments()
  expect register.installments.map(each => each.first_page) == [5, 7]
  expect register.next_page() == 10
}

test "a register reads back" {
  expect json.decode_saved<Register>(json.encode(with_two_installments()))
    == with_two_installments()
}

const with_every_field: [u8] = embed "golden/mended_version.json"

test "a register is saved with the field names that it has always had" {
  expect json.encode(json.decode_saved<Register>(with_every_field)) == with_every_field.utf8_lossy()
}

test "a saved register with a gap, an overlap or a changed page count is refused" {
  (from, to) = each(
    (`"first_page":7`, `"first_page":8`),
    (`"last_page":6`, `"last_page":7`),
    (`"pages":3`, `"pages":4`),
    (`"ACME","first_page":5`, `"ACME","first_page":4`),
  )

  saved = json.encode(with_two_installments())
  expect json.decode_saved<Register>(saved.replace(from, to)) fails json.Error { .. }
}

test "a prefix is safe in a file name" {
  expect is_prefix("ACME_v-2")
  expect not is_prefix(each("", "-A", "7", "A/B", "A B", "A.", "É"))
}
