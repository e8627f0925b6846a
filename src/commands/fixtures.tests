// The cases that the commands' tests start from. Each is in the folder `case`, with its files in
// `docs`.
import server/scenarios { read_file, run_command, write_file }
import ../documents
import ../main { with_empty_machine }
import ./helpers { issue_sheet, register_file, write_sheet }

// Earlier releases saved these. Don't make them again with a later one, or they would show nothing.
pub const first_release_register: [u8] = embed "../golden/register.json"
pub const register_before_changes: [u8] = embed "../golden/before_changes.json"
pub const register_before_rebuilds: [u8] = embed "../golden/before_rebuilds.json"

pub fn with_empty_case(prefix: Str, scene: fn()) {
  with_empty_machine(() => {
    expect run_command("init case --prefix {prefix}").exit_code == 0
    scene()
  })
}

pub const first_sheet = """
  M1,,offer.txt,2,release,,
  A1,M1,prices.xls,3,redact,prices-r.pdf,trade secret
  A2,A1,advice.doc,40,withhold,,privileged
  M2,,memo.pdf,1,release,,
  M3,,memo copy.pdf,1,release,,
  """

// A new case with the prefix P, and `first_sheet` ready to issue. None of its files is a container.
pub fn with_plain_files(scene: fn()) {
  with_empty_case("P", () => {
    write_file("docs/offer.txt", "the offer")
    write_file("docs/prices.xls", "SECRET prices")
    write_file("docs/prices-r.pdf", "###### prices")
    write_file("docs/advice.doc", "SECRET advice")
    write_file("docs/advice copy.doc", "SECRET advice")
    write_file("docs/memo.pdf", "a memo")
    write_file("docs/memo copy.pdf", "a memo")
    write_sheet(first_sheet)
    scene()
  })
}

const advice_as_text = """
  Content-Type: text/plain
  Content-Disposition: attachment; filename=advice.txt

  Our advice is to settle.
  """

pub fn offer_email(price: Str, attachment: Str = advice_as_text) -> Text {
  """
    Subject: Offer
    MIME-Version: 1.0
    Content-Type: multipart/mixed; boundary=b

    --b
    Content-Type: text/plain

    We can go to {price}.
    --b
    {attachment}
    --b--

    """
}

// A new case with the prefix ACME. The archive and each e-mail have advice.txt inside them.
pub fn with_containers(scene: fn()) {
  with_empty_case("ACME", () => {
    write_file("docs/advice.txt", "Our advice is to settle.\n")
    write_file("docs/b.zip", "PK\u{3}\u{4}advice.txt\nOur advice is to settle.\n")
    write_file("docs/m.eml", offer_email("90"))
    write_file("docs/m-black.eml", offer_email("XX"))
    write_file("docs/m-other.eml", offer_email("9X"))
    write_file("docs/m-black.txt", "We can go to XX.\n")
    write_file("docs/offer.txt", "We can go to 90.\n")
    write_file("docs/fwd.txt", "See attached.\n")
    write_file("docs/note.txt", "A note\n")
    scene()
  })
}

pub fn has_advice(container: Str) -> Text {
  "{container} has advice.txt (A) inside it, which is kept back"
}

pub const advice_below_m = "A,M,advice.txt,1,withhold,,"

pub fn forwarded_email(decision: Str) -> Text { "N,,fwd.txt,1,release,,\nM,N,m.eml,1,{decision}," }

pub const advice_as_pdf = """
  Content-Type: application/pdf
  Content-Disposition: attachment; filename=advice.pdf
  Content-Transfer-Encoding: base64

  JVBERi0xLjQKT3VyIGFkdmljZSBpcyB0byBzZXR0bGUuCg==
  """

// Gives the e-mail advice.pdf as its attachment. Of its two versions, only the .txt leaves that
// out.
pub fn attach_advice_as_pdf() {
  write_file("docs/advice.pdf", "%PDF-1.4\nOur advice is to settle.\n")
  write_file("docs/m.eml", offer_email("90", advice_as_pdf))
  write_file("docs/m-black.eml", offer_email("XX", advice_as_pdf))
  write_file("docs/m-black.txt", "Subject: Offer\n\nWe can go to XX.\n")
}

// Issues these sheets as a release that didn't know this e-mail for a container would have.
pub fn issue_as_if_plain(name: Str, sheets: [Text]) {
  email = read_file("docs/{name}") else panic("the case has that e-mail")
  write_file("docs/{name}", "plain")
  for rows in sheets { issue_sheet(rows) }
  saved = read_file(register_file) else panic("the case has a register")
  write_file("docs/{name}", email)
  write_file(register_file, saved.replace(documents.digest_of("plain"), documents.digest_of(email)))
}

// VOL001 has an offer with prices and withheld advice, a note with the same prices, and blacked-out
// terms.
pub fn with_one_installment(scene: fn()) {
  with_empty_machine(() => {
    write_file(register_file, register_before_changes)
    write_file("docs/offer.txt", "Our offer\n")
    write_file("docs/prices.pdf", "%PDF-1.4\nPrices\n")
    write_file("docs/advice.pdf", "%PDF-1.4\nOur advice is to settle.\n")
    write_file("docs/note.txt", "See the prices\n")
    write_file("docs/terms.pdf", "%PDF-1.4\nPay 90 by May\n")
    write_file("docs/terms-1.pdf", "%PDF-1.4\nPay XX by May\n")
    write_file("docs/terms-2.pdf", "%PDF-1.4\nPay XX by XXX\n")
    write_file("docs/copy.pdf", "%PDF-1.4\nPay XX by May\n")
    write_file("docs/letter.txt", "A new letter\n")
    scene()
  })
}

// These two sheets follow that installment, in this order.
pub const court_order = """
  M,,offer.txt,2,release,,
  P,M,prices.pdf,3,release,,
  A,M,advice.pdf,4,release,, > ACME-0000006
  N,,note.txt,1,release,,
  Q,N,prices.pdf,3,release,,
  """

pub const clawback = """
  M,,offer.txt,2,release,,
  A,M,advice.pdf,4,release,, > ACME-0000006
  P,M,prices.pdf,3,withhold,, > ACME-0000015
  L,,letter.txt,1,release,,
  N2,,note.txt,1,release,,
  Q2,N2,prices.pdf,3,withhold,,
  T,,terms.pdf,2,redact,terms-2.pdf, > ACME-0000011
  """

// VOL002 releases the advice that VOL001 withheld, and VOL003's letter is lost. No delivery or log
// is left, nor any original that's kept back.
pub fn with_deliveries_moved_away(scene: fn()) {
  with_empty_machine(() => {
    write_file(register_file, register_before_rebuilds)
    for folder in ["docs", "edited"] {
      write_file("{folder}/offer.txt", "Our offer\n")
      write_file("{folder}/mail/prices.pdf", "%PDF-1.4\nPrices\n")
    }

    write_file("docs/advice.pdf", "%PDF-1.4\nOur advice is to settle.\n")
    write_file("docs/terms-1.pdf", "%PDF-1.4\nPay XX by May\n")
    write_file("edited/advice.pdf", "%PDF-1.4\nOur advice is to appeal.\n")
    scene()
  })
}
