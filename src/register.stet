// The case's permanent record of what has been issued.
import json { Json }
import ./documents { Document, Enclosure }
import ./numbering { Entry, NextPage, Page, page_after, runs_from }

// What comes before each page number. It's a part of file names.
pub type Prefix = Text
  where is_prefix(it), "must be letters, digits, - and _, and begin with a letter"

fn is_prefix(text: Str) -> Bool {
  text.get(0) is some(first)
    and first.is_letter()
    and text.bytes.all(byte => byte.is_letter() or byte.is_digit() or byte is '-' | '_')
}

pub type Installment {
  pub readonly first_page: NextPage,
  pub readonly approval: Text,  // The code of the preview that it was issued from.
  pub readonly entries: List<Entry>,
  pub readonly recalls: List<Page> = [],  // The first page of each earlier copy that it recalled.
}
  claim @entries.size > 0 and runs_from(@first_page, @entries)

pub type Register {
  pub readonly prefix: Prefix,
  pub readonly first_page: Page,
  pub readonly installments: List<Installment>,
  // The documents of blocked groups. Their decisions still count, or a sheet that left one out
  // could release the file that it withholds.
  pub readonly blocked_rows: List<Document> = [],
  // What blocked groups have had inside their containers, even if they're mended now. A register
  // from before this was saved has none.
  pub readonly enclosures: List<Enclosure>? = none,
  // This is false if the last release to save those left out originals that were issued as kept
  // back.
  pub readonly keeps_enclosures: Bool = false,
  // A row for each blacked-out container that was blocked before, even if it's been mended since.
  pub readonly blocked_versions: List<Document> = [],
}
  // Each installment starts right after the one before.
  claim every at, installment in @installments {
    installment.first_page == if at == 0 { @first_page } else { @installments[at - 1].next_page() }
  }
  // What has been issued never changes.
  claim every method { extends(old self, self) }

pub Installment is Json

pub Register is Json {
  is_saved = true
  blocked_rows as "held"
}

pub spec fn extends(was: Register, now: Register) -> Bool {
  now.prefix == was.prefix
    and now.installments.size >= was.installments.size
    and now.installments[..was.installments.size] == was.installments
}

pub fn Installment.next_page(self) -> NextPage { page_after(@first_page, @entries) }

pub fn Register.new(prefix: Prefix, first_page: Page) -> Register {
  Register { prefix, first_page, installments: [] }
}

pub fn Register.next_page(self) -> NextPage {
  if @installments.last() is some(last) { last.next_page() } else { @first_page }
}

// Returns the number of the installment that was issued with this approval.
pub fn Register.issued_with(self, approval: Str) -> Int? {
  @installments.find_where(each => each.approval == approval).map(at => at + 1)
}

pub fn Register.documents(self) -> List<Document> {
  @installments.flat_map(installment => installment.entries.map(entry => entry.document))
}

pub fn Register.recalls(self) -> List<Page> { @installments.flat_map(each => each.recalls) }

pub fn Register.add(edit self, take entries: List<Entry>, approval: Str, recalls: [Page] = []) {
  require entries.size > 0 and runs_from(@next_page(), entries)
  claim @installments.size == old @installments.size + 1
  claim @installments[@installments.size - 1].entries == old entries
  claim @installments[@installments.size - 1].recalls == recalls

  @installments.push(Installment { first_page: @next_page(), approval, entries, recalls })
}

// Replaces the blocked rows, and what's remembered inside the containers of blocked groups.
pub fn Register.record_blocked(edit self, rows: [Document], take enclosures: List<Enclosure>) {
  @remember_blocked_versions()
  @blocked_rows = rows
  @enclosures = enclosures

  // Those include what was recovered from an older register. That mustn't be done again, since it
  // goes by ids, which later sheets may reuse.
  @keeps_enclosures = true
}

// A version holds whatever its original does, and a row that's about to be mended may be the only
// one to say whose version it is.
fn Register.remember_blocked_versions(edit self) {
  with_versions =
    @blocked_versions + @blocked_rows.filter(row => row.container_version() is not none)
  @blocked_versions = with_versions
    .group_by(row => (row.original.digest, row.approved()?.digest))
    .map((_, rows) => rows[0])
}

// No number is given to two documents, whether in one installment or in two.
pub proof fn numbers_are_never_reused(register: Register, a: Int, i: Int, b: Int, j: Int) {
  require 0 <= a <= b < register.installments.size, a < b or i < j
  require 0 <= i < register.installments[a].entries.size
  require 0 <= j < register.installments[b].entries.size
  claim register.installments[a].entries[i].last_page
    < register.installments[b].entries[j].first_page

  later = register.installments[b]
  numbering.run_rises(later.first_page, later.entries, j)
  if a < b { installments_rise(register, a, b) }
}

proof fn installments_rise(register: Register, a: Int, b: Int) {
  require 0 <= a < b < register.installments.size
  claim register.installments[a].next_page() <= register.installments[b].first_page

  between = register.installments[b - 1]
  numbering.run_rises(between.first_page, between.entries, between.entries.size - 1)
  if a < b - 1 { installments_rise(register, a, b - 1) }
}
