// Gives consecutive page numbers to groups of documents.
import ./documents { Digest, Document, Group }

// Larger numbers would be rounded by the spreadsheets and JSON readers that see them.
pub const max_page = 999_999_999_999_999

pub type Page = Int where 1 <= it <= max_page
pub type NextPage = Int where 1 <= it <= max_page + 1

// A document with its page numbers. `group` is its group's fingerprint.
pub data Entry { first_page: Page, last_page: Page, group: Digest, document: Document }

pub data OutOfNumbers {}

// Returns true if the entries use each number from `first` on, with one for each of their pages.
pub fn runs_from(first: NextPage, entries: [Entry]) -> Bool {
  every at, entry in entries {
    entry.first_page == (if at == 0 { first } else { entries[at - 1].last_page + 1 })
      and entry.last_page - entry.first_page + 1 == entry.document.delivered_pages()
  }
}

pub fn page_after(first: NextPage, entries: [Entry]) -> NextPage {
  if entries.last() is some(last) { last.last_page + 1 } else { first }
}

// The group's fingerprint, once for each of its documents.
pub spec fn fingerprint_for_each(group: Group) -> [Digest] {
  group.documents.map(_ => group.fingerprint)
}

spec fn pages_in(documents: [Document]) -> Int { documents.sum(each => each.delivered_pages()) }

pub fn number(first: NextPage, groups: [Group]) -> List<Entry> {
  claim if succeeds { runs_from(first, result) }

  // Each group's documents stay together and in order, and none is added or left out.
  claim if succeeds {
    result.map(entry => entry.document) == groups.flat_map(group => group.documents)
  }

  claim if succeeds {
    result.map(entry => entry.group) == groups.flat_map(fingerprint_for_each)
  }

  // It only fails if the numbers really run out.
  claim fails == (first + groups.sum(group => pages_in(group.documents)) - 1 > max_page)

  var entries = List<Entry>()
  for done, group in groups {
    invariant page_after(first, entries)
      == first + groups[..done].sum(each => pages_in(each.documents))

    for at, document in group.documents {
      invariant entries.map(entry => entry.document)
        == groups[..done].flat_map(each => each.documents) + group.documents[..at]

      invariant entries.map(entry => entry.group)
        == groups[..done].flat_map(fingerprint_for_each) + fingerprint_for_each(group)[..at]

      invariant page_after(first, entries)
        == first
          + groups[..done].sum(each => pages_in(each.documents))
          + pages_in(group.documents[..at])

      first_page = page_after(first, entries)
      pages = document.delivered_pages()
      if pages > max_page - first_page + 1 { fail OutOfNumbers {} }
      last_page = first_page + pages - 1
      entries.push(Entry { first_page, last_page, group: group.fingerprint, document })
    }
  }

  entries
}

// In a run, each entry starts after all those before it.
pub proof fn run_rises(first: NextPage, entries: [Entry], at: Int) {
  require runs_from(first, entries), 0 <= at < entries.size
  claim first <= entries[at].first_page
  claim every earlier in 0..at { entries[earlier].last_page < entries[at].first_page }

  if at > 0 { run_rises(first, entries, at - 1) }
}
