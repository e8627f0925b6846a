// Pairs the documents of a group with those of the same group when it goes out again.
import ./documents { Digest }
import ./numbering { Entry, Page }

pub data Replacement { earlier: Entry, later: Entry }

// The register is damaged: the group with this page isn't nested as its fingerprint says.
pub data Mismatch { page: Page }

// Returns a pair for each of `earlier`, in order. Both lists have whole groups, and each group of
// `earlier` is in `later` once.
pub fn pair(earlier: [Entry], later: [Entry]) -> List<Replacement> {
  wanted = Set.of(earlier.map(entry => entry.group))
  candidates = later.filter(entry => wanted.has(entry.group))
  var positions = Map<Digest, Int>()
  for at, place in places_of(candidates) { positions[place] = at }

  var pairs = List<Replacement>()
  for at, place in places_of(earlier) {
    position = positions.get(place) else fail Mismatch { page: earlier[at].first_page }
    pairs.push(Replacement { earlier: earlier[at], later: candidates[position] })
  }

  pairs
}

// A place is the same in every listing of a group. It's made of the parent's place, the document's
// own fingerprint, and its turn among the siblings that have that fingerprint too.
fn places_of(entries: [Entry]) -> List<Digest> {
  listed = entries.map(entry => entry.document)
  var places = documents.fingerprints_of(listed)
  var positions = Map<Text, Int>(), turns = Map<(Int, Digest), Int>()
  for at, document in listed {
    if document.parent is some(parent) {
      above = positions.get(parent) else fail Mismatch { page: entries[at].first_page }
      edit turn = turns.get_or_insert((above, places[at]), 0)
      turn += 1
      places[at] = documents.digest_of("{places[above]}/{places[at]}/{turn}")
    }

    positions[document.id] = at
  }

  places
}
