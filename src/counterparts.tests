import ./samples { groups_of }

// Each row is an id, a parent and a file.
fn entries_of(rows: Str) -> List<Entry> {
  numbering.number(1, groups_of(rows.words().map(row => "{row},1,release,")))
}

fn paired(earlier: [Entry], later: Str) -> Text {
  pair(earlier, entries_of(later))
    .map(each => each.earlier.document.id + each.later.document.id)
    .join(" ")
}

test "documents are paired whatever their ids, paths and order" {
  earlier = entries_of("M,,m A,M,a B,M,b N,,n C,N,a")
  expect paired(earlier, "0,,a 1,,n.pdf 2,1,a.pdf 3,,m.pdf 4,3,b.pdf 5,3,a.txt") == "M3 A5 B4 N1 C2"
}

test "identical siblings pair off in order, and take their attachments with them" {
  earlier = entries_of("M,,m A,M,a B,M,a C,B,c D,A,c")
  expect paired(earlier, "1,,m 2,1,a 3,2,c 4,1,a 5,4,c") == "M1 A2 D3 B4 C5"
}

test "identical files are told apart by their attachments, and by their parents" {
  earlier = entries_of("M,,m A,M,a B,M,a C,B,c D,M,c")
  expect paired(earlier, "1,,m 2,1,c 3,1,a 4,3,c 5,1,a") == "M1 A5 B3 C4 D2"
}

test "each earlier issue of a group is paired with the latest" {
  earlier = entries_of("M,,m A,M,a B,M,a") + entries_of("A,,m B,A,a M,A,a")
  expect paired(earlier, "1,,m 2,1,a 3,1,a") == "M1 A2 B3 A1 B2 M3"
}
