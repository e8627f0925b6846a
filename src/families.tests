// Each link is an id and its parent's, which is empty if there's none.
fn rows_of(links: [(Text, Text)]) -> List<Row> {
  List.filled_by(links.size, at => {
    (id, parent) = links[at]
    Row {
      line: at + 2,
      id,
      parent: if parent.is_empty() { none } else { parent },
      file: id,
      pages: 1,
      choice: :release,
      reason: "",
    }
  })
}

fn gathered(links: [(Text, Text)]) -> List<Text> {
  gather(rows_of(links)).map(family => family.map(row => row.id).join(" "))
}

test "attachments follow their parent, wherever they are in the sheet" {
  expect gathered([("c", "a"), ("N", ""), ("a", "M"), ("M", ""), ("b", "M"), ("d", "N")])
    == ["N d", "M a c b"]
  expect gathered([]).is_empty()
}

test "an attachment can't go out without its parent" {
  expect gathered([("a", "M")]) fails Invalid {
    mistakes: [Mistake { line: 2, message: "its parent, M, isn't in the sheet" }],
  }
}

test "an id is used once" {
  expect gathered([("M", ""), ("M", "")]) fails Invalid {
    mistakes: [Mistake { line: 3, message: "the id M is on line 2 too" }],
  }
}

test "parents can't go in a circle" {
  expect gathered([("a", "a")]) fails Invalid { mistakes: [Mistake { line: 2, .. }] }
  expect gathered([("M", ""), ("a", "b"), ("b", "a")]) fails Invalid {
    mistakes: [Mistake { line: 3, .. }, Mistake { line: 4, .. }],
  }
}

test "nesting can be very deep" {
  links = List.filled_by(50_000, at => ("{at}", if at == 0 { "" } else { "{at - 1}" }))
  expect gather(rows_of(links)).map(family => family.size) == [50_000]
}

test "every row is gathered once, after its parent and in the same family" (parents: List<u8?>) {
  links = List.filled_by(parents.size, at => {
    ("{at}", if parents[at] is some(parent) and at > 0 { "{Int(parent) % at}" } else { "" })
  })

  families = gather(rows_of(links.reversed()))
  expect families.flat_map(family => family.map(row => row.id)).sorted()
    == links.map(link => link.0).sorted()
  for family in families {
    expect family[0].parent is none
    for at in 1..family.size { expect family[..at].any(row => family[at].parent == row.id) }
  }
}
