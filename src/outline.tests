import ./samples { groups_of }

type FewParents = List<u8?> where it.size <= 12

// Each row has no parent, or an earlier row. The sheet lists them last first.
test "two rows are separated just when one's parents don't lead to the other" (picks: FewParents) {
  parents =
    List.filled_by(picks.size, at => if at == 0 { none } else { picks[at].map(n => Int(n) % at) })
  lines = List.filled_by(
    picks.size,
    at => "{at},{parents[at].map(id => "{id}") else ""},f{at},1,release,",
  )
  all = groups_of(lines.reversed()).flat_map(group => group.documents)
  outline = Outline(all)
  for attachment in all {
    var above = List<Text>(), at = attachment.id.to_int() else panic("an id is a number")
    while parents[at] is some(parent) {
      above.push("{parent}")
      at = parent
    }

    for container in all {
      expect outline.separates(Enclosure { container, attachment }) == not above.has(container.id)
    }
  }
}
