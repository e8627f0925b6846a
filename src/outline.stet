// Finds an earlier sheet's rows in this one, and says how they're nested now.
import ./documents { Document, Enclosure }
import ./planning { row_key, RowKey }

pub type Outline {
  documents: List<Document>,
  positions: Map<RowKey, Int>,
  // For each id with attachments, the position of the last at any depth.
  last_below: Map<Text, Int>,
}

// Each document is followed by its attachments, and each of those by its own.
pub fn Outline.new(take documents: List<Document>) -> Outline {
  claim every key, _ in result.positions {
    any row in old documents { row_key(row) == key }
  }

  var positions = Map<RowKey, Int>(), last_below = Map<Text, Int>()
  for at, document in reverse documents {
    positions[row_key(document)] = at
    if document.parent is some(parent) and not last_below.has(parent) {
      last_below[parent] = last_below.get(document.id) else at
    }
  }

  Outline { documents, positions, last_below }
}

// Returns the row that lists the same file under the same id.
pub fn Outline.find(self, earlier: Document) -> read Document? {
  @documents[try @positions.get(row_key(earlier))]
}

// Both rows are listed, and the attachment's isn't below the container's at any depth.
pub fn Outline.separates(self, enclosure: Enclosure) -> Bool {
  container = @positions.get(row_key(enclosure.container)) else return false
  attachment = @positions.get(row_key(enclosure.attachment)) else return false
  last = @last_below.get(enclosure.container.id) else return true
  not (container < attachment <= last)
}
