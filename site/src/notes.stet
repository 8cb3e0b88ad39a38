// The accountant's notes. Each is kept under a document's key, so it follows that document into
// whichever item it's paired in.
import ./books { Item }

pub fn on_item(notes: Map<Text, Text>, item: Item) -> Text {
  var found = List<Text>()
  for key in item.documents {
    if notes.get(key) is some(note) and not note.is_empty() { found.push(note) }
  }

  found.join("\n")
}

// `note` takes the place of all that `on_item` gave.
pub fn rewrite(edit notes: Map<Text, Text>, item: Item, note: Str) {
  notes.retain((key, _) => not item.documents.has(key))
  if not note.is_empty() { notes[item.id] = note }
}

// The notes on documents that the ledgers no longer have.
pub fn strays(notes: Map<Text, Text>, items: [Item]) -> Map<Text, Text> {
  var left = copy notes
  left.retain((_, note) => not note.is_blank())
  for item in items {
    for key in item.documents { _ = left.swap_remove(key) }
  }

  left
}
