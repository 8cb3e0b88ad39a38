// The accountant's notes. Each is kept under a document's key, so it follows that document into
// whichever item it's paired in.
import ./item { Item }
import ./keys { Key }

// A note on a lot is still its invoice's if that comes to be whole again.
pub fn keys_of(item: Item) -> Set<Key> {
  var found = copy item.documents
  for line in item.lines { found.add(keys.of_lot(line) else continue) }
  found
}

pub fn on_item(notes: Map<Key, Text>, item: Item) -> Text {
  var found = List<Text>()
  for key in keys_of(item) {
    if notes.get(key) is some(note) and not note.is_empty() { found.push(note) }
  }

  found.join("\n")
}

// `note` takes the place of all that `on_item` gave.
pub fn rewrite(edit notes: Map<Key, Text>, item: Item, note: Str) {
  own = keys_of(item)
  notes.retain((key, _) => not own.has(key))
  if not note.is_empty() { notes[item.id] = note }
}

// The notes on documents that the ledgers no longer have.
pub fn strays(notes: Map<Key, Text>, items: [Item]) -> Map<Key, Text> {
  var left = copy notes
  left.retain((_, note) => not note.is_blank())
  for item in items {
    for key in keys_of(item) { _ = left.swap_remove(key) }
  }

  left
}
