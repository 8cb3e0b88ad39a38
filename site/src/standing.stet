// Finds the item that each of the earlier months' corrections now belongs to.
import time { Date }
import ./corrections { moved }
import ./item { Item }
import ./keys { Key }
import ./line { Line, Side }
import ./notes
import ./opening { Opening, Posted }
import ./summary

// The positions of the item that has its document, if any has, and of the item that has the line
// that it was made on.
pub data Placed { posted: Posted, by_document: Int?, by_line: Int }

pub fn place(opening: Opening, items: [Item]) -> List<Placed> {
  claim every side: Side {
    result.sum(placed => moved(placed.posted.correction, side))
      == opening.items.sum(item => item.posted.sum(posted => moved(posted.correction, side)))
  }

  var with_key = Map<Key, Int>(), with_line = Map<Line, Int>()
  for at, item in items {
    for key in notes.keys_of(item) { with_key[key] = at }
    for line in item.lines { with_line[line] = at }
  }

  opening.items.flat_map(carried => carried.posted.map(posted => Placed {
    posted,
    by_document: with_key.get(posted.correction.difference.item_id),
    by_line: with_line[carried.brought(summary.main_line(carried.lines))],
  }))
}

// A note can wait for its document to be pasted again, but a correction is in a balance. So it has
// to be on an item that's in the books, and that will come forward if it's signed.
pub fn Placed.home(self, items: [Item], closing: Date) -> Int {
  at = @by_document else return @by_line
  if items[at].lines.any(line => line.booked <= closing) { at } else { @by_line }
}
