// The few facts by which an item is known in a list.
import time { Date }
import ./books { Explained }
import ./item { Item }
import ./layers { Layers }
import ./line { Line, Side, outward }
import ./show
import ./tally { Tally }

// An item is named after the seller's invoice, if it has one.
pub fn main_line(lines: [Line]) -> Line {
  lines.min_by(line => (line.kind != :invoice, Int(line.side))) else panic("an item has a line")
}

pub fn name(item: Item) -> Text {
  show.reference(main_line(item.lines).reference, item.lot?.shipped)
}

pub fn memo(lines: [Line]) -> Text {
  lines.first_where(line => not line.memo.is_empty())?.memo else main_line(lines).kind.label
}

// The close at which it first differed, if that was in an earlier month and it still does.
pub fn differs_since(explained: Explained) -> Date? {
  if explained.layers == Layers {} { return none }
  explained.item.lines
    .filter_map(line => if line.origin is :earlier(since) { since } else { none })
    .min()
}

// The dates that all the lines agree that the goods were away between.
pub data Voyage { shipped: Date?, arrived: Date? }

pub fn voyage(lines: [Line]) -> Voyage {
  dated = outward(lines)
  Voyage {
    shipped: dated.filter_map(line => line.shipped).max(),
    arrived: dated.filter_map(line => line.arrived).min(),
  }
}

pub fn Voyage.text(self) -> Text {
  match (@shipped, @arrived) {
    (some(start), some(end)) => "Shipped {show.day(start)}, arrival {show.day(end)}"
    (some(start), none) => "Shipped {show.day(start)}, no arrival date"
    (none, some(end)) => "No shipment date, arrival {show.day(end)}"
    (none, none) => "No shipment"
  }
}

// `yen` is none if the side has nothing in its books at the close, and `detail` then says why.
pub data Booking { yen: Int?, detail: Text }

pub fn booking(lines: [Line], side: Side, closing: Date) -> Booking {
  first = lines.filter(line => line.side == side).min_by(line => line.booked)
    else return Booking { yen: none, detail: "Not in its ledger" }
  if first.booked > closing {
    return Booking { yen: none, detail: "Booked {show.day(first.booked)}" }
  }

  subtotal = Tally.at(lines, closing).of(side)
  document = lines
      .filter(line => line.kind != :revaluation and line.is_in_books(side, closing))
      .min_by(line => line.booked)
    else return Booking { yen: subtotal.yen(), detail: "Revaluation only" }
  Booking { yen: subtotal.yen(), detail: show.amount(subtotal.amount(), document.currency) }
}
