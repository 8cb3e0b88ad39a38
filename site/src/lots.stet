// Divides an invoice that was shipped in parts into its lots, one for each shipment date.
import time { Date }
import ./disputes { is_ever_disputed, is_never_disputed }
import ./facts { eventual_goods_excess, eventual_total_excess }
import ./keys { Key, Lot }
import ./line { Amount, Line }
import ./pairing { Placement }
import ./tally { Tally }

// An invoice that has a credit note netted against it has another basis, and so stays whole. The
// first lot keeps the invoice's key, and with it any note on the whole invoice.
pub fn place(edit placements: [Placement], lines: [Line]) {
  var paired = Map<Key, List<Int>>()
  for at, placement in placements {
    if placement.basis == :reference { paired.get_or_insert(placement.document, []).push(at) }
  }

  for key, positions in paired {
    days = split(positions.map(at => lines[at])) else continue
    first = days.min()
    for at, day in days {
      lot = Lot { invoice: key, shipped: day }
      id = lot.key()
      placements[positions[at]] = Placement {
        document: if day == first { key } else { id },
        item_id: id,
        basis: :reference,
        lot,
      }
    }
  }
}

// The seller's goods of one shipment date.
data SoldLot { shipped: Date, goods: Amount }

// Takes the lines of an invoice that both ledgers have, and returns the shipment date of each one's
// lot. It's none if the invoice stays whole.
pub fn split(lines: [Line]) -> List<Date>? {
  // If an invoice's goods or totals agree in the end, no lot of it is a dispute on any closing
  // date.
  claim if result is some(lots)
      and (eventual_goods_excess(lines) == 0 or eventual_total_excess(lines) == 0) {
    every day in lots { is_never_disputed(lines_of_lot(lines, lots, day)) }
  }

  var free = try sellers_lots(lines)
  purchases = buyers_positions(lines)
  if free.size < 2 or free.any(lot => lot.goods <= 0) or purchases.is_empty() { return none }

  // Fees and revaluations stay with the first lot, and the buyer's lines are moved from there.
  var days = lines.map(line => shipment_of(line) else free[0].shipped)
  var unplaced = List<Int>()
  for at in purchases {
    if free.find_where(lot => lot.goods == lines[at].goods.amount) is some(found) {
      days[at] = free.remove(found).shipped
    } else {
      unplaced.push(at)
    }
  }

  if unplaced is [at] and free is [last] {
    days[at] = last.shipped
  } else if not unplaced.is_empty() {
    return none
  }

  if makes_false_dispute(lines, days) { none } else { days }
}

// The date of the lot that a line is part of, if it's one of the seller's invoice lines.
pub fn shipment_of(line: Line) -> Date? {
  if line.is_invoice_of(:seller) { line.shipped } else { none }
}

// The earliest comes first. It's none if a line has no shipment date.
fn sellers_lots(lines: [Line]) -> List<SoldLot>? {
  var goods = Map<Date, Amount>()
  for line in lines {
    if line.is_invoice_of(:seller) {
      goods.get_or_insert(try line.shipped, 0) += line.goods.amount
    }
  }

  goods.map((shipped, amount) => SoldLot { shipped, goods: amount }).sorted_by(lot => lot.shipped)
}

// Where the buyer's invoice lines are, in order of booking. Those of one day go by their voyages
// and then by their values, so that no figure depends on the order of the rows.
fn buyers_positions(lines: [Line]) -> List<Int> {
  List
    .filled_by(lines.size, at => at)
    .filter(at => lines[at].is_invoice_of(:buyer))
    .sorted_by(at => {
      line = lines[at]
      values = [line.goods.amount.units, line.goods.yen, line.fees.amount.units, line.fees.yen]
      (line.booked, undated_last(line), values, line.ownership?.name else "")
    })
}

// By shipment and then by arrival. A missing date comes last, so the lines that are known to have
// left or arrived take the earlier lots. In repeats.stet it comes first.
fn undated_last(line: Line) -> List<(Bool, Date)> {
  [line.shipped, line.arrived].map(day => (day is none, day else line.booked))
}

// A lot can differ though its invoice agrees, as when the buyer adds the freight to the last one.
fn makes_false_dispute(lines: [Line], days: [Date]) -> Bool {
  in_the_end = Tally.in_the_end(lines)
  if not in_the_end.goods_agree() and not in_the_end.totals_agree() { return false }

  Set.of(days).any(day => is_ever_disputed(lines_of_lot(lines, days, day)))
}

fn lines_of_lot(lines: [Line], days: [Date], shipped: Date) -> List<Line> {
  var lot = List<Line>()
  for at, line in lines {
    if days[at] == shipped { lot.push(with_own_dates(line, shipped)) }
  }

  lot
}

// The first lot has all the fee lines, whose dates may be those of another lot's voyage.
pub fn with_own_dates(line: Line, shipped: Date) -> Line {
  if line.kind != :fee or line.shipped == shipped { return line }
  Line { ..line, shipped: none, arrived: none }
}
