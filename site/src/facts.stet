// What the claims say about an item's lines. They're stated with these definitions, and not with
// the code's own tests, tallies and constants, so that one slip can't change both.
import time { Date }
import ./item { Item }
import ./line { Line, Side }

pub spec fn is_one_currency(lines: [Line]) -> Bool {
  every a in lines {
    every b in lines { a.currency == b.currency }
  }
}

pub spec fn is_one_foreign_currency(lines: [Line]) -> Bool {
  every a in lines {
    a.currency != "JPY" and every b in lines { a.currency == b.currency }
  }
}

pub spec fn is_under_way(lines: [Line], closing: Date) -> Bool {
  (any line in lines { not is_way_back(line, lines) and line.shipped is not none })
    and (any line in lines { not is_way_back(line, lines) and line.arrived is not none })
    and every line in lines {
      if not is_way_back(line, lines) {
        (if line.shipped is some(day) { day <= closing })
          and (if line.arrived is some(day) { day > closing })
      }
    }
}

// Beside an invoice for goods, a credit note's dates are those of another voyage.
spec fn is_way_back(line: Line, lines: [Line]) -> Bool {
  line.kind == :credit_note
    and any other in lines { other.kind == :invoice and other.goods.amount.units > 0 }
}

// Whether a line's dates are those of the lot that was shipped on `day`.
pub spec fn is_of_lot(line: Line, day: Date) -> Bool { line.kind != :fee or line.shipped == day }

pub spec fn is_lot_under_way(lines: [Line], day: Date, closing: Date) -> Bool {
  (any line in lines {
    is_of_lot(line, day) and line.shipped is some(start) and start <= closing
  })
    and (any line in lines {
      is_of_lot(line, day) and line.arrived is some(end) and end > closing
    })
    and every line in lines {
      if line.kind == :invoice {
        (if line.shipped is some(start) { start <= closing })
          and (if line.arrived is some(end) { end > closing })
      }
    }
}

pub spec fn booked(lines: [Line], side: Side, closing: Date, measure: fn(Line) -> Int) -> Int {
  lines.sum(line => if line.side == side and line.booked <= closing { measure(line) } else { 0 })
}

pub spec fn booked_yen(lines: [Line], side: Side, closing: Date) -> Int {
  booked(lines, side, closing, line => line.goods.yen)
    + booked(lines, side, closing, line => line.fees.yen)
}

// How much more of something the seller has booked than the buyer.
pub spec fn excess(lines: [Line], closing: Date, measure: fn(Line) -> Int) -> Int {
  booked(lines, :seller, closing, measure) - booked(lines, :buyer, closing, measure)
}

pub spec fn goods_excess(lines: [Line], closing: Date) -> Int {
  excess(lines, closing, line => line.goods.amount.units)
}

pub spec fn total_excess(lines: [Line], closing: Date) -> Int {
  goods_excess(lines, closing) + excess(lines, closing, line => line.fees.amount.units)
}

pub spec fn goods_excess_in_yen(lines: [Line], closing: Date) -> Int {
  excess(lines, closing, line => line.goods.yen)
}

// The same over every line, however late it was booked.
pub spec fn eventual(lines: [Line], side: Side, measure: fn(Line) -> Int) -> Int {
  lines.sum(line => if line.side == side { measure(line) } else { 0 })
}

pub spec fn eventual_goods_excess(lines: [Line]) -> Int {
  eventual_goods(lines, :seller) - eventual_goods(lines, :buyer)
}

pub spec fn eventual_goods(lines: [Line], side: Side) -> Int {
  eventual(lines, side, line => line.goods.amount.units)
}

pub spec fn eventual_fees_excess(lines: [Line]) -> Int {
  eventual(lines, :seller, line => line.fees.amount.units)
    - eventual(lines, :buyer, line => line.fees.amount.units)
}

pub spec fn eventual_total_excess(lines: [Line]) -> Int {
  eventual_goods_excess(lines) + eventual_fees_excess(lines)
}

pub spec fn booked_goods(lines: [Line], side: Side, closing: Date) -> Int {
  booked(lines, side, closing, line => line.goods.amount.units)
}

pub spec fn booked_goods_yen(lines: [Line], side: Side, closing: Date) -> Int {
  booked(lines, side, closing, line => line.goods.yen)
}

pub spec fn revalued_yen(lines: [Line], side: Side, closing: Date) -> Int {
  booked(lines, side, closing, line => if line.kind == :revaluation { line.goods.yen } else { 0 })
}

// The gap on the goods while only `early` has booked them, so that the other has none to revalue.
pub spec fn goods_gap_at_sea(lines: [Line], early: Side, closing: Date) -> Int {
  idle = revalued_yen(lines, opposite(early), closing)
  goods_excess_in_yen(lines, closing) + if early == :seller { idle } else { -idle }
}

pub spec fn fees_excess(lines: [Line], closing: Date) -> Int {
  excess(lines, closing, line => line.fees.amount.units)
}

pub spec fn fees_excess_in_yen(lines: [Line], closing: Date) -> Int {
  excess(lines, closing, line => line.fees.yen)
}

// Whether two values are within 20% of the smaller, be they an invoice's or a credit note's.
pub spec fn are_near(a: Int, b: Int) -> Bool {
  (5 * a <= 6 * b and 5 * b <= 6 * a) or (5 * a >= 6 * b and 5 * b >= 6 * a)
}

// Whether `early` alone has booked goods that are under way at the close, in one currency.
pub spec fn is_sent_ahead(lines: [Line], early: Side, closing: Date) -> Bool {
  is_under_way(lines, closing)
    and (every line in lines { line.kind != :payment })
    and (is_one_currency(lines) or every line in lines { line.side == early })
    and booked_goods(lines, early, closing) != 0
    and booked_goods(lines, opposite(early), closing) == 0
    and (total_excess(lines, closing) != 0 or not is_one_currency(lines))
}

pub spec fn opposite(side: Side) -> Side {
  if side == :seller { :buyer } else { :seller }
}

// Whether a side has said how much of the goods it accepts, which may be none.
pub spec fn has_answered(lines: [Line], side: Side, closing: Date) -> Bool {
  eventual_goods(lines, side) != 0 or any line in lines {
    line.side == side and line.kind != :fee and line.kind != :revaluation and line.booked > closing
  }
}

// What `accepted` is worth, out of `claimed` that's worth `yen`.
pub spec fn accepted_worth(yen: Int, claimed: Int, accepted: Int) -> Int {
  if (claimed < 0) != (accepted < 0) { return 0 }
  if accepted.abs() >= claimed.abs() { yen } else { yen * accepted.abs() / claimed.abs() }
}

// Whether any yen are in dispute, because goods at sea are booked short or booked amounts differ.
pub spec fn is_disputed(lines: [Line], closing: Date) -> Bool {
  if eventual_total_excess(lines) == 0 { return false }
  if is_sent_ahead(lines, :seller, closing) { return is_booked_short(lines, :seller, closing) }
  if is_sent_ahead(lines, :buyer, closing) { return is_booked_short(lines, :buyer, closing) }
  fees = if fees_excess(lines, closing) == 0 { fees_excess_in_yen(lines, closing) } else { 0 }
  is_one_currency(lines)
    and booked_goods(lines, :seller, closing) != 0
    and booked_goods(lines, :buyer, closing) != 0
    and goods_excess(lines, closing) != 0
    and total_excess(lines, closing) != 0
    and eventual_goods_excess(lines) != 0
    and goods_excess_in_yen(lines, closing) + fees != 0
}

spec fn is_booked_short(lines: [Line], early: Side, closing: Date) -> Bool {
  accepted = accepted_worth(
    booked_goods_yen(lines, early, closing),
    booked_goods(lines, early, closing),
    eventual_goods(lines, opposite(early)),
  )
  has_answered(lines, opposite(early), closing)
    and goods_gap_at_sea(lines, early, closing)
      != if early == :seller { accepted } else { -accepted }
}

// Whether an item is in two currencies, or is missing or late on one side without being under way.
pub spec fn needs_a_person(lines: [Line], closing: Date) -> Bool {
  if not is_one_currency(lines) {
    return (any line in lines { line.side == :seller })
      and any line in lines { line.side == :buyer }
  }

  if total_excess(lines, closing) == 0 or goods_excess(lines, closing) == 0 { return false }
  if booked_goods(lines, :seller, closing) == 0 or booked_goods(lines, :buyer, closing) == 0 {
    return not is_under_way(lines, closing)
  }

  eventual_goods_excess(lines) == 0 or eventual_total_excess(lines) == 0
}

// Whether an invoice is credited in full, and its side has booked it and all its notes and fees.
pub spec fn is_cancelled(item: Item, closing: Date) -> Bool {
  item.basis == :credited
    and item.lines.first_where(line => line.kind == :invoice) is some(invoice)
    and every line in item.lines {
      if line.side == invoice.side and line.kind != :revaluation { line.booked <= closing }
    }
}

pub proof fn absent_side_has_nothing(lines: [Line], side: Side, closing: Date) {
  claim if every line in lines { line.side != side } {
    booked_goods(lines, side, closing) == 0
      and booked(lines, side, closing, line => line.fees.amount.units) == 0
      and booked_goods_yen(lines, side, closing) == 0
      and booked(lines, side, closing, line => line.fees.yen) == 0
      and revalued_yen(lines, side, closing) == 0
      and eventual_goods(lines, side) == 0
  }
}
