// What the claims say about an item's lines. They're stated with these definitions, and not with
// the code's own tests, tallies and constants, so that one slip can't change both.
import time { Date }
import ./line { Line, Side }

pub spec fn is_one_currency(lines: [Line]) -> Bool {
  every a in lines {
    every b in lines { a.currency == b.currency }
  }
}

pub spec fn is_one_foreign_currency(lines: [Line]) -> Bool {
  every a in lines {
    a.currency != "JPY" and every b in lines { a.currency == b.currency }
  }
}

pub spec fn is_under_way(lines: [Line], closing: Date) -> Bool {
  (any line in lines { line.shipped is some(day) and day <= closing })
    and (any line in lines { line.arrived is some(day) and day > closing })
    and every line in lines {
      (if line.shipped is some(day) { day <= closing })
        and (if line.arrived is some(day) { day > closing })
    }
}

pub spec fn booked(lines: [Line], side: Side, closing: Date, measure: fn(Line) -> Int) -> Int {
  lines.sum(line => if line.side == side and line.booked <= closing { measure(line) } else { 0 })
}

pub spec fn booked_yen(lines: [Line], side: Side, closing: Date) -> Int {
  booked(lines, side, closing, line => line.goods.yen)
    + booked(lines, side, closing, line => line.fees.yen)
}

// How much more of something the seller has booked than the buyer.
pub spec fn excess(lines: [Line], closing: Date, measure: fn(Line) -> Int) -> Int {
  booked(lines, :seller, closing, measure) - booked(lines, :buyer, closing, measure)
}

pub spec fn goods_excess(lines: [Line], closing: Date) -> Int {
  excess(lines, closing, line => line.goods.amount.units)
}

pub spec fn total_excess(lines: [Line], closing: Date) -> Int {
  goods_excess(lines, closing) + excess(lines, closing, line => line.fees.amount.units)
}

pub spec fn goods_excess_in_yen(lines: [Line], closing: Date) -> Int {
  excess(lines, closing, line => line.goods.yen)
}

// The same over every line, however late it was booked.
pub spec fn eventual(lines: [Line], side: Side, measure: fn(Line) -> Int) -> Int {
  lines.sum(line => if line.side == side { measure(line) } else { 0 })
}

pub spec fn eventual_goods_excess(lines: [Line]) -> Int {
  eventual_goods(lines, :seller) - eventual_goods(lines, :buyer)
}

pub spec fn eventual_goods(lines: [Line], side: Side) -> Int {
  eventual(lines, side, line => line.goods.amount.units)
}

pub spec fn eventual_fees_excess(lines: [Line]) -> Int {
  eventual(lines, :seller, line => line.fees.amount.units)
    - eventual(lines, :buyer, line => line.fees.amount.units)
}

pub spec fn eventual_total_excess(lines: [Line]) -> Int {
  eventual_goods_excess(lines) + eventual_fees_excess(lines)
}

pub spec fn booked_goods(lines: [Line], side: Side, closing: Date) -> Int {
  booked(lines, side, closing, line => line.goods.amount.units)
}

pub spec fn booked_goods_yen(lines: [Line], side: Side, closing: Date) -> Int {
  booked(lines, side, closing, line => line.goods.yen)
}

pub spec fn fees_excess(lines: [Line], closing: Date) -> Int {
  excess(lines, closing, line => line.fees.amount.units)
}

pub spec fn fees_excess_in_yen(lines: [Line], closing: Date) -> Int {
  excess(lines, closing, line => line.fees.yen)
}

// Whether two values are within 20% of the smaller, be they an invoice's or a credit note's.
pub spec fn are_near(a: Int, b: Int) -> Bool {
  (5 * a <= 6 * b and 5 * b <= 6 * a) or (5 * a >= 6 * b and 5 * b >= 6 * a)
}
