// Adds up what each side has booked for one item, so that the two can be compared.
import time { Date }
import ./facts { eventual_fees_excess, eventual_goods }
import ./line { Amount, Line, Money, Side }

// All that one side has booked.
pub data Subtotal { goods: Money, fees: Money }

pub fn Subtotal.amount(self) -> Amount { @goods.amount + @fees.amount }

pub fn Subtotal.yen(self) -> Int { @goods.yen + @fees.yen }

pub fn Subtotal.has_goods(self) -> Bool { @goods.amount != 0 }

pub data Tally { seller: Subtotal, buyer: Subtotal }

const end_of_time = Date { year: 9999, month: 12, day: 31 }

pub fn Tally.at(lines: [Line], closing: Date) -> Tally {
  Tally { seller: subtotal(lines, :seller, closing), buyer: subtotal(lines, :buyer, closing) }
}

// Counts every line, even those that were booked after the closing date.
pub fn Tally.in_the_end(lines: [Line]) -> Tally {
  claim result.seller.goods.amount.units == eventual_goods(lines, :seller)
  claim result.buyer.goods.amount.units == eventual_goods(lines, :buyer)
  claim result.seller.fees.amount.units - result.buyer.fees.amount.units
    == eventual_fees_excess(lines)

  Tally.at(lines, end_of_time)
}

fn subtotal(lines: [Line], side: Side, closing: Date) -> Subtotal {
  Subtotal {
    goods: total(lines, side, closing, line => line.goods),
    fees: total(lines, side, closing, line => line.fees),
  }
}

fn total(lines: [Line], side: Side, closing: Date, part: fn(Line) -> Money) -> Money {
  Money {
    amount: lines.sum(line => if line.is_in_books(side, closing) { part(line).amount } else { 0 }),
    yen: lines.sum(line => if line.is_in_books(side, closing) { part(line).yen } else { 0 }),
  }
}

pub fn Tally.of(self, side: Side) -> Subtotal {
  if side == :seller { @seller } else { @buyer }
}

pub fn Tally.totals_agree(self) -> Bool { @seller.amount() == @buyer.amount() }

pub fn Tally.goods_agree(self) -> Bool { @seller.goods.amount == @buyer.goods.amount }

pub fn Tally.fees_agree(self) -> Bool { @seller.fees.amount == @buyer.fees.amount }

pub fn Tally.goods_gap(self) -> Int { @seller.goods.yen - @buyer.goods.yen }

pub fn Tally.fees_gap(self) -> Int { @seller.fees.yen - @buyer.fees.yen }

// The side that has booked the goods, if the other hasn't.
pub fn Tally.lone_side(self) -> Side? {
  if @seller.has_goods() == @buyer.has_goods() { return none }
  if @seller.has_goods() { Side.seller } else { Side.buyer }
}
