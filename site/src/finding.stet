// Decides what kind of disagreement an item is on the closing date.
import time { Date }
import ./facts { is_cancelled, is_one_currency, is_sent_ahead, is_under_way, needs_a_person }
import ./item { Item }
import ./line { Line, Side, exact_gap, outward }
import ./tally { Tally }

// Where a case holds a side, that's the one that has booked the goods.
pub type Finding =
  | not_yet_booked
  | amounts_agree
  | fees_differ
  | amounts_differ
  | currencies_differ
  | in_transit(Side)
  | booked_apart
  | unmatched(Side)
  | cancelled(Side)

// What an item is, and the lines that show it. Its layers, its suggestions and its story all follow
// from these two.
pub data Diagnosis { finding: Finding, lines: List<Line> }

// Later lines usually show how a difference ends. But a later credit note isn't the other side's
// answer, so an invoice that's credited in full goes by what's booked so far, once anything is.
pub fn Diagnosis.new(item: Item, closing: Date) -> Diagnosis {
  claim (result.finding is :cancelled(_)) == is_cancelled(item, closing)
  claim if not is_cancelled(item, closing) { result.finding == diagnose(result.lines, closing) }

  // Only an invoice that's credited in full leaves any line out, and then just its later ones.
  claim if item.basis != :credited { result.lines == item.lines }
  claim exact_gap(result.lines, closing) == exact_gap(item.lines, closing)
  claim every line in item.lines {
    if line.booked <= closing { result.lines.has(line) }
  }

  claim every line in result.lines { item.lines.has(line) }
  claim if item.basis == :credited and any line in item.lines { line.booked <= closing } {
    every line in result.lines { line.booked <= closing }
  }

  if item.basis != :credited or item.lines.all(line => line.booked > closing) {
    return Diagnosis { finding: diagnose(item.lines, closing), lines: item.lines }
  }

  lines = item.lines.filter(line => line.booked <= closing)
  side = cancelled_by(item, closing)
    else return Diagnosis { finding: diagnose(lines, closing), lines }
  Diagnosis { finding: :cancelled(side), lines }
}

// The side of an invoice that's credited in full, once it has booked all of that.
fn cancelled_by(credited: Item, closing: Date) -> Side? {
  side = try credited.lines.first_where(line => line.kind == :invoice)?.side
  is_to_come = credited.lines.any(
    line => line.side == side and line.kind != :revaluation and line.booked > closing
  )
  if is_to_come { none } else { side }
}

// Goes by the lines alone, which don't show whether pairing found them to cancel out.
pub fn diagnose(lines: [Line], closing: Date) -> Finding {
  claim every side: Side {
    (result == :in_transit(side)) == is_sent_ahead(lines, side, closing)
  }

  claim if needs_a_person(lines, closing) {
    result is :not_yet_booked | :currencies_differ | :booked_apart | :unmatched(_)
  }

  if lines.all(line => line.booked > closing) { return :not_yet_booked }

  now = Tally.at(lines, closing)
  is_comparable = has_one_currency(lines)
  if is_comparable and now.totals_agree() { return :amounts_agree }

  in_the_end = Tally.in_the_end(lines)
  if now.lone_side() is some(side) {
    if straddles(lines, closing) and not has_payment(lines) {
      is_alone = lines.all(line => line.side == side)
      return if is_comparable or is_alone { :in_transit(side) } else { :currencies_differ }
    }

    return if in_the_end.of(side.other()).has_goods() { :booked_apart } else { :unmatched(side) }
  }

  if not is_comparable { return :currencies_differ }
  if now.goods_agree() { return :fees_differ }
  if in_the_end.goods_agree() or in_the_end.totals_agree() { return :booked_apart }
  :amounts_differ
}

pub fn amounts_agree(lines: [Line], closing: Date) -> Bool {
  has_one_currency(lines) and Tally.at(lines, closing).totals_agree()
}

pub fn has_one_currency(lines: [Line]) -> Bool {
  claim result == is_one_currency(lines)

  lines.all(line => line.currency == lines[0].currency)
}

// A payment has no dates of its own, but can be paired by hand with a document that has.
pub fn has_payment(lines: [Line]) -> Bool { lines.any(line => line.kind == :payment) }

pub fn has_only_revaluations(lines: [Line]) -> Bool { lines.all(line => line.kind == :revaluation) }

// Whether the goods had left, and hadn't arrived, when the books closed. Both dates have to be
// known, and if the ledgers give different ones, this has to hold for all of them.
fn straddles(lines: [Line], closing: Date) -> Bool {
  claim result == is_under_way(lines, closing)

  dated = outward(lines)
  dated.any(line => line.shipped is not none)
    and dated.any(line => line.arrived is not none)
    and not dated.any(line => line.shipped is some(day) and day > closing)
    and not dated.any(line => line.arrived is some(day) and day <= closing)
}
