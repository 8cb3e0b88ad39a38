// Splits one item's gap into layers. The brief's three rules are the claims on `explain`.
import time { Date }
import ./facts {
  absent_side_has_nothing, accepted_worth, are_near, booked, booked_goods, booked_goods_yen,
  booked_yen, eventual_fees_excess, eventual_goods, eventual_goods_excess, eventual_total_excess,
  fees_excess, fees_excess_in_yen, goods_excess, goods_excess_in_yen, goods_gap_at_sea,
  has_answered, is_disputed, is_one_currency, is_one_foreign_currency, is_sent_ahead, is_under_way,
  needs_a_person, opposite, revalued_yen, total_excess,
}
import ./finding { Finding, diagnose, has_only_revaluations }
import ./line { Line, Money, Side, balance, exact_gap, gap, revalued, yen_code }
import ./tally { Tally }

// Two valuations of one amount that are further apart than this are likelier to be a slip of the
// keyboard than a move in the market.
pub const max_rate_spread_percent = 20

pub table Layer | label: Str {
  transit       | "Goods in transit"
  exchange      | "Exchange rates"
  fees          | "Fees"
  dispute       | "Disputes"
  unresolved    | "Unresolved"
}

// Each is in yen, and is positive where the seller's figure is the higher.
pub data Layers {
  transit: Int = 0,
  exchange: Int = 0,
  fees: Int = 0,
  dispute: Int = 0,
  unresolved: Int = 0,
}

pub fn Layers.total(self) -> Int { @transit + @exchange + @fees + @dispute + @unresolved }

// The same for claims, whose numbers have no limit.
pub spec fn Layers.exact_total(self) -> Int {
  @transit + @exchange + @fees + @dispute + @unresolved
}

pub fn Layers.of(self, layer: Layer) -> Int {
  match layer {
    :transit => @transit
    :exchange => @exchange
    :fees => @fees
    :dispute => @dispute
    :unresolved => @unresolved
  }
}

// Takes an earlier correction off its own layer, as far as zero, and the excess off Unresolved.
// Returns that excess.
pub fn Layers.take_off(edit self, layer: Layer, yen: Int) -> Int {
  claim @exact_total() == (old self).exact_total() - yen
  claim is_within(self, old self)

  // There's an excess just if the layer didn't have the whole correction, and only that goes
  // elsewhere.
  spec before = old @of(layer)
  claim result
    == if is_between_zero_and(yen, before) {
      0
    } else if is_between_zero_and(before, yen) {
      yen - before
    } else {
      yen
    }

  claim every other: Layer {
    @of(other)
      == (old self).of(other)
        - (if other == layer { yen - result } else { 0 })
        - if other == :unresolved { result } else { 0 }
  }

  held = @of(layer)
  taken = yen.clamp(min(held, 0), max(held, 0))
  match layer {
    :transit => @transit -= taken
    :exchange => @exchange -= taken
    :fees => @fees -= taken
    :dispute => @dispute -= taken
    :unresolved => @unresolved -= taken
  }

  @unresolved -= yen - taken
  yen - taken
}

// Whether no layer but Unresolved has been created, enlarged or turned round.
pub spec fn is_within(layers: Layers, bound: Layers) -> Bool {
  is_between_zero_and(layers.transit, bound.transit)
    and is_between_zero_and(layers.exchange, bound.exchange)
    and is_between_zero_and(layers.fees, bound.fees)
    and is_between_zero_and(layers.dispute, bound.dispute)
}

spec fn is_between_zero_and(yen: Int, bound: Int) -> Bool { 0 <= yen <= bound or bound <= yen <= 0 }

pub fn explain(lines: [Line], closing: Date) -> Layers {
  // The explanations and the unresolved remainder equal the gap.
  claim result.exact_total() == exact_gap(lines, closing)

  // Rates are blamed only where both sides booked the same amount of one foreign currency. If a fee
  // is all that differs, they're blamed for the goods alone.
  claim if result.exchange != 0 { is_one_foreign_currency(lines) }
  claim if result.exchange != 0 and total_excess(lines, closing) != 0 {
    goods_excess(lines, closing) == 0 and result.exchange == goods_excess_in_yen(lines, closing)
  }

  // An item is in transit only if shipment and arrival straddle the closing date, by every record.
  claim if result.transit != 0 { is_under_way(lines, closing) }
  claim if result.transit != 0 {
    every line in lines { line.kind != :payment }
  }

  // The rules above would allow explaining nothing. But equal amounts are all exchange if their
  // rates are believable, and all unresolved if they aren't. Revaluations without an invoice are
  // all exchange, whatever their size.
  spec sold = booked_yen(lines, :seller, closing)
  spec bought = booked_yen(lines, :buyer, closing)
  claim if is_one_foreign_currency(lines) and total_excess(lines, closing) == 0 {
    result
      == if are_near(sold, bought) or every line in lines { line.kind == :revaluation } {
        Layers { exchange: sold - bought }
      } else {
        Layers { unresolved: sold - bought }
      }
  }

  // In yen too, equal amounts are never in transit, a fee or a dispute.
  claim if is_one_currency(lines) and total_excess(lines, closing) == 0 {
    result.transit == 0 and result.fees == 0 and result.dispute == 0
  }

  // A shipment at sea that only one side has recorded is all in transit.
  claim if (every line in lines { line.side == lines[0].side and line.kind != :payment })
      and is_under_way(lines, closing)
      and goods_excess(lines, closing) != 0
      and total_excess(lines, closing) != 0 {
    result == Layers { transit: sold - bought }
  }

  // Once the other side has a line too, no more is in transit than it accepts.
  claim if result.transit != 0 {
    is_sent_ahead(lines, :seller, closing) or is_sent_ahead(lines, :buyer, closing)
  }

  claim every early: Side {
    if is_sent_ahead(lines, early, closing) { splits_voyage(result, lines, early, closing) }
  }

  // Nobody is accused of a dispute over amounts that agree once everything has been booked.
  claim if result.dispute != 0 { is_one_currency(lines) and eventual_total_excess(lines) != 0 }
  claim (result.dispute != 0) == is_disputed(lines, closing)

  // Goods that both sides have booked, for amounts that differ and go on differing, are a dispute.
  // So is the rest of their gap, but for fees that differ too.
  claim if is_one_currency(lines)
      and booked_goods(lines, :seller, closing) != 0
      and booked_goods(lines, :buyer, closing) != 0
      and goods_excess(lines, closing) != 0
      and total_excess(lines, closing) != 0
      and eventual_goods_excess(lines) != 0
      and eventual_total_excess(lines) != 0 {
    fees = if fees_excess(lines, closing) == 0 { 0 } else { fees_excess_in_yen(lines, closing) }
    result.fees == fees
      and result.dispute == sold - bought - fees
      and result.transit == 0
      and result.exchange == 0
  }

  // If only the fees differ, they're the fee layer, and believable rates explain the goods.
  claim if is_one_currency(lines)
      and goods_excess(lines, closing) == 0
      and fees_excess(lines, closing) != 0 {
    result.fees == fees_excess_in_yen(lines, closing)
      and result.transit == 0
      and result.dispute == 0
      and if is_one_foreign_currency(lines)
          and are_near(
            booked_goods_yen(lines, :seller, closing),
            booked_goods_yen(lines, :buyer, closing),
          ) {
            result.exchange == goods_excess_in_yen(lines, closing)
          } else {
            result.exchange == 0
          }
  }

  // What no rule explains is left unresolved, all of it.
  claim if needs_a_person(lines, closing) { result == Layers { unresolved: sold - bought } }

  proof gap_is_difference_of_sides(lines, closing)
  proof absent_side_has_nothing(lines, :seller, closing)
  proof absent_side_has_nothing(lines, :buyer, closing)
  split_gap(diagnose(lines, closing), lines, closing)
}

// What the finding doesn't account for is unresolved.
pub fn split_gap(finding: Finding, lines: [Line], closing: Date) -> Layers {
  claim result.exact_total() == exact_gap(lines, closing)

  var layers = match finding {
    :amounts_agree if has_only_revaluations(lines) and is_foreign(lines) => Layers {
      exchange: gap(lines, closing),
    }
    :amounts_agree => Layers {
      exchange: rate_effect(
        lines,
        balance(lines, :seller, closing),
        balance(lines, :buyer, closing),
      ),
    }
    :fees_differ => fee_layers(lines, Tally.at(lines, closing))
    :amounts_differ => dispute_layers(Tally.at(lines, closing))
    :in_transit(side) => transit_layers(lines, closing, side)
    :not_yet_booked
      | :currencies_differ
      | :booked_apart
      | :unmatched(_)
      | :cancelled(_) => Layers {}
  }

  layers.unresolved = gap(lines, closing) - layers.total()
  layers
}

// The difference between two valuations of the same amount, if exchange rates could account for it.
fn rate_effect(lines: [Line], seller_yen: Int, buyer_yen: Int) -> Int {
  difference = seller_yen - buyer_yen
  smaller = min(seller_yen.abs(), buyer_yen.abs())
  is_plausible = i128(difference.abs()) * 100 <= i128(smaller) * max_rate_spread_percent
  if is_plausible and is_foreign(lines) { difference } else { 0 }
}

fn is_foreign(lines: [Line]) -> Bool { lines.all(line => line.currency != yen_code) }

// The goods agree, so rates may still be blamed for those.
fn fee_layers(lines: [Line], now: Tally) -> Layers {
  Layers {
    exchange: rate_effect(lines, now.seller.goods.yen, now.buyer.goods.yen),
    fees: now.fees_gap(),
  }
}

// Until the amounts are agreed, whatever the rates contribute stays part of the dispute.
fn dispute_layers(now: Tally) -> Layers {
  fees = if now.fees_agree() { 0 } else { now.fees_gap() }
  Layers { fees, dispute: now.goods_gap() + now.fees_gap() - fees }
}

// Only what the other side goes on to book is in transit, so a voyage can't hide a dispute.
fn transit_layers(lines: [Line], closing: Date, early_side: Side) -> Layers {
  claim splits_voyage(result, lines, early_side, closing)

  (now, in_the_end) = (Tally.at(lines, closing), Tally.in_the_end(lines))
  late = in_the_end.of(early_side.other())
  sign = if early_side == :seller { 1 } else { -1 }

  // The late side has no goods to revalue yet, so any revaluation of its own is left unresolved.
  goods_gap = now.goods_gap() + sign * revalued(lines, early_side.other(), closing)
  if in_the_end.totals_agree() { return Layers { transit: goods_gap + now.fees_gap() } }

  // With nothing to compare yet, the early side's document is taken as it stands. But a document
  // that's booked after the close, and leaves no goods, says that none were accepted.
  early = now.of(early_side)
  is_answered = lines.any(
    line => line.side != early_side
      and line.kind is not (:fee | :revaluation)
      and line.booked > closing
  )
  if not late.has_goods() and not is_answered {
    return Layers { transit: sign * early.yen(), fees: now.fees_gap() - sign * early.fees.yen }
  }

  accepted = sign * accepted_yen(early.goods, late.goods)
  fees = if in_the_end.fees_agree() { 0 } else { now.fees_gap() }
  Layers { transit: accepted + now.fees_gap() - fees, fees, dispute: goods_gap - accepted }
}

// The part of `claimed` that `accepted` covers, at the claimant's own rate.
fn accepted_yen(claimed: Money, accepted: Money) -> Int {
  claim result == accepted_worth(claimed.yen, claimed.amount.units, accepted.amount.units)

  if (claimed.amount < 0) != (accepted.amount < 0) { return 0 }
  (part, whole) = (accepted.amount.units.abs(), claimed.amount.units.abs())
  if part >= whole { claimed.yen } else { Int(i128(claimed.yen) * part / whole) }
}

// How a gap is split while the goods are under way, and only `early` has booked them.
spec fn splits_voyage(layers: Layers, lines: [Line], early: Side, closing: Date) -> Bool {
  late = opposite(early)
  sign = if early == :seller { 1 } else { -1 }
  (goods_gap, fees_gap) =
    (goods_gap_at_sea(lines, early, closing), fees_excess_in_yen(lines, closing))
  if layers.exchange != 0 { return false }
  if eventual_total_excess(lines) == 0 {
    return layers.transit == goods_gap + fees_gap and layers.fees == 0 and layers.dispute == 0
  }

  if not has_answered(lines, late, closing) {
    return layers.transit == sign * booked_yen(lines, early, closing)
      and layers.fees == -sign * booked(lines, late, closing, line => line.fees.yen)
      and layers.dispute == 0
  }

  accepted = sign * accepted_worth(
    booked_goods_yen(lines, early, closing),
    booked_goods(lines, early, closing),
    eventual_goods(lines, late),
  )
  layers.dispute == goods_gap - accepted
    and layers.fees == (if eventual_fees_excess(lines) == 0 { 0 } else { fees_gap })
    and layers.transit == accepted + fees_gap - layers.fees
}

// The harm, in the accountant's words: if one side has booked goods that are at sea, and the other
// goes on to book less of them, the shortfall is a dispute already, at the first side's own rate.
pub proof fn voyage_hides_no_dispute(lines: [Line], early: Side, closing: Date) {
  spec late = opposite(early)
  spec claimed = booked_goods(lines, early, closing).abs()
  spec accepted = eventual_goods(lines, late).abs()
  spec worth = booked_goods_yen(lines, early, closing).abs()

  require is_sent_ahead(lines, early, closing)
  require booked_goods_yen(lines, late, closing) == revalued_yen(lines, late, closing)
  require 0 < accepted < claimed and eventual_total_excess(lines) != 0

  claim if explain(lines, closing) returns layers {
    layers.dispute.abs() * claimed >= worth * (claimed - accepted)
  }

  shortfall_is_left(
    booked_goods_yen(lines, early, closing),
    booked_goods(lines, early, closing),
    eventual_goods(lines, late),
  )
}

proof fn shortfall_is_left(yen: Int, claimed: Int, accepted: Int) {
  require accepted.abs() < claimed.abs()
  claim (yen - accepted_worth(yen, claimed, accepted)).abs() * claimed.abs()
    >= yen.abs() * (claimed.abs() - accepted.abs())
}

pub proof fn gap_is_difference_of_sides(lines: [Line], closing: Date) {
  claim exact_gap(lines, closing)
    == booked_yen(lines, :seller, closing) - booked_yen(lines, :buyer, closing)

  if lines.size > 0 { gap_is_difference_of_sides(lines[..lines.size - 1], closing) }
}
