// Says in words why an item's gap is what it is.
import time { Date }
import ./books { Applied, Explained }
import ./finding { Diagnosis, has_one_currency, has_only_revaluations, has_payment }
import ./layers { Layers, max_rate_spread_percent }
import ./line { Amount, Line, Ownership, Side, revalued }
import ./lookalikes { Lookalike, Lookalikes }
import ./ownership { agreed_ownership, has_changed_hands }
import ./show
import ./summary
import ./tally { Tally }

pub const of_agreed_balance =
  "These are the items from earlier months that have no difference left, and no new line."

// What its lines say, what it may be the same as, and what earlier months have done about it.
pub fn tell_all(explained: Explained, closing: Date, usual: Ownership, alike: Lookalikes) -> Text {
  tell(Diagnosis(explained.item, closing), explained.uncorrected, closing, usual)
    + (alike.get(explained.item.id) else []).map(possible_double).join("")
    + explained.earlier.map(earlier_correction).join("")
    + (summary.differs_since(explained).map(day => " Differing since {show.date(day)}.") else "")
}

fn earlier_correction(applied: Applied) -> Text {
  (made, closing) = (applied.posted.correction, applied.posted.closing)
  told = " At {show.date(closing)} the {made.side.name} corrected {show.signed_yen(made.difference.yen)} "
    + "under {made.difference.layer.label}."
  if applied.excess == 0 { return told }
  "{told} Of that, {show.signed_yen(applied.excess)} is an excess over what that layer has, and comes off Unresolved."
}

fn tell(diagnosis: Diagnosis, layers: Layers, closing: Date, usual: Ownership) -> Text {
  lines = diagnosis.lines
  now = Tally.at(lines, closing)
  currency = lines[0].currency
  cause = match diagnosis.finding {
    :not_yet_booked => "Neither side had booked this by {show.day(closing)}."
    :amounts_agree if has_only_revaluations(lines) =>
      "This has no invoice in {currency} to join, so it’s all put down to exchange rates."
    :amounts_agree =>
      "Both sides have {show.amount(now.seller.amount(), currency)} in their books.{rates(layers)}"
    :fees_differ => "{fees(now, currency)}{rates(layers)}"
    :amounts_differ =>
      "The seller has booked {show.amount(now.seller.amount(), currency)} and the buyer "
        + "{show.amount(now.buyer.amount(), currency)}. The amounts differ in the document’s own currency, "
        + "so none of the gap is put down to exchange rates."
    :currencies_differ =>
      "The two sides have booked this in different currencies, so their amounts can’t be compared."
    :in_transit(side) => "The goods were on their way on {show.day(closing)}, and only the {side.name} had booked them. "
      + whose_goods(lines, closing, usual)
    :booked_apart =>
      "Some or all of this was booked before the close by one side, and after it by the other."
        + why_not_in_transit(lines, closing)
    :unmatched(side) => "Only the {side.name} has booked this.{why_not_in_transit(lines, closing)}"
    :cancelled(side) =>
      "The {side.name} has cancelled this invoice by crediting it in full.{left_over(layers)}"
  }

  cause
    + Side.all.map(side => revaluations(lines, side, closing)).join("")
    + later_totals(lines, layers, closing)
}

fn revaluations(lines: [Line], side: Side, closing: Date) -> Text {
  if not lines.any(line => line.kind == :revaluation and line.is_in_books(side, closing)) {
    return ""
  }

  " The {side.name}’s figure includes a revaluation of {show.yen(revalued(lines, side, closing))}."
}

fn possible_double(lookalike: Lookalike) -> Text {
  (own, other) = (lookalike.own, lookalike.other)
  (side, amount) = (other.side.name, show.amount(other.amount, other.currency))
  match own {
    :document
      | :lot => " It may be the {side}’s {other.name}, for {amount}, which has no partner either. So no correction is suggested."
        + if own == :lot or other.form == :lot {
          " To pair them, give both the same reference."
        } else {
          ""
        }
    :lone_fee => " It may be on {other.name}, where the {side}’s fees are greater by {amount}. So neither fee is suggested."
    :extra_fees | :fees_of_lots => " The difference in fees may be the {side}’s {other.name}, for {amount}, which has no partner. So neither fee is suggested."
  }
}

fn rates(layers: Layers) -> Text {
  if layers.unresolved != 0 {
    " The yen values are more than {max_rate_spread_percent}% apart, which is too far to blame on exchange rates."
  } else if layers.exchange != 0 {
    " Their exchange rates differ, which accounts for {show.yen(layers.exchange.abs())}."
  } else {
    ""
  }
}

fn left_over(layers: Layers) -> Text {
  if layers.unresolved == 0 { return "" }
  " The {show.yen(layers.unresolved.abs())} that’s left is unresolved."
}

fn fees(now: Tally, currency: Str) -> Text {
  opening = if now.seller.has_goods() { "The goods agree, but the" } else { "The" }
  (sold, bought) = (now.seller.fees.amount, now.buyer.fees.amount)
  "{opening} seller has booked {some_fees(sold, currency)}, while the buyer has booked {some_fees(bought, currency)}."
}

fn some_fees(amount: Amount, currency: Str) -> Text {
  if amount == 0 { "no fees" } else { "fees of {show.amount(amount, currency)}" }
}

fn whose_goods(lines: [Line], closing: Date, usual: Ownership) -> Text {
  point =
    agreed_ownership(lines, usual) else return "The ledgers disagree about when ownership passes."
  outcome = if has_changed_hands(lines, closing, usual) == true {
    "they had changed hands, and belong in both sets of books"
  } else {
    "they hadn’t changed hands, and were booked too early"
  }

  "Ownership passes {point.label}, so {outcome}."
}

// While only one side has booked the goods, the figures at the close don't show how the two differ.
fn later_totals(lines: [Line], layers: Layers, closing: Date) -> Text {
  early = Tally.at(lines, closing).lone_side() else return ""
  (later, currency) = (Tally.in_the_end(lines), lines[0].currency)
  if later.totals_agree() or not has_one_currency(lines) { return "" }

  is_booked_later =
    lines.any(line => line.side != early and line.kind != :revaluation and line.booked > closing)
  if not is_booked_later and layers.fees == 0 { return "" }
  " Once everything is booked, the seller has {show.amount(later.seller.amount(), currency)} "
    + "and the buyer {show.amount(later.buyer.amount(), currency)}."
}

fn why_not_in_transit(lines: [Line], closing: Date) -> Text {
  if has_payment(lines) { return " A payment is never in transit." }

  voyage = summary.voyage(lines)
  if voyage.arrived is some(day) and day <= closing {
    return " It isn’t in transit, since the goods arrived on {show.day(day)}."
  }

  if voyage.shipped is some(day) and day > closing {
    return " It isn’t in transit, since the goods didn’t leave until {show.day(day)}."
  }

  if voyage.shipped is none or voyage.arrived is none {
    " It can’t count as in transit without both a shipment date and an arrival date."
  } else {
    ""
  }
}
