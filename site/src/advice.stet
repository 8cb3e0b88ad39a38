// Suggests which side should make a correction.
import time { Date }
import ./books { Explained, Item, Statement }
import ./corrections { Assignments, differences_in }
import ./finding
import ./layers { Layer }
import ./line { Amount, Line, Ownership, Side }
import ./ownership { has_changed_hands }
import ./pairing
import ./summary
import ./tally { Tally }

// Two amounts may be one shipment's if they differ by no more than this much of the seller's.
const max_lookalike_percent = 5

// A dispute gets no suggestion, since only the two companies can say who's right.
fn suggest(lines: [Line], layer: Layer, closing: Date, usual: Ownership) -> Side? {
  claim if layer == :dispute { result is none }

  now = Tally.at(lines, closing)
  match layer {
    :transit => side_out_of_step(lines, closing, usual)
    :exchange => Side.buyer
    :fees => if now.seller.fees.yen.abs() < now.buyer.fees.yen.abs() {
      Side.seller
    } else {
      Side.buyer
    }
    :dispute => none
    :unresolved => {
      if not Tally.in_the_end(lines).totals_agree() { return none }
      if finding.has_one_currency(lines) { side_out_of_step(lines, closing, usual) } else { none }
    }
  }
}

// If the goods have changed hands, one side is late. If they haven't, the other is early.
fn side_out_of_step(lines: [Line], closing: Date, usual: Ownership) -> Side? {
  booked_by = try Tally.at(lines, closing).lone_side()
  if try has_changed_hands(lines, closing, usual) { booked_by.other() } else { booked_by }
}

// What one side's books have at the close, and the other's don't: a document without a partner, or
// more fees on an invoice.
pub data Unpaired {
  item_id: Text,
  name: Text,
  is_lot: Bool,
  side: Side,
  amount: Amount,
  currency: Text,
}

// A lot has no partner until the buyer has an invoice line for it.
fn Unpaired.of(item: Item, closing: Date) -> Unpaired? {
  is_lone_lot = item.lot is not none and not item.lines.any(line => line.is_invoice_of(:buyer))
  if item.basis != :none_found and not is_lone_lot { return none }

  main = summary.main_line(item.lines)
  is_booked =
    item.lines.any(line => line.kind != :revaluation and line.is_in_books(main.side, closing))
  if not is_booked { return none }
  Unpaired {
    item_id: item.id,
    name: summary.name(item),
    is_lot: is_lone_lot,
    side: main.side,
    amount: Tally.at(item.lines, closing).of(main.side).amount(),
    currency: main.currency,
  }
}

// Two documents without partners, which may be one shipment under two numbers.
pub data Lookalike { own: Unpaired, other: Unpaired }

// The nearest for each item that has any, by the item's id.
pub fn lookalikes(statement: Statement) -> Map<Text, Lookalike> {
  unpaired = statement.entries.flat_map(entry => unpaired_in(entry.item, statement.closing))
  var found = nearest_alike(unpaired, unpaired)
  for entry in statement.entries {
    if entry.item.basis != :credited or found.has(entry.item.id) { continue }
    note = entry.item.documents.map(key => key).filter(key => found.has(key)).min() else continue
    found[entry.item.id] = found[note]
  }

  found
}

// An invoice that's credited in full still has no partner in the other ledger, nor have its notes.
fn unpaired_in(item: Item, closing: Date) -> List<Unpaired> {
  if item.basis != :credited { return [Unpaired.of(item, closing) else return []] }

  var parts = Map<Text, Item>()
  for line in item.lines {
    id = if line.kind == :credit_note { pairing.document_key(line) } else { item.id }
    parts.get_or_insert(id, Item { id, basis: :none_found, lot: none, lines: [] }).lines.push(line)
  }

  parts.values().filter_map(part => Unpaired.of(part, closing))
}

// For each of `owns`, the nearest of the other side's `candidates` that's like it.
fn nearest_alike(owns: [Unpaired], candidates: [Unpaired]) -> Map<Text, Lookalike> {
  var by_amount = Map<(Side, Text), List<Unpaired>>()
  for one in candidates.sorted_by(one => (one.amount, one.item_id[..])) {
    by_amount.get_or_insert((one.side, one.currency), []).push(one)
  }

  var found = Map<Text, Lookalike>()
  for own in owns {
    others = by_amount.get((own.side.other(), own.currency)) else continue
    above = others.partition_point(other => other.amount < own.amount)
    neighbors = others[max(above - 1, 0)..min(above + 1, others.size)]
    nearest = neighbors
      .filter(other => are_alike(own, other))
      .min_by(other => (other.amount - own.amount).abs())
    found[own.item_id] = Lookalike { own, other: nearest else continue }
  }

  found
}

fn are_alike(a: Unpaired, b: Unpaired) -> Bool {
  sellers = if a.side == :seller { a.amount } else { b.amount }
  apart = (a.amount - b.amount).abs()
  i128(apart.units) * 100 <= i128(sellers.abs().units) * max_lookalike_percent
}

// A fee without a partner, and an invoice on which the other side's fees are greater by about as
// much, may have one fee between them. This gives each its nearest, by the item's id.
pub fn fee_lookalikes(statement: Statement) -> Map<Text, Lookalike> {
  var alone = List<Unpaired>(), on_invoices = List<Unpaired>(), lots = List<Unpaired>()
  for entry in statement.entries {
    extra = extra_fees(entry, statement.closing) else continue
    if is_lone_fee(entry.item) {
      alone.push(extra)
    } else if entry.item.lines.any(pairing.is_on_invoice) {
      on_invoices.push(extra)
      if extra.is_lot {
        lots.push(Unpaired { ..extra, name: summary.main_line(entry.item.lines).reference })
      }
    }
  }

  on_invoices.append(with_totals(lots))
  var found = nearest_alike(on_invoices, alone)
  for id, lookalike in nearest_alike(alone, on_invoices) { found[id] = lookalike }
  found
}

pub fn is_lone_fee(item: Item) -> Bool {
  item.basis == :none_found and item.lines.all(line => line.goods.amount == 0)
}

// How much greater one side's fees are at the close, less what earlier corrections have settled.
fn extra_fees(entry: Explained, closing: Date) -> Unpaired? {
  lines = entry.item.lines
  if lines.all(line => line.fees.amount == 0) { return none }

  // If the totals agree, the other side has the fee in its goods.
  charged = lines.filter(line => line.fees.amount != 0 and line.booked <= closing)
  if not finding.has_one_currency(charged) or finding.diagnose(lines, closing) == :amounts_agree {
    return none
  }

  now = Tally.at(lines, closing)
  yen_left = now.fees_gap() - (entry.uncorrected.fees - entry.layers.fees)
  if now.fees_agree() or now.fees_gap() == 0 or yen_left == 0 { return none }

  side = if now.seller.fees.amount.abs() < now.buyer.fees.amount.abs() {
    Side.buyer
  } else {
    Side.seller
  }

  extra = now.of(side).fees.amount - now.of(side.other()).fees.amount
  Unpaired {
    item_id: entry.item.id,
    name: summary.name(entry.item),
    is_lot: entry.item.lot is not none,
    side,
    amount: Amount.units(try Int.of(i128(extra.units) * yen_left / now.fees_gap())),
    currency: charged[0].currency,
  }
}

// One fee may cover all of an invoice's lots, so this gives each lot the total of them all.
fn with_totals(lots: [Unpaired]) -> List<Unpaired> {
  var totals = Map<(Text, Side), Amount>()
  for lot in lots {
    totals.get_or_insert((pairing.invoice_of_lot(lot.item_id), lot.side), 0) += lot.amount
  }

  lots.map(lot => Unpaired {
    ..lot,
    amount: totals[(Text(pairing.invoice_of_lot(lot.item_id)), lot.side)],
  })
}

// Whether a layer has any of the item's difference in fees. Goods that are at sea, or booked late,
// can have their fees with them.
fn has_fees(entry: Explained, layer: Layer, closing: Date) -> Bool {
  is_apart = entry.uncorrected.fees == Tally.at(entry.item.lines, closing).fees_gap()
  layer == :fees or (layer != :exchange and not is_apart)
}

// A suggested side for each difference that has one, and hasn't been assigned.
pub fn suggestions(statement: Statement, assigned: Assignments, usual: Ownership) -> Assignments {
  claim every difference, _ in result { not assigned.has(difference) }
  claim every difference, _ in result { difference.layer != :dispute }

  // Nobody is told to correct a cancelled invoice.
  claim every difference, _ in result {
    any entry in statement.entries {
      entry.item.id == difference.item_id and not entry.item.is_cancelled(statement.closing)
    }
  }

  (held_back, fees_held_back) = (lookalikes(statement), fee_lookalikes(statement))
  var suggested: Assignments = Map()
  for entry in statement.entries {
    // The other side may have it under another number, and would then book it twice.
    if held_back.has(entry.item.id) { continue }
    if entry.item.is_cancelled(statement.closing) { continue }

    for difference in differences_in(entry) {
      if assigned.has(difference) { continue }
      if fees_held_back.has(entry.item.id)
          and has_fees(entry, difference.layer, statement.closing) {
        continue
      }

      lines = entry.item.lines_to_explain(statement.closing)
      suggested[difference] =
        suggest(lines, difference.layer, statement.closing, usual) else continue
    }
  }

  suggested
}
