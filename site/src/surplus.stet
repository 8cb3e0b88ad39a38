// Finds what one side's books have at the close, and the other's seem to lack. lookalikes.stet then
// asks whether the other side has it under another number.
import time { Date }
import ./books { Explained, Statement }
import ./finding
import ./item { Item }
import ./keys { Key }
import ./line { Amount, Line, Side }
import ./show
import ./summary
import ./tally { Tally }

pub type Form =
  | document      // A document without a partner.
  | lot           // A lot that the buyer has no invoice line for.
  | lone_fee      // A fee without a partner.
  | extra_fees    // How much greater one side's fees are on an invoice, or on one lot.
  | fees_of_lots  // The same for all of an invoice's lots together, since one fee may cover them.

// A document or a lot, the item that it's in, and what an explanation calls it.
pub data Place { key: Key, item_id: Key, name: Text }

// It's in just one place, unless it's the fees of several lots.
pub data Surplus { form: Form, side: Side, amount: Amount, currency: Text, places: List<Place> }

// The documents and the lots that have no partner.
pub fn of_documents(statement: Statement) -> List<Surplus> {
  var found = List<Surplus>()
  for explained in statement.explained_items {
    item = explained.item
    if item.basis == :credited {
      for (key, lines) in invoice_and_notes(item) {
        found.push(of_document(item, key, lines, statement.closing) else continue)
      }
    } else if item.basis == :none_found or is_lone_lot(item) {
      found.push(of_document(item, item.id, item.lines, statement.closing) else continue)
    }
  }

  found
}

fn is_lone_lot(item: Item) -> Bool {
  item.lot is not none and not item.lines.any(line => line.is_invoice_of(:buyer))
}

// An invoice that's credited in full is one item with its notes, but none of them has a partner in
// the other ledger. This gives each one's key and lines, the invoice's first.
fn invoice_and_notes(item: Item) -> List<(Key, List<Line>)> {
  var documents = Map<Key, List<Line>>()
  for line in item.lines {
    key = if line.kind == :credit_note { keys.of_document(line) } else { item.id }
    documents.get_or_insert(key, []).push(line)
  }

  documents.map((key, lines) => (key, lines)).sorted_by(((key, _)) => (key != item.id, key))
}

// It's none until the document is in its side's books. A revaluation doesn't put it there.
fn of_document(item: Item, key: Key, lines: [Line], closing: Date) -> Surplus? {
  main = summary.main_line(lines)
  if not lines.any(line => line.kind != :revaluation and line.is_in_books(main.side, closing)) {
    return none
  }

  Surplus {
    form: if item.lot is none { :document } else { :lot },
    side: main.side,
    amount: Tally.at(lines, closing).of(main.side).amount(),
    currency: main.currency,
    places: [
      Place { key, item_id: item.id, name: show.reference(main.reference, item.lot?.shipped) },
    ],
  }
}

// In `on_invoices`, the total for an invoice's lots comes before each lot's own.
pub data Fees { alone: List<Surplus>, on_invoices: List<Surplus> }

pub fn of_fees(statement: Statement) -> Fees {
  var fees = Fees { alone: [], on_invoices: [] }, totals = Map<(Key, Side), Surplus>()
  for explained in statement.explained_items {
    (item, extra) = (explained.item, extra_fees(explained, statement.closing) else continue)
    if item.basis == :none_found and item.lines.all(line => line.goods.amount == 0) {
      fees.alone.push(Surplus { ..extra, form: :lone_fee })
    } else if item.lines.any(is_on_invoice) {
      if item.lot is some(lot) { add_lot(edit totals, lot.invoice, item, extra) }
      fees.on_invoices.push(extra)
    }
  }

  Fees { alone: fees.alone, on_invoices: totals.values() + fees.on_invoices }
}

fn is_on_invoice(line: Line) -> Bool {
  line.kind == :invoice or (line.kind == :fee and keys.names_an_invoice(line))
}

// A total goes by the invoice's own reference, without a shipment date.
fn add_lot(edit totals: Map<(Key, Side), Surplus>, invoice: Key, item: Item, extra: Surplus) {
  edit total = totals.get_or_insert((invoice, extra.side), Surplus {
    ..extra,
    form: :fees_of_lots,
    amount: 0,
    places: [],
  })

  total.amount += extra.amount
  total.places.push(Place {
    key: item.id,
    item_id: item.id,
    name: summary.main_line(item.lines).reference,
  })
}

// How much greater one side's fees are at the close, less what earlier corrections have settled.
fn extra_fees(explained: Explained, closing: Date) -> Surplus? {
  item = explained.item
  if item.lines.all(line => line.fees.amount == 0) { return none }

  charged = item.lines.filter(line => line.fees.amount != 0 and line.booked <= closing)
  if not finding.has_one_currency(charged) { return none }

  // If the totals agree, the other side has the fee in its goods.
  if finding.amounts_agree(item.lines, closing) { return none }

  now = Tally.at(item.lines, closing)
  yen_left = now.fees_gap() - (explained.uncorrected.fees - explained.layers.fees)
  if now.fees_agree() or now.fees_gap() == 0 or yen_left == 0 { return none }

  is_buyers = now.seller.fees.amount.abs() < now.buyer.fees.amount.abs()
  side = if is_buyers { Side.buyer } else { Side.seller }
  extra = now.of(side).fees.amount - now.of(side.other()).fees.amount

  // Fees are compared in their own currency, but a correction has only yen. So the amount that's
  // left is taken to be the same share of `extra` as `yen_left` is of the gap in fees.
  amount = Amount.units(try Int.of(i128(extra.units) * yen_left / now.fees_gap()))
  Surplus {
    form: :extra_fees,
    side,
    amount,
    currency: charged[0].currency,
    places: [Place { key: item.id, item_id: item.id, name: summary.name(item) }],
  }
}
