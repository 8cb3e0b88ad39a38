// Proposes which lines belong together. Whatever it proposes, books.stet keeps the totals right.
import json { Json }
import time { Date }
import ./keys { Key, Lot }
import ./line { Amount, Kind, Line, Side }
import ./lots

// Documents with different references are paired by their amount only this close together.
pub const max_days_apart = 45

pub table Basis | label: Str {
  none_found    | "In one ledger only"
  reference     | "Paired by reference"
  currencies    | "Paired across currencies"
  amount        | "Paired by amount"
  netted        | "Credit note netted"
  hand          | "Paired by hand"
  no_invoice    | "No invoice to join"
  credited      | "Credited in full"
}

// What the accountant has decided, by the documents' keys. `pairs` is from the seller's to the
// buyer's.
pub data Choices { pairs: Map<Key, Key> = Map(), kept_apart: Set<Key> = Set() }
pub Choices is Json

// Two documents that were one item when last month was signed. That item had the host's key.
pub data SignedPair { host: Key, guest: Key, basis: Basis }

// The key of a line's document, the item that it goes in, and why. Only an invoice that's paired by
// reference is ever split into lots.
pub data Placement { document: Key, item_id: Key, basis: Basis, lot: Lot? = none }
  where @lot is none or @basis == :reference

// All the lines that have one key. `side` is none if both ledgers have the document. `first` is the
// line that stands for them, by `precedence`.
data Document { first: Line, side: Side?, seller_excess: Amount = 0, placement: Placement }

// A fee that the two ledgers put with different invoices, or only one with any, stands by itself.
fn document_keys(lines: [Line]) -> List<Key> {
  claim result.size == lines.size

  fees = lines.filter(line => line.kind == :fee)
  listed = Set.of(fees.map(fee => (fee.side, keys.of_lone_fee(fee), keys.of_document(fee))))
  var unmatched = Set<(Side, Key)>()
  for (side, own, invoice) in listed {
    if not listed.has((side.other(), own, invoice)) { unmatched.add((side, own)) }
  }

  lines.map(line => {
    key = keys.of_document(line)
    if line.kind != :fee { return key }
    (other, own) = (line.side.other(), keys.of_lone_fee(line))
    if unmatched.has((other, own)) and not listed.has((other, own, key)) { own } else { key }
  })
}

// Returns a placement for each line, in order.
pub fn propose(lines: [Line], choices: Choices, signed: [SignedPair] = []) -> List<Placement> {
  claim result.size == lines.size

  // Every other line is placed as it would be if there were no revaluations.
  claim if pair_up(lines.filter(line => line.kind != :revaluation), choices, signed) returns alone {
    every at, line in lines {
      if line.kind != :revaluation { result[at] == alone[others_before(lines, at)] }
    }
  }

  others = lines.filter(line => line.kind != :revaluation)
  paired = pair_up(others, choices, signed)
  revalued = place_revaluations(lines.filter(line => line.kind == :revaluation), others, paired)
  var placements = List<Placement>(), next = 0
  for at, line in lines {
    invariant placements.size == at and next == others_before(lines, at)
    invariant every done in 0..at {
      if lines[done].kind != :revaluation { placements[done] == paired[others_before(lines, done)] }
    }

    if line.kind == :revaluation {
      placements.push(revalued[at - next])
    } else {
      placements.push(paired[next])
      next += 1
    }
  }

  placements
}

spec fn others_before(lines: [Line], at: Int) -> Int {
  lines[..at].count(line => line.kind != :revaluation)
}

// Each goes with its invoice, or else with those that have its reference and currency.
fn place_revaluations(
  revaluations: [Line],
  others: [Line],
  paired: [Placement],
) -> List<Placement> {
  if revaluations.is_empty() { return [] }

  // Of an invoice's lots, only the first is under the invoice's key.
  var invoices = Map<Key, Placement>()
  for at, line in others {
    if line.kind == :invoice { invoices[paired[at].document] = paired[at] }
  }

  for key in spoiled_by(revaluations, others, paired) { _ = invoices.swap_remove(key) }
  line_keys = revaluations.map(keys.of_document)
  var placements = List<Placement>(), items = Map<Key, Set<Key>>()
  for at, key in line_keys {
    placement = invoices.get(keys.of_target(revaluations[at]))
      else Placement { document: key, item_id: key, basis: :no_invoice }
    items.get_or_insert(key, Set()).add(placement.item_id)
    placements.push(placement)
  }

  // Notes follow a key, which only one item may have. But one reference may revalue many invoices.
  for at, key in line_keys {
    if items[key].size == 1 { placements[at].document = key }
  }

  placements
}

// The invoices whose lots wouldn't pass the check for false disputes with their revaluations.
fn spoiled_by(revaluations: [Line], others: [Line], paired: [Placement]) -> List<Key> {
  var in_lots = Map<Key, List<Line>>()
  for at, line in others {
    if paired[at].lot is some(lot) { in_lots.get_or_insert(lot.invoice, []).push(line) }
  }

  for line in revaluations {
    if edit in_lots.get(keys.of_target(line)) is some(lines) { lines.push(line) }
  }

  in_lots.keys().filter(key => lots.split(in_lots[key]) is none)
}

fn pair_up(lines: [Line], choices: Choices, signed: [SignedPair]) -> List<Placement> {
  claim result.size == lines.size

  line_keys = document_keys(lines)
  var documents = collect(lines, line_keys)
  keep_signed(edit documents, choices, signed)
  pair_by_hand(edit documents, choices)
  pair_alike(edit documents, choices, :amount, credit_likeness)
  net_credit_notes(edit documents, choices)
  pair_alike(edit documents, choices, :currencies, reference_likeness)
  pair_alike(edit documents, choices, :amount, amount_likeness)
  join_credited(edit documents, choices, lines, line_keys)
  var placements = line_keys.map(key => documents[key].placement)
  split_into_lots(edit placements, lines)
  placements
}

// An invoice that has a credit note netted against it has another basis, and so stays whole. The
// first lot keeps the invoice's key, and with it any note on the whole invoice.
fn split_into_lots(edit placements: [Placement], lines: [Line]) {
  var paired = Map<Key, List<Int>>()
  for at, placement in placements {
    if placement.basis == :reference { paired.get_or_insert(placement.document, []).push(at) }
  }

  for key, positions in paired {
    days = lots.split(positions.map(at => lines[at])) else continue
    first = days.min()
    for at, day in days {
      lot = Lot { invoice: key, shipped: day }
      id = lot.key()
      placements[positions[at]] = Placement {
        document: if day == first { key } else { id },
        item_id: id,
        basis: :reference,
        lot,
      }
    }
  }
}

fn collect(lines: [Line], line_keys: [Key]) -> Map<Key, Document> {
  var documents = Map<Key, Document>()
  for at, line in lines {
    placement = Placement { document: line_keys[at], item_id: line_keys[at], basis: :none_found }
    edit document =
      documents.get_or_insert(line_keys[at], Document { first: line, side: line.side, placement })
    document.seller_excess += if line.side == :seller { line.amount() } else { -line.amount() }
    if precedence(line) < precedence(document.first) {
      (document.first, document.side) = (line, line.side)
    }
  }

  // A fee that only names an invoice isn't that invoice, which may be there under another number.
  for at, line in lines {
    edit document = documents[line_keys[at]]
    only_names_it =
      line.kind == :fee and document.first.kind != :fee and keys.of_lone_fee(line) != line_keys[at]
    if line.side != document.first.side and not only_names_it {
      document.side = none
      document.placement.basis = :reference
    }
  }

  documents
}

// An invoice comes before its fees, and nothing depends on the order of the rows.
fn precedence(line: Line) -> (Bool, Date, Str, Str) {
  (line.kind == :fee, line.booked, line.reference, line.applies_to)
}

fn Document.is_loose(self) -> Bool { @placement.basis == :none_found }

fn join(edit documents: Map<Key, Document>, host: Key, guest: Key, basis: Basis) {
  documents[host].placement.basis = basis
  documents[guest].placement = Placement { document: guest, item_id: host, basis }
}

// These come first, so that no new line can break one, or be a third candidate beside it.
fn keep_signed(edit documents: Map<Key, Document>, choices: Choices, signed: [SignedPair]) {
  for pair in signed {
    if not documents.has(pair.host) or choices.overrules(pair) { continue }
    guest = documents.get(pair.guest) else continue

    // A new credit note is netted against what the signed ones have left of its invoice.
    documents[pair.host].seller_excess += guest.seller_excess
    join(edit documents, pair.host, pair.guest, pair.basis)
  }
}

// The documents of a pair that was made by hand are kept apart from all others.
fn Choices.overrules(self, pair: SignedPair) -> Bool {
  if pair.basis == :hand { return @pairs.get(pair.host) != pair.guest }
  @kept_apart.has(pair.host) or @kept_apart.has(pair.guest)
}

// A choice is ignored while the ledgers don't have both of its documents, each on its own.
fn pair_by_hand(edit documents: Map<Key, Document>, choices: Choices) {
  for sold, bought in choices.pairs {
    if is_loose_on(documents, sold, :seller) and is_loose_on(documents, bought, :buyer) {
      join(edit documents, sold, bought, :hand)
    }
  }
}

fn is_loose_on(documents: Map<Key, Document>, key: Key, side: Side) -> Bool {
  documents.get(key) is some(document) and document.is_loose() and document.side == side
}

// One side may book an invoice and its credit notes, while the other books what's left of it.
fn net_credit_notes(edit documents: Map<Key, Document>, choices: Choices) {
  var notes = Map<Key, List<Key>>()
  for key, note in documents {
    if note.is_loose() and note.first.kind == :credit_note and not choices.kept_apart.has(key) {
      notes.get_or_insert(keys.of_target(note.first), []).push(key)
    }
  }

  for invoice_key, line_keys in notes {
    invoice = documents.get(invoice_key) else continue
    if invoice.side is not none or choices.kept_apart.has(invoice_key) { continue }

    // One that's in a signed pair stays as it is, though both ledgers now have it.
    if invoice.placement.basis is not (:reference | :netted) { continue }
    for key in taken_off(invoice, line_keys, documents) {
      join(edit documents, invoice_key, key, :netted)
    }
  }
}

// The notes that account for an invoice's difference: all those up to some day, or else just one.
fn taken_off(invoice: Document, line_keys: [Key], documents: Map<Key, Document>) -> List<Key> {
  notes = line_keys.sorted_by(key => precedence(documents[key].first))
  var left_over = invoice.seller_excess, count = 0
  for at, key in notes {
    left_over += documents[key].seller_excess
    if left_over == 0 { count = at + 1 }
  }

  if count > 0 { return notes[..count] }
  [notes.first_where(key => documents[key].seller_excess == -invoice.seller_excess) else return []]
}

// One side may cancel an invoice that the other never booked. This comes after all the pairing, so
// that it changes no other document's.
fn join_credited(
  edit documents: Map<Key, Document>,
  choices: Choices,
  lines: [Line],
  line_keys: [Key],
) {
  var totals = Map<Key, Amount>(), for_several = Set<Key>()
  for at, line in lines {
    document = documents[line_keys[at]]
    if not document.is_loose() or line.side != document.side { continue }
    totals.get_or_insert(line_keys[at], 0) += line.amount()
    if line.kind == :credit_note and keys.of_target(line) != keys.of_target(document.first) {
      for_several.add(line_keys[at])
    }
  }

  var notes = Map<Key, List<Key>>()
  for key, _ in totals {
    note = documents[key].first
    if note.kind == :credit_note
        and not for_several.has(key)
        and is_loose_on(documents, keys.of_target(note), note.side) {
      notes.get_or_insert(keys.of_target(note), []).push(key)
    }
  }

  for invoice, credits in notes {
    if documents[invoice].first.kind != :invoice { continue }
    if totals[invoice] + credits.sum(key => totals[key]) != 0 { continue }

    // Either of them alone may have been set apart from some other document.
    if choices.kept_apart.has(invoice) and credits.any(key => choices.kept_apart.has(key)) {
      continue
    }

    for key in credits { join(edit documents, invoice, key, :credited) }
  }
}

// Pairs two loose documents that look alike, but only if no third one does.
fn pair_alike(
  edit documents: Map<Key, Document>,
  choices: Choices,
  basis: Basis,
  likeness: fn(Document) -> Text?,
) {
  var alike = Map<Text, List<Key>>()
  for key, document in documents {
    if document.is_loose() and not choices.kept_apart.has(key) {
      alike.get_or_insert(likeness(document) else continue, []).push(key)
    }
  }

  for _, line_keys in alike {
    [first, second] = line_keys else continue
    (a, b) = (documents[first], documents[second])
    days_apart = time.days_between(a.first.booked, b.first.booked).abs()
    if a.side == b.side or (basis == :amount and days_apart > max_days_apart) { continue }
    join(edit documents, first, second, basis)
  }
}

// This finds a credit note that both sides have, which mustn't be netted against its invoice.
fn credit_likeness(document: Document) -> Text? {
  if document.first.kind != :credit_note { return none }
  "{try amount_likeness(document)}:{keys.bare_reference(keys.target(document.first))}"
}

// This finds a document that the two sides have booked in different currencies.
fn reference_likeness(document: Document) -> Text? {
  "{document.first.kind.name}:{keys.bare_reference(document.first.reference)}"
}

fn amount_likeness(document: Document) -> Text? {
  amount = if document.side == :seller { document.seller_excess } else { -document.seller_excess }
  "{document.first.kind.name}:{amount}:{document.first.currency}"
}

pub fn Choices.pair(edit self, sold: Line, bought: Line) {
  @separate(Set.of([keys.of_document(sold), keys.of_document(bought)]))
  @pairs[keys.of_document(sold)] = keys.of_document(bought)
}

pub fn Choices.separate(edit self, documents: Set<Key>) {
  for key in documents {
    @pairs.retain((sold, bought) => sold != key and bought != key)
    @kept_apart.add(key)
  }
}

pub fn Choices.forget(edit self, documents: Set<Key>) {
  @pairs.retain((sold, bought) => not documents.has(sold) and not documents.has(bought))
  for key in documents { _ = @kept_apart.swap_remove(key) }
}
