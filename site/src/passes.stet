// The passes that find partners for the documents that their references haven't paired.
import time
import ./choices { Choices }
import ./documents { Document, Documents, is_loose_on, join, precedence }
import ./keys { Key }
import ./line { Amount, Line }
import ./pairing { Basis, SignedPair }

// Documents with different references are paired by their amount only this close together.
const max_days_apart = 45

// Each pass can only take what those before it have left, so their order is part of the rules.
pub fn run(
  edit documents: Documents,
  choices: Choices,
  signed: [SignedPair],
  lines: [Line],
  line_keys: [Key],
) {
  // 1. Signed pairs come first, so that no new line can break one or be a third candidate beside
  //    it.
  keep_signed(edit documents, choices, signed)

  // 2. The accountant's own pairs come before any guess.
  pair_by_hand(edit documents, choices)

  // 3. A credit note that both sides have is paired before it can be netted against its invoice.
  pair_alike(edit documents, choices, :amount, credit_likeness)

  // 4. A note that accounts for its invoice's difference is netted before it can be paired with
  //    some
  // other note that only has its number or its amount.
  net_credit_notes(edit documents, choices)

  // 5. The same reference in another currency says more than the same amount does.
  pair_alike(edit documents, choices, :currencies, reference_likeness)

  // 6. The amount alone is the weakest guess.
  pair_alike(edit documents, choices, :amount, amount_likeness)

  // 7. Only what's left can be credited in full, so that this takes no document's partner.
  join_credited(edit documents, choices, lines, line_keys)
}

// A pair holds while the ledgers have both of its documents, unless the accountant overrules it.
fn keep_signed(edit documents: Documents, choices: Choices, signed: [SignedPair]) {
  for pair in signed {
    if not documents.has(pair.host) or choices.overrules(pair) { continue }
    guest = documents.get(pair.guest) else continue

    // A new credit note is netted against what the signed ones have left of its invoice.
    documents[pair.host].seller_excess += guest.seller_excess
    join(edit documents, pair.host, pair.guest, pair.basis)
  }
}

// A choice is ignored while the ledgers don't have both of its documents, each on its own.
fn pair_by_hand(edit documents: Documents, choices: Choices) {
  for sold, bought in choices.pairs {
    if is_loose_on(documents, sold, :seller) and is_loose_on(documents, bought, :buyer) {
      join(edit documents, sold, bought, :hand)
    }
  }
}

// One side may book an invoice and its credit notes, while the other books what's left of it.
fn net_credit_notes(edit documents: Documents, choices: Choices) {
  var notes = Map<Key, List<Key>>()
  for key, note in documents {
    if note.is_loose() and note.first.kind == :credit_note and not choices.kept_apart.has(key) {
      notes.get_or_insert(keys.of_target(note.first), []).push(key)
    }
  }

  for invoice_key, line_keys in notes {
    invoice = documents.get(invoice_key) else continue
    if invoice.side is not none or choices.kept_apart.has(invoice_key) { continue }

    // One that's in a signed pair stays as it is, though both ledgers now have it.
    if invoice.placement.basis is not (:reference | :netted) { continue }
    for key in taken_off(invoice, line_keys, documents) {
      join(edit documents, invoice_key, key, :netted)
    }
  }
}

// The notes that account for an invoice's difference: all those up to some day, or else just one.
fn taken_off(invoice: Document, line_keys: [Key], documents: Documents) -> List<Key> {
  notes = line_keys.sorted_by(key => precedence(documents[key].first))
  var left_over = invoice.seller_excess, count = 0
  for at, key in notes {
    left_over += documents[key].seller_excess
    if left_over == 0 { count = at + 1 }
  }

  if count > 0 { return notes[..count] }
  [notes.first_where(key => documents[key].seller_excess == -invoice.seller_excess) else return []]
}

// Pairs two loose documents that look alike, but only if no third one does.
fn pair_alike(
  edit documents: Documents,
  choices: Choices,
  basis: Basis,
  likeness: fn(Document) -> Text?,
) {
  var alike = Map<Text, List<Key>>()
  for key, document in documents {
    if document.is_loose() and not choices.kept_apart.has(key) {
      alike.get_or_insert(likeness(document) else continue, []).push(key)
    }
  }

  for _, line_keys in alike {
    [first, second] = line_keys else continue
    (a, b) = (documents[first], documents[second])
    days_apart = time.days_between(a.first.booked, b.first.booked).abs()
    if a.side == b.side or (basis == :amount and days_apart > max_days_apart) { continue }
    join(edit documents, first, second, basis)
  }
}

// This finds a credit note that the two sides have for one invoice, under their own numbers.
fn credit_likeness(document: Document) -> Text? {
  if document.first.kind != :credit_note { return none }
  "{try amount_likeness(document)}:{keys.bare_reference(keys.target(document.first))}"
}

// This finds a document that the two sides have booked in different currencies.
fn reference_likeness(document: Document) -> Text? {
  "{document.first.kind.name}:{keys.bare_reference(document.first.reference)}"
}

fn amount_likeness(document: Document) -> Text? {
  amount = if document.side == :seller { document.seller_excess } else { -document.seller_excess }
  "{document.first.kind.name}:{amount}:{document.first.currency}"
}

// One side may cancel an invoice that the other never booked.
fn join_credited(edit documents: Documents, choices: Choices, lines: [Line], line_keys: [Key]) {
  var totals = Map<Key, Amount>(), for_several = Set<Key>()
  for at, line in lines {
    document = documents[line_keys[at]]
    if not document.is_loose() or line.side != document.side { continue }
    totals.get_or_insert(line_keys[at], 0) += line.amount()
    if line.kind == :credit_note and keys.of_target(line) != keys.of_target(document.first) {
      for_several.add(line_keys[at])
    }
  }

  var notes = Map<Key, List<Key>>()
  for key, _ in totals {
    note = documents[key].first
    if note.kind == :credit_note
        and not for_several.has(key)
        and is_loose_on(documents, keys.of_target(note), note.side) {
      notes.get_or_insert(keys.of_target(note), []).push(key)
    }
  }

  for invoice, credits in notes {
    if documents[invoice].first.kind != :invoice { continue }
    if totals[invoice] + credits.sum(key => totals[key]) != 0 { continue }

    // Either of them alone may have been set apart from some other document.
    if choices.kept_apart.has(invoice) and credits.any(key => choices.kept_apart.has(key)) {
      continue
    }

    for key in credits { join(edit documents, invoice, key, :credited) }
  }
}
