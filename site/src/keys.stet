// The keys by which documents, lots and items are known. Only this file makes one or reads its
// text.
//
// Saved work holds keys, in its notes, its assignments, its pairings and its earlier corrections.
// If a line came to have another key, those would lose their documents, and signed work would turn
// into a draft. No check of the saved types would notice, so keys.tests has the exact texts.
import time { Date }
import unicode
import ./cells
import ./line { Kind, Line }
import ./lots
import ./show

// A document's is its kind, its bare reference and its currency, as in `invoice:inv7:USD`. A lot's
// adds its shipment date, as in `invoice:inv7:USD:2026-03-10`. An item's id is the key of its lot,
// or else of the document that its others were joined to.
pub type Key = distinct Text

fn key_of(kind: Kind, reference: Str, currency: Str) -> Key {
  Key("{kind.name}:{bare_reference(reference)}:{currency}")
}

// A fee goes with its invoice, but a credit note or a payment is a document of its own.
pub fn of_document(line: Line) -> Key {
  if line.kind == :fee { of_target(line) } else { key_of(line.kind, line.reference, line.currency) }
}

// A fee that stands by itself counts as an invoice of its own number.
pub fn of_lone_fee(fee: Line) -> Key { key_of(:invoice, fee.reference, fee.currency) }

// The invoice that a fee, a credit note or a revaluation is about.
pub fn of_target(line: Line) -> Key { key_of(:invoice, target(line), line.currency) }

pub fn target(line: Line) -> Str {
  if names_an_invoice(line) { line.applies_to } else { line.reference }
}

// A dash under Applies to names none.
pub fn names_an_invoice(line: Line) -> Bool { not bare_reference(line.applies_to).is_empty() }

// One shipment of an invoice that was shipped in parts.
pub data Lot { invoice: Key, shipped: Date }

pub fn Lot.key(self) -> Key { Key("{@invoice}:{@shipped}") }

// The key that a line's lot has whenever its invoice is split.
pub fn of_lot(line: Line) -> Key? {
  shipped = try lots.shipment_of(line)
  Lot { invoice: of_document(line), shipped }.key()
}

// What to call a document or a lot that the ledgers no longer have, so that only its key is left.
pub fn Key.name(self) -> Text {
  parts = Str(self).split(':').list()
  show.reference((parts.get(1) else Str(self)).upper_ascii(), Date.parse(parts.get(3) else ""))
}

// Case, spaces and punctuation are dropped, except between digits, where it tells 1-11 from 11-1.
pub fn bare_reference(reference: Str) -> Text {
  var key = "", is_after_digit = false, is_after_break = false
  for char in cells.plain(reference).chars {
    is_kept = char.is_digit() or unicode.is_letter(char)
    if char.is_digit() and is_after_digit and is_after_break { key.push('-') }
    if is_kept {
      key.push_char(char)
      is_after_digit = char.is_digit()
    }

    is_after_break = not is_kept
  }

  key
}
