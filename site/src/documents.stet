// Gathers lines into documents, which are what pairing works on.
import time { Date }
import ./keys { Key }
import ./line { Amount, Line, Side }
import ./pairing { Basis, Placement }

// All the lines that have one key. `side` is none if both ledgers have the document. `first` is the
// line that stands for them, by `precedence`.
pub data Document { first: Line, side: Side?, seller_excess: Amount = 0, placement: Placement }

pub type Documents = Map<Key, Document>

// The key of each line's document. A fee that the two ledgers put with different invoices, or only
// one with any, stands by itself.
pub fn keys_for(lines: [Line]) -> List<Key> {
  claim result.size == lines.size

  fees = lines.filter(line => line.kind == :fee)
  listed = Set.of(fees.map(fee => (fee.side, keys.of_lone_fee(fee), keys.of_document(fee))))
  var unmatched = Set<(Side, Key)>()
  for (side, own, invoice) in listed {
    if not listed.has((side.other(), own, invoice)) { unmatched.add((side, own)) }
  }

  lines.map(line => {
    key = keys.of_document(line)
    if line.kind != :fee { return key }
    (other, own) = (line.side.other(), keys.of_lone_fee(line))
    if unmatched.has((other, own)) and not listed.has((other, own, key)) { own } else { key }
  })
}

// A document that both ledgers have is paired by reference already, and the rest are loose.
pub fn collect(lines: [Line], line_keys: [Key]) -> Documents {
  var documents = Map<Key, Document>()
  for at, line in lines {
    placement = Placement { document: line_keys[at], item_id: line_keys[at], basis: :none_found }
    edit document =
      documents.get_or_insert(line_keys[at], Document { first: line, side: line.side, placement })
    document.seller_excess += if line.side == :seller { line.amount() } else { -line.amount() }
    if precedence(line) < precedence(document.first) {
      (document.first, document.side) = (line, line.side)
    }
  }

  // A fee that only names an invoice isn't that invoice, which may be there under another number.
  for at, line in lines {
    edit document = documents[line_keys[at]]
    only_names_it =
      line.kind == :fee and document.first.kind != :fee and keys.of_lone_fee(line) != line_keys[at]
    if line.side != document.first.side and not only_names_it {
      document.side = none
      document.placement.basis = :reference
    }
  }

  documents
}

// An invoice comes before its fees, and nothing depends on the order of the rows.
pub fn precedence(line: Line) -> (Bool, Date, Str, Str) {
  (line.kind == :fee, line.booked, line.reference, line.applies_to)
}

pub fn Document.is_loose(self) -> Bool { @placement.basis == :none_found }

pub fn is_loose_on(documents: Documents, key: Key, side: Side) -> Bool {
  documents.get(key) is some(document) and document.is_loose() and document.side == side
}

// Puts the guest in the host's item.
pub fn join(edit documents: Documents, host: Key, guest: Key, basis: Basis) {
  documents[host].placement.basis = basis
  documents[guest].placement = Placement { document: guest, item_id: host, basis }
}
