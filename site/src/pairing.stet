// Proposes which lines belong together. Whatever it proposes, books.stet keeps the totals right.
//
// Lines are gathered into documents, and passes.stet pairs those. Invoices are split into lots
// after that, since one that has been netted stays whole. Revaluations come last, so they change no
// pair.
import ./choices { Choices }
import ./documents
import ./keys { Key, Lot }
import ./line { Line }
import ./lots
import ./passes
import ./revaluations

pub table Basis | label: Str {
  none_found    | "In one ledger only"
  reference     | "Paired by reference"
  currencies    | "Paired across currencies"
  amount        | "Paired by amount"
  netted        | "Credit note netted"
  hand          | "Paired by hand"
  no_invoice    | "No invoice to join"
  credited      | "Credited in full"
}

// Two documents that were one item when last month was signed. That item had the host's key.
pub data SignedPair { host: Key, guest: Key, basis: Basis }

// The key of a line's document, the item that it goes in, and why. Only an invoice that's paired by
// reference is ever split into lots.
pub data Placement { document: Key, item_id: Key, basis: Basis, lot: Lot? = none }
  where @lot is none or @basis == :reference

// Returns a placement for each line, in order.
pub fn propose(lines: [Line], choices: Choices, signed: [SignedPair] = []) -> List<Placement> {
  claim result.size == lines.size

  // Every other line is placed as it would be if there were no revaluations.
  claim if pair_up(lines.filter(line => line.kind != :revaluation), choices, signed) returns alone {
    every at, line in lines {
      if line.kind != :revaluation { result[at] == alone[others_before(lines, at)] }
    }
  }

  others = lines.filter(line => line.kind != :revaluation)
  paired = pair_up(others, choices, signed)
  revalued = revaluations.place(lines.filter(line => line.kind == :revaluation), others, paired)
  var placements = List<Placement>(), next = 0
  for at, line in lines {
    invariant placements.size == at and next == others_before(lines, at)
    invariant every done in 0..at {
      if lines[done].kind != :revaluation { placements[done] == paired[others_before(lines, done)] }
    }

    if line.kind == :revaluation {
      placements.push(revalued[at - next])
    } else {
      placements.push(paired[next])
      next += 1
    }
  }

  placements
}

spec fn others_before(lines: [Line], at: Int) -> Int {
  lines[..at].count(line => line.kind != :revaluation)
}

fn pair_up(lines: [Line], choices: Choices, signed: [SignedPair]) -> List<Placement> {
  claim result.size == lines.size

  line_keys = documents.keys_for(lines)
  var by_key = documents.collect(lines, line_keys)
  passes.run(edit by_key, choices, signed, lines, line_keys)
  var placements = line_keys.map(key => by_key[key].placement)
  lots.place(edit placements, lines)
  placements
}
