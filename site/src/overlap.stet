// Extracts overlap, so this sifts out the rows of a ledger that have been counted already.
import time { Date }
import ./ledger { Ledger }
import ./line { Amount, Kind, Line, Side }
import ./opening { Opening }
import ./pairing
import ./row { Problem }
import ./show

pub fn sift(take ledger: Ledger, side: Side, opening: Opening?) -> Ledger {
  // Each line is still one line, or is passed over, or is a problem.
  claim every number: Int { mentions(result, number) == mentions(old ledger, number) }

  // A Correction never counts. Nor does a row of a month that's been signed, except as last month's
  // late entry.
  claim every line in result.lines { may_count(line, opening) }

  var moves = Map<Int, Int>()
  if opening is some(signed) {
    // A row that's the same in every cell goes first, since one that's only like it may be new.
    var known = signed.known_rows(side)
    pass_over(edit ledger, edit known, line => Line { ..line, number: 0, origin: :this_month })
    pass_over(edit ledger, edit known, likeness)
    moves = counts_of(signed.moves(side))
  }

  rest = replace(edit ledger.lines, [])
  spec before = ledger
  for at, line in rest {
    invariant every number: Int {
      mentions(ledger, number)
        == mentions(before, number) + rest[..at].count(done => done.number == number)
    }

    if line.kind == :correction and use_up(edit moves, line.yen()) {
      ledger.passed_over.push(line)
    } else if objection(line, opening) is some(message) {
      ledger.problems.push(Problem { line_number: line.number, message })
    } else {
      is_late = opening is some(signed) and line.booked <= signed.closing
      ledger.lines.push(Line { ..line, origin: if is_late { :late } else { :this_month } })
    }
  }

  ledger.problems.sort_by(problem => problem.line_number)
  ledger
}

data Likeness {
  reference: Text,
  kind: Kind,
  booked: Date,
  currency: Text,
  amount: Amount,
  yen: Int,
}

fn likeness(line: Line) -> Likeness {
  Likeness {
    reference: pairing.reference_key(line.reference),
    kind: line.kind,
    booked: line.booked,
    currency: line.currency,
    amount: line.amount(),
    yen: line.yen(),
  }
}

// Passes over each line that has the key of a known row, and takes that row out of `known`.
fn pass_over<K: Key + Owned + Copy>(
  edit ledger: Ledger,
  edit known: List<Line>,
  key: fn(Line) -> K,
) {
  claim every number: Int { mentions(ledger, number) == mentions(old ledger, number) }

  var rows = Map<K, List<Line>>()
  for row in known { rows.get_or_insert(key(row), []).push(row) }
  for line in replace(edit ledger.lines, []) {
    if edit rows.get(key(line)) is some(same) and same.pop() is not none {
      ledger.passed_over.push(line)
    } else {
      ledger.lines.push(line)
    }
  }

  known = rows.values().flat_map(left => left)
}

fn counts_of(moves: [Int]) -> Map<Int, Int> {
  var counts = Map<Int, Int>()
  for yen in moves { counts.get_or_insert(yen, 0) += 1 }
  counts
}

fn use_up(edit counts: Map<Int, Int>, yen: Int) -> Bool {
  if counts.get(yen) is none | some(0) { return false }
  counts[yen] -= 1
  true
}

fn objection(line: Line, opening: Opening?) -> Text? {
  if line.kind == :correction {
    if opening is none {
      return "It’s a Correction, but no signed month comes before this one."
    }

    return "It’s a Correction of {show.signed_yen(line.yen())}, but none of last month’s corrections or "
      + "reversals that’s left to match moved this balance by that."
  }

  earlier = try (try opening).earlier_closing
  if line.booked > earlier { return none }
  "It’s dated on or before {show.date(earlier)}, the close before last, so it can’t be a late entry."
}

spec fn mentions(ledger: Ledger, number: Int) -> Int {
  ledger.lines.count(line => line.number == number)
    + ledger.passed_over.count(line => line.number == number)
    + ledger.problems.count(problem => problem.line_number == number)
}

spec fn may_count(line: Line, opening: Opening?) -> Bool {
  if line.kind == :correction { return false }
  signed = opening else return line.origin == :this_month
  (if signed.earlier_closing is some(day) { line.booked > day })
    and if line.booked <= signed.closing {
      line.origin == :late
    } else {
      line.origin == :this_month
    }
}
