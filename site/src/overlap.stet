// Extracts overlap, so this sifts out the rows of a ledger that have been counted already.
import ./extract { Extract }
import ./ledger { Ledger }
import ./line { Line, Side }
import ./opening { NewDates, Opening }
import ./repeats
import ./row { Problem }
import ./show

pub fn sift(take ledger: Ledger, side: Side, opening: Opening?) -> Extract {
  // Each line is still one line, or is passed over, or is a problem.
  claim every number: Int {
    mentions(result, number) == rows_numbered(old ledger, number)
  }

  // A Correction never counts. Nor does a row of a month that's been signed, except as last month's
  // late entry.
  claim every line in result.ledger.lines { may_count(line, opening) }

  var sifted = Extract { ledger }, moves = Map<Int, Int>()
  if opening is some(signed) {
    pass_over(edit sifted, signed.known_rows(side))
    moves = counts_of(signed.moves(side))
  }

  rest = replace(edit sifted.ledger.lines, [])
  spec before = sifted
  for at, line in rest {
    invariant every number: Int {
      mentions(sifted, number)
        == mentions(before, number) + rest[..at].count(done => done.number == number)
    }

    if line.kind == :correction and use_up(edit moves, line.yen()) {
      sifted.passed_over.push(line)
    } else if objection(line, opening) is some(message) {
      sifted.ledger.problems.push(Problem { line_number: line.number, message })
    } else {
      is_late = opening is some(signed) and line.booked <= signed.closing
      sifted.ledger.lines.push(Line { ..line, origin: if is_late { :late } else { :this_month } })
    }
  }

  sifted.ledger.problems.sort_by(problem => problem.line_number)
  sifted
}

// Passes over each line that repeats a known row, and keeps any new dates that it gives that row.
fn pass_over(edit sifted: Extract, known: [Line]) {
  claim every number: Int { mentions(sifted, number) == mentions(old sifted, number) }

  lines = replace(edit sifted.ledger.lines, [])
  repeated = repeats.find(lines, known)
  for at, line in lines {
    invariant every number: Int {
      mentions(sifted, number) + lines[at..].count(rest => rest.number == number)
        == mentions(old sifted, number)
    }

    row = repeated.get(at) else {
      sifted.ledger.lines.push(line)
      continue
    }

    latest = NewDates {
      shipped: line.shipped else row.shipped,
      arrived: line.arrived else row.arrived,
    }

    if line.kind == :correction or (latest.shipped, latest.arrived) == (row.shipped, row.arrived) {
      sifted.passed_over.push(line)
    } else if latest.shipped is some(start) and latest.arrived is some(end) and end < start {
      message = "With last month’s dates, it arrives on {show.date(end)}, before it’s shipped on {show.date(start)}."
      sifted.ledger.problems.push(Problem { line_number: line.number, message })
    } else {
      sifted.new_dates[row] = latest
      sifted.passed_over.push(line)
    }
  }
}

fn counts_of(moves: [Int]) -> Map<Int, Int> {
  var counts = Map<Int, Int>()
  for yen in moves { counts.get_or_insert(yen, 0) += 1 }
  counts
}

fn use_up(edit counts: Map<Int, Int>, yen: Int) -> Bool {
  if counts.get(yen) is none | some(0) { return false }
  counts[yen] -= 1
  true
}

fn objection(line: Line, opening: Opening?) -> Text? {
  if line.kind == :correction {
    if opening is none {
      return "It’s a Correction, but no signed month comes before this one."
    }

    return "It’s a Correction of {show.signed_yen(line.yen())}, but none of last month’s corrections or "
      + "reversals that’s left to match moved this balance by that."
  }

  earlier = try (try opening).earlier_closing
  if line.booked > earlier { return none }
  "It’s dated on or before {show.date(earlier)}, the close before last, so it can’t be a late entry."
}

spec fn rows_numbered(ledger: Ledger, number: Int) -> Int {
  ledger.lines.count(line => line.number == number)
    + ledger.problems.count(problem => problem.line_number == number)
}

spec fn mentions(sifted: Extract, number: Int) -> Int {
  rows_numbered(sifted.ledger, number) + sifted.passed_over.count(line => line.number == number)
}

spec fn may_count(line: Line, opening: Opening?) -> Bool {
  if line.kind == :correction { return false }
  signed = opening else return line.origin == :this_month
  (if signed.earlier_closing is some(day) { line.booked > day })
    and if line.booked <= signed.closing {
      line.origin == :late
    } else {
      line.origin == :this_month
    }
}
