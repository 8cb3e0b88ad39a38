// What a signed month hands on to the next.
import time { Date }
import ./corrections { Correction, Difference, moved }
import ./facts { booked_yen }
import ./keys
import ./line { Line, Side, balance }
import ./pairing { SignedPair }
import ./row { CreditSign }
import ./summary

// A correction that stands, and the close at which it was signed. Its item's id is the key of the
// document that it follows.
pub data Posted { correction: Correction, closing: Date }

// A timing correction, and the name that its item had.
pub data Reversal { name: Text, reversed: Correction }

// The correction that undoes it.
pub fn Reversal.opposite(self) -> Correction {
  claim every side: Side { moved(result, side) == -moved(@reversed, side) }

  Correction {
    ..@reversed,
    difference: Difference { ..@reversed.difference, yen: -@reversed.difference.yen },
  }
}

// One item's lines that were booked by the signed close, as that month had them. `differs_since` is
// none unless it had a difference that no standing correction settled.
pub data Carried { lines: List<Line>, posted: List<Posted> = [], differs_since: Date? = none }
  where @posted.is_empty() or not @lines.is_empty()

pub fn Carried.brought(self, line: Line) -> Line {
  Line { ..line, origin: :earlier(@differs_since) }
}

fn Carried.brought_lines(self) -> List<Line> {
  claim every side: Side {
    every signed: Date {
      every closing: Date {
        if closing > signed and every line in @lines { line.booked <= signed } {
          booked_yen(result, side, closing) == booked_yen(@lines, side, signed)
        }
      }
    }
  }

  @lines.map(line => @brought(line))
}

// The dates that one of last month's rows has once it's been pasted again.
pub data NewDates { shipped: Date?, arrived: Date? }

// A lot is known by its shipment date, so its corrections have to follow it to the new one.
fn Carried.with_dates(self, dates: Map<Line, NewDates>) -> Carried {
  claim result.lines == @lines.map(line => redated(line, dates))
  claim every side: Side {
    every closing: Date {
      carried_yen(result, side, closing) == carried_yen(self, side, closing)
    }
  }

  lines = @lines.map(line => redated(line, dates))
  posted = @posted.map(one => {
    main = summary.main_line(@lines)
    var followed = one
    if keys.of_lot(main) == one.correction.difference.item_id
        and keys.of_lot(redated(main, dates)) is some(key) {
      followed.correction.difference.item_id = key
    }

    followed
  })

  Carried { ..self, lines, posted }
}

fn redated(line: Line, dates: Map<Line, NewDates>) -> Line {
  claim result == Line { ..line, shipped: result.shipped, arrived: result.arrived }

  latest = dates.get(line) else return line
  Line { ..line, shipped: latest.shipped, arrived: latest.arrived }
}

// `agreed` is the total of the items whose lines no longer come forward, and `correction_rows` are
// those that the signed month passed over. `credits_have_minus` is each side's CreditSign, in the
// form that saved work has it.
pub data Opening {
  closing: Date,
  earlier_closing: Date? = none,
  agreed: Int = 0,
  items: List<Carried> = [],
  pairs: List<SignedPair> = [],
  reversals: List<Reversal> = [],
  correction_rows: List<Line> = [],
  credits_have_minus: Map<Side, Bool> = Map(),
}

// How a side has written its credit notes and payments so far, if it has had any.
pub fn Opening.credit_sign(self, side: Side) -> CreditSign? {
  if try @credits_have_minus.get(side) { CreditSign.minus } else { CreditSign.plain }
}

pub fn Opening.lines(self) -> List<Line> {
  claim every side: Side {
    every closing: Date {
      if @is_all_booked_by(@closing) and closing > @closing {
        booked_yen(result, side, closing)
          == @items.sum(item => booked_yen(item.lines, side, @closing))
      }
    }
  }

  var lines = List<Line>()
  for at, item in @items {
    invariant every side: Side {
      every closing: Date {
        if @is_all_booked_by(@closing) and closing > @closing {
          booked_yen(lines, side, closing)
            == @items[..at].sum(done => booked_yen(done.lines, side, @closing))
        }
      }
    }

    lines.append(item.brought_lines())
  }

  lines
}

// The same, with the dates that this month's ledgers have given some of its lines.
pub fn Opening.with_dates(self, dates: Map<Line, NewDates>) -> Opening {
  // New dates move neither balance.
  claim result == Opening { ..self, items: result.items }
  claim every side: Side { result.exact_balance(side) == @exact_balance(side) }
  claim if @is_all_booked_by(@closing) { result.is_all_booked_by(@closing) }

  Opening { ..self, items: @items.map(item => item.with_dates(dates)) }
}

// The rows of one side that the signed month counted, or passed over as corrections. An item with a
// new line is never in the agreed balance, so they're all here.
pub fn Opening.known_rows(self, side: Side) -> List<Line> {
  (@items.flat_map(item => item.lines) + @correction_rows).filter(
    line => line.side == side and line.origin is not :earlier(_)
  )
}

// What each of the signed month's corrections, and each reversal, added to one side's balance.
pub fn Opening.moves(self, side: Side) -> List<Int> {
  standing = @items.flat_map(item => item.posted).filter(posted => posted.closing == @closing)
  made = standing.map(posted => posted.correction)
    + @reversals.flat_map(reversal => [reversal.reversed, reversal.opposite()])
  made.filter(one => one.side == side).map(one => one.change())
}

// The signed corrected balance.
pub fn Opening.balance(self, side: Side) -> Int {
  claim result == @exact_balance(side)

  @agreed
    + @items.sum(item => balance(item.lines, side, @closing))
    + @items.sum(item => item.posted.sum(posted => posted.correction.change_to(side)))
    - @reversed(side)
}

pub fn Opening.reversal_date(self) -> Date {
  @closing.plus_days(1) else panic("the month's own close is later")
}

// What the reversals add to it.
pub fn Opening.reversed(self, side: Side) -> Int {
  claim result == -reversed_moves(@reversals, side)

  @reversals.sum(reversal => reversal.opposite().change_to(side))
}

// The same for claims, whose numbers have no limit.
pub spec fn Opening.exact_balance(self, side: Side) -> Int {
  @agreed + @items.sum(item => carried_yen(item, side, @closing)) + reversed_moves(@reversals, side)
}

pub spec fn carried_yen(item: Carried, side: Side, closing: Date) -> Int {
  booked_yen(item.lines, side, closing) + item.posted.sum(posted => moved(posted.correction, side))
}

pub spec fn reversed_moves(reversals: [Reversal], side: Side) -> Int {
  reversals.sum(reversal => moved(reversal.reversed, side))
}

pub spec fn Opening.is_all_booked_by(self, closing: Date) -> Bool {
  every item in @items {
    every line in item.lines { line.booked <= closing }
  }
}
