// The lines of both ledgers that are about one piece of trade.
import time { Date }
import ./facts { booked_yen }
import ./keys { Key, Lot }
import ./line { Line, Side }
import ./lots
import ./pairing { Basis }

// `documents` has the keys of its lines' documents. Only an invoice that's paired by reference is
// ever split into lots.
pub data Item { id: Key, basis: Basis, lot: Lot?, lines: List<Line>, documents: Set<Key> = Set() }
  where @lot is none or @basis == :reference

// A lot without the dates of the fee lines that are for another lot's voyage.
pub fn Item.with_own_dates(self) -> Item {
  claim every side: Side {
    every closing: Date {
      booked_yen(result.lines, side, closing) == booked_yen(@lines, side, closing)
    }
  }

  shipped = @lot?.shipped else return self
  Item { ..self, lines: @lines.map(line => lots.with_own_dates(line, shipped)) }
}
