// The lines of both ledgers that are about one piece of trade.
import time { Date }
import ./line { Line }
import ./lots
import ./pairing { Basis }

// `documents` has the keys of its lines' documents. `lot` is its shipment date, if it's one lot of
// an invoice, and only an invoice that's paired by reference is ever split.
pub data Item {
  id: Text,
  basis: Basis,
  lot: Date?,
  lines: List<Line>,
  documents: Set<Text> = Set(),
} where @lot is none or @basis == :reference

// A lot without the dates of the fee lines that are for another lot's voyage.
pub fn Item.with_own_dates(self) -> Item {
  shipped = @lot else return self
  Item { ..self, lines: @lines.map(line => lots.with_own_dates(line, shipped)) }
}
