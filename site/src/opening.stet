// What a signed month hands on to the next.
import time { Date }
import ./corrections { Correction }
import ./line { Line }
import ./pairing { SignedPair }

// A correction that stands, and the close at which it was signed. Its item's id is the key of the
// document that it follows.
pub data Posted { correction: Correction, closing: Date }

// One item's lines that were booked by the signed close, as that month had them.
pub data Carried { lines: List<Line>, posted: List<Posted> = [] }
  where @posted.is_empty() or not @lines.is_empty()

// `agreed` is the total of the items whose lines no longer come forward.
pub data Opening {
  closing: Date,
  agreed: Int = 0,
  items: List<Carried> = [],
  pairs: List<SignedPair> = [],
}

pub fn Carried.brought(self, line: Line) -> Line { Line { ..line, origin: :earlier } }

pub fn Opening.lines(self) -> List<Line> {
  @items.flat_map(item => item.lines.map(line => item.brought(line)))
}
