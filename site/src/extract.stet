// Reads a pasted ledger in its month. In a later month, that depends on the signed one before it:
// how the side writes its credits, which rows have been counted already, and their dates.
import ./books { Books }
import ./choices { Choices }
import ./ledger { Ledger }
import ./line { Line, Side }
import ./opening { NewDates, Opening }
import ./overlap
import ./work { Work }

// `ledger` has only the lines that count this month, and its problems include the rows that this
// month refuses. `new_dates` has what the rows in `passed_over` change of last month's.
pub data Extract {
  ledger: Ledger,
  passed_over: List<Line> = [],
  new_dates: Map<Line, NewDates> = Map(),
}

pub fn read(text: Str, side: Side, opening: Opening?) -> Extract {
  overlap.sift(ledger.read(text, side, earlier_sign: opening?.credit_sign(side)), side, opening)
}

// The month's lines join those that came forward, which first get their new dates.
pub fn books_from(sold: Extract, bought: Extract, choices: Choices, opening: Opening?) -> Books {
  var dates = copy sold.new_dates
  for row, latest in bought.new_dates { dates[row] = latest }
  lines = sold.ledger.lines + bought.ledger.lines
  if dates.is_empty() { return Books(lines, choices, opening: opening) }
  Books(lines, choices, opening: opening.map(signed => signed.with_dates(dates)))
}

// The same two, for all of a month's work.
pub fn extract_of(work: Work, side: Side) -> Extract {
  read(work.company(side).ledger, side, work.opening)
}

pub fn books_of(work: Work) -> Books {
  books_from(extract_of(work, :seller), extract_of(work, :buyer), work.choices, work.opening)
}
