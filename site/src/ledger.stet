// Reads a pasted ledger. Every row under the headings becomes either a line or a problem.
import csv
import unicode
import ./cells { read_currency, read_date }
import ./columns { Column }
import ./line { Line, Side }
import ./row { CreditSign, Problem, Row }

// A ledger's amounts and yen may each come to this much, which keeps every later sum in range.
const max_volume = 1_000_000_000_000_000

// `credit_sign` is none if it has no credit note or payment.
pub data Ledger {
  lines: List<Line> = [],
  problems: List<Problem> = [],
  title_rows: Int = 0,
  ignored_headings: List<Text> = [],
  credit_sign: CreditSign? = none,
}

// `enclosed` is the most separators in any one cell that runs over a line's end.
data Record { number: Int, cells: List<Text>, enclosed: Int }

// `earlier_sign` is how earlier months wrote credit notes and payments, if they had any.
pub fn read(text: Str, side: Side, earlier_sign: CreditSign? = none) -> Ledger {
  // Either the whole text is refused, or each row under the headings is one line or one problem,
  // and those above them are counted as the title.
  claim if split_records(text, csv.guess_separator(text)) returns records {
    is_refused(result)
      or (accounts_for(result, under_headings(records))
        and result.title_rows == (records.find_where(is_headings) else 0))
  } else {
    is_refused(result)
  }

  claim every line in result.lines { line.side == side }
  claim result.lines.sum(line => (line.goods.yen + line.fees.yen).abs()) <= 1_000_000_000_000_000

  read_table(text, side, earlier_sign) catch problem { Ledger { problems: [problem] } }
}

fn read_table(text: Str, side: Side, earlier_sign: CreditSign?) -> Ledger {
  separator = csv.guess_separator(text)
  records = split_records(text, separator)
  if records.is_empty() { return Ledger {} }

  // A report often has a title above its headings.
  start = records.find_where(is_headings) else fail Problem {
    line_number: records[0].number,
    message: "Begin with a row of headings, such as Reference, Date, Currency, Amount and Rate.",
  }

  headings = records[start]
  columns = read_headings(headings)
  refuse_if_joined(headings, columns, separator)
  if records[..start].first_where(record => looks_like_a_line(record, columns)) is some(stray) {
    fail Problem {
      line_number: stray.number,
      message: "It’s above the headings. Move them to the top.",
    }
  }

  var ledger = read_rows(records[start + 1..], columns, separator, side, earlier_sign)
  ledger.title_rows = start
  ledger.ignored_headings =
    headings.cells.filter(cell => not cell.is_empty() and Column.named(cell) is none)
  ledger
}

fn is_headings(record: Record) -> Bool {
  record.cells.count(cell => Column.named(cell) is not none) >= 3
}

// A title may well have a date, a currency or a number, but hardly two, each in its own column.
fn looks_like_a_line(record: Record, columns: [Column?]) -> Bool {
  var fitting = 0
  for at, cell in record.cells {
    column = columns.get(at) else break
    if column == :booked and read_date(cell) is not none { fitting += 1 }
    if column == :currency and read_currency(cell) is not none { fitting += 1 }
    if column == :amount and cell.bytes.any(byte => byte.is_digit()) { fitting += 1 }
  }

  fitting >= 2
}

fn read_rows(
  records: [Record],
  columns: [Column?],
  separator: csv.Separator,
  side: Side,
  earlier_sign: CreditSign?,
) -> Ledger {
  claim accounts_for(result, records)
  claim every line in result.lines { line.side == side }
  claim result.lines.sum(line => (line.goods.yen + line.fees.yen).abs()) <= max_volume

  var ledger = Ledger {}, volume: i128 = 0
  for record in records {
    invariant ledger.lines.sum(line => (line.goods.yen + line.fees.yen).abs())
      <= volume
      <= max_volume

    _ = {
      row = read_row(record, columns, separator)
      line = row.line(side)
      keep_to_one_sign(row, line.currency, earlier_sign, edit ledger.credit_sign)
      if volume + size_of(line) > max_volume { row.refuse("It’s too large to add up.") }
      volume += size_of(line)
      ledger.lines.push(line)
    } catch problem {
      ledger.problems.push(problem)
    }
  }

  ledger
}

// Either sign reduces the debt, so a ledger that has both would count a reversal as a second
// credit.
fn keep_to_one_sign(
  row: Row,
  currency: Str,
  earlier_sign: CreditSign?,
  edit credit_sign: CreditSign?,
) {
  sign = row.credit_sign(currency) else return
  if earlier_sign is some(earlier) and earlier != sign {
    row.refuse(
      "Earlier months wrote credit notes and payments {earlier.label}. If it reverses one, make its Type Invoice."
    )
  }

  if credit_sign is none { credit_sign = sign }
  if credit_sign != sign {
    row.refuse(
      "Its sign isn’t that of the credit notes and payments above it. If it reverses one, make its Type Invoice."
    )
  }
}

fn size_of(line: Line) -> Int { max(line.yen().abs(), line.amount().abs().to_int(:up)) }

fn split_records(text: Str, separator: csv.Separator) -> List<Record> {
  repaired =
    csv.repair(text, separator, csv.Leniency { quotes: :allow_bare, trim_around_quotes: true })
  var reader = csv.reader(repaired, separator), records = List<Record>()
  loop {
    has_row = reader.next() catch error {
      fail Problem {
        line_number: error.line,
        message: "Nothing could be read, since {error.kind.message()}.",
      }
    }

    if not has_row { return records }

    cells = reader.row.map(cell => Text(unicode.trim(cell)))
    if cells.any(cell => not cell.is_empty()) {
      records.push(Record { number: reader.line, cells, enclosed: enclosed(reader.row, separator) })
    }
  }
}

// This has to see the cells before they're trimmed, since a ditto mark opens one with a line's end.
fn enclosed(cells: [Text], separator: csv.Separator) -> Int {
  cells
      .filter(cell => cell.has('\n') or cell.has('\r'))
      .map(cell => cell.bytes.count(byte => byte == separator))
      .max()
    else 0
}

fn read_headings(headings: Record) -> List<Column?> {
  columns = headings.cells.map(cell => Column.named(cell))
  for column in Column.all {
    uses = columns.count(found => found == column)
    if uses == 0 and column.is_required {
      fail Problem { line_number: headings.number, message: "There’s no {column.label} column." }
    }

    if uses > 1 {
      fail Problem {
        line_number: headings.number,
        message: "Two columns could be {column.label}. Rename one.",
      }
    }
  }

  columns
}

// Between commas, a row of the wrong length may be the only sign that 1,200 was split in two.
fn may_be_short(separator: csv.Separator) -> Bool { separator != ',' }

// Two stray quotes make one cell of all that's between them, which is at least a row's worth.
fn refuse_if_joined(record: Record, columns: [Column?], separator: csv.Separator) {
  last_required = columns.find_last_where(column => column?.is_required == true)
    else panic("the headings have the required columns")
  fewest_separators = if may_be_short(separator) { last_required } else { columns.size - 1 }
  if record.enclosed >= fewest_separators {
    fail Problem {
      line_number: record.number,
      message: "A stray quotation mark has joined it to the rows below.",
    }
  }
}

fn read_row(record: Record, columns: [Column?], separator: csv.Separator) -> Row {
  claim if succeeds { result.number == record.number }
  claim if fails problem { problem.line_number == record.number }

  var row = Row { number: record.number, cells: Map() }
  is_short = record.cells.size < columns.size
  if record.cells.size > columns.size or (is_short and not may_be_short(separator)) {
    row.refuse(
      "It has {record.cells.size.with_noun("cell", "cells")}, under {columns.size} headings."
    )
  }

  refuse_if_joined(record, columns, separator)
  for at, cell in record.cells {
    if columns[at] is some(column) and not cell.is_empty() { row.cells[column] = cell }
  }

  row
}

spec fn is_refused(ledger: Ledger) -> Bool {
  ledger.lines.is_empty() and not ledger.problems.is_empty()
}

spec fn under_headings(records: [Record]) -> [Record] {
  if records.find_where(is_headings) is some(start) { records[start + 1..] } else { records }
}

// Rows are told apart by the line of the text that they start on.
spec fn accounts_for(ledger: Ledger, records: [Record]) -> Bool {
  every number: Int {
    ledger.lines.count(line => line.number == number)
        + ledger.problems.count(problem => problem.line_number == number)
      == records.count(record => record.number == number)
  }
}
