import ./extract { extract_of }
import ./helpers {
  all_assigned_to, example_april, march, march_with, month_after, pasted, report_on, statement_of,
  with_rows, with_suggestions,
}
import ./sample
import ./work { Work, Workpaper }

// How many rows count, are passed over and are refused.
fn sifted(work: Work, side: Side) -> (Int, Int, Int) {
  read = extract_of(work, side)
  (read.ledger.lines.size, read.passed_over.size, read.ledger.problems.size)
}

fn adding(take work: Work, side: Side, rows: Str) -> Work {
  work.company(side).ledger.add(rows.replace(";", "\t"))
  work
}

fn with_whole_ledgers() -> Work {
  pasted(example_april(), sample.example().seller.ledger, sample.example().buyer.ledger)
}

const late_rows =
  "INV-2699;Invoice;2026-03-30;JPY;70,000\nINV-2607;Invoice;2026-03-16;JPY;385,000\n"

test "March's rows are passed over in April, and change no figure" {
  work = with_whole_ledgers()
  expect Side.all.map(side => sifted(work, side)) == [(3, 12, 0), (4, 9, 0)]
  expect report_on(work).figures == report_on(example_april()).figures
}

test "a row that March didn't count is a late entry, and so is a second copy of one that it did" {
  work = adding(with_whole_ledgers(), :seller, late_rows)
  late = extract_of(work, :seller).ledger.lines.filter(line => line.origin == :late)
  expect late.map(line => (line.number, line.yen())) == [(17, 70_000), (18, 385_000)]
  expect statement_of(work).gap() == 2_543_700
}

test "a row has to be the same in six things, and in no others" {
  (row, is_same) = each(
    ("a 1;2026/3/10;usd;100.00;150;Invoice;;2026-03-01", true),
    ("A-2;2026-03-10;USD;100;150", false),
    ("A-1;2026-03-10;USD;100;150;Fee", false),
    ("A-1;2026-03-31;USD;100;150", false),
    ("A-1;2026-03-10;EUR;100;150", false),
    ("A-1;2026-03-10;USD;150;100", false),
    ("A-1;2026-03-10;USD;100;151", false),
  )
  work = with_rows(month_after(march_with("A-1;2026-03-10;USD;100;150", "")), row, row)
  expect sifted(work, :seller) == if is_same { (0, 1, 0) } else { (1, 0, 0) }
  expect Side.all.all(side => extract_of(work, side).ledger.lines.all(line => line.origin == :late))
  expect sifted(work, :buyer) == (1, 0, 0)
}

test "of two lots that look the same, the one that wasn't counted is the late entry" {
  (counted, missed) = ("A;2026-03-10;JPY;5;;;;2026-03-02\n", "A;2026-03-10;JPY;5;;;;2026-03-09\n")
  work =
    with_rows(month_after(march_with(counted, "")), each(counted + missed, missed + counted), "")
  expect extract_of(work, :seller).ledger.lines.map(line => line.shipped) == [march(9)]
}

test "in May, March's rows are refused, but for those that April counted as late entries" {
  work = month_after(
    with_suggestions(adding(example_april(), :seller, "INV-2699;;2026-03-30;JPY;70000\n"))
  )
  (row, outcome) = each(
    ("X;2026-03-31;JPY;5", (0, 0, 1)),
    ("INV-2607;2026-03-16;JPY;385000", (0, 0, 1)),
    ("X;2026-04-01;JPY;5", (1, 0, 0)),
    ("INV-2699;2026-03-30;JPY;70000\nINV-2699;2026-03-30;JPY;70000", (0, 1, 1)),
  )
  expect sifted(with_rows(work, row, ""), :seller) == outcome
}

const posting = "JE-1;Correction;31 Mar 2026;JPY;2,797,200\n"
const reversal = "JE-2;修正;1 Apr 2026;JPY;-2,797,200\n"

test "the postings of a correction and its reversal are passed over, one for one" {
  work = adding(example_april(), :buyer, posting + reversal)
  expect sifted(work, :buyer) == (4, 2, 0)
    and report_on(work).figures == report_on(example_april()).figures
  expect sifted(adding(work, :buyer, "JE-3;Correction;9 May 2026;USD;0;142,800"), :buyer)
    == (4, 3, 0)
  expect sifted(adding(work, :buyer, reversal), :buyer) == (4, 2, 1)
  expect sifted(adding(work, :buyer, "JE-3;Correction;1 Apr 2026;JPY;-142,800"), :buyer)
    == (4, 2, 1)
  expect sifted(adding(work, :seller, posting), :seller) == (3, 0, 1)
}

test "a Correction that one month passed over is passed over in the next, and uses up no other" {
  sale = "A;2026-03-10;JPY;500"
  (first, second) = ("J1;2026-03-31;JPY;500;;Correction\n", "J2;2026-04-30;JPY;500;;Correction\n")
  april = with_rows(month_after(all_assigned_to(march_with(sale, ""), :buyer)), "", first)
  may = month_after(all_assigned_to(april, :buyer))
  expect sifted(with_rows(may, "", second + first), :buyer) == (0, 2, 0)
  expect sifted(with_rows(may, "", second + first + first), :buyer) == (0, 2, 1)
  expect sifted(with_rows(month_after(with_rows(may, "", first)), "", first + second), :buyer)
    == (0, 1, 1)
}

test "a correction that has stood since the month before last is no longer expected" {
  first = with_suggestions(march_with("A;2026-03-10;USD;10;150", "A;2026-03-10;USD;10;149"))
  april = with_rows(month_after(first), "A;2026-04-10;USD;1;150", "")
  row = "J;2026-03-31;JPY;10;;Correction"
  expect sifted(with_rows(april, "", row), :buyer) == (0, 1, 0)
  expect sifted(with_rows(month_after(april), "", row), :buyer) == (0, 0, 1)
}

test "a first month refuses a Correction, in its place among the other problems" {
  ledger =
    extract_of(march_with("J;2026-03-31;JPY;10;;Correction\nA;2026-03-31", ""), :seller).ledger
  expect ledger.lines.is_empty() and ledger.problems.map(problem => problem.line_number) == [2, 3]
}
