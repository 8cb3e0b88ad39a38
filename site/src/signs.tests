// Each side's way of writing credit notes and payments, from one month to the next.
import ./extract { extract_of }
import ./helpers {
  corrected_balances, go_on, march_with, short_headings, signed, through_a_file, with_rows,
}
import ./ledger
import ./line { Side }
import ./work { Work }
import ./work_file

const sale = "A;2026-03-05;USD;1000;150\n"

fn payment(reference: Str, day: Str, dollars: Int) -> Text {
  "{reference};2026-{day};USD;{dollars};150;Payment\n"
}

// April, after a March in which each side wrote the payment of A as given.
fn after_paying(seller: Int, buyer: Int) -> Work {
  go_on(march_with(sale + payment("P-1", "03-27", seller), sale + payment("P-1", "03-27", buyer)))
}

fn in_both(work: Work, rows: Str) -> Work { with_rows(work, rows, rows) }

fn refused(work: Work) -> List<Text> {
  Side.all.flat_map(
    side => extract_of(work, side).ledger.problems
      .map(problem => "{side.name} {problem.line_number}")
  )
}

test "a payment that bounces in the next month is refused, until it's entered as an invoice" {
  (april, bounce) = (after_paying(-1000, -1000), payment("P-1R", "04-02", 1000))
  expect corrected_balances(in_both(april, bounce)) == (0, 0)
  expect refused(in_both(april, bounce)) == ["seller 2", "buyer 2"]
  expect corrected_balances(in_both(april, bounce.replace("Payment", "Invoice")))
    == (150_000, 150_000)
  expect refused(in_both(april, bounce + payment("P-2", "04-20", -400))) == ["seller 2", "buyer 2"]
}

test "it's still refused after a month with no rows, and after the work has been in a file" {
  may = through_a_file(signed(go_on(in_both(after_paying(-1000, -1000), "")))).work
  expect refused(in_both(may, payment("P-1R", "05-02", 1000))) == ["seller 2", "buyer 2"]
}

test "each side keeps to its own way, and is told which that is" {
  (minus, plain) = (payment("P-2", "04-20", -400), payment("P-2", "04-20", 400))
  april = after_paying(-1000, 1000)
  expect corrected_balances(with_rows(april, minus, plain)) == (-60_000, -60_000)

  swapped = with_rows(april, plain, minus)
  expect Side.all.flat_map(side => extract_of(swapped, side).ledger.problems.map(it => it.message))
    == [
      "Earlier months wrote credit notes and payments with a minus. If it reverses one, make its Type Invoice.",
      "Earlier months wrote credit notes and payments without a minus. If it reverses one, make its Type Invoice.",
    ]
}

test "a side that has had no credit note or payment may use either way" {
  dollars = each(-400, 400)
  april = with_rows(
    go_on(march_with(sale, sale)),
    payment("P-2", "04-20", dollars),
    payment("P-2", "04-20", -dollars),
  )
  expect refused(april).is_empty() and corrected_balances(april) == (90_000, 90_000)
}

test "a month that was started before signs were kept may use either way, and then keeps to it" {
  var file = work_file.write(signed(after_paying(-1000, -1000)))
  kept = `,"credits_have_minus":[["seller",true],["buyer",true]]`
  expect file.contains(kept)

  paper = work_file.read(file.replace(kept, "")) else panic("it's a file of the work")
  april = in_both(paper.work, payment("P-2", "04-20", 400))
  expect refused(april).is_empty() and corrected_balances(april) == (-60_000, -60_000)
  expect refused(in_both(go_on(april), payment("P-3", "05-20", -400))) == ["seller 2", "buyer 2"]
}

table Type | cell: Str {
  blank    | ""
  invoice  | "Invoice"
  credit   | "Credit note"
  payment  | "Payment"
}

type Sign = Int where -1 <= it <= 1

data Drawn { side: Side, written_as: Type, sign: Sign, is_after_close: Bool }

type Short<T> = List<T> where it.size <= 5

fn row_text(one: Drawn, work: Work) -> Text {
  booked = work.closing.plus_days(if one.is_after_close { 3 } else { -9 }) else panic("it's 2026")
  "R;{booked};JPY;{one.sign * 100};;{one.written_as.cell}\n"
}

// The model has no months. It reads all that a side has ever pasted as one ledger.
test "a row is refused just if it would be beside the rows of all the earlier months" (
  months: Short<Short<Drawn>>,
) {
  var work = march_with("", ""), earlier = Map<Side, Text>()
  for month in months {
    for side in Side.all {
      rows = month.filter(one => one.side == side).map(one => row_text(one, work))
      work.company(side).ledger = short_headings + rows.join("")
      above = earlier.get(side) else ""
      numbers = extract_of(work, side).ledger.problems.map(problem => problem.line_number)
      expect numbers == ledger.read(short_headings + above + rows.join(""), side).problems
        .map(problem => problem.line_number - above.lines().size)

      // A refused row stops the sign-off, so it has to be taken out.
      var kept = ""
      for at, row in rows {
        if not numbers.has(at + 2) { kept.add(row) }
      }

      work.company(side).ledger = short_headings + kept
      earlier[side] = above + kept
    }

    work = through_a_file(signed(go_on(work))).work
  }
}
