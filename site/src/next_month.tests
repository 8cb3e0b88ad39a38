import ./advice
import ./helpers {
  all_assigned_to, april, example_april, layers_in, march, march_with, may, month_after, report_on,
  signed, statement_of, through_a_file, with_rows, with_suggestions,
}
import ./layers { Layer, Layers }
import ./line { Kind, Line }
import ./report { Cell }
import ./sample
import ./work { SignOff }

// Each item that's listed beside the agreed balance, with its gap, and since when it has differed.
fn listed(work: Work) -> List<Text> {
  statement = statement_of(work)
  agreed = Agreed(statement)
  statement.explained_items.filter(explained => not agreed.has(explained)).map(explained => {
    since = summary.differs_since(explained).map(day => " since {day}") else ""
    "{summary.name(explained.item)} {explained.layers.total()}{since}"
  })
}

fn agreed_yen(work: Work) -> Int { Agreed(statement_of(work)).yen }

fn opening_of(work: Work) -> Opening { work.opening else panic("it isn't a first month") }

test "the example's April opens at March's corrected balances, and repeats no correction" {
  work = example_april()
  (opening, statement) = (opening_of(work), statement_of(work))
  expect (work.month_end, work.closing) == (april(30), april(30))
  expect Side.all.map(side => (opening.balance(side), opening.reversed(side)))
    == [(47_865_500, 2_198_200), (46_699_100, -3_997_400)]
  expect (statement.seller_balance, statement.buyer_balance) == (51_968_180, 49_879_480)
  expect opening.reversals.map(reversal => reversal.name).sorted()
    == ["CN-0312", "INV-2608", "INV-2609", "INV-2610", "INV-2611", "INV-2612"]
  expect statement.totals == Layers { exchange: 31_840, dispute: 791_660, unresolved: 1_265_200 }
  expect agreed_yen(work) == 35_116_300
  expect advice.suggestions(statement, Map(), :on_shipment).keys().map(it => (it.layer, it.yen))
    == [(:exchange, 29_600), (:exchange, 4800), (:exchange, -2560)]
}

test "May has only the total of April's agreed balance, and says since when each item differs" {
  work = month_after(with_suggestions(example_april()))
  statement = statement_of(work)
  expect work.closing == may(31) and opening_of(work).reversals.is_empty()
  expect (statement.seller_balance, statement.buyer_balance) == (51_968_180, 49_911_320)
  expect (opening_of(work).agreed, agreed_yen(work)) == (35_116_300, 41_077_980)
  expect not opening_of(work).lines().any(line => line.reference == "INV-2601")
  expect listed(work) == [
    "INV-2604 690800 since 2026-03-31",
    "INV-2607 385000 since 2026-03-31",
    "INV-2610 100860 since 2026-03-31",
    "INV-2611 880200 since 2026-03-31",
  ]
}

const credit_note = "CN-1;2026-04-10;USD;100;150;Credit note;A"

fn disputed_march() -> Work {
  var work = march_with("A;2026-03-10;USD;1000;150", "A;2026-03-10;USD;900;150")
  work.notes["invoice:a:USD"] = "Asked Lim"
  work
}

test "a dispute that was corrected, and is then credited too, is an excess" {
  work = month_after(all_assigned_to(disputed_march(), :seller))
  expect listed(work).is_empty() and agreed_yen(work) == 135_000

  credited = with_rows(work, credit_note, "")
  [explained] = statement_of(credited).explained_items else panic("the credit note is netted")
  expect listed(credited) == ["A -15000"] and explained.layers == Layers { unresolved: -15_000 }
  expect notes.on_item(work.notes, explained.item) == "Asked Lim"

  // Both sides have it, so correcting the excess isn't reversed.
  later = month_after(all_assigned_to(credited, :seller))
  expect listed(later).is_empty() and agreed_yen(later) == 135_000
}

test "a dispute that was carried forward is still there, until it's credited" {
  work = month_after(disputed_march())
  expect listed(work) == ["A 15000 since 2026-03-31"]
  expect statement_of(work).totals == Layers { dispute: 15_000 }
  expect listed(with_rows(work, credit_note, "")) == ["A 0"]
}

test "an exchange correction doesn't come back as exchange once the amounts differ" {
  first = with_suggestions(march_with("A;2026-03-10;USD;1000;150", "A;2026-03-10;USD;1000;149"))
  statement = statement_of(with_rows(month_after(first), "", "A;2026-04-08;USD;100;149"))
  expect statement.gap() == -14_900
  expect statement.totals == Layers { dispute: -13_900, unresolved: -1000 }
}

test "a lot is listed with its invoice's other lot, and a monthly amount is paired again" {
  first = march_with(
    """
      A;2026-03-10;USD;6000;150;;;2026-03-10;2026-03-20
      A;2026-03-26;USD;4000;150;;;2026-03-26;2026-04-06
      M-3;2026-03-20;JPY;200000
      """,
    "A;2026-03-20;USD;6000;149\nPO-3;2026-03-23;JPY;200000",
  )
  work = with_rows(
    month_after(with_suggestions(first)),
    "M-4;2026-04-20;JPY;200000",
    "A;2026-04-06;USD;4000;148\nPO-4;2026-04-23;JPY;200000",
  )
  expect statement_of(work).totals == Layers { exchange: 8000 } and agreed_yen(work) == 200_000
  expect listed(work)
    == ["A (shipped 10 Mar 2026) 0", "A (shipped 26 Mar 2026) 8000 since 2026-03-31", "M-4 0"]
}

test "an unresolved correction is reversed just if a side lacked the item, or booked it later" {
  (buyer, is_reversed) = each(
    ("", true),
    ("F;2026-03-12;USD;5;150;Fee;A", true),
    ("A;2026-03-12;USD;1000;150\nA;2026-03-13;USD;-1000;150;Invoice", true),
    ("A;2026-03-12;USD;600;150\nA;2026-04-02;USD;400;150", true),
    ("A;2026-03-12;USD;1000;15", false),
    ("A;2026-03-12;EUR;900;160", false),
  )
  first = all_assigned_to(march_with("A;2026-03-10;USD;1000;150", buyer), each(Side.all))
  expect first.assignments.keys().map(it => it.layer) == [Layer.unresolved]
  expect opening_of(month_after(first)).reversals.size == if is_reversed { 1 } else { 0 }
}

test "a signed pairing waits for a line that was after the close" {
  first = march_with("M-3;2026-03-20;JPY;500", "PO-3;2026-04-02;JPY;500")
  work = with_rows(month_after(first), "M-4;2026-04-01;JPY;500", "PO-3;2026-04-02;JPY;500")
  expect listed(work) == ["M-3 0", "M-4 500"]
}

test "notes and choices are kept, until their items have gone into the agreed balance" {
  var first =
    march_with("A;2026-03-10;JPY;5\nB;2026-03-10;JPY;7", "P;2026-03-10;JPY;5\nQ;2026-03-10;JPY;7")
  first.choices.separate(
    Set.of(
      ["invoice:a:JPY", "invoice:p:JPY", "invoice:b:JPY", "invoice:q:JPY"].map(key => Key(key))
    )
  )
  first.choices.pairs["invoice:b:JPY"] = "invoice:q:JPY"
  for name in ["a", "b", "gone"] { first.notes[Key("invoice:{name}:JPY")] = name }
  second = month_after(first)
  expect second.notes == first.notes and second.choices == first.choices

  third = month_after(second)
  expect third.notes.values() == ["a", "gone"] and third.choices.pairs.is_empty()
  expect third.choices.kept_apart.size == 2
  expect listed(third) == ["A 5 since 2026-03-31", "P -5 since 2026-03-31"]
}

test "the next month ends a month later, wherever the closing date was slid" {
  (month_end, slid, next) = each(
    ("2026-01-31", 14, "2026-02-28"),
    ("2028-02-29", -14, "2028-03-31"),
    ("2026-12-20", 0, "2027-01-20"),
  )
  day = Date.parse(month_end) else panic("it's a date")
  work = month_after(Work { month_end: day, closing: day.plus_days(slid) else day })
  expect "{work.month_end}" == next and work.closing == work.month_end
}

test "there's no next month unless the signature matches the figures" {
  work = sample.example()
  signature = signed(work).sign_off else panic("it's signed")
  var changed = Workpaper(with_suggestions(work)), unchecked = Workpaper(work)
  changed.sign(signature)
  unchecked.sign(SignOff { ..signature, figures: none })
  expect [Workpaper(work), changed, unchecked].all(paper => after(paper) is none)
}

type Few = Int where 0 <= it <= 2

// A row of one month's extract. Its `time` is last month, this month or just after the close.
data Drawn {
  side: Side,
  is_in_both: Bool,
  kind: Kind,
  name: Few,
  target: Few,
  size: Few,
  rate: Few,
  time: Few,
  voyage: Few,
}

type Short<T> = List<T> where it.size <= 8

// `correctors` are taken in turn for the month's differences.
data Month { rows: Short<Drawn>, correctors: Short<Side?>, separated: Few? }

data Pasted { side: Side, booked: Date, yen: Int, text: Text }

fn days_from(closing: Date, days: Int) -> Date { closing.plus_days(days) else panic("it's 2026") }

// No two months book a row on the same day, so none is taken for another's.
fn row_of(one: Drawn, side: Side, closing: Date) -> Pasted {
  booked = days_from(closing, [-35, -9, 3][one.time])
  kind = if one.kind == :correction { Kind.invoice } else { one.kind }
  dollars = (one.size + 1) * if kind is :credit_note | :payment { -10 } else { 10 }
  rate = if side == one.side { [150, 149, 15][one.rate] } else { 150 }
  voyage = [
    ";",
    "{days_from(closing, -20)};{days_from(closing, -10)}",
    "{days_from(closing, -5)};{days_from(closing, 5)}",
  ][one.voyage]
  (amount, stated) = if kind == :revaluation { ("", "{dollars * rate}") } else { ("{dollars}", "") }
  text = "R{one.name};{booked};USD;{amount};{rate};{kind.label};R{one.target};{voyage};{stated}\n"
  Pasted { side, booked, yen: dollars * rate, text }
}

fn with_pasted(work: Work, rows: [Pasted]) -> Work {
  texts = Side.all.map(side => rows.filter(row => row.side == side).map(row => row.text).join(""))
  with_rows(work, texts[0], texts[1])
}

fn decided(take work: Work, month: Month) -> Work {
  if month.separated is some(at) and statement_of(work).explained_items.get(at) is some(explained) {
    work.choices.separate(explained.item.documents)
  }

  for at, difference in settle(statement_of(work), Map()).open {
    turn = month.correctors.get(at % max(month.correctors.size, 1)) else break
    work.assignments[difference] = turn else continue
  }

  work
}

fn rows_in(report: Report, title: Str) -> List<List<Cell>> {
  report.details.first_where(section => section.title == title)?.rows else []
}

fn yen_in(cell: Cell) -> Int {
  if cell is :yen(yen) { yen } else { panic("it's a figure") }
}

// What posting one of the report's tables adds to a side's own account.
fn posted_by(report: Report, title: Str, side: Side) -> Int {
  account =
    Cell.words(if side == :seller { "Intercompany receivable" } else { "Intercompany payable" })
  debited = rows_in(report, title).sum(row => {
    [.., debit, credit, yen] = row else panic("it's an entry")
    if debit == account { yen_in(yen) } else if credit == account { -yen_in(yen) } else { 0 }
  })

  if side == :seller { debited } else { -debited }
}

// The model is each company's own account, which has its rows and the entries that it's told to
// post.
test "however months are chained, the report has each company's own account, to the yen" (
  months: Short<Month>,
) {
  set_time_limit(120s)
  var work = march_with("", ""), accounts = [0, 0], last_month = List<Pasted>()
  for month in months {
    signed_close = work.opening?.closing
    var rows = last_month.filter(row => signed_close is some(day) and row.booked > day)
    overlap = last_month.filter(row => signed_close is some(day) and row.booked <= day)
    for one in month.rows {
      for side in Side.all {
        if side == one.side or one.is_in_both { rows.push(row_of(one, side, work.closing)) }
      }
    }

    work = decided(with_pasted(work, rows), month)
    report = report_on(work)
    overlapping = with_pasted(work, overlap + rows)
    expect Side.all.all(side => extract_of(overlapping, side).ledger.problems.is_empty())
    expect report_on(overlapping).figures == report.figures

    for at, side in Side.all {
      counted = rows.filter(row => row.side == side and row.booked <= work.closing)
      late = counted.sum(row => if signed_close is some(day) and row.booked <= day {
        row.yen
      } else {
        0
      })

      (reversed, booked) =
        (posted_by(report, "Reversals to post", side), counted.sum(row => row.yen))
      balance = accounts[at] + reversed + booked
      if signed_close is not none {
        expect report.totals[at].figures.map(figure => figure.yen)
          == [accounts[at], reversed, late, booked - late, balance]
      }

      expect rows_in(report, "Documents").sum(row => yen_in(row[2 + at])) == balance
      accounts[at] = balance + posted_by(report, "Corrections to post", side)
    }

    work = after(through_a_file(signed(work))) else panic("it's still signed")
    last_month = rows
  }
}

fn item_with(statement: Statement, line: Line) -> Int? {
  statement.explained_items.find_where(
    explained => explained.item.lines.any(
      other => (other.side, other.number) == (line.side, line.number)
    )
  )
}

// A line is known by its row. But lots are found afresh, so two of the buyer's lines that have the
// same dates and values may change lots with each other.
fn members(item: Item) -> List<Text> {
  item.lines
    .map(line => if item.lot is not none and line.is_invoice_of(:buyer) {
      "{Line { ..line, number: 0, applies_to: "", origin: :this_month }}"
    } else {
      "{line.side.name} {line.number}"
    })
    .sorted()
}

test "equal lines of the buyer's leave equal lots agreed, whichever each goes with" {
  later_lot = "A;2026-03-26;USD;10;150;;;2026-03-26\n"
  first = march_with(later_lot + "A;2026-03-26;USD;10;150;;;2026-03-11", later_lot + later_lot)
  for work in [first, month_after(first)] { expect layers_in(work) == [Layers {}, Layers {}] }
}

test "a month that was wholly corrected leaves no difference, but for timing" (
  month: Month,
  side: Side,
) {
  var rows = List<Pasted>()
  for one in month.rows {
    for who in Side.all {
      if one.time < 2 and (who == one.side or one.is_in_both) {
        rows.push(row_of(one, who, march(31)))
      }
    }
  }

  first = all_assigned_to(decided(with_pasted(march_with("", ""), rows), month), side)
  second = month_after(first)
  (before, now) = (statement_of(first), statement_of(second))
  for explained in before.explained_items {
    // Its lines are still one item, which differs only by what was reversed.
    main = summary.main_line(explained.item.lines)
    later = now.explained_items[item_with(now, main) else panic("it came forward")]
    expect members(later.item) == members(explained.item)
      and later.item.basis == explained.item.basis
    reversed = opening_of(second).reversals
      .map(reversal => reversal.reversed.difference)
      .filter(difference => difference.item_id == explained.item.id)
    expect later.layers.total() == reversed.sum(difference => difference.yen)
    if reversed.is_empty() { expect later.layers == Layers {} }
  }
}

test "the largest ledgers that can be read are carried to the yen" {
  most = 1_000_000_000_000_000
  first = march_with("A;2026-03-10;JPY;{most}", "A;2026-03-10;JPY;-{most};;Invoice")
  second = with_rows(
    month_after(all_assigned_to(first, :buyer)),
    "A;2026-04-10;JPY;{most}",
    "A;2026-04-10;JPY;-{most};;Invoice",
  )
  statement = statement_of(month_after(second))
  expect (statement.seller_balance, statement.buyer_balance) == (2 * most, 0)
}
