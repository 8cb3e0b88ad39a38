import ./helpers { april, invoice, march }
import ./line { Amount, Kind, Money }

const headings = "Reference;Date;Currency;Amount;Rate;Yen;Type;Fee;Shipped;Arrived;Terms\n"

fn line_read_from(row: Str) -> Line {
  [line] = read(headings + row, :seller).lines else panic("the row is one line")
  line
}

fn problems_in(text: Str) -> List<Text> {
  read(text, :seller).problems.map(problem => "{problem.line_number}: {problem.message}")
}

test "a spreadsheet's paste is read, under a title and with columns in any order" {
  ledger = read(
    "Payables, March\n\n通貨\t金額\tCost center\t請求書番号\t計上日\tレート\n"
      + "usd\t1,000.00\t7\tA-1\t2026/3/10\t150\n\t\t\t\t\t\n",
    :buyer,
  )
  expect ledger.problems.is_empty() and ledger.ignored_headings == ["Cost center"]
  expect ledger.lines == [Line { ..invoice(:buyer, 1000, 150_000), number: 4 }]
}

test "a value is rounded to the nearest yen, unless the ledger states it" {
  expect line_read_from("A;2026-03-10;USD;10.01;150").yen() == 1502
  expect line_read_from("A;2026-03-10;USD;-10.01;150").yen() == -1502
  expect line_read_from("A;2026-03-10;USD;10.01;150;1501").yen() == 1501
  expect line_read_from("A;2026-03-10;JPY;5000").yen() == 5000
}

test "credit notes and payments reduce the debt, however they're signed" {
  written = each("100;;15000;Credit note", "-100;;15000;CN", "-100;150", "100;150;;Payment")
  expect line_read_from("A;2026-03-10;USD;{written}").goods == Money { amount: -100, yen: -15_000 }
}

test "an included fee is taken out of the goods" {
  line = line_read_from("A;2026-03-10;USD;1040;150;;;40")
  expect line.goods == Money { amount: 1000, yen: 150_000 }
  expect line.fees == Money { amount: 40, yen: 6000 }
  expect line_read_from("A;2026-03-10;USD;25;150;;Fee").fees == Money { amount: 25, yen: 3750 }
}

test "goods have a voyage, and a payment doesn't" {
  line = line_read_from("A;2026-03-10;JPY;1;;;;;2026-03-25;2026-04-05;DAP")
  expect line.shipped == march(25) and line.arrived == april(5) and line.ownership == :on_arrival
  expect line_read_from("A;2026-03-10;JPY;1;;;Payment;;2026-03-25;2026-04-05").shipped is none
}

test "a row that can't be read is reported, and the others are kept" {
  (row, message) = each(
    (";2026-03-10;JPY;1", "It has no reference."),
    ("A;3/4/2026;JPY;1", "Date “3/4/2026” isn’t a date such as 2026-03-31 or 31 Mar 2026."),
    ("A;2026-03-10;USD;12,50;150", "Amount “12,50” isn’t a number of USD, such as 1,234.50."),
    ("A;2026-03-10;USD;1", "It needs a Rate or a Yen value."),
    ("A;2026-03-10;JPY;1.5", "It has a fraction of a yen."),
    ("A;2026-03-10;JPY;100;;101", "It’s in yen, but its Amount and its Yen differ."),
    ("A;2026-03-10;USD;1;;-150", "Its Amount and its Yen have opposite signs."),
    ("A;2026-03-10;JPY;1;;;;2", "Its Fee is more than its Amount, which includes the fee."),
    ("A;2026-03-10;JPY;1;;;;;2026-03-02;2026-03-01", "It arrives before it’s shipped."),
    ("A;2026-03-10;JPY;9000000000000000", "It’s too large to add up."),
    ("A;2026-03-10;USD;9000000000000000;150", "It’s too large to add up."),
  )
  text = "{headings}{row}\nB;2026-03-10;JPY;1"
  expect problems_in(text) == ["2: {message}"]
  expect read(text, :seller).lines.map(line => line.reference) == ["B"]
}

test "a number that's split by its own comma is noticed" {
  expect problems_in("Ref,Date,Currency,Amount\nA,2026-03-10,JPY,1,200")
    == ["2: It has 5 cells, under 4 headings."]
  expect problems_in("Ref,Date,Currency,Amount,Memo,Note\nA,2026-03-10,JPY,1,200")
    == ["2: It has 5 cells, under 6 headings."]
}

test "headings that are missing or doubled are reported" {
  expect problems_in("").is_empty()
  expect problems_in("A,2026-03-10,JPY,1")[0].starts_with("1: Begin with a row of headings")
  expect problems_in("Ref,Date,Amount") == ["1: There’s no Currency column."]
  expect problems_in("Ref,Date,Posted,Currency,Amount")
    == ["1: Two columns could be Date. Rename one."]
}

test "any text can be pasted" (rows: List<Text>) { _ = read(headings + rows.join(";"), :seller) }

test "a title that looks like two headings is passed over" {
  expect read("Currency\tJPY\nRef\tDate\tCcy\tAmount\nA\t2026-03-10\tJPY\t1", :seller).lines.size
    == 1
}

test "rows can't vanish into a quoted memo, though a memo may have two lines" {
  start = "Ref;Date;Ccy;Amount;Memo\nA;2026-03-10;JPY;1;\"Pipe\n"
  expect problems_in(start + "B;2026-03-10;JPY;2;Pipe 12\"")
    == ["2: A stray quotation mark has joined it to the rows below."]
  expect problems_in(start + "and rod\"").is_empty()
}

test "rows can't vanish behind ditto marks, short rows, lone CRs or a quote in the headings" {
  (text, number) = each(
    ("Ref;Date;Ccy;Amount;Memo\nA;2026-03-10;JPY;1;\"\nB;2026-03-10;JPY;2;\"\n", 2),
    ("Ref;Date;Ccy;Amount;Memo;Rate\nA;2026-03-10;JPY;1;\"Pipe\nB;2026-03-10;JPY;2;12\"", 2),
    ("Ref;Date;Ccy;Amount;Memo\rA;2026-03-10;JPY;1;\"Pipe\rB;2026-03-10;JPY;2;12\"\r", 2),
    ("Ref;Date;Ccy;Amount;\"Memo\nA;2026-03-10;JPY;1;12\"\nB;2026-03-10;JPY;2;Pipe", 1),
  )
  expect problems_in(text) == ["{number}: A stray quotation mark has joined it to the rows below."]
}

test "a memo of two lines may have separators of its own" {
  expect problems_in("Ref;Date;Ccy;Amount;Memo\nA;2026-03-10;JPY;1;\"Pipe; rod\nand coil; wire\"")
    .is_empty()
}

table Memo | typed: Str {
  blank    | ""
  word     | "Pipe"
  ditto    | "\""
  opening  | "\"Pipe"
  inches   | "12\""
  quoted   | "\"Pipe\""
}

type Memos = List<Memo> where it.size <= 5

test "whatever quotes its memos have, a ledger without problems has all its rows" (memos: Memos) {
  for separator in ["\t", ";", ","] {
    for line_end in ["\n", "\r\n", "\r"] {
      for last_heading in ["Memo", "Memo;Rate"] {
        var text = "Ref;Date;Ccy;Amount;{last_heading}{line_end}"
        for at, memo in memos { text.add("R{at};2026-03-10;JPY;1;{memo.typed}{line_end}") }
        ledger = read(text.replace(";", separator), :seller)
        expect ledger.lines.size == memos.size or not ledger.problems.is_empty()
      }
    }
  }
}

test "every row of a long ledger is a line or a problem" {
  var text: Text = headings
  for at in 1..=5000 {
    text.add("R{at};2026-03-10;USD;{at};{if at % 1000 == 0 { "" } else { "150" }}\n")
  }

  ledger = read(text, :seller)
  expect ledger.problems.map(problem => problem.line_number) == [1001, 2001, 3001, 4001, 5001]
  expect ledger.lines.size == 4995 and ledger.lines[4994].reference == "R4999"

  // 1 to 5,000 add up to 12,502,500, and the five that have no rate to 15,000.
  expect ledger.lines.sum(line => line.yen()) == 12_487_500 * 150
}

test "the limit is on the whole ledger, and a credit note doesn't make room" {
  text = headings
    + "A;2026-03-10;JPY;600000000000000\nB;2026-03-10;JPY;-399999999999999\n"
    + "C;2026-03-10;JPY;2\nD;2026-03-10;JPY;1"
  expect problems_in(text) == ["4: It’s too large to add up."]
  expect read(text, :seller).lines.map(line => line.reference) == ["A", "B", "D"]
}

test "a credit note's included fee reduces the debt too" {
  line = line_read_from("A;2026-03-10;USD;1040;150;;Credit note;{each("40", "-40")}")
  expect line.goods == Money { amount: -1000, yen: -150_000 }
  expect line.fees == Money { amount: -40, yen: -6000 }
}

test "a fee that isn't a whole number of yen leaves the line's value as it was" {
  line = line_read_from("A;2026-03-10;USD;3;;100;;1")
  expect (line.goods.yen, line.fees.yen) == (67, 33)
}

test "each column goes to its own field" {
  text = "Memo;Applies to;Terms;Arrived;Shipped;Fee;Type;Yen;Amount;Currency;Date;Reference\n"
    + "Coil;A-1;FOB;2026-04-05;2026-03-25;2;CN;1500;10;eur;2026-03-26;CN-1"
  expect read(text, :buyer).lines == [
    Line {
      side: :buyer,
      number: 2,
      reference: "CN-1",
      kind: :credit_note,
      applies_to: "A-1",
      booked: march(26),
      currency: "EUR",
      goods: Money { amount: -8, yen: -1200 },
      fees: Money { amount: -2, yen: -300 },
      shipped: march(25),
      arrived: april(5),
      ownership: :on_shipment,
      memo: "Coil",
    },
  ]
}

test "a ledger's values are read as they were written" (cents: i32, rate_in_sen: u16, day: u8) {
  (amount, sen) = (Amount.units(Int(cents) * 10), Int(rate_in_sen) + 1)
  booked = march(Int(day) % 31 + 1)
  in_cents = amount.text().strip_suffix("0") else panic("its third place is empty")
  line = line_read_from("A;{booked};USD;{in_cents};{sen / 100}.{(sen % 100).zero_pad(2)}")
  expect line.amount() == amount and line.booked == booked

  // Cents times sen are ten-thousandths of a yen.
  expect (line.yen() * 10_000 - Int(cents) * sen).abs() <= 5000
}

test "a row above the headings isn't taken for a title" {
  above = each("A;2026-03-10;JPY;700", "Brought forward;;JPY;700")
  expect problems_in("March\n{above}\n{headings}B;2026-03-10;JPY;5")
    == ["2: It’s above the headings. Move them to the top."]
}

type Position = Int where 0 <= it <= 6

test "wherever its headings are, a ledger without problems has all its yen" (
  amounts: List<i32>,
  position: Position,
  has_title: Bool,
) {
  var rows = amounts.map(yen => "R{yen};2026-03-10;JPY;{yen}")
  rows.insert(min(position, rows.size), "Ref;Date;Ccy;Amount")
  if has_title { rows.insert(0, "As of;31 Mar 2026") }

  ledger = read(rows.join("\n"), :seller)
  if position == 0 { expect ledger.problems.is_empty() }
  expect ledger.lines.sum(line => line.yen()) == amounts.sum(yen => Int(yen))
    or not ledger.problems.is_empty()
}

test "a payment that bounced isn't counted as a second payment" {
  text = "{headings}P;2026-03-10;JPY;-1000;;;Payment\nP;2026-03-12;JPY;1000;;;Payment"
  expect problems_in(text) == [
    "3: Its sign isn’t that of the credit notes and payments above it. If it reverses one, make its Type Invoice.",
  ]
}

test "a ledger that signs its credits comes to its own total, or has a problem" (
  rows: List<(Kind, i16)>,
) {
  var text = "{headings}P;2026-03-10;JPY;-1;;;Payment\n"
  for (kind, yen) in rows {
    money = if kind == :revaluation { "USD;;;{yen}" } else { "JPY;{yen};;" }
    text.add("R;2026-03-10;{money};{kind.label}\n")
  }

  ledger = read(text, :seller)
  if rows.any(((kind, yen)) => kind is :credit_note | :payment and yen > 0) {
    expect not ledger.problems.is_empty()
  } else {
    expect ledger.problems.is_empty()
    expect ledger.lines.sum(line => line.yen()) == rows.sum(((_, yen)) => Int(yen)) - 1
  }
}

test "a ledger that doesn't sign its credits can still have a negative line without a Type" {
  text = "{headings}P;2026-03-10;JPY;5;;;Payment\nA;2026-03-10;JPY;-20\nC;2026-03-10;JPY;300;;;CN"
  expect read(text, :seller).lines.map(line => line.yen()) == [-5, -20, -300]
}

test "a fee of ¥3,000 on an invoice in dollars isn't read as 3,000 dollars" {
  expect problems_in("{headings}A;2026-03-10;USD;$10,000;150;;;¥3,000")
    == ["2: Fee “¥3,000” isn’t a number of USD, such as 1,234.50."]
}

test "a number is read only if its symbol is that of its currency" {
  (currency, own_symbols) =
    each(("USD", "$"), ("SGD", "$"), ("EUR", "€"), ("GBP", "£"), ("CNY", "¥"), ("JPY", "¥円"))
  symbol = each("$", "€", "£", "¥", "円")
  for written in ["{symbol}100", "100{symbol}"] {
    is_own = own_symbols.contains(symbol)
    start = "{headings}A;2026-03-10;{currency}"
    expect problems_in("{start};{written};;100").is_empty() == is_own
    expect problems_in("{start};100;;100;;{written}").is_empty() == is_own
    expect problems_in("{start};100;;{written}").is_empty() == "¥円".contains(symbol)
    expect not problems_in("{start};1{symbol}00;;100").is_empty()
  }
}

test "12.000 isn't read as twelve" {
  (currency, written) = each(("JPY", "12.000"), ("EUR", "12.000"), ("USD", "(12.500)"))
  expect problems_in("{headings}A;2026-03-10;{currency};{written};150")
    == ["2: Amount “{written}” isn’t a number of {currency}, such as 1,234.50."]
}

test "three decimal places are read where the point can't mark thousands" {
  expect line_read_from("A;2026-03-10;KWD;12.500;490").yen() == 6125
  expect line_read_from("A;2026-03-10;USD;1,200.000;150").yen() == 180_000
  expect line_read_from("A;2026-03-10;USD;0.500;150").yen() == 75
  expect line_read_from("A;2026-03-10;EUR;1,000;162.125").yen() == 162_125
}

type Thousands = Int where 1 <= it <= 1001
type Remainder = Int where 0 <= it <= 999

test "thousands that are marked by points are refused in each column of money" (
  thousands: Thousands,
  remainder: Remainder,
) {
  whole = thousands * 1000 + remainder
  for form in ["#", "-#", "(#)", "#-", "△#", "▲ #", "¥#", "# 円", "(¥#)", "−￥#"] {
    for cells in ["JPY;#", "JPY;9,000,000;;;;#", "KWD;1;;#;Payment"] {
      row = "{headings}A;2026-03-10;{cells.replace("#", form)}"
      expect problems_in(row.replace("#", whole.with_commas())).is_empty()
      expect problems_in(row.replace("#", whole.with_commas().replace(",", "."))).size == 1
    }
  }
}

test "a currency of a thousand parts keeps its third place, in an amount and in a fee" {
  currency = each("BHD", "IQD", "JOD", "KWD", "LYD", "OMR", "TND")
  line = line_read_from("A;2026-03-10;{currency};12.500;400;;;1.125")
  expect line.amount() == 12.5 and line.fees.amount == 1.125
}

test "a revaluation is its Yen, sign included, and its rate, voyage and terms aren't read" {
  (kind, nothing) = (each("Revaluation", "評価替", "評価替え"), each("", "0.00"))
  (rate, voyage) = each(("152", "2026-03-25;2026-04-05;FOB"), ("n/a", "soon;3/4/2026;Net 30"))
  expect line_read_from("A-1;2026-03-10;USD;{nothing};{rate};▲500;{kind};{nothing};{voyage}")
    == Line { ..invoice(:seller, 0, -500), number: 2, kind: :revaluation }
}

test "a revaluation needs whole yen and a foreign currency, and no amount or fee" {
  (cells, message) = each(
    ("USD;10;;2000;Revaluation", "It’s a Revaluation, so its Amount has to be blank or zero."),
    ("USD;;;2000;Revaluation;5", "It’s a Revaluation, so its Fee has to be blank or zero."),
    ("JPY;;;2000;Revaluation", "It’s a Revaluation, so it needs a foreign Currency."),
    ("USD;;152;;Revaluation", "It’s a Revaluation, so it needs a Yen value."),
    ("USD;;;20.5;Revaluation", "It has a fraction of a yen."),
    ("USD;;;-9000000000000000;Revaluation", "It’s too large to add up."),
    ("USD;;;2000;Invoice", "It has no amount."),
    ("USD;;;2000", "It has no amount."),
  )
  expect problems_in("{headings}FX-03;2026-03-31;{cells}") == ["2: {message}"]
}

test "a ledger may have revaluations of both signs" {
  text = "{headings}F;2026-03-31;USD;;;2,000;Revaluation\nG;2026-03-31;USD;;;-500;Revaluation"
  expect read(text, :seller).lines.map(line => line.yen()) == [2000, -500]
}
