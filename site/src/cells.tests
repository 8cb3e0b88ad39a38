import ./helpers { march }

expect squeezed(" ＩＮＶ－００１ ") == "inv001" and squeezed("請求書 No.") == "請求書no"

test "amounts are read with their commas, symbols and signs" {
  expect read_amount("1,234,567.5", "USD") == 1_234_567.5
  expect read_amount("￥１，２００", "JPY") == 1200
  expect read_amount(each("-5", "(5)", "5-", "△5", "▲5", "−5", "-$5", "($5.00)"), "USD") == -5
}

test "an amount that could be misread is refused" {
  expect read_amount(each("", "12,50", "1.234,50", "0,500", "1e3", "--5", "(5", "1.2345"), "USD")
    is none
}

test "any amount reads back as it's printed" (units: i32) {
  amount = Amount.units(units)
  expect read_amount(amount.text().with_commas(), "KWD") == amount
}

test "a rate has to be above zero" {
  expect read_rate("0.00912") == 0.00912
  expect read_rate(each("0", "-150", "")) is none
}

test "dates are read wherever the month is certain" {
  written =
    each("2026-03-04", "2026/3/4", "20260304", "２０２６年３月４日", "4-Mar-2026", "March 4, 2026")
  expect read_date(written) == march(4)
  expect read_date(each("3/4/2026", "26/3/4", "4 Mar 26", "2026-02-30", "2026-03", "")) is none
}

test "currencies are three-letter codes" {
  expect read_currency("usd") == "USD" and read_currency("Yen") == "JPY"
  expect read_currency(each("$", "US", "US$")) is none
}

test "kinds are read in English and Japanese" {
  expect read_kind(each("Credit note", "CN", "返品")) == :credit_note

  // A seller's debit note raises the debt and a buyer's lowers it, so neither is guessed.
  expect read_kind("Debit note") is none
}

test "terms say when ownership passes" {
  expect read_ownership(each("FOB Kobe", "cif", "On shipment", "船積基準")) == :on_shipment
  expect read_ownership(each("DAP Singapore", "FOB destination", "arrival")) == :on_arrival
  expect read_ownership(each("Net 30", "")) is none
}

test "FOB destination passes on arrival, though more follows it" {
  expect read_ownership("FOB Destination, freight prepaid") == :on_arrival
}

test "what follows a term doesn't change when ownership passes" {
  (term, point) = each(
    ("FOB", Ownership.on_shipment),
    ("FOB shipping point", Ownership.on_shipment),
    ("FOB destination", Ownership.on_arrival),
    ("FOB (Destination)", Ownership.on_arrival),
    ("FOB Dest.", Ownership.on_arrival),
    ("CIF destination port", Ownership.on_shipment),
    ("DAP", Ownership.on_arrival),
  )
  rest = each("", " Singapore", " Destin, Florida", " - freight prepaid", " (Incoterms 2020)")
  expect read_ownership("{term}{rest}") == point
}
