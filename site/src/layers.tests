import ./helpers { april, invoice, march }
import ./line { Amount }

const sale = invoice(:seller, 1000, 150_000)
const shipment = Line { ..sale, booked: march(25), shipped: march(25), arrived: april(5) }

fn receipt(dollars: Amount, yen: Int) -> Line {
  Line { ..invoice(:buyer, dollars, yen), booked: april(5) }
}

fn with_fee(line: Line, dollars: Amount, yen: Int) -> Line {
  Line { ..line, fees: Money { amount: dollars, yen } }
}

fn at_month_end(lines: [Line]) -> Layers { explain(lines, march(31)) }

test "the same amount at two rates is an exchange difference" {
  expect at_month_end([sale, invoice(:buyer, 1000, 148_000)]) == Layers { exchange: 2000 }
}

test "amounts that differ by one cent are a dispute, with nothing put down to rates" {
  expect at_month_end([sale, invoice(:buyer, 999.99, 147_999)]) == Layers { dispute: 2001 }
}

test "a rate that's too far out to believe is left unresolved" {
  expect at_month_end([sale, invoice(:buyer, 1000, 125_000)]) == Layers { exchange: 25_000 }
  expect at_month_end([sale, invoice(:buyer, 1000, 124_999)]) == Layers { unresolved: 25_001 }
}

test "the same number in two currencies isn't the same amount" {
  in_euros = Line { ..invoice(:buyer, 1000, 161_000), currency: "EUR" }
  expect at_month_end([sale, in_euros]) == Layers { unresolved: -11_000 }
}

test "a fee that one side left out is a layer beside the rate on the goods" {
  lines = [with_fee(sale, 40, 6000), invoice(:buyer, 1000, 148_000)]
  expect at_month_end(lines) == Layers { exchange: 2000, fees: 6000 }
}

test "a fee that's itemized by one side and included by the other is no difference" {
  lines = [with_fee(sale, 40, 6000), invoice(:buyer, 1040, 156_000)]
  expect at_month_end(lines) == Layers {}
}

test "a fee is a layer beside a dispute only if the fees differ" {
  short = invoice(:buyer, 900, 133_200)
  expect at_month_end([with_fee(sale, 40, 6000), short]) == Layers { fees: 6000, dispute: 16_800 }
  expect at_month_end([with_fee(sale, 40, 6000), with_fee(short, 40, 5920)])
    == Layers { dispute: 16_880 }
}

test "goods are in transit from the day they ship until the day before they arrive" {
  lines = [
    Line { ..shipment, booked: march(20) },
    Line { ..receipt(1000, 148_000), booked: april(7) },
  ]
  expect explain(lines, march(19)) == Layers {}
  expect explain(lines, march(24)) == Layers { unresolved: 150_000 }
  expect explain(lines, march(25)) == Layers { transit: 150_000 }
  expect explain(lines, april(4)) == Layers { transit: 150_000 }
  expect explain(lines, april(5)) == Layers { unresolved: 150_000 }
  expect explain(lines, april(7)) == Layers { exchange: 2000 }
}

test "goods aren't in transit if a date is missing, or if one ledger says that they've arrived" {
  unresolved = Layers { unresolved: 150_000 }
  expect at_month_end([Line { ..shipment, arrived: none }]) == unresolved
  expect at_month_end([Line { ..shipment, shipped: none }]) == unresolved
  expect at_month_end([shipment, Line { ..receipt(1000, 150_000), arrived: march(30) }])
    == unresolved
}

test "goods at sea that both sides have booked leave no transit gap" {
  expect at_month_end([shipment, invoice(:buyer, 1000, 149_000)]) == Layers { exchange: 1000 }
}

test "a voyage doesn't hide a short receipt or a refused fee" {
  lines = [with_fee(shipment, 40, 6000), receipt(900, 133_200)]
  expect at_month_end(lines) == Layers { transit: 135_000, fees: 6000, dispute: 15_000 }
}

test "a fee travels with the goods if nothing contradicts it" {
  sent = with_fee(shipment, 40, 6000)
  expect at_month_end([sent]) == Layers { transit: 156_000 }
  expect at_month_end([sent, receipt(1040, 153_920)]) == Layers { transit: 156_000 }
}

test "no more is in transit than was booked" {
  expect at_month_end([shipment, receipt(1200, 180_000)]) == Layers { transit: 150_000 }
}

test "goods that the buyer has booked first make a negative gap" {
  lines = [Line { ..shipment, side: :buyer }, Line { ..receipt(750, 111_000), side: :seller }]
  expect at_month_end(lines) == Layers { transit: -112_500, dispute: -37_500 }
}

test "a second part that's booked after the close isn't a dispute" {
  lines = [sale, invoice(:buyer, 600, 90_000), receipt(400, 60_000)]
  expect at_month_end(lines) == Layers { unresolved: 60_000 }
}

test "a dispute is one in any year" {
  day = Date { year: each(1999, 2027, 2100, 9999), month: 12, day: 31 }
  lines = [invoice(:seller, 100, 15_000), invoice(:buyer, 90, 13_500)]
  expect explain(lines.map(line => Line { ..line, booked: day }), day) == Layers { dispute: 1500 }
}

fn credit_note(side: Side, yen: Int) -> Line {
  Line { ..invoice(side, -100, -yen), kind: :credit_note }
}

test "a credit note's rates are judged as an invoice's are" {
  sold = credit_note(:seller, 15_000)
  expect at_month_end([sold, credit_note(:buyer, 14_800)]) == Layers { exchange: -200 }
  expect at_month_end([sold, credit_note(:buyer, 12_500)]) == Layers { exchange: -2500 }
  expect at_month_end([sold, credit_note(:buyer, 12_499)]) == Layers { unresolved: -2501 }
}

test "a voyage doesn't hide a receipt of nothing, or one of the opposite sign" {
  disputed = Layers { dispute: 150_000 }
  expect at_month_end([shipment, receipt(0, 0)]) == disputed
  expect at_month_end([shipment, receipt(1000, 148_000), receipt(-1000, -148_000)]) == disputed
  expect at_month_end([shipment, receipt(-1000, -148_000)]) == disputed
}

test "a purchase that was reversed before the close, or a later fee, isn't a refusal of the goods" {
  in_transit = Layers { transit: 150_000 }
  reversed = [shipment, invoice(:buyer, 1000, 148_000), invoice(:buyer, -1000, -148_000)]
  expect at_month_end(reversed) == in_transit
  expect at_month_end([shipment, Line { ..with_fee(receipt(0, 0), 25, 3700), kind: :fee }])
    == in_transit
}

test "a voyage doesn't hide a receipt in another currency" {
  in_yen = Line { ..receipt(15_000, 15_000), currency: "JPY" }
  expect at_month_end([shipment, in_yen]) == Layers { unresolved: 150_000 }
}

test "a payment isn't in transit, even if it's paired by hand with goods that are" {
  paid = Line { ..invoice(:seller, -100, -15_000), kind: :payment }
  returned = Line { ..receipt(-100, -15_000), shipped: march(25), arrived: april(5) }
  expect at_month_end([paid, returned]) == Layers { unresolved: -15_000 }
}

const part_returned = Line { ..credit_note(:seller, 15_000), booked: april(12) }

test "an invoice isn't in transit on the strength of its return's arrival date" {
  lines = [
    Line { ..shipment, arrived: none },
    Line { ..part_returned, arrived: april(12) },
    receipt(900, 135_000),
  ]
  expect at_month_end(lines) == Layers { unresolved: 150_000 }
}

test "goods at sea are in transit, though some of them are sent back later" {
  lines = [shipment, Line { ..part_returned, shipped: april(8) }, receipt(900, 135_000)]
  expect at_month_end(lines) == Layers { transit: 150_000 }
}
