import time
import ./helpers { april, invoice, march, revaluation }
import ./layers { explain }
import ./line { Money, Side }

const sale = invoice(:seller, 1000, 150_000)

fn told(lines: [Line]) -> Text {
  diagnosis = Diagnosis { finding: finding.diagnose(lines, march(31)), lines }
  tell(diagnosis, explain(lines, march(31)), march(31), :on_shipment)
}

test "an item that isn't in transit says why not" {
  expect told([Line { ..sale, shipped: march(20) }])
    == "Only the seller has booked this. It can’t count as in transit without both a shipment date and an arrival date."
  expect told([Line { ..sale, shipped: april(1), arrived: april(9) }])
    .ends_with("didn’t leave until 1 Apr.")
  expect told([Line { ..sale, shipped: march(1), arrived: march(31) }])
    .ends_with("arrived on 31 Mar.")
}

test "rates are named only where they're blamed" {
  expect told([sale, invoice(:buyer, 1000, 150_000)])
    == "Both sides have USD 1,000.00 in their books."
  expect told([sale, invoice(:buyer, 1000, 151_000)]).ends_with("which accounts for ¥1,000.")
  expect told([sale, invoice(:buyer, 1000, 15_000)])
    .ends_with("too far to blame on exchange rates.")
  expect told([sale, invoice(:buyer, 900, 134_000)])
    .starts_with("The seller has booked USD 1,000.00 and the buyer USD 900.00.")
}

test "contradictory terms are pointed out" {
  sent = Line { ..sale, shipped: march(20), arrived: april(2), ownership: :on_shipment }
  received = Line { ..sent, side: :buyer, booked: april(2), ownership: :on_arrival }
  expect told([sent, received]).ends_with("The ledgers disagree about when ownership passes.")
}

test "a fee is put on the side that booked it" {
  with_freight = Line { ..sale, fees: Money { amount: 40, yen: 6000 } }
  expect told([with_freight, invoice(:buyer, 1000, 150_000)])
    == "The goods agree, but the seller has booked fees of USD 40.00, while the buyer has booked no fees."
}

test "where the ledgers give different dates, the one that rules out transit is named" {
  expected = Line { ..sale, shipped: march(20), arrived: april(2) }
  received = Line { ..expected, side: :buyer, booked: april(2), arrived: march(30) }
  expect told([expected, received]).ends_with("arrived on 30 Mar.")
  expect told([expected, Line { ..received, shipped: april(1), arrived: none }])
    .ends_with("leave until 1 Apr.")
}

test "two currencies and a payment are each given as the reason, on a voyage too" {
  sent = Line { ..sale, shipped: march(20), arrived: april(2) }
  booked = each(march(30), april(2))
  expect told([sent, Line { ..sent, side: :buyer, booked, currency: "EUR" }])
    == "The two sides have booked this in different currencies, so their amounts can’t be compared."
  expect told([Line { ..invoice(:buyer, -100, -15_000), kind: :payment }])
    == "Only the buyer has booked this. A payment is never in transit."
}

type Day = Int where 1 <= it <= 30

fn either_month(day: (Bool, Day)?) -> time.Date? {
  day.map(((is_april, number)) => if is_april { april(number) } else { march(number) })
}

test "a netted return's dates and terms change nothing that's said of its invoice" (
  out: ((Bool, Day)?, (Bool, Day)?),
  back: ((Bool, Day)?, (Bool, Day)?),
  terms: Ownership?,
) {
  sent = Line { ..sale, shipped: either_month(out.0), arrived: either_month(out.1) }
  net = Line { ..invoice(:buyer, 900, 135_000), booked: april(5) }
  note = Line { ..invoice(:seller, -100, -15_000), kind: :credit_note, booked: april(12) }
  returned = Line {
    ..note,
    shipped: either_month(back.0),
    arrived: either_month(back.1),
    ownership: terms,
  }

  expect told([sent, returned, net]) == told([sent, note, net])
}

const at_sea = Line { ..sale, booked: march(25), shipped: march(25), arrived: april(6) }

test "a later booking of more than is at sea is mentioned" {
  lines = [at_sea, Line { ..invoice(:buyer, 1500, 225_000), booked: april(6) }]
  expect explain(lines, march(31)) == Layers { transit: 150_000 }
  expect told(lines).ends_with("the seller has USD 1,000.00 and the buyer USD 1,500.00.")
}

test "a later booking of less than had arrived is mentioned" {
  lines = [
    Line { ..at_sea, arrived: march(28) },
    Line { ..invoice(:buyer, 700, 105_000), booked: april(6) },
  ]
  expect explain(lines, march(31)) == Layers { unresolved: 150_000 }
  expect told(lines).ends_with("the seller has USD 1,000.00 and the buyer USD 700.00.")
}

type Hundreds = Int where -1 <= it <= 3

test "what one side books after the close is mentioned just if it's another total" (
  early: Side,
  later: List<Hundreds>,
  arrived: (Bool, Day)?,
  is_euro: Bool,
) {
  first = Line { ..invoice(early, 200, 30_000), shipped: march(1), arrived: either_month(arrived) }
  answers = later.map(hundreds => Line {
    ..invoice(early.other(), Amount(hundreds * 100), hundreds * 15_000),
    booked: april(6),
    currency: if is_euro { "EUR" } else { "USD" },
  })

  story = told([first] + answers)
  if later.is_empty() or later.sum() == 2 or is_euro {
    expect not story.contains("USD")
  } else {
    expect story.contains("USD 200.00")
    expect story.contains(show.amount(Amount(later.sum() * 100), "USD"))
  }
}

test "each side's revaluations up to the close are added up and given" {
  lines = [
    sale,
    revaluation(:seller, 2500),
    revaluation(:seller, -500),
    Line { ..revaluation(:seller, 70), booked: april(1) },
    invoice(:buyer, 1000, 149_000),
    revaluation(:buyer, -500),
  ]
  expect told(lines)
    == "Both sides have USD 1,000.00 in their books. Their exchange rates differ, which accounts for ¥3,500. "
      + "The seller’s figure includes a revaluation of ¥2,000. The buyer’s figure includes a revaluation of −¥500."
}

test "a revaluation after the close changes nothing that's said" {
  later = Line { ..revaluation(each(Side.all), 2000), booked: april(1) }
  first = each(sale, at_sea)
  expect told([first, later]) == told([first])
}
