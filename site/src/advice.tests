import ./helpers { april, invoice, march }
import ./line { Money }

const shipment = Line { ..invoice(:seller, 10, 1500), shipped: march(25), arrived: april(5) }
const receipt = Line { ..invoice(:buyer, 10, 1500), booked: april(8) }

fn for_transit(lines: [Line], usual: Ownership) -> Side? {
  suggest(lines, :transit, march(31), usual)
}

test "the buyer accrues goods that it owns at sea, and the seller reverses a sale that's early" {
  expect for_transit([shipment], :on_shipment) == :buyer
  expect for_transit([shipment], :on_arrival) == :seller
}

test "it's the other way round if the buyer booked first" {
  expect for_transit([Line { ..shipment, side: :buyer }], :on_shipment) == :seller
  expect for_transit([Line { ..shipment, side: :buyer }], :on_arrival) == :buyer
}

test "a line's own terms come first, and terms that contradict get no suggestion" {
  delivered = Line { ..shipment, ownership: :on_arrival }
  expect for_transit([delivered, receipt], :on_shipment) == :seller
  expect for_transit([delivered, Line { ..receipt, ownership: :on_shipment }], :on_shipment) is none
}

test "a late booking is the late side's to correct, but a missing one needs a person" {
  expect suggest([shipment, receipt], :unresolved, april(5), :on_arrival) == :buyer
  expect suggest([shipment], :unresolved, april(5), :on_arrival) is none
}

test "a fee goes to the side that hasn't booked it" {
  charged = Line { ..invoice(:buyer, 10, 1500), fees: Money { amount: -1, yen: -150 } }
  expect suggest([shipment, charged], :fees, march(31), :on_shipment) == :seller
}

test "nothing is suggested where the lines don't say whether the goods had changed hands" {
  undated = Line { ..shipment, shipped: none }
  expect suggest([undated, receipt], :unresolved, april(5), :on_shipment) is none
  later = Line { ..receipt, arrived: april(7) }
  expect suggest([shipment, later], :unresolved, april(5), :on_arrival) is none
}

test "nothing is suggested for the same number in two currencies" {
  in_euros = Line { ..receipt, currency: "EUR" }
  expect suggest([shipment, in_euros], :unresolved, april(5), :on_arrival) is none
}

test "a fee that only the seller has charged goes to the buyer, on a credit note too" {
  charged = Line {
    ..shipment,
    fees: each(Money { amount: 1, yen: 150 }, Money { amount: -1, yen: -150 }),
  }

  expect suggest([charged, invoice(:buyer, 10, 1500)], :fees, march(31), :on_shipment) == :buyer
}
