import ./helpers { april, invoice, march }

const shipment = Line { ..invoice(:seller, 10, 1500), shipped: march(25), arrived: april(5) }

test "goods change hands on the day itself" {
  expect has_changed_hands([shipment], march(24), :on_shipment) == false
  expect has_changed_hands([shipment], march(25), :on_shipment) == true
  expect has_changed_hands([shipment], april(4), :on_arrival) == false
  expect has_changed_hands([shipment], april(5), :on_arrival) == true
}
