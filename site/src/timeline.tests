import ./choices { Choices }
import ./helpers { april, invoice, march }

test "each day stacks its layers on either side of zero, to one scale" {
  shipment = Line {
    ..invoice(:seller, 1, 50),
    booked: march(30),
    shipped: march(30),
    arrived: april(2),
  }

  lines = [
    shipment,
    invoice(:seller, 5, 525, reference: "B"),
    invoice(:buyer, 5, 500, reference: "B"),
  ]
  dispute = [invoice(:seller, 2, 50, reference: "C"), invoice(:buyer, 3, 75, reference: "C")]
  chart = Chart(Books(lines[..] + dispute, Choices {}), march(31))

  expect chart.zero_line == 75.0
  expect (chart.days[0].date, chart.days[28].date) == (march(17), april(14))
  expect chart.days[0].blocks.map(block => block.layer) == [:exchange, :dispute]
  expect chart.days[14].blocks == [
    Block { layer: :exchange, top: 50.0, height: 25.0 },
    Block { layer: :dispute, top: 75.0, height: 25.0 },
    Block { layer: :transit, top: 0.0, height: 50.0 },
  ]
}

expect position(march(31), march(31)) == 50.0
