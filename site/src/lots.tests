import time { Date }
import ./books { Books }
import ./helpers { april, invoice, march }
import ./layers { Layers }
import ./line { Amount, Line }
import ./pairing { Choices }

fn sent(dollars: Int, shipped: Date, arrived: Date? = none, rate: Int = 150) -> Line {
  Line { ..invoice(:seller, Amount(dollars), dollars * rate), booked: shipped, shipped, arrived }
}

fn received(dollars: Int, booked: Date, arrived: Date? = none, rate: Int = 149) -> Line {
  Line { ..invoice(:buyer, Amount(dollars), dollars * rate), booked, arrived }
}

fn layers_of(lines: [Line], closing: Date = march(31)) -> List<Layers> {
  Books(lines, Choices {}).statement(closing).entries.map(entry => entry.layers)
}

const landed = sent(6000, march(10), arrived: march(20))
const at_sea = sent(4000, march(26), arrived: april(6))

test "a lot at sea is in transit, beside one that has arrived" {
  expect layers_of([landed, at_sea, received(6000, march(20))])
    == [Layers { exchange: 6000 }, Layers { transit: 600_000 }]
}

test "the last line goes with the last lot, though it's short" {
  expect layers_of([landed, at_sea, received(6000, march(20)), received(3900, april(6))])
    == [Layers { exchange: 6000 }, Layers { transit: 585_000, dispute: 15_000 }]
}

test "an invoice stays whole if a buyer's line is left over" {
  expect layers_of([landed, at_sea, received(10_000, march(27))]) == [Layers { exchange: 10_000 }]
  expect layers_of([landed, at_sea, received(5900, march(20))]) == [Layers { dispute: 620_900 }]
}

test "equal lots go with the buyer's lines by date, in any order of the rows" {
  var rows = List<Line>()
  for line in [
    sent(5000, march(10)),
    sent(5000, march(26), rate: 151),
    received(5000, march(20), arrived: march(20)),
    received(5000, april(6), arrived: april(6), rate: 148),
  ] {
    rows.insert(each(0..=rows.size), line)
  }

  expect layers_of(rows).sorted_by(layers => layers.total())
    == [Layers { exchange: 5000 }, Layers { transit: 755_000 }]
  expect layers_of(rows, closing: april(6)).sorted_by(layers => layers.total())
    == [Layers { exchange: 5000 }, Layers { exchange: 15_000 }]
}

type Fate = booked_in_time | booked_late | still_at_sea | booked_on_arrival
type Fates = List<(Fate, Bool)> where it.size <= 6

test "each lot is explained as it would be under a reference of its own" (fates: Fates) {
  var lots: List<List<Line>> = [[landed, received(6000, march(20))]]
  for at, (fate, is_in_two_lines) in fates {
    (dollars, shipped) = (100 * (at + 1), march(11 + at))
    arrived = if fate is :booked_in_time | :booked_late { march(28) } else { april(6) }
    parts: List<Int> = if is_in_two_lines { [dollars - 30, 30] } else { [dollars] }
    var lot = parts.map(part => sent(part, shipped, arrived: arrived))
    if fate != :still_at_sea {
      lot.push(received(dollars, if fate == :booked_in_time { march(28) } else { april(6) }))
    }

    lots.push(lot)
  }

  expect layers_of(lots.flat_map(lot => lot)) == lots.flat_map(lot => layers_of(lot))
}
