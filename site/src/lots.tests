import ./books { Books }
import ./choices { Choices }
import ./helpers { april, invoice, march, revaluation }
import ./keys { Key }
import ./layers { Layers }
import ./line { Money, Side }

fn sent(dollars: Int, shipped: Date, arrived: Date? = none, rate: Int = 150) -> Line {
  Line { ..invoice(:seller, Amount(dollars), dollars * rate), booked: shipped, shipped, arrived }
}

fn received(dollars: Int, booked: Date, arrived: Date? = none, rate: Int = 149) -> Line {
  Line { ..invoice(:buyer, Amount(dollars), dollars * rate), booked, arrived }
}

fn layers_of(lines: [Line], closing: Date = march(31)) -> List<Layers> {
  Books(lines, Choices {}).statement(closing).explained_items.map(explained => explained.layers)
}

const landed = sent(6000, march(10), arrived: march(20))
const at_sea = sent(4000, march(26), arrived: april(6))

test "a lot at sea is in transit, beside one that has arrived" {
  expect layers_of([landed, at_sea, received(6000, march(20))])
    == [Layers { exchange: 6000 }, Layers { transit: 600_000 }]
}

test "the last line goes with the last lot, though it's short" {
  expect layers_of([landed, at_sea, received(6000, march(20)), received(3900, april(6))])
    == [Layers { exchange: 6000 }, Layers { transit: 585_000, dispute: 15_000 }]
}

test "an invoice stays whole if a buyer's line is left over" {
  expect layers_of([landed, at_sea, received(10_000, march(27))]) == [Layers { exchange: 10_000 }]
  expect layers_of([landed, at_sea, received(5900, march(20))]) == [Layers { dispute: 620_900 }]
}

test "equal lots go with the buyer's lines by date, in any order of the rows" {
  var rows = List<Line>()
  for line in [
    sent(5000, march(10)),
    sent(5000, march(26), rate: 151),
    received(5000, march(20), arrived: march(20)),
    received(5000, april(6), arrived: april(6), rate: 148),
  ] {
    rows.insert(each(0..=rows.size), line)
  }

  expect layers_of(rows).sorted_by(layers => layers.total())
    == [Layers { exchange: 5000 }, Layers { transit: 755_000 }]
  expect layers_of(rows, closing: april(6)).sorted_by(layers => layers.total())
    == [Layers { exchange: 5000 }, Layers { exchange: 15_000 }]
}

type Fate = booked_in_time | booked_late | still_at_sea | booked_on_arrival
type Fates = List<(Fate, Bool)> where it.size <= 6

test "each lot is explained as it would be under a reference of its own" (fates: Fates) {
  var lots: List<List<Line>> = [[landed, received(6000, march(20))]]
  for at, (fate, is_in_two_lines) in fates {
    (dollars, shipped) = (100 * (at + 1), march(11 + at))
    arrived = if fate is :booked_in_time | :booked_late { march(28) } else { april(6) }
    parts: List<Int> = if is_in_two_lines { [dollars - 30, 30] } else { [dollars] }
    var lot = parts.map(part => sent(part, shipped, arrived: arrived))
    if fate != :still_at_sea {
      lot.push(received(dollars, if fate == :booked_in_time { march(28) } else { april(6) }))
    }

    lots.push(lot)
  }

  expect layers_of(lots.flat_map(lot => lot)) == lots.flat_map(lot => layers_of(lot))
}

fn fee(side: Side, dollars: Int) -> Line {
  line = invoice(side, Amount(dollars), dollars * 150)
  Line { ..line, kind: :fee, goods: Money {}, fees: line.goods }
}

test "fee lines go with the first lot, and an included fee stays with its line" {
  with_freight = Line { ..at_sea, fees: fee(:seller, 40).fees }
  lines = [fee(:seller, 100), with_freight, landed, received(6000, march(20)), fee(:buyer, 10)]
  expect layers_of(lines) == [Layers { exchange: 6000, fees: 13_500 }, Layers { transit: 606_000 }]
}

test "an invoice stays whole if a line has no shipment date, or a lot comes to nothing or less" {
  odd = each(Line { ..at_sea, shipped: none }, sent(0, march(27)), sent(-1, march(27)))
  expect layers_of([landed, at_sea, odd, received(6000, march(20))]).size == 1
}

test "an invoice stays whole if the buyer has too many lines, or no invoice line" {
  first = received(6000, march(20))
  expect layers_of([landed, at_sea, first, received(4000, april(6)), first]).size == 1
  expect layers_of([landed, at_sea]).size == 1
  expect layers_of([landed, at_sea, fee(:buyer, 10)]).size == 1
}

test "an invoice stays whole if a credit note is netted against it, and not if it's left apart" {
  lines = [landed, at_sea, received(6000, march(20)), received(3900, april(6))]
  (dollars, items) = each((100, 1), (70, 3))
  note = Line { ..invoice(:seller, Amount(-dollars), -150 * dollars), kind: :credit_note }
  expect layers_of(lines[..] + [note]).size == items
}

test "freight that the buyer adds to the last lot isn't a dispute" {
  lines = [landed, at_sea, fee(:seller, 100), received(6000, march(20)), received(4100, april(6))]
  expect layers_of(lines, closing: april(6)) == [Layers { exchange: 10_100 }]
}

test "a lot that's marked down after the close isn't a dispute, though a fee differs" {
  dear = Line { ..sent(4500, march(26), arrived: april(6)), fees: fee(:seller, 40).fees }
  markdown = Line { ..sent(-500, march(26)), booked: april(2) }
  expect layers_of([landed, dear, markdown, received(6000, march(20)), received(4000, april(6))])
    == [Layers { unresolved: 687_000 }]
}

type Few = Int where 0 <= it <= 2
type Day = Int where 1 <= it <= 4

// Every other day has no line's date, so that a close can fall between them.
fn date_of(day: Day) -> Date { march(2 * day) }

data Part { hundreds: Few, fee: Few, booked: Day, arrived: Day?, rate: Few }

// The seller marks a lot down by a second line, and the buyer books what's left.
data Shipment { shipped: Day, sold: Part, markdown: Day?, bought: Part }
type Shipments = List<Shipment> where 2 <= it.size <= 3

fn part_line(side: Side, part: Part, dollars: Int) -> Line {
  Line {
    ..invoice(side, Amount(dollars), dollars * (149 + part.rate)),
    fees: fee(side, 100 * part.fee).fees,
    booked: date_of(part.booked),
    arrived: part.arrived.map(date_of),
  }
}

// What the buyer's last line is made to bring into agreement.
type Agreed = goods | totals

fn agreed_invoice(shipments: [Shipment], agreed: Agreed) -> List<Line> {
  var lines = List<Line>()
  for one in shipments {
    (dollars, shipped) = (100 * (1 + one.sold.hundreds), date_of(one.shipped))
    extra = if one.markdown is none { 0 } else { 50 }
    lines.push(Line { ..part_line(:seller, one.sold, dollars + extra), shipped })
    if one.markdown is some(day) {
      lines.push(Line { ..sent(-50, shipped), booked: date_of(day) })
    }

    lines.push(part_line(:buyer, one.bought, dollars))
  }

  if agreed == :totals {
    excess = lines.sum(line => if line.side == :seller { line.amount() } else { -line.amount() })
    lines[lines.size - 1].goods.amount += excess
  }

  lines
}

test "on no date do lots make a dispute of an invoice that agrees in the end" (
  shipments: Shipments,
  agreed: Agreed,
) {
  for day in 1..=9 {
    items = layers_of(agreed_invoice(shipments, agreed), closing: march(day))
    expect items.size == 1 or items.all(layers => layers.dispute == 0)
  }
}

test "revaluations neither change an invoice's lots nor make a dispute of them" (
  shipments: Shipments,
  agreed: Agreed,
  revalued: List<(Side, Day, i16)>,
) {
  plain = agreed_invoice(shipments, agreed)
  lines = revalued.map(((side, day, yen)) => Line {
    ..revaluation(side, yen),
    booked: date_of(day),
  }) + plain

  expect lots_in(lines) == lots_in(plain)
  for day in 1..=9 {
    items = layers_of(lines, closing: march(day))
    expect lots_in(lines).size == 1 or items.all(layers => layers.dispute == 0)
  }
}

fn lots_in(lines: [Line]) -> Set<List<Line>> {
  items =
    Books(lines, Choices {}).items.map(item => item.lines.filter(line => line.kind != :revaluation))
  Set.of(items.filter(lot => not lot.is_empty()))
}

test "a revaluation stands alone if it would make a dispute of a lot whose yen happen to agree" {
  with_freight = Line { ..sent(500, march(12)), fees: fee(:seller, 10).fees }
  same_yen = Line { ..received(1010, march(20)), goods: Money { amount: 1010, yen: 150_000 } }
  lines = [sent(1000, march(2)), with_freight, same_yen, received(500, march(22), rate: 150)]
  expect layers_of(lines) == [Layers {}, Layers { fees: 1500 }]
  expect layers_of(lines[..] + [revaluation(:seller, 2000)])
    == [Layers {}, Layers { fees: 1500 }, Layers { exchange: 2000 }]
}

fn by_item(lines: [Line], closing: Date) -> Map<Key, Layers> {
  explained_items = Books(lines, Choices {}).statement(closing).explained_items
  Map.of(explained_items, explained => (explained.item.id, explained.layers))
}

test "the order of the rows changes no lot's layers" (shipments: Shipments, agreed: Agreed) {
  lines = agreed_invoice(shipments, agreed)
  for day in 1..=9 {
    expect by_item(lines, march(day)) == by_item(lines.reversed(), march(day))
  }
}

test "equal lines that the buyer booked on one day go with the lots by their arrivals" {
  sales = [sent(5000, march(10)), sent(5000, march(26), rate: 151)]
  purchases = [april(6), march(20)].map(day => received(5000, april(6), arrived: day))
  expect layers_of(sales[..] + purchases)
    == [Layers { unresolved: 750_000 }, Layers { transit: 755_000 }]
}

test "the freight on a later lot doesn't put the first one at sea" {
  freight = Line { ..fee(:seller, 100), shipped: march(26), arrived: april(6) }
  expect layers_of([sent(6000, march(10)), at_sea, freight, received(4000, april(6))])
    == [Layers { unresolved: 915_000 }, Layers { transit: 600_000 }]
}

test "the freight on a later lot doesn't keep the first one in port" {
  freight = Line { ..fee(:seller, 100), booked: april(2), shipped: april(2) }
  expect layers_of([at_sea, sent(500, april(2)), freight, received(4000, april(6))])
    == [Layers { transit: 600_000 }, Layers {}]
}

test "a lot's own freight can give its arrival" {
  freight = Line { ..fee(:seller, 100), shipped: march(10), arrived: april(2) }
  expect layers_of([sent(6000, march(10)), at_sea, freight, received(4000, april(6))])
    == [Layers { transit: 915_000 }, Layers { transit: 600_000 }]
}

test "the freight on a later lot doesn't hide that the first would be a false dispute" {
  dear = sent(6500, march(10), arrived: march(20))
  markdown = Line { ..sent(-500, march(10)), booked: march(18) }
  freight = Line { ..fee(:seller, 100), shipped: march(26) }
  lines = [dear, markdown, at_sea, freight, received(6000, march(20)), received(4000, april(6))]
  expect layers_of(lines, closing: march(15)) == [Layers { unresolved: 990_000 }]
}
