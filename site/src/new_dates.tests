// The shipment and arrival dates that a row brings, though it's passed over as counted already.
import time { Date }
import ./helpers { balances, explanations, go_on, march_with, statement_of, suggested, with_rows }
import ./layers { Layers }
import ./line { Side }
import ./work { Work }

fn sale(arrived: Str, shipped: Str = "2026-03-25") -> Text {
  "A;2026-03-25;USD;1000;150;;;{shipped};{arrived}\n"
}

// April, in which the seller pastes one of March's rows again.
fn pasted_again(in_march: Str, in_april: Str) -> Work {
  with_rows(go_on(march_with(in_march, "")), in_april, "")
}

test "goods that April's ledger says have arrived aren't in transit" {
  april = pasted_again(sale("2026-05-05"), sale("2026-04-20"))
  expect statement_of(april).totals == Layers { unresolved: 150_000 }
  expect balances(april) == (150_000, 0) and suggested(april).is_empty()
  expect explanations(april)["A"].contains("since the goods arrived on 20 Apr.")
}

test "a blank keeps the old date" {
  april = pasted_again(sale("2026-05-05"), sale("", shipped: each("", "2026-03-25", "2026-03-27")))
  expect statement_of(april).totals == Layers { transit: 150_000 }
}

test "a ship that's delayed is in transit, in that month and the next" {
  april = pasted_again(sale(each("2026-04-20", "")), sale("2026-06-10"))
  for work in [april, go_on(april)] {
    expect statement_of(work).totals == Layers { transit: 150_000 }
  }
}

test "a row is refused if the goods would then arrive before they're shipped" {
  row = each(sale("", shipped: "2026-05-06"), sale("2026-03-24", shipped: ""))
  april = pasted_again(sale("2026-05-05"), row)
  expect april.read_ledger(:seller).problems.map(problem => problem.line_number) == [2]
  expect statement_of(april).totals == Layers { transit: 150_000 }
}

type Day = Int where 0 <= it <= 4

fn date_of(day: Day) -> Date {
  Date.of(2026, day + 2, 20) else panic("every month has a 20th")
}

data Voyage { shipped: Day?, arrived: Day? }

fn Voyage.cells(self) -> Text {
  [@shipped, @arrived].map(day => day.map(known => "{date_of(known)}") else "").join(";")
}

fn Voyage.is_possible(self) -> Bool {
  if @shipped is some(start) and @arrived is some(end) { start <= end } else { true }
}

fn Voyage.straddles(self, closing: Date) -> Bool {
  @shipped is some(start) and @arrived is some(end) and date_of(start) <= closing < date_of(end)
}

data Shipment { side: Side, in_march: Voyage, in_april: Voyage? }

type Shipments = List<Shipment> where it.size <= 6

test "a shipment is in transit just if the latest dates that it was given straddle the close" (
  shipments: Shipments,
) {
  var march = march_with("", ""), pasted = march_with("", "")
  var latest = Map<Text, Voyage>(), refused = 0
  for at, one in shipments {
    if not one.in_march.is_possible() { continue }

    // The amounts differ, so that none is paired.
    row = "R{at};2026-03-25;USD;{2.pow(at)};150;;;"
    march.company(one.side).ledger.add("{row}{one.in_march.cells()}\n")
    latest["R{at}"] = one.in_march
    given = one.in_april else continue
    pasted.company(one.side).ledger.add("{row}{given.cells()}\n")
    merged = Voyage {
      shipped: given.shipped else one.in_march.shipped,
      arrived: given.arrived else one.in_march.arrived,
    }

    if merged.is_possible() { latest["R{at}"] = merged } else { refused += 1 }
  }

  april = Work { ..go_on(march), seller: pasted.seller, buyer: pasted.buyer }
  expect Side.all.sum(side => april.read_ledger(side).problems.size) == refused
  for work in [april, go_on(april), go_on(go_on(april))] {
    expect balances(work) == balances(march)
    for entry in statement_of(work).entries {
      voyage = latest[entry.item.lines[0].reference]
      expect (entry.layers.transit != 0) == voyage.straddles(work.closing)
    }
  }
}
