// The shipment and arrival dates that a row brings, though it's passed over as counted already.
import time { Date }
import ./extract { books_of, extract_of }
import ./helpers {
  corrected_balances, explanations, go_on, march_with, statement_of, suggested, with_rows,
}
import ./layers { Layers }
import ./line { Line, Side }
import ./work { Work }

fn sale(arrived: Str, shipped: Str = "2026-03-25") -> Text {
  "A;2026-03-25;USD;1000;150;;;{shipped};{arrived}\n"
}

// April, in which the seller pastes one of March's rows again.
fn pasted_again(in_march: Str, in_april: Str) -> Work {
  with_rows(go_on(march_with(in_march, "")), in_april, "")
}

test "goods that April's ledger says have arrived aren't in transit" {
  april = pasted_again(sale("2026-05-05"), sale("2026-04-20"))
  expect statement_of(april).totals == Layers { unresolved: 150_000 }
  expect corrected_balances(april) == (150_000, 0) and suggested(april).is_empty()
  expect explanations(april)["A"].contains("since the goods arrived on 20 Apr.")
}

test "a blank keeps the old date" {
  april = pasted_again(sale("2026-05-05"), sale("", shipped: each("", "2026-03-25", "2026-03-27")))
  expect statement_of(april).totals == Layers { transit: 150_000 }
}

test "a ship that's delayed is in transit, in that month and the next" {
  april = pasted_again(sale(each("2026-04-20", "")), sale("2026-06-10"))
  for work in [april, go_on(april)] {
    expect statement_of(work).totals == Layers { transit: 150_000 }
  }
}

test "a row is refused if the goods would then arrive before they're shipped" {
  row = each(sale("", shipped: "2026-05-06"), sale("2026-03-24", shipped: ""))
  april = pasted_again(sale("2026-05-05"), row)
  expect extract_of(april, :seller).ledger.problems.map(problem => problem.line_number) == [2]
  expect statement_of(april).totals == Layers { transit: 150_000 }
}

fn dates_in(work: Work) -> List<Text> {
  books_of(work).lines.map(
    line => "{line.applies_to};{line.shipped.map(day => "{day}") else ""};{line.arrived.map(day => "{day}") else ""}"
  )
}

test "nothing else of the row is taken, and the dates go back if it's taken out" {
  var april = pasted_again(sale("2026-05-05"), "a;2026-03-25;USD;1000;150;;B;;2026-04-20;DAP")
  april.seller.ledger = april.seller.ledger.replace(";Yen\n", ";Terms\n")
  [before] = books_of(with_rows(april, "", "")).lines else panic("it has March's line")
  expect before.arrived == helpers.may(5)
  expect books_of(april).lines == [Line { ..before, arrived: helpers.april(20) }]
}

test "rows that are alike are matched by shipment date first, in any order" {
  (first, second) = (sale("2026-05-05", shipped: "2026-03-02"), sale("2026-05-05"))
  (moved, arrived) = (sale("2026-05-05", shipped: "2026-03-28"), sale("2026-04-20"))
  march = each(first + second, second + first)
  expect dates_in(pasted_again(march, arrived)).sorted()
    == [";2026-03-02;2026-05-05", ";2026-03-25;2026-04-20"]
  expect dates_in(pasted_again(march, each(moved + arrived, arrived + moved))).sorted()
    == [";2026-03-25;2026-04-20", ";2026-03-28;2026-05-05"]
}

test "rows that are alike keep their own voyages, if anything tells them apart" {
  fee = "F;2026-03-25;USD;5;150;Fee"
  march = "{fee};A;2026-03-02;2026-04-02\n{fee};B;2026-03-09;2026-04-09"
  expect dates_in(pasted_again(march, "{fee};B;2026-03-01;2026-04-01"))
    == ["A;2026-03-02;2026-04-02", "B;2026-03-01;2026-04-01"]
  expect extract_of(pasted_again(march, "{fee};;;2026-04-09"), :seller).new_dates.is_empty()
}

test "a lot's correction follows it to a new shipment date, even one that another lot had" {
  lots = "A;2026-03-20;USD;600;150;;;2026-03-10\nA;2026-03-20;USD;400;150;;;2026-03-17"
  march = march_with(lots, "A;2026-03-25;USD;600;149\nA;2026-03-25;USD;400;148")
  april = with_rows(go_on(march), lots.replace("03-17", "03-24").replace("03-10", "03-17"), "")
  expect statement_of(april).explained_items
      .map(explained => (explained.item.lot?.shipped, explained.layers))
    == [(some(helpers.march(17)), Layers {}), (some(helpers.march(24)), Layers {})]
}

type Day = Int where 0 <= it <= 4

fn twentieth_of(day: Day) -> Date {
  Date.of(2026, day + 2, 20) else panic("every month has a 20th")
}

data Voyage { shipped: Day?, arrived: Day? }

fn Voyage.cells(self) -> Text {
  [@shipped, @arrived].map(day => day.map(known => "{twentieth_of(known)}") else "").join(";")
}

fn Voyage.is_possible(self) -> Bool {
  if @shipped is some(start) and @arrived is some(end) { start <= end } else { true }
}

fn Voyage.straddles(self, closing: Date) -> Bool {
  @shipped is some(start)
    and @arrived is some(end)
    and twentieth_of(start) <= closing < twentieth_of(end)
}

data Shipment { side: Side, in_march: Voyage, in_april: Voyage? }

type Shipments = List<Shipment> where it.size <= 6

test "a shipment is in transit just if the latest dates that it was given straddle the close" (
  shipments: Shipments,
) {
  var march = march_with("", ""), pasted = march_with("", "")
  var latest = Map<Text, Voyage>(), refused = 0
  for at, one in shipments {
    if not one.in_march.is_possible() { continue }

    // The amounts differ, so that none is paired.
    row = "R{at};2026-03-25;USD;{2.pow(at)};150;;;"
    march.company(one.side).ledger.add("{row}{one.in_march.cells()}\n")
    latest["R{at}"] = one.in_march
    given = one.in_april else continue
    pasted.company(one.side).ledger.add("{row}{given.cells()}\n")
    merged = Voyage {
      shipped: given.shipped else one.in_march.shipped,
      arrived: given.arrived else one.in_march.arrived,
    }

    if merged.is_possible() { latest["R{at}"] = merged } else { refused += 1 }
  }

  april = Work { ..go_on(march), seller: pasted.seller, buyer: pasted.buyer }
  expect Side.all.sum(side => extract_of(april, side).ledger.problems.size) == refused
  for work in [april, go_on(april), go_on(go_on(april))] {
    expect corrected_balances(work) == corrected_balances(march)
    for explained in statement_of(work).explained_items {
      voyage = latest[explained.item.lines[0].reference]
      expect (explained.layers.transit != 0) == voyage.straddles(work.closing)
    }
  }
}
