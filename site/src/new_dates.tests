// The shipment and arrival dates that a row brings, though it's passed over as counted already.
import ./helpers { balances, explanations, go_on, march_with, statement_of, suggested, with_rows }
import ./layers { Layers }
import ./work { Work }

fn sale(arrived: Str, shipped: Str = "2026-03-25") -> Text {
  "A;2026-03-25;USD;1000;150;;;{shipped};{arrived}\n"
}

// April, in which the seller pastes one of March's rows again.
fn pasted_again(in_march: Str, in_april: Str) -> Work {
  with_rows(go_on(march_with(in_march, "")), in_april, "")
}

test "goods that April's ledger says have arrived aren't in transit" {
  april = pasted_again(sale("2026-05-05"), sale("2026-04-20"))
  expect statement_of(april).totals == Layers { unresolved: 150_000 }
  expect balances(april) == (150_000, 0) and suggested(april).is_empty()
  expect explanations(april)["A"].contains("since the goods arrived on 20 Apr.")
}

test "a blank keeps the old date" {
  april = pasted_again(sale("2026-05-05"), sale("", shipped: each("", "2026-03-25", "2026-03-27")))
  expect statement_of(april).totals == Layers { transit: 150_000 }
}

test "a ship that's delayed is in transit, in that month and the next" {
  april = pasted_again(sale(each("2026-04-20", "")), sale("2026-06-10"))
  for work in [april, go_on(april)] {
    expect statement_of(work).totals == Layers { transit: 150_000 }
  }
}

test "a row is refused if the goods would then arrive before they're shipped" {
  row = each(sale("", shipped: "2026-05-06"), sale("2026-03-24", shipped: ""))
  april = pasted_again(sale("2026-05-05"), row)
  expect april.read_ledger(:seller).problems.map(problem => problem.line_number) == [2]
  expect statement_of(april).totals == Layers { transit: 150_000 }
}
