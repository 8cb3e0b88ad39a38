// Whole months that were worked out by hand, each of which crosses several rules.
import ./extract { books_of, extract_of }
import ./helpers {
  all_assigned_to, april, booked_balances, corrected_balances, explanations, go_on, march,
  march_with, may, month_after, named_layers, pasted, statement_of, suggested, with_rows,
  with_suggestions,
}
import ./layers { Layers }
import ./summary
import ./work { Work }

// README.md shows these two ledgers, and their figures.
const sellers_march = """
  Reference,Date,Type,Currency,Amount,Rate,Applies to,Shipped,Arrived
  A,2026-03-05,Invoice,USD,1000,150,,,
  F-1,2026-03-05,Fee,USD,25,150,A,,
  B,2026-03-10,Invoice,USD,2000,150,,,
  C,2026-03-25,Invoice,USD,3000,150,,2026-03-25,2026-04-06
  D,2026-03-16,Invoice,JPY,40000,,,,
  """

const buyers_march = """
  Reference,Date,Currency,Amount,Rate
  A,2026-03-05,USD,1000,149
  B,2026-03-10,USD,1900,150
  """

test "README.md's month has something in each layer, and three suggestions for the buyer" {
  work = pasted(march_with("", ""), sellers_march, buyers_march)
  expect booked_balances(work) == (943_750, 434_000)
  expect statement_of(work).totals
    == Layers { transit: 450_000, exchange: 1000, fees: 3750, dispute: 15_000, unresolved: 40_000 }
  expect suggested(work)
    == [(:buyer, :exchange, 1000), (:buyer, :fees, 3750), (:buyer, :transit, 450_000)]
  expect corrected_balances(with_suggestions(work)) == (943_750, 888_750)

  headings = buyers_march.lines()[0]
  next = pasted(go_on(work), headings, "{headings}\nC,2026-04-06,USD,3000,150")
  expect booked_balances(next) == (943_750, 888_750)
  expect statement_of(next).totals == Layers { dispute: 15_000, unresolved: 40_000 }
}

test "a lone fee that's like both a lone fee and an invoice's names them in that order" {
  sale = "A;2026-03-05;USD;1000;150\n"
  work = march_with(
    sale + "F-1;2026-03-09;USD;25;150;Fee;A\nF-2;2026-03-09;USD;26;150;Fee",
    sale + "FR-9;2026-03-09;USD;25.50;150;Fee",
  )
  expect named_layers(work) == [
    ("A", Layers { fees: 3750 }),
    ("F-2", Layers { fees: 3900 }),
    ("FR-9", Layers { fees: -3825 }),
  ]
  expect suggested(work).is_empty()

  told = explanations(work)
  expect told["A"].contains("the buyer’s FR-9") and told["F-2"].contains("the buyer’s FR-9")
  expect told["FR-9"].ends_with(
    " It may be the seller’s F-2, for USD 26.00, which has no partner either. So no correction is suggested."
      + " It may be on A, where the seller’s fees are greater by USD 25.00. So neither fee is suggested."
  )
}

test "a cancelled invoice holds back the buyer's shipment that's like it" {
  work = march_with(
    "A;2026-03-25;USD;1000;150;;;2026-03-25;2026-04-06\nCN-1;2026-03-26;USD;1000;150;Credit note;A",
    "PO-7;2026-03-27;USD;990;150;;;2026-03-25;2026-04-06",
  )
  expect named_layers(work) == [("A", Layers {}), ("PO-7", Layers { transit: -148_500 })]
  expect explanations(work)["PO-7"].contains("the seller’s A, for USD 1,000.00")
  expect suggested(work).is_empty()
}

test "the yen left on a revalued invoice that's cancelled come back after they're corrected" {
  work = march_with(
    "",
    """
      A;2026-03-05;USD;1000;149
      CN-1;2026-03-26;USD;1000;150;Credit note;A
      FX;2026-03-31;USD;;;Revaluation;A;;;400
      """,
  )
  expect named_layers(work) == [("A", Layers { unresolved: 600 })] and suggested(work).is_empty()
  expect explanations(work)["A"]
    == "The buyer has cancelled this invoice by crediting it in full. The ¥600 that’s left is unresolved."
      + " The buyer’s figure includes a revaluation of ¥400."

  corrected = all_assigned_to(work, :buyer)
  expect corrected_balances(corrected) == (0, 0)

  next = month_after(corrected)
  expect next.opening?.reversals.size == 1 and next.opening?.reversal_date() == april(1)
  expect corrected_balances(next) == (0, -600)
  expect explanations(next)["A"].ends_with(" Differing since 31 Mar 2026.")
}

test "of the buyer's lines of one day, one without dates goes with the later lot" {
  work = march_with(
    "A;2026-03-10;USD;500;150;;;2026-03-10\nA;2026-03-17;USD;500;150;;;2026-03-17",
    "A;2026-03-25;USD;500;148\nA;2026-03-25;USD;500;149;;;;2026-03-24",
  )
  expect named_layers(work) == [
    ("A (shipped 10 Mar 2026)", Layers { exchange: 500 }),
    ("A (shipped 17 Mar 2026)", Layers { exchange: 1000 }),
  ]
}

test "of last month's rows that are alike, one without a shipment date gets new dates first" {
  sale = "A;2026-03-25;USD;1000;150;;;"
  next = go_on(march_with("{sale};2026-04-20\n{sale}2026-03-20;2026-05-06", ""))
  expect statement_of(with_rows(next, "", "")).totals == Layers { unresolved: 300_000 }

  work = with_rows(next, "{sale}2026-03-22;2026-05-07", "")
  expect extract_of(work, :seller).passed_over.size == 1
  expect books_of(work).lines.map(line => line.shipped) == [march(22), march(20)]
  expect statement_of(work).totals == Layers { transit: 300_000 }
}

test "a row can't bring new dates two months after it was counted" {
  sale = "A;2026-03-25;USD;1000;150;;;2026-03-25;"
  work = with_rows(go_on(go_on(march_with("{sale}2026-06-10", ""))), "{sale}2026-05-20", "")
  expect extract_of(work, :seller).ledger.problems.map(problem => problem.message)
    == ["It’s dated on or before 31 Mar 2026, the close before last, so it can’t be a late entry."]
  expect work.closing == may(31) and statement_of(work).totals == Layers { transit: 150_000 }
}
