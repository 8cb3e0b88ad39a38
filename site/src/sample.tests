import ./books { Books }
import ./layers { Layers }
import ./ledger

test "the example comes to the figures that were worked out by hand" {
  (sold, bought) = (ledger.read(seller_ledger, :seller), ledger.read(buyer_ledger, :buyer))
  expect sold.problems.is_empty() and bought.problems.is_empty()

  statement = Books(sold.lines + bought.lines, example().choices).statement(year_end)
  expect (statement.seller_balance, statement.buyer_balance) == (50_082_200, 42_158_700)
  expect statement.totals == Layers {
    transit: 2_797_200 + 1_721_400 + 880_200 + 476_800 - 940_000,
    exchange: 142_800 + 99_000 + 57_600,
    fees: 243_600 + 18_500,
    dispute: 690_800 + 90_600,
    unresolved: 1_260_000 + 385_000,
  }
}
