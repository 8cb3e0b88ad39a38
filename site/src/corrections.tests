import ./books { Books }
import ./choices { Choices }
import ./helpers { april, invoice, march }
import ./line { Line }

// A has ¥2,000 of exchange difference, and B is ¥15,000 short until the buyer books more in April.
fn books() -> Books {
  Books(
    [
      invoice(:seller, 1000, 150_000),
      invoice(:buyer, 1000, 148_000),
      invoice(:seller, 300, 45_000, reference: "B"),
      invoice(:buyer, 200, 30_000, reference: "B"),
      Line { ..invoice(:buyer, 50, 7500, reference: "B"), booked: april(2) },
    ],
    Choices {},
  )
}

fn assign_both(rate_side: Side, dispute_side: Side) -> Assignments {
  [rate, dispute] = settle(books().statement(march(31)), Map()).open else panic("there are two")
  Map.of([(rate, rate_side), (dispute, dispute_side)], pair => pair)
}

test "the balances meet when everything is assigned, wherever it's assigned" {
  (rate_side, dispute_side, agreed) = each(
    (Side.seller, Side.seller, 178_000),
    (Side.buyer, Side.seller, 180_000),
    (Side.buyer, Side.buyer, 195_000),
  )
  settlement = settle(books().statement(march(31)), assign_both(rate_side, dispute_side))
  expect (settlement.seller_balance, settlement.buyer_balance) == (agreed, agreed)
}

test "a correction is set aside when its amount changes" {
  settlement = settle(books().statement(april(2)), assign_both(:buyer, :seller))
  expect settlement.corrections.map(made => made.change()) == [2000]
  expect settlement.gap() == 7500
}
