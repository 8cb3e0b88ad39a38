import ./corrections { Difference }

test "an entry moves its side's balance toward the other's" {
  (side, yen, debit, credit) = each(
    (Side.seller, 5, "Intercompany sales", "Intercompany receivable"),
    (Side.seller, -5, "Intercompany receivable", "Intercompany sales"),
    (Side.buyer, 5, "Goods in transit", "Intercompany payable"),
    (Side.buyer, -5, "Intercompany payable", "Goods in transit"),
  )
  difference = Difference { item_id: "A", layer: :transit, yen }
  expect posting(Correction { difference, side }) == Posting { debit, credit, yen: 5 }
}

test "each layer is posted to its own account, on either side and in either direction" {
  (layer, sellers, buyers) = each(
    (Layer.transit, "Intercompany sales", "Goods in transit"),
    (Layer.exchange, "Exchange gain or loss", "Exchange gain or loss"),
    (Layer.fees, "Fees and charges", "Fees and charges"),
    (Layer.dispute, "Intercompany sales", "Intercompany purchases"),
    (Layer.unresolved, "Suspense", "Suspense"),
  )
  (side, own, other) = each(
    (Side.seller, "Intercompany receivable", sellers),
    (Side.buyer, "Intercompany payable", buyers),
  )
  expect posting(Correction { difference: Difference { item_id: "A", layer, yen: 7 }, side })
    == Posting { debit: other, credit: own, yen: 7 }
  expect posting(Correction { difference: Difference { item_id: "A", layer, yen: -7 }, side })
    == Posting { debit: own, credit: other, yen: 7 }
}
