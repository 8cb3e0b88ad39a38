import ./corrections { Difference }

test "an entry moves its side's balance toward the other's" {
  (side, yen, debit, credit) = each(
    (Side.seller, 5, "Intercompany sales", "Intercompany receivable"),
    (Side.seller, -5, "Intercompany receivable", "Intercompany sales"),
    (Side.buyer, 5, "Goods in transit", "Intercompany payable"),
    (Side.buyer, -5, "Intercompany payable", "Goods in transit"),
  )
  difference = Difference { item_id: "A", layer: :transit, yen }
  expect posting(Correction { difference, side }) == Posting { debit, credit, yen: 5 }
}
