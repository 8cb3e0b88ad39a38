import ./helpers { invoice, march }

const sale = Line { ..invoice(:seller, 1, 150, reference: "Inv. 7/1"), shipped: march(10) }

// If this fails, saved notes, assignments and pairings would lose their documents.
test "keys have the text that saved work holds" {
  (kind, applies_to, key) = each(
    (Kind.invoice, "A", "invoice:inv7-1:USD"),
    (Kind.fee, "A", "invoice:a:USD"),
    (Kind.fee, "-", "invoice:inv7-1:USD"),
    (Kind.credit_note, "A", "credit_note:inv7-1:USD"),
    (Kind.payment, "A", "payment:inv7-1:USD"),
    (Kind.revaluation, "A", "revaluation:inv7-1:USD"),
  )
  expect of_document(Line { ..sale, kind, applies_to }) == Key(key)
}

test "a lot's key has its shipment date, and a key alone still gives a name" {
  expect of_lot(sale) == Key("invoice:inv7-1:USD:2026-03-10")
  expect of_lot(sale)?.name() == "INV7-1 (shipped 10 Mar 2026)"
  expect of_document(sale).name() == "INV7-1"
}
