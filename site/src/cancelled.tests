// An invoice that only one side has, and has cancelled by credit notes.
import ./helpers {
  balances, explanations, go_on, march_with, statement_of, suggested, with_rows, with_suggestions,
}
import ./layers { Layers }
import ./work { Work }

const at_sea = "A;2026-03-25;USD;1000;150;;;2026-03-25;2026-04-06\n"
const reissued = "A2;2026-03-26;USD;1100;150\n"

fn credit(reference: Str, dollars: Int, day: Str = "03-26", rate: Int = 150) -> Text {
  "{reference};2026-{day};USD;{dollars};{rate};Credit note;A\n"
}

fn layers_in(work: Work) -> List<Layers> { statement_of(work).entries.map(entry => entry.layers) }

test "an invoice and the credit notes that cancel it are one item, with nothing to correct" {
  notes = each(credit("CN-1", 1000), credit("CN-1", 600) + credit("CN-2", 400))
  work = march_with(at_sea + notes + reissued, reissued)
  expect balances(with_suggestions(work)) == (165_000, 165_000) and suggested(work).is_empty()
  expect layers_in(work) == [Layers {}, Layers {}]
  expect explanations(work)["A"] == "The seller has cancelled this invoice by crediting it in full."
}

test "any yen that are left are unresolved" {
  work = march_with(at_sea + credit("CN-1", 1000, rate: 152) + reissued, reissued)
  expect layers_in(work) == [Layers { unresolved: -2000 }, Layers {}] and suggested(work).is_empty()
  expect explanations(work)["A"].ends_with(" in full. That leaves −¥2,000, which is unresolved.")
}

test "a credit note for less than the invoice doesn't cancel it" {
  work = march_with(at_sea + credit("CN-1", 900) + reissued, reissued)
  expect layers_in(work)
    == [Layers { transit: 150_000 }, Layers { unresolved: -135_000 }, Layers {}]
  expect suggested(work) == [(:buyer, :transit, 150_000)]
}

test "an invoice that's cancelled next month is in transit until then, and then has no difference" {
  note = credit("CN-1", 1000, day: "04-03")
  march = march_with(at_sea + each("", note), "")
  expect statement_of(march).totals == Layers { transit: 150_000 }
  expect suggested(march) == [(:buyer, :transit, 150_000)]

  april = with_rows(go_on(march), note, "")
  expect april.opening?.reversals.size == 1
  for work in [april, go_on(april)] {
    expect balances(work) == (0, 0) and layers_in(work) == [Layers {}]
  }
}
