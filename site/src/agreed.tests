import ./books { Books }
import ./choices { Choices }
import ./corrections { Correction, Difference }
import ./helpers { april, invoice, march, may }
import ./line { Line }
import ./opening { Carried, Opening, Posted }

// The agreed balance, and how many items are listed beside it.
fn folded(carried: Carried, pasted: [Line]) -> (Int, Int) {
  opening = Opening { closing: march(31), agreed: 7, items: [carried] }
  statement = Books(pasted, Choices {}, opening: opening).statement(april(30))
  agreed = Agreed(statement)
  (agreed.yen, statement.explained_items.count(explained => not agreed.has(explained)))
}

const sale = Line { ..invoice(:seller, 100, 15_000), shipped: march(2) }
const both: List<Line> = [sale, Line { ..sale, side: :buyer }]

test "a new line keeps its item out, even one that's worth nothing or is after the close" {
  expect folded(Carried { lines: both }, []) == (15_007, 0)
  expect folded(Carried { lines: both }, [invoice(:seller, 0, 0)]) == (7, 1)
  in_may = Line { ..sale, booked: may(1) }
  expect folded(Carried { lines: both }, [in_may]) == (7, 1)
}

test "differences that cancel keep their item out" {
  fee = Difference { item_id: "invoice:a1:USD", layer: :fees, yen: 100 }
  posted = Posted { correction: Correction { difference: fee, side: :buyer }, closing: march(31) }
  expect folded(Carried { lines: [sale, invoice(:buyer, 100, 14_900)], posted: [posted] }, [])
    == (7, 1)
}

test "an invoice's lots join only together, whatever another invoice's do" {
  second = Line { ..invoice(:seller, 70, 10_500), shipped: march(9) }
  lots = both + [second, Line { ..second, side: :buyer }]
  short = lots[..3].map(line => Line { ..line, reference: "B" })
  expect folded(Carried { lines: lots + short }, []) == (25_507, 2)
}

test "a first month has no such row" {
  expect not Agreed(Books(both, Choices {}).statement(march(31))).is_shown
}
