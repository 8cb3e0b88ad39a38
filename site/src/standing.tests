import ./books { Books, Statement }
import ./choices { Choices }
import ./corrections { Correction, Difference }
import ./helpers { april, invoice, march, may }
import ./layers { Layer, Layers }
import ./line { Side }
import ./opening { Carried }

fn posted(layer: Layer, yen: Int, key: Key = "invoice:a1:USD", side: Side = :buyer) -> Posted {
  difference = Difference { item_id: key, layer, yen }
  Posted { correction: Correction { difference, side }, closing: march(31) }
}

fn in_april(carried: Carried, pasted: [Line]) -> Statement {
  opening = Opening { closing: march(31), agreed: 7, items: [carried] }
  Books(pasted, Choices {}, opening: opening).statement(april(30))
}

fn corrected_items(statement: Statement) -> List<Key> {
  statement.explained_items
    .filter(explained => not explained.earlier.is_empty())
    .map(explained => explained.item.id)
}

const sale = Line { ..invoice(:seller, 1000, 150_000), shipped: march(10) }
const purchase = invoice(:buyer, 1000, 149_000)

test "a correction comes off its own layer as far as zero, and the excess off Unresolved" {
  (layer, yen, left, excess) = each(
    (Layer.exchange, 400, Layers { exchange: 600 }, 0),
    (Layer.exchange, 1000, Layers {}, 0),
    (Layer.exchange, 1300, Layers { unresolved: -300 }, 300),
    (Layer.exchange, -200, Layers { exchange: 1000, unresolved: 200 }, -200),
    (Layer.fees, 50, Layers { exchange: 1000, unresolved: -50 }, 50),
    (Layer.unresolved, 50, Layers { exchange: 1000, unresolved: -50 }, 50),
  )
  statement = in_april(Carried { lines: [sale, purchase], posted: [posted(layer, yen)] }, [])
  expect statement.totals == left and statement.explained_items[0].earlier[0].excess == excess
  expect (statement.seller_balance, statement.buyer_balance) == (150_007, 149_007 + yen)
}

test "corrections of opposite signs come off one by one, and aren't netted first" {
  both = [posted(:exchange, -500), posted(:exchange, 1000, side: :seller), posted(:unresolved, 500)]
  expect in_april(Carried { lines: [sale, purchase], posted: both }, []).totals == Layers {}
}

test "a correction on a whole invoice goes with its first lot, once that's in the books" {
  (booked, lot) = each((april(30), "2026-03-02"), (may(1), "2026-03-10"))
  earlier_lot = Line { ..invoice(:seller, 70, 10_500), booked, shipped: march(2) }
  carried = Carried { lines: [sale, purchase], posted: [posted(:exchange, 1000)] }
  expect corrected_items(in_april(carried, [earlier_lot])) == [Key("invoice:a1:USD:{lot}")]
}

test "a lot's correction is on its invoice if that's whole again" {
  on_lot = posted(:exchange, 1000, key: "invoice:a1:USD:2026-03-10")
  statement = in_april(Carried { lines: [sale, purchase], posted: [on_lot] }, [])
  expect corrected_items(statement) == ["invoice:a1:USD"] and statement.gap() == 0
}

test "a correction whose document is missing stays with its line" {
  fee = Line { ..invoice(:buyer, 20, 3000, reference: "F"), kind: :fee, applies_to: "X" }
  carried = Carried { lines: [fee], posted: [posted(:fees, -3000, key: "invoice:x:USD")] }
  expect corrected_items(in_april(carried, [])) == ["invoice:x:USD"]

  // The seller's line makes the fee a document of its own.
  own = Line { ..fee, side: :seller, applies_to: "", booked: april(2) }
  expect corrected_items(in_april(carried, [own])) == ["invoice:f:USD"]
}
