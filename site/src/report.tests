import ./books { Books }
import ./choices { Choices }
import ./helpers { invoice, march }
import ./line { Amount }

type Few = Int where 1 <= it <= 3

data Drawn { side: Side, is_credit: Bool, name: Few, target: Few, size: Few, is_euro: Bool }

fn line_of(one: Drawn) -> Line {
  dollars = if one.is_credit { -one.size } else { one.size }
  Line {
    ..invoice(one.side, Amount(dollars), dollars * 150, reference: "R{one.name}"),
    kind: if one.is_credit { :credit_note } else { :invoice },
    applies_to: "R{one.target}",
    currency: if one.is_euro { "EUR" } else { "USD" },
  }
}

test "each note is in the report once, whatever rows are added later" (
  first: List<Drawn>,
  later: List<Drawn>,
) {
  var work = Work { month_end: march(31), closing: march(31) }
  noted = Books(first.map(line_of), work.choices).items
  for at, item in noted { work.notes[item.id] = "[{at}]" }

  statement = Books((first + later).map(line_of), work.choices).statement(march(31))
  written = explanations(statement, work).rows.map(row => match row[3] {
    :words(note) => Text(note)
    else => panic("a note is words")
  })

  for at in 0..noted.size { expect written.count(note => note.contains("[{at}]")) == 1 }
}

test "a note that's on no item is a stray, whatever the ledgers become" (
  first: List<Drawn>,
  later: List<Drawn>,
) {
  var written = Map<Key, Text>()
  noted = Books(first.map(line_of), Choices {}).items
  for at, item in noted { notes.rewrite(edit written, item, "[{at}]") }

  items = Books(later.map(line_of), Choices {}).items
  shown = items.map(item => notes.on_item(written, item)) + notes.strays(written, items).values()
  for at in 0..noted.size { expect shown.count(note => note.contains("[{at}]")) == 1 }
}

test "a lot and the document that's like it name each other, and say how to pair them" {
  first = Line { ..invoice(:seller, 70, 10_500), shipped: march(2) }
  second = Line { ..invoice(:seller, 100, 15_000), shipped: march(9) }
  lines = [
    first,
    second,
    Line { ..first, side: :buyer },
    invoice(:buyer, 99, 14_850, reference: "P"),
  ]
  work = Work { month_end: march(31), closing: march(31) }
  rows = explanations(Books(lines, work.choices).statement(march(31)), work).rows
  ending = "which has no partner either. So no correction is suggested. To pair them, give both the same reference."
  expect rows[1][2] is :prose(lots) and lots.ends_with("the buyer’s P, for USD 99.00, {ending}")
  expect rows[2][2] is :prose(orders)
    and orders.ends_with("the seller’s A-1 (shipped 9 Mar 2026), for USD 100.00, {ending}")
}
