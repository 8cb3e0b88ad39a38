import time { Date }
import ./books { Books }
import ./choices { Choices }
import ./helpers { bought, invoice, march, sold }
import ./line { Amount, Line, Side }
import ./report { Report }
import ./work { Work, Workpaper }

// Each item's note, and then each stray one with its document's name.
fn shown(written: Map<Key, Text>, lines: [Line]) -> List<Text> {
  items = Books(lines, Choices {}).items
  items.map(item => on_item(written, item))
    + strays(written, items).map((key, note) => "{key.name()}: {note}")
}

type Few = Int where 1 <= it <= 3

data Drawn { side: Side, is_credit: Bool, name: Few, target: Few, size: Few, is_euro: Bool }

fn line_of(one: Drawn) -> Line {
  dollars = if one.is_credit { -one.size } else { one.size }
  Line {
    ..invoice(one.side, Amount(dollars), dollars * 150, reference: "R{one.name}"),
    kind: if one.is_credit { :credit_note } else { :invoice },
    applies_to: "R{one.target}",
    currency: if one.is_euro { "EUR" } else { "USD" },
  }
}

test "each note is in the report once, whatever rows are added later" (
  first: List<Drawn>,
  later: List<Drawn>,
) {
  var work = Work { month_end: march(31), closing: march(31) }
  noted = Books(first.map(line_of), work.choices).items
  for at, item in noted { work.notes[item.id] = "[{at}]" }

  statement = Books((first + later).map(line_of), work.choices).statement(march(31))
  table = Report(Workpaper(work), statement, 0).details.last() else panic("it has explanations")
  written = table.rows.map(row => match row[3] {
    :words(note) => Text(note)
    else => panic("a note is words")
  })

  for at in 0..noted.size { expect written.count(note => note.contains("[{at}]")) == 1 }
}

test "a note that's on no item is a stray, whatever the ledgers become" (
  first: List<Drawn>,
  later: List<Drawn>,
) {
  var written = Map<Key, Text>()
  noted = Books(first.map(line_of), Choices {}).items
  for at, item in noted { rewrite(edit written, item, "[{at}]") }

  found = shown(written, later.map(line_of))
  for at in 0..noted.size { expect found.count(note => note.contains("[{at}]")) == 1 }
}

fn lot(dollars: Amount, shipped: Date) -> Line {
  Line { ..sold("A", dollars), booked: shipped, shipped }
}

const first_lot = lot(6000, march(10))
const second_lot = lot(4000, march(26))

test "a note on a whole invoice goes with its first lot, until it's rewritten" {
  (whole, in_lots) = ([first_lot, bought("A", 6000)], [second_lot, first_lot, bought("A", 6000)])
  var written = Map<Key, Text>()
  rewrite(edit written, Books(whole, Choices {}).items[0], "Asked Lim")
  expect shown(written, in_lots) == ["", "Asked Lim"]
  rewrite(edit written, Books(in_lots, Choices {}).items[1], "Lim agrees")
  expect shown(written, in_lots) == ["", "Lim agrees"]
  expect shown(written, whole) == ["Lim agrees"]
}

test "a note stays with its lot as the others come and go, or is shown as having lost it" {
  lines: List<Line> = [first_lot, second_lot, bought("A", 6000)]
  var written = Map<Key, Text>()
  for at, item in Books(lines, Choices {}).items { rewrite(edit written, item, "[{at}]") }
  expect shown(written, lines + [lot(70, march(2))]) == ["[0]", "[1]", ""]
  expect shown(written, lines + [lot(0, march(2))]) == ["[0]\n[1]"]
  expect shown(written, [first_lot]) == ["[0]", "A (shipped 26 Mar 2026): [1]"]
}
