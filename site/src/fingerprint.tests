// What a signature covers.
import ./books { Books, Statement }
import ./corrections { differences_in }
import ./exports { document, spreadsheet }
import ./helpers { april, example_april, invoice, march, signed, statement_of }
import ./line { Amount, Line, Side }
import ./report { Report }
import ./report_helpers { printed_rows, signature_on, signed_report }
import ./work { Work, Workpaper }

type Few = Int where 0 <= it <= 1

// How one version of the page reads an invoice in both ledgers, and who corrects its differences.
data Reading { dollars: Few, yen: Few, is_euro: Bool, is_renumbered: Bool, corrector: Side? }

fn read_as(readings: [Reading]) -> (Work, Statement) {
  var lines = List<Line>()
  for at, one in readings {
    sale = Line {
      ..invoice(:seller, Amount(100 + 10 * at + one.dollars), 15_000, reference: "A{at}"),
      currency: if one.is_euro { "EUR" } else { "USD" },
    }

    var purchase = Line { ..sale, side: :buyer }
    purchase.goods.yen -= 100 + one.yen
    if one.is_renumbered { purchase.reference = "P{at}" }
    lines.extend([sale, purchase])
  }

  var work = Work { month_end: march(31), closing: march(31) }
  statement = Books(lines, work.choices).statement(march(31))
  for at, explained in statement.explained_items {
    for difference in differences_in(explained) {
      work.assignments[difference] = readings[at].corrector else continue
    }
  }

  (work, statement)
}

// A later version may read one thing otherwise, or swap two invoices' figures and keep the totals.
fn misreadings(first: Reading, second: Reading, other: Reading) -> List<List<Reading>> {
  [
    [first, second],
    [second, first],
    [Reading { ..first, dollars: other.dollars }, second],
    [Reading { ..first, yen: other.yen }, second],
    [Reading { ..first, is_euro: other.is_euro }, second],
    [Reading { ..first, is_renumbered: other.is_renumbered }, second],
    [Reading { ..first, corrector: other.corrector }, second],
  ]
}

test "an export has the signature just if its tables are those that were signed" (
  first: Reading,
  second: Reading,
  other: Reading,
) {
  (work, statement) = read_as([first, second])
  seen = Report(Workpaper(work), statement, 0)
  signature = signature_on(work, statement)
  for readings in misreadings(first, second, other) {
    (later_work, later_statement) = read_as(readings)
    var paper = Workpaper(later_work)
    paper.sign(signature)
    today = Report(paper, later_statement, 0)
    is_same = printed_rows(today)[3..] == printed_rows(seen)[3..]
    expect document(today).contains("Sato") == is_same
    expect spreadsheet(today).contains("Sato") == is_same
  }
}

test "other words, headings or an order of rows aren't other figures, but another date is" {
  report = signed_report()
  reworded = report.details.map(section => Section {
    title: "Table",
    headings: [],
    rows: section.rows.reversed().map(row => row.map(cell => {
      if cell is :prose(text) { Cell.prose("In short, {text}") } else { cell }
    })),
  })

  expect digest_of(march(31), report.totals, reworded) == report.figures.digest
  expect digest_of(march(30), report.totals, reworded) != report.figures.digest
}

// If this fails, work that people have already signed would turn into drafts.
test "the same figures have the digest that earlier versions gave them" {
  expect signed_report().figures.digest
    == "af3adb10cdcd4cd7b40b4f97d26bcd04a56b390256a5fe23c0c94ff4cb9e55a2"
}

test "the signature covers the roll-forward, and the reversals to post" {
  work = example_april()
  var opening = copy work.opening else panic("it has one")
  match each("nothing", "yen", "name", "account", "date") {
    "yen" => opening.reversals[0].reversed.difference.yen += 1
    "name" => opening.reversals[0].name = "INV-1"
    "account" => opening.reversals[0].reversed.difference.layer = :transit
    "date" => opening.closing = april(1)
    else => {}
  }

  var paper = Workpaper(Work { ..work, opening })
  paper.sign(signed(work).sign_off else panic("it's signed"))
  report = Report(paper, statement_of(paper.work), 0)
  expect report.figures.gap == 2_088_700
  expect (report.signature_state is :signed(_)) == (opening == work.opening)
}
