// What the tests of the exports and of signatures share.
import ./books { Books, Statement }
import ./corrections { Difference }
import ./exports { document }
import ./helpers { april, invoice, march }
import ./report { Report }
import ./work { Company, SignOff, Work, Workpaper }

pub fn signature_on(work: Work, statement: Statement, reviewer: Str = "") -> SignOff {
  figures = Report(Workpaper(work), statement, 0).figures
  SignOff { preparer: "Sato", reviewer, date: april(3), figures }
}

// The buyer is to correct A-1's ¥2,000 of exchange difference, and 007's ¥900 is left open.
pub fn signed_report() -> Report {
  var work = Work {
    seller: Company { name: "Ito & Co <Kobe>" },
    month_end: march(31),
    closing: march(31),
  }

  lines = [
    invoice(:seller, 1000, 150_000),
    invoice(:buyer, 1000, 148_000),
    invoice(:buyer, 6, 900, reference: "007"),
  ]
  books = Books(lines, work.choices)
  work.assignments[Difference { item_id: books.items[0].id, layer: :exchange, yen: 2000 }] = :buyer
  work.notes[books.items[1].id] = "=Ask <Lim>"

  statement = books.statement(march(31))
  var paper = Workpaper(work)
  paper.sign(signature_on(work, statement, reviewer: "Mori"))
  Report(paper, statement, 0)
}

// The document's paragraphs, headings and table rows, with a bar between cells.
pub fn printed_rows(report: Report) -> List<Text> {
  (_, some(body)) = document(report).cut_text("</style>") else panic("it has a style")
  var text = ""
  for piece in body.split('<') {
    (tag, some(words)) = piece.cut('>') else continue
    text.add(match tag {
      "/td" | "/th" => "|"
      "/tr" | "/p" | "/h1" | "/h2" => "\n"
      else =>
        words.replace("\n", "").replace("&lt;", "<").replace("&gt;", ">").replace("&amp;", "&")
    })
  }

  text.lines().map(row => Text(row.strip_suffix("|") else row))
}
