// Writes a report as a spreadsheet, and as a page to print or send.
import csv
import markup
import ./report { Cell, Figures, Report, Section }
import ./show

const style: Html = embed "exports_style.html"

// The mark at the start tells Excel that the text is UTF-8.
pub fn spreadsheet(report: Report) -> Text {
  var sheet = csv.Writer.for_people(',')
  for line in [report.title, report.parties, report.status] { sheet.write_row([line]) }
  for group in report.totals {
    sheet.write_row([""])
    sheet.write_row([group.title, "Yen"])
    for figure in group.figures { sheet.write_row([figure.label, "{figure.yen}"]) }
  }

  "\u{feff}{sheet.take_text()}{report.details.map(section_rows).join("")}"
}

// A spreadsheet would turn a reference such as 007 or 3-4 into a number, unless its column is
// :words.
fn section_rows(section: Section) -> Text {
  first_row = section.rows.first() else []
  var sheet = csv.Writer.for_people(',', columns: first_row.map(cell => if cell is not :yen(_) {
    csv.ColumnFormat.words
  } else {
    csv.ColumnFormat.general
  }))

  sheet.write_row([""])
  sheet.write_row([section.title])
  sheet.write_row(section.headings)
  for row in section.rows { sheet.write_row(row.map(plain_text)) }
  sheet.take_text()
}

fn plain_text(cell: Cell) -> Text {
  match cell {
    :words(text) | :prose(text) => text
    :yen(value) => "{value}"
  }
}

pub fn document(report: Report) -> Text {
  page: Html = """
    <!doctype html>
    <html lang="en"><meta charset="utf-8"><title>{report.title}</title>{style}
    <h1>{report.title}</h1><p>{report.parties}</p><p class="status">{report.status}</p>
    <div class="totals">{report.totals.map(figures_html)}</div>
    {report.details.map(section_html)}
    </html>
    """
  page.text()
}

fn figures_html(group: Figures) -> Html {
  rows = group.figures.map(figure => row_html([:words(figure.label), :yen(figure.yen)]))
  "<section><h2>{group.title}</h2><table>{rows}</table></section>"
}

fn section_html(section: Section) -> Html {
  first_row = section.rows.first() else return "<h2>{section.title}</h2><p>There are none.</p>"
  var headings = List<Html>()
  for at, heading in section.headings {
    headings.push(
      if first_row[at] is :yen(_) { "<th class='yen'>{heading}</th>" } else { "<th>{heading}</th>" }
    )
  }

  rows = section.rows.map(row => row_html(row))
  "<h2>{section.title}</h2><table><thead><tr>{headings}</tr></thead><tbody>{rows}</tbody></table>"
}

fn row_html(row: [Cell]) -> Html { "<tr>{row.map(cell_html)}</tr>" }

fn cell_html(cell: Cell) -> Html {
  match cell {
    :words(text) | :prose(text) => "<td>{text}</td>"
    :yen(value) => "<td class='yen'>{show.yen(value)}</td>"
  }
}
