// Writes a report as a spreadsheet, and as a page to print or send.
import csv
import markup
import ./report { Cell, Figures, Report, Section }
import ./show

const style: Html = embed "exports_style.html"

// A heading wraps between its words, and the longest of those over figures is "Unresolved".
const heading_characters = 10

// The style gives a cell of words at least 9 em, which is this many digits, rounded up.
const words_characters = 14

// The mark at the start tells Excel that the text is UTF-8.
pub fn spreadsheet(report: Report) -> Text {
  var sheet = csv.Writer.for_people(',')
  for line in [report.title, report.parties, report.status] { sheet.write_row([line]) }
  for group in report.totals {
    sheet.write_row([""])
    sheet.write_row([group.title, "Yen"])
    for figure in group.figures { sheet.write_row([figure.label, "{figure.yen}"]) }
  }

  "\u{feff}{sheet.take_text()}{report.details.map(section_rows).join("")}"
}

// A spreadsheet would turn a reference such as 007 or 3-4 into a number, unless its column is
// :words.
fn section_rows(section: Section) -> Text {
  first_row = section.rows.first() else []
  var sheet = csv.Writer.for_people(',', columns: first_row.map(cell => if cell is not :yen(_) {
    csv.ColumnFormat.words
  } else {
    csv.ColumnFormat.general
  }))

  sheet.write_row([""])
  sheet.write_row([section.title])
  sheet.write_row(section.headings)
  for row in section.rows { sheet.write_row(row.map(plain_text)) }
  sheet.take_text()
}

fn plain_text(cell: Cell) -> Text {
  match cell {
    :words(text) | :prose(text) => text
    :yen(value) => "{value}"
  }
}

pub fn document(report: Report) -> Text {
  page: Html = """
    <!doctype html>
    <html lang="en"><meta charset="utf-8"><title>{report.title}</title>{style}
    <h1>{report.title}</h1><p>{report.parties}</p><p class="status">{report.status}</p>
    <div class="totals">{report.totals.map(figures_html)}</div>
    {report.details.map(section_html)}
    </html>
    """
  page.text()
}

fn figures_html(group: Figures) -> Html {
  rows = group.figures.map(figure => row_html([:words(figure.label), :yen(figure.yen)]))
  "<section><h2>{group.title}</h2><table>{rows}</table></section>"
}

fn section_html(section: Section) -> Html {
  first_row = section.rows.first() else return "<h2>{section.title}</h2><p>There are none.</p>"
  var headings = List<Html>()
  for at, heading in section.headings {
    headings.push(
      if first_row[at] is :yen(_) { "<th class='yen'>{heading}</th>" } else { "<th>{heading}</th>" }
    )
  }

  rows = section.rows.map(row => row_html(row))
  """
    <h2>{section.title}</h2><table class='details' style='--ems: {least_width(section)}'>
    <thead><tr>{headings}</tr></thead><tbody>{rows}</tbody></table>
    """
}

// In ems. Words can wrap and figures can't, so a table of long figures is set smaller to fit.
fn least_width(section: Section) -> Int {
  var characters = List.filled(section.headings.size, heading_characters)
  for row in section.rows {
    for at, cell in row {
      characters[at] = max(
        characters[at],
        if cell is :yen(value) { show.yen(value).char_count() } else { words_characters },
      )
    }
  }

  // A digit is under two thirds of an em, and each cell has an em of padding.
  (characters.sum() * 2).ceil_div(3) + characters.size
}

// Beside a row's figures, its words are only names.
fn row_html(row: [Cell]) -> Html {
  has_figures = row.any(cell => cell is :yen(_))
  cells: List<Html> = row.map(cell => match cell {
    :words(text) | :prose(text) if has_figures => "<td>{text}</td>"
    :words(text) | :prose(text) => "<td>{with_whole_figures(text)}</td>"
    :yen(value) => "<td class='yen'>{show.yen(value)}</td>"
  })

  "<tr>{cells}</tr>"
}

// A line could otherwise break after a figure's sign or its currency.
fn with_whole_figures(text: Str) -> List<Html> {
  var pieces = List<Text>()
  for word in text.split(' ') {
    if edit pieces.last() is some(last) and is_figure("{last} {word}") {
      last.add(" {word}")
    } else {
      pieces.push(word)
    }
  }

  var parts = List<Html>()
  for at, piece in pieces {
    if at > 0 { parts.push(" ") }
    parts.push(if is_figure(piece) { "<span class='figure'>{piece}</span>" } else { "{piece}" })
  }

  parts
}

// One that's longer than any sum can be is a reference, and has to wrap.
fn is_figure(text: Str) -> Bool {
  unsigned = text.strip_prefix("−") else text.strip_prefix("+") else text
  (code, amount) = unsigned.cut(' ')
  is_code = code.size == 3 and code.bytes.all(byte => byte is 'A'..='Z')
  digits = (if is_code { amount } else { unsigned.strip_prefix("¥") }) else return false
  1 <= digits.size <= 30 and digits.bytes.all(byte => byte is '0'..='9' | ',' | '.')
}
