// What's kept with a signature, to tell whether the figures are still those that were signed.
import codec
import sha256 { Sha256 }
import time { Date }
import ./layers { Layers }
import ./report { Cell, Figures, Section }

pub data Fingerprint { gap: Int, layers: Layers, digest: Text }

// Covers the date, the totals and every row, in any order, but not the titles and headings. A
// change to how it's worked out turns all signed work into drafts.
pub fn digest_of(closing: Date, totals: [Figures], details: [Section]) -> Text {
  var hash = Sha256()
  hash.add(field("{closing}"))
  for group in totals {
    for figure in group.figures { hash.add(field("{figure.yen}")) }
  }

  for section in details {
    hash.add(field("{section.rows.size}"))
    rows = section.rows.map(row => row.map(cell => field(substance(cell))).join(""))
    for row in rows.sorted() { hash.add(field(row)) }
  }

  codec.hex(hash.digest())
}

// The size keeps one field from running into the next.
fn field(text: Str) -> Text { "{text.size}:{text}" }

fn substance(cell: Cell) -> Text {
  match cell {
    :words(text) => text
    :prose(text) => figures_in(text)
    :yen(value) => "{value}"
  }
}

// Keeps the numbers and currency codes, so that a later version can reword an explanation.
fn figures_in(prose: Str) -> Text {
  var kept = List<Text>()
  for punctuated in prose.words() {
    word = punctuated.strip_suffix(".") else punctuated.strip_suffix(",") else punctuated
    capitals = word.bytes.count(byte => byte is 'A'..='Z')
    if capitals >= 3 or word.bytes.any(byte => byte.is_digit()) { kept.push(word) }
  }

  kept.join(" ")
}

expect figures_in("The seller has −USD 1,000.00, and so the rates account for ¥2,000.")
  == "−USD 1,000.00 ¥2,000"
