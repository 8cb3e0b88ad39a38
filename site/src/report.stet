// The reconciliation as a few plain tables, which the page and both exports all draw from.
import time { Date }
import ./agreed { Agreed, agreed_label }
import ./books { Explained, Statement }
import ./corrections { Correction, Difference, Settlement, settle }
import ./fingerprint { Fingerprint, digest_of }
import ./item { Item }
import ./journal
import ./keys { Key }
import ./layers { Layer }
import ./line { Line, Side }
import ./lookalikes
import ./notes
import ./opening { Opening }
import ./show
import ./story
import ./summary
import ./work { SignOff, Work, Workpaper }

// Prose is the page's own sentences, whose figures are signed but whose wording isn't.
pub type Cell = words(Text) | prose(Text) | yen(Int)

pub data Section { title: Text, headings: List<Text>, rows: List<List<Cell>> }

pub data Figure { label: Text, yen: Int, is_total: Bool = false }

pub data Figures { title: Text, figures: List<Figure> }

// Work that has been signed is a draft again if its figures have changed from those that the case
// holds, or if there are none to check them against.
pub type SignatureState = draft | signed(SignOff) | changed(Fingerprint) | unchecked

// Why a sign-off doesn't count.
pub fn SignatureState.doubt(self) -> Text? {
  match self {
    :changed(_) => "The figures have changed since this was signed."
    :unchecked => "This was signed before figures were kept, so its figures can’t be checked."
    :draft | :signed(_) => none
  }
}

pub data Report {
  title: Text,
  parties: Text,
  signature_state: SignatureState,
  status: Text,
  totals: List<Figures>,
  details: List<Section>,
  figures: Fingerprint,
}

pub fn Report.new(paper: Workpaper, statement: Statement, problem_count: Int) -> Report {
  // A report has the signature just if its own figures are those that were signed.
  claim every signature: SignOff {
    (result.signature_state == :signed(signature))
      == (paper.sign_off == signature and signature.figures == result.figures)
  }

  claim result.figures.gap == statement.seller_balance - statement.buyer_balance
  claim result.figures.layers == statement.totals
  claim result.figures.digest == digest_of(statement.closing, result.totals, result.details)
  claim if result.signature_state is not :signed(_) { result.status.starts_with("Draft") }

  work = paper.work
  settlement = settle(statement, work.assignments)
  totals = all_totals(work, statement, settlement)
  details = all_details(work, statement, settlement)
  figures = Fingerprint {
    gap: statement.gap(),
    layers: statement.totals,
    digest: digest_of(statement.closing, totals, details),
  }

  signature_state = state_of(paper.sign_off, figures)
  Report {
    title: "Intercompany reconciliation at {show.date(statement.closing)}",
    parties: "{work.name_of(:seller)} (seller) and {work.name_of(:buyer)} (buyer)",
    signature_state,
    status: status(signature_state, problem_count),
    totals,
    details,
    figures,
  }
}

// The digest goes by the order of the totals and of the tables, so a change to either list turns
// signed work into drafts. That's why a first month has no roll-forward, and not one of zeros.
fn all_totals(work: Work, statement: Statement, settlement: Settlement) -> List<Figures> {
  totals: List<Figures> = [
    the_gap(statement),
    its_layers(statement),
    after_corrections(statement, settlement),
  ]
  opening = work.opening else return totals
  Side.all.map(side => roll_forward(opening, statement, side)) + totals
}

fn all_details(work: Work, statement: Statement, settlement: Settlement) -> List<Section> {
  names = Map.of(
    statement.explained_items,
    explained => (explained.item.id, summary.name(explained.item)),
  )
  (to_post, open) = (postings(settlement, names), carried_forward(settlement.open, names))
  (listed, told) = (documents(statement), explanations(statement, work))
  opening = work.opening else return [to_post, open, listed, told]
  [to_post, reversals(opening), open, late_entries(statement), listed, told]
}

fn state_of(sign_off: SignOff?, today: Fingerprint) -> SignatureState {
  signature = sign_off else return :draft
  signed = signature.figures else return :unchecked
  if signed == today { :signed(signature) } else { :changed(signed) }
}

fn status(state: SignatureState, problem_count: Int) -> Text {
  incomplete = "incomplete: the ledgers have {problem_count.with_noun("problem", "problems")}"
  :signed(signed) = state else {
    draft = if problem_count == 0 { "Draft, not signed off" } else { "Draft, and {incomplete}" }
    return if state.doubt() is some(doubt) { "{draft}. {doubt}" } else { draft }
  }

  review = if signed.reviewer.is_empty() { "" } else { ", and reviewed by {signed.reviewer}" }
  warning = if problem_count == 0 { "" } else { ", but {incomplete}" }
  "Signed off on {show.date(signed.date)} by {signed.preparer}{review}{warning}"
}

fn roll_forward(opening: Opening, statement: Statement, side: Side) -> Figures {
  counted = statement.explained_items
    .flat_map(explained => explained.item.lines)
    .filter(line => line.is_in_books(side, statement.closing))
  late = counted.sum(line => if line.origin == :late { line.yen() } else { 0 })
  this_month = counted.sum(line => if line.origin == :this_month { line.yen() } else { 0 })
  resulting = if side == :seller { statement.seller_balance } else { statement.buyer_balance }
  Figures {
    title: "{side.label}’s roll-forward from {show.date(opening.closing)}",
    figures: [
      Figure { label: "Opening balance", yen: opening.balance(side) },
      Figure { label: "Reversals", yen: opening.reversed(side) },
      Figure { label: "Late entries", yen: late },
      Figure { label: "This month’s lines", yen: this_month },
      Figure { label: "Resulting balance", yen: resulting, is_total: true },
    ],
  }
}

fn the_gap(statement: Statement) -> Figures {
  Figures {
    title: "As booked",
    figures: [
      Figure { label: "Seller’s receivable", yen: statement.seller_balance },
      Figure { label: "Buyer’s payable", yen: statement.buyer_balance },
      Figure { label: "Gap", yen: statement.gap(), is_total: true },
    ],
  }
}

fn its_layers(statement: Statement) -> Figures {
  var figures =
    Layer.all.map(layer => Figure { label: layer.label, yen: statement.totals.of(layer) })
  figures.push(Figure { label: "All layers", yen: statement.totals.total(), is_total: true })
  Figures { title: "The gap in layers", figures }
}

fn after_corrections(statement: Statement, settlement: Settlement) -> Figures {
  Figures {
    title: "After corrections",
    figures: [
      Figure {
        label: "Seller’s corrections",
        yen: settlement.seller_balance - statement.seller_balance,
      },
      Figure {
        label: "Buyer’s corrections",
        yen: settlement.buyer_balance - statement.buyer_balance,
      },
      Figure { label: "Corrected receivable", yen: settlement.seller_balance },
      Figure { label: "Corrected payable", yen: settlement.buyer_balance },
      Figure { label: "Carried forward", yen: settlement.gap(), is_total: true },
    ],
  }
}

fn postings(settlement: Settlement, names: Map<Key, Text>) -> Section {
  rows = settlement.corrections
    .sorted_by(made => Int(made.side))
    .map(made => journal_row(made, names[made.difference.item_id]))
  Section {
    title: "Corrections to post",
    headings: ["Side", "Document", "Layer", "Debit", "Credit", "Yen"],
    rows,
  }
}

fn reversals(opening: Opening) -> Section {
  date = Cell.words(show.date(opening.reversal_date()))
  rows = opening.reversals
    .sorted_by(reversal => Int(reversal.reversed.side))
    .map(reversal => [date] + journal_row(reversal.opposite(), reversal.name))
  Section {
    title: "Reversals to post",
    headings: ["Date", "Side", "Document", "Layer", "Debit", "Credit", "Yen"],
    rows,
  }
}

fn journal_row(made: Correction, name: Str) -> List<Cell> {
  posting = journal.posting(made)
  [
    :words(made.side.label),
    :words(name),
    :words(made.difference.layer.label),
    :words(posting.debit),
    :words(posting.credit),
    :yen(posting.yen),
  ]
}

fn late_entries(statement: Statement) -> Section {
  var rows = List<List<Cell>>()
  for explained in statement.explained_items {
    for line in explained.item.lines {
      if line.origin != :late { continue }
      rows.push([
        :words(show.date(line.booked)),
        :words(line.side.label),
        :words(line.reference),
        :yen(line.yen()),
      ])
    }
  }

  Section { title: "Late entries", headings: ["Date", "Side", "Document", "Yen"], rows }
}

fn carried_forward(open: [Difference], names: Map<Key, Text>) -> Section {
  var rows = List<List<Cell>>()
  for difference in open {
    rows.push([
      :words(names[difference.item_id]),
      :words(difference.layer.label),
      :yen(difference.yen),
    ])
  }

  Section { title: "Differences carried forward", headings: ["Document", "Layer", "Yen"], rows }
}

fn documents(statement: Statement) -> Section {
  var headings: List<Text> = ["Seller’s documents", "Buyer’s documents", "Seller", "Buyer", "Gap"]
  for layer in Layer.all { headings.push(layer.label) }
  agreed = Agreed(statement)
  var rows = List<List<Cell>>()
  if agreed.is_shown {
    both: List<Cell> = [
      :words(agreed_label),
      :words(""),
      :yen(agreed.yen),
      :yen(agreed.yen),
      :yen(0),
    ]
    rows.push(both + Layer.all.map(_ => Cell.yen(0)))
  }

  for explained in statement.explained_items {
    if not agreed.has(explained) { rows.push(document_row(explained, statement.closing)) }
  }

  Section { title: "Documents", headings, rows }
}

fn document_row(explained: Explained, closing: Date) -> List<Cell> {
  var row = Side.all.map(side => Cell.words(references(explained.item, side)))
  for side in Side.all { row.push(:yen(explained.balance(side, closing))) }
  row.push(:yen(explained.layers.total()))
  for layer in Layer.all { row.push(:yen(explained.layers.of(layer))) }
  row
}

fn explanations(statement: Statement, work: Work) -> Section {
  (agreed, alike) = (Agreed(statement), lookalikes.find(statement))
  var rows = List<List<Cell>>()
  if agreed.is_shown {
    rows.push([:words(agreed_label), :words(""), :prose(story.of_agreed_balance), :words("")])
  }

  for explained in statement.explained_items {
    if agreed.has(explained) { continue }
    rows.push([
      :words(summary.name(explained.item)),
      :words(explained.item.basis.label),
      :prose(story.tell_all(explained, statement.closing, work.usual_ownership, alike)),
      :words(notes.on_item(work.notes, explained.item)),
    ])
  }

  Section { title: "Explanations", headings: ["Document", "Pairing", "Explanation", "Note"], rows }
}

fn references(item: Item, side: Side) -> Text {
  listed = item.lines.filter(line => line.side == side).map(line => if line.origin == :late {
    "{line.reference} (late entry)"
  } else {
    line.reference
  })

  if listed.is_empty() { "" } else { show.reference(listed.join(", "), item.lot?.shipped) }
}
