// Every item, with the seller's record on the left and the buyer's on the right.
import fields { Fields }
import time
import extra/data_table { column }
import ../books { Explained }
import ../corrections { differences_in }
import ../desk
import ../finding { diagnose }
import ../layers { Layer }
import ../line { Side, balance }
import ../show
import ../summary
import ./item_sheet
import ./voyage { VoyageLine }

// What the table sorts and searches. `at` is the item's place in the statement.
data ItemRow {
  id: Text,
  at: Int,
  document: Text,
  words: Text,
  date: time.Date,
  seller: Int,
  buyer: Int,
  gap: Int,
}

ItemRow is Fields

fn row_for(at: Int, entry: Explained, closing: time.Date) -> ItemRow {
  lines = entry.item.lines
  ItemRow {
    id: entry.item.id,
    at,
    document: summary.name(entry.item),
    words: lines.map(line => "{line.reference} {line.memo} {line.currency}").join(" "),
    date: summary.main_line(lines).booked,
    seller: balance(lines, :seller, closing),
    buyer: balance(lines, :buyer, closing),
    gap: entry.layers.total(),
  }
}

pub view Items(edit only: Layer?) {
  live rows = {
    var found = List<ItemRow>()
    for at, entry in desk.statement.entries {
      if @only is some(layer) and entry.layers.of(layer) == 0 { continue }
      found.push(row_for(at, entry, desk.closing))
    }

    found
  }

  live columns = [
    column("document", "Document", also_shows: ["words"]),
    column("date", "Date", searchable: false),
    column("seller", "Seller’s books", numeric: true),
    column("voyage", "Voyage", sortable: false, has_data: false),
    column("buyer", "Buyer’s books", numeric: true),
    column("gap", "Gap", numeric: true),
    column("layers", "Explained by", sortable: false, has_data: false),
  ]

  live table = data_table.table(@rows, row => row.id, @columns, default_sort: "-date")

  <section class="panel items">
    <header>
      <h2>"Document by document"</h2>
      <div class="row">
        if @only is some(layer) {
          <button class="small" on.click={@only = none}>"{layer.label} only · Show all"</button>
        }
        <data_table.Search table={@table} label="Search documents"/>
      </div>
    </header>
    <data_table.Table
      table={@table}
      label="Documents"
      empty="There’s nothing in this layer on this date."
    >
      view cell(row, field) {
        entry = desk.statement.entries.get(row.at) else return
        <Cell entry={entry} field={field}/>
      }
    </data_table.Table>
    <data_table.Footer table={@table}/>
  </section>
}

view Cell(entry: Explained, field: Str) {
  match field {
    "document" => <Document entry={entry}/>
    "date" => <span class="muted">{show.day(summary.main_line(entry.item.lines).booked)}</span>
    "seller" => <Booking entry={entry} side={:seller}/>
    "voyage" => <VoyageLine
      voyage={summary.voyage(entry.item.lines)}
      is_in_transit={entry.layers.transit != 0}
    />
    "buyer" => <Booking entry={entry} side={:buyer}/>
    "gap" => <strong class="gap">{show.signed_yen(entry.layers.total())}</strong>
    else => <Chips entry={entry}/>
  }
}

view Document(entry: Explained) {
  <div class="two-lines">
    <button class="plain row-link reference" on.click={item_sheet.open(entry.item)}>
      {summary.name(entry.item)}
    </button>
    <small>
      {summary.memo(entry.item.lines)}
      if entry.item.basis is not (:reference | :none_found) {
        <em>" · {entry.item.basis.label}"</em>
      }
    </small>
  </div>
}

view Booking(entry: Explained, side: Side) {
  live booking = summary.booking(entry.item.lines, side, desk.closing)

  <div class="two-lines {side.name}">
    <span>
      if @booking.yen is some(yen) { {show.yen(yen)} } else { "—" }
    </span>
    <small>{@booking.detail}</small>
  </div>
}

view Chips(entry: Explained) {
  live differences = differences_in(entry)

  <div class="chips">
    for difference in @differences key difference.layer {
      <span class="layer-chip layer-{difference.layer.name}">
        "{difference.layer.label} " <b>{show.signed_yen(difference.yen)}</b>
        if desk.work.assignments.get(difference) is some(side) { <i>" → {side.label}"</i> }
      </span>
    }
    if @differences.is_empty() {
      <span class="muted">
        match diagnose(entry.item.lines, desk.closing) {
          :not_yet_booked => "After the close"
          :amounts_agree => "Agreed"
          else => "The yen agree, but the amounts don’t"
        }
      </span>
    }
  </div>
}
