// Every item, with the seller's record on the left and the buyer's on the right.
import fields { Fields }
import time
import extra/data_table { column }
import ../agreed { agreed_label }
import ../books { Explained }
import ../corrections { differences_in }
import ../desk
import ../finding { Diagnosis, amounts_agree }
import ../layers { Layer }
import ../line { Side }
import ../show
import ../summary
import ./item_sheet
import ./voyage { VoyageLine }

// What the table sorts and searches. `at` is the item's place in the statement, and is none for the
// agreed balance.
data ItemRow {
  id: Text,
  at: Int?,
  document: Text,
  words: Text,
  date: time.Date,
  seller: Int,
  buyer: Int,
  gap: Int,
}

ItemRow is Fields

fn row_for(at: Int, explained: Explained, closing: time.Date) -> ItemRow {
  lines = explained.item.lines
  ItemRow {
    id: Text(explained.item.id),
    at,
    document: summary.name(explained.item),
    words: lines.map(line => "{line.reference} {line.memo} {line.currency}").join(" "),
    date: summary.main_line(lines).booked,
    seller: explained.balance(:seller, closing),
    buyer: explained.balance(:buyer, closing),
    gap: explained.layers.total(),
  }
}

fn agreed_row(yen: Int, date: time.Date) -> ItemRow {
  ItemRow {
    id: "agreed",
    at: none,
    document: agreed_label,
    words: "",
    date,
    seller: yen,
    buyer: yen,
    gap: 0,
  }
}

pub view Items(edit only: Layer?) {
  var has_opened_agreed = false
  live is_inside_agreed = @has_opened_agreed and @only is none and desk.agreed.is_shown

  live rows = {
    var found = List<ItemRow>()
    if desk.opening is some(signed)
        and desk.agreed.is_shown
        and @only is none
        and not @is_inside_agreed {
      found.push(agreed_row(desk.agreed.yen, signed.closing))
    }

    for at, explained in desk.statement.explained_items {
      if desk.agreed.has(explained) != @is_inside_agreed { continue }
      if @only is some(layer) and explained.layers.of(layer) == 0 { continue }
      found.push(row_for(at, explained, desk.closing))
    }

    found
  }

  live columns = [
    column("document", "Document", also_shows: ["words"]),
    column("date", "Date", searchable: false),
    column("seller", "Seller’s books", numeric: true),
    column("voyage", "Voyage", sortable: false, has_data: false),
    column("buyer", "Buyer’s books", numeric: true),
    column("gap", "Gap", numeric: true),
    column("layers", "Explained by", sortable: false, has_data: false),
  ]

  live table = data_table.table(@rows, row => row.id, @columns, default_sort: "-date")

  <section class="panel items">
    <header>
      <h2>"Document by document"</h2>
      <div class="row">
        if @only is some(layer) {
          <button class="small" on.click={@only = none}>"{layer.label} only · Show all"</button>
        }
        if @is_inside_agreed {
          <button class="small" on.click={@has_opened_agreed = false}>
            "Agreed balance only · Show all"
          </button>
        }
        <data_table.Search table={@table} label="Search documents"/>
      </div>
    </header>
    if @is_inside_agreed and desk.statement.agreed_earlier != 0 {
      <p class="muted earlier">
        "It also has {show.yen(desk.statement.agreed_earlier)} from last month’s agreed balance, of which only the total came forward."
      </p>
    }
    <data_table.Table
      table={@table}
      label="Documents"
      empty={
        if @only is none {
          "There are no documents to list."
        } else {
          "There’s nothing in this layer on this date."
        }
      }
    >
      view cell(row, field) {
        if row.at is some(at) {
          explained = desk.statement.explained_items.get(at) else return
          <Cell explained={explained} field={field}/>
        } else {
          <AgreedCell row={row} field={field} on.open={@has_opened_agreed = true}/>
        }
      }
    </data_table.Table>
    <data_table.Footer table={@table}/>
  </section>
}

view AgreedCell(row: ItemRow, field: Str, on.open) {
  match field {
    "document" => <div class="two-lines">
      <button class="plain row-link reference" on.click={on.open()}>{row.document}</button>
      <small>"No difference left, and no new line"</small>
    </div>
    "date" => <span class="muted">{show.day(row.date)}</span>
    "seller" => <div class="two-lines seller"><span>{show.yen(row.seller)}</span></div>
    "voyage" => {}
    "buyer" => <div class="two-lines buyer"><span>{show.yen(row.buyer)}</span></div>
    "gap" => <strong class="gap">{show.signed_yen(row.gap)}</strong>
    else => <div class="chips"><span class="muted">"Agreed"</span></div>
  }
}

view Cell(explained: Explained, field: Str) {
  match field {
    "document" => <Document explained={explained}/>
    "date" => <span class="muted">{show.day(summary.main_line(explained.item.lines).booked)}</span>
    "seller" => <Booking explained={explained} side={:seller}/>
    "voyage" => <VoyageLine
      voyage={summary.voyage(explained.item.lines)}
      is_in_transit={explained.layers.transit != 0}
    />
    "buyer" => <Booking explained={explained} side={:buyer}/>
    "gap" => <strong class="gap">{show.signed_yen(explained.layers.total())}</strong>
    else => <Chips explained={explained}/>
  }
}

view Document(explained: Explained) {
  <div class="two-lines">
    <button class="plain row-link reference" on.click={item_sheet.open(explained.item)}>
      {summary.name(explained.item)}
    </button>
    <small>
      {summary.memo(explained.item.lines)}
      if explained.item.basis is not (:reference | :none_found) {
        <em>" · {explained.item.basis.label}"</em>
      }
    </small>
    if explained.item.lines.any(line => line.origin == :late) {
      <small class="mark">"Late entry"</small>
    }
    if summary.differs_since(explained) is some(day) {
      <small class="mark">"Differing since {show.date(day)}"</small>
    }
  </div>
}

view Booking(explained: Explained, side: Side) {
  live booking = summary.booking(explained.item.lines, side, desk.closing)
  live corrected = explained.corrected(side)

  <div class="two-lines {side.name}">
    <span>
      if @booking.yen is none and @corrected == 0 {
        "—"
      } else {
        {show.yen((@booking.yen else 0) + @corrected)}
      }
    </span>
    <small>{@booking.detail}</small>
    if @corrected != 0 { <small>"{show.signed_yen(@corrected)} corrected"</small> }
  </div>
}

view Chips(explained: Explained) {
  live differences = differences_in(explained)

  <div class="chips">
    for difference in @differences key difference.layer {
      <span class="layer-chip layer-{difference.layer.name}">
        "{difference.layer.label} " <b>{show.signed_yen(difference.yen)}</b>
        if desk.work.assignments.get(difference) is some(side) { <i>" → {side.label}"</i> }
      </span>
    }
    if @differences.is_empty() {
      <span class="muted">
        match Diagnosis(explained.item, desk.closing).finding {
          :not_yet_booked => "After the close"
          _ if not explained.earlier.is_empty() => "Agreed, once corrected"
          _ if amounts_agree(explained.item.lines, desk.closing) => "Agreed"
          else => "The yen agree, but the amounts don’t"
        }
      </span>
    }
  </div>
}
