// The screen where each difference is assigned to the side that will correct it.
import fields { Fields }
import icons { Icon }
import extra/data_table { column }
import ../corrections { Correction, Difference, differences_in }
import ../desk
import ../item { Item }
import ../journal
import ../layers { Layer }
import ../screens
import ../show
import ../summary
import ./assigner { Assigner }
import ./face_off { FaceOffAfterCorrections }
import ./item_sheet
import ./reversals { Reversals }

// What the table sorts and searches. `at` is the item's place in the statement.
data DifferenceRow { at: Int, document: Text, memo: Text, layer: Layer, yen: Int }
DifferenceRow is Fields

pub view Correct() {
  live rows = {
    var found = List<DifferenceRow>()
    for at, explained in desk.statement.explained_items {
      for difference in differences_in(explained) {
        found.push(DifferenceRow {
          at,
          document: summary.name(explained.item),
          memo: summary.memo(explained.item.lines),
          layer: difference.layer,
          yen: difference.yen,
        })
      }
    }

    found.sorted_by(row => (Int(row.layer), -row.yen.abs()))
  }

  live columns = [
    column("document", "Document", also_shows: ["memo"]),
    column("layer", "Layer", sortable: false),
    column("yen", "Difference", numeric: true),
    column("side", "Who corrects it", sortable: false, has_data: false),
    column("entry", "Journal entry", sortable: false, has_data: false),
  ]

  live table = data_table.table(@rows, row => "{row.at} {row.layer.name}", @columns)

  <FaceOffAfterCorrections/>
  <SetAside/>
  <section class="panel">
    <header>
      <h2>
        "{desk.settlement.corrections.size} of {@rows.size.with_noun("difference", "differences")} assigned"
      </h2>
      <div class="row">
        <data_table.Search table={@table} label="Search differences"/>
        <NextSteps/>
      </div>
    </header>
    <p class="muted policy">
      "Timing is suggested by who owned the goods at the close. The buyer takes the seller’s rate, and a "
      "fee goes to the side that hasn’t booked it. Disputes and missing documents are for you to decide."
    </p>
    <data_table.Table
      table={@table}
      label="Differences"
      empty="The two ledgers agree on this date."
    >
      view cell(row, field) {
        explained = desk.statement.explained_items.get(row.at) else return
        difference = Difference { item_id: explained.item.id, layer: row.layer, yen: row.yen }
        <Cell item={explained.item} difference={difference} field={field}/>
      }
    </data_table.Table>
    <data_table.Footer table={@table}/>
  </section>
  if desk.opening is some(opening) { <Reversals opening={opening}/> }
}

view NextSteps() {
  <button
    class="ghost"
    disabled={desk.is_signed or desk.work.assignments.is_empty()}
    on.click={desk.clear_assignments()}
  >
    "Clear all"
  </button>
  if desk.suggestions.is_empty() or desk.is_signed {
    <button class="primary" on.click={screens.go_to(:sign_off)}>
      "Go to sign-off"<Icon name={icons.arrow_right}/>
    </button>
  } else {
    <button class="primary" on.click={desk.accept_suggestions()}>
      <Icon name={icons.lightbulb}/>
      "Accept {desk.suggestions.size.with_noun("suggestion", "suggestions")}"
    </button>
  }
}

view Cell(item: Item, difference: Difference, field: Str) {
  match field {
    "document" => <div class="two-lines">
      <button class="plain reference" on.click={item_sheet.open(item)}>{summary.name(item)}</button>
      <small>{summary.memo(item.lines)}</small>
    </div>
    "layer" => <span class="layer-chip layer-{difference.layer.name}">
      {difference.layer.label}
    </span>
    "yen" => <strong class="number">{show.signed_yen(difference.yen)}</strong>
    "side" => <Assigner difference={difference} item={item}/>
    else => <JournalEntry difference={difference}/>
  }
}

view JournalEntry(difference: Difference) {
  if desk.work.assignments.get(difference) is some(side) {
    posting = journal.posting(Correction { difference, side })
    <div class="two-lines posting">
      <span>"Dr {posting.debit}"</span><span>"Cr {posting.credit}"</span>
    </div>
  } else {
    <span class="muted">"Open"</span>
  }
}

view SetAside() {
  live count = desk.work.assignments.size - desk.settlement.corrections.size

  if @count > 0 {
    <p class="notice">
      "Set aside: {@count.with_noun("assignment", "assignments")} for amounts that have since changed. "
      "An assignment applies again if its amount comes back."
    </p>
  }
}
