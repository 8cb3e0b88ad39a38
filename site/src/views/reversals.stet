// The entries that undo last month's timing corrections.
import fields { Fields }
import extra/data_table { column }
import ../journal
import ../layers { Layer }
import ../opening { Opening }
import ../show

// `yen` is what it adds to its side's balance.
data ReversalRow {
  at: Int,
  document: Text,
  layer: Layer,
  yen: Int,
  side: Text,
  debit: Text,
  credit: Text,
}

ReversalRow is Fields

pub view Reversals(opening: Opening) {
  live rows = {
    var found = List<ReversalRow>()
    for at, reversal in opening.reversals.sorted_by(reversal => Int(reversal.reversed.side)) {
      undoing = reversal.opposite()
      posting = journal.posting(undoing)
      found.push(ReversalRow {
        at,
        document: reversal.name,
        layer: undoing.difference.layer,
        yen: undoing.change(),
        side: undoing.side.label,
        debit: posting.debit,
        credit: posting.credit,
      })
    }

    found
  }

  live columns = [
    column("document", "Document"),
    column("layer", "Layer", sortable: false),
    column("yen", "Change in balance", numeric: true),
    column("side", "Who posts it"),
    column("entry", "Journal entry", sortable: false, has_data: false),
  ]

  live table = data_table.table(@rows, row => "{row.at}", @columns)

  <section class="panel reversals">
    <h2>
      "{@rows.size.with_noun("reversal", "reversals")} to post on {show.date(opening.reversal_date())}"
    </h2>
    <p class="muted">
      "These undo last month’s timing corrections, and are in the balances already."
    </p>
    <data_table.Table
      table={@table}
      label="Reversals"
      empty="Last month had no timing corrections."
    >
      view cell(row, field) {
        match field {
          "document" => <strong>{row.document}</strong>
          "layer" => <span class="layer-chip layer-{row.layer.name}">{row.layer.label}</span>
          "yen" => <strong>{show.signed_yen(row.yen)}</strong>
          "side" => <span>{row.side}</span>
          else => <div class="two-lines posting">
            <span>"Dr {row.debit}"</span><span>"Cr {row.credit}"</span>
          </div>
        }
      }
    </data_table.Table>
    <data_table.Footer table={@table}/>
  </section>
}
