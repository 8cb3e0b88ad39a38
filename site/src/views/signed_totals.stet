// The totals that were signed, beside today's.
import fields { Fields }
import extra/data_table { column }
import ../fingerprint { Fingerprint }
import ../layers { Layer }
import ../show

data TotalRow { label: Text, signed: Int, today: Int }
TotalRow is Fields

pub view SignedTotals(signed: Fingerprint, today: Fingerprint) {
  live rows = Layer.all.map(layer => TotalRow {
    label: layer.label,
    signed: signed.layers.of(layer),
    today: today.layers.of(layer),
  }) + [TotalRow { label: "Gap", signed: signed.gap, today: today.gap }]

  live columns = [
    column("label", "Total", sortable: false),
    column("signed", "Signed", sortable: false, numeric: true),
    column("today", "Today", sortable: false, numeric: true),
  ]

  live table = data_table.table(@rows, row => row.label, @columns)

  <section class="panel signed-totals">
    <h2>"What was signed"</h2>
    if @rows.all(row => row.signed == row.today) {
      <p>"These totals are the same, but another figure, a pairing or a journal entry isn’t."</p>
    }
    <data_table.Table table={@table} label="Signed totals and today’s" cards={false}>
      view cell(row, field) {
        match field {
          "label" => "{row.label}"
          "signed" => "{show.yen(row.signed)}"
          _ if row.today == row.signed => "{show.yen(row.today)}"
          else => <strong class="danger">{show.yen(row.today)}</strong>
        }
      }
    </data_table.Table>
  </section>
}
