// The gap, layer by layer.
import ../bridge { Bar, Bridge }
import ../desk
import ../show

pub view Waterfall() {
  live totals = desk.statement.totals
  live chart = Bridge(@totals)

  <section class="panel">
    <header><h2>"What the gap is made of"</h2></header>
    <div class="steps">
      for (layer, bar) in @chart.steps key layer {
        <div class="step layer-{layer.name}">
          <Step label={layer.label} bar={bar} figure={show.signed_yen(@totals.of(layer))}/>
        </div>
      }
      <div class="step whole">
        <Step label="Total gap" bar={@chart.whole} figure={show.yen(@totals.total())}/>
      </div>
    </div>
  </section>
}

view Step(label: Str, bar: Bar, figure: Str) {
  <span class="name">{label}</span>
  <span class="track">
    if bar.width > 0.0 {
      <span
        class="bar"
        style.left="{bar.left.round_to(1)}%"
        style.width="{bar.width.round_to(1)}%"
      ></span>
    }
  </span>
  <span class="figure">{figure}</span>
}
