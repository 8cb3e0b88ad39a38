// The gap, layer by layer.
import ../bridge { Bar, Bridge }
import ../desk
import ../layers { Layer }
import ../show

pub view Waterfall(edit chosen: Layer?) {
  live totals = desk.statement.totals
  live chart = Bridge(@totals)

  <section class="panel">
    <header>
      <h2>"What the gap is made of"</h2>
      <small class="muted">"Choose a layer to list its documents"</small>
    </header>
    <div class="steps">
      for (layer, bar) in @chart.steps key layer {
        <button
          class="plain step layer-{layer.name}"
          aria-pressed={@chosen == layer}
          on.click={@chosen = if @chosen == layer { none } else { layer }}
        >
          <Step label={layer.label} bar={bar} figure={show.signed_yen(@totals.of(layer))}/>
        </button>
      }
      <div class="step whole">
        <Step label="Total gap" bar={@chart.whole} figure={show.yen(@totals.total())}/>
      </div>
    </div>
  </section>
}

view Step(label: Str, bar: Bar, figure: Str) {
  <span class="name">{label}</span>
  <span class="track">
    if bar.width > 0.0 {
      <span
        class="bar"
        style.left="{bar.left.round_to(1)}%"
        style.width="{bar.width.round_to(1)}%"
      ></span>
    }
  </span>
  <span class="figure">{figure}</span>
}
