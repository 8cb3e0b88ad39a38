// A chart of the gap on each day around month end, which is also the slider for the closing date.
import icons { Icon }
import time
import ../desk
import ../show
import ../timeline { Chart, day_count, position, reach }

pub view ClosingDate() {
  live offset = time.days_between(desk.month_end, desk.closing)

  <section class="panel">
    <header>
      <h2>
        if desk.is_signed { "The gap, day by day" } else { "Drag the closing date" }
      </h2>
      <div class="row">
        if @offset != 0 and not desk.is_signed {
          <button class="ghost small" on.click={desk.slide_closing(0)}>
            "Back to {show.day(desk.month_end)}"
          </button>
        }
        <button
          class="icon small"
          aria-label="A day earlier"
          disabled={desk.is_signed or @offset <= desk.earliest_offset}
          on.click={desk.slide_closing(@offset - 1)}
        >
          <Icon name={icons.chevron_left}/>
        </button>
        <button
          class="icon small"
          aria-label="A day later"
          disabled={desk.is_signed or @offset >= reach}
          on.click={desk.slide_closing(@offset + 1)}
        >
          <Icon name={icons.chevron_right}/>
        </button>
      </div>
    </header>
    <div class="slider">
      <Columns/>
      <div class="cursor" style.left="{position(desk.closing, desk.month_end)}%">
        <span>{show.day(desk.closing)}</span>
      </div>
      <input
        type="range"
        disabled={desk.is_signed}
        aria-label="Closing date"
        aria-valuetext={show.date(desk.closing)}
        min={-reach}
        max={reach}
        value={@offset}
        on.input={desk.slide_closing(value)}
      />
    </div>
    <Axis/>
  </section>
}

view Columns() {
  live chart = Chart(desk.books, desk.month_end, earliest_offset: desk.earliest_offset)

  <svg viewBox="0 0 {day_count} 100" preserveAspectRatio="none" aria-hidden="true">
    for at, day in @chart.days key at {
      <g class.closing={day.date == desk.closing}>
        for block in day.blocks key block.layer {
          <rect
            class="layer-{block.layer.name}"
            x={F64(at) + 0.1}
            width="0.8"
            y={block.top}
            height={block.height}
          />
        }
      </g>
    }
    <line x1="0" x2={day_count} y1={@chart.zero_line} y2={@chart.zero_line}/>
  </svg>
}

view Axis() {
  <div class="axis" aria-hidden="true">
    for offset in [-reach, -reach / 2, 0, reach / 2, reach] {
      date = desk.month_end.plus_days(offset) else continue
      <span style.left="{position(date, desk.month_end)}%">{show.day(date)}</span>
    }
  </div>
}
