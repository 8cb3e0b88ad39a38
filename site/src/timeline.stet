// The days around month end, and the gap that there would be if the books closed on each.
import time { Date }
import ./books { Books }
import ./layers { Layer, Layers }
import ./line { Line }

// How many days the closing date can be slid in each direction.
pub const reach = 14
pub const day_count = 2 * reach + 1

// The middle of a day's column, in percent of the timeline's width. It may be beyond either end.
pub fn position(date: Date, month_end: Date) -> F64 {
  (F64(time.days_between(month_end, date) + reach) + 0.5) * 100.0 / F64(day_count)
}

// `top` and `height` are in percent of the chart's height.
pub data Block { layer: Layer, top: F64, height: F64 }

pub data Day { date: Date, blocks: List<Block> }

pub data Chart { days: List<Day>, zero_line: F64 }

// The days before `earliest_offset` are left empty, since they belong to a signed month.
pub fn Chart.new(books: Books, month_end: Date, earliest_offset: Int = -reach) -> Chart {
  var totals = List<(Date, Layers)>()
  for offset in -reach..=reach {
    date = month_end.plus_days(offset) else continue
    totals.push(
      (date, if offset < earliest_offset { Layers {} } else { books.statement(date).totals })
    )
  }

  above = totals.map(((_, layers)) => Layer.all.sum(layer => max(layers.of(layer), 0))).max() else 0
  below =
    totals.map(((_, layers)) => Layer.all.sum(layer => max(-layers.of(layer), 0))).max() else 0
  scale = 100.0 / F64(max(above + below, 1))
  zero_line = 100.0 - F64(below) * scale
  Chart {
    days: totals.map(((date, layers)) => Day { date, blocks: stack(layers, zero_line, scale) }),
    zero_line,
  }
}

// Positive layers pile up from the zero line, and negative ones hang from it. Goods in transit go
// outermost, so that the steadier layers don't ride up and down on them.
fn stack(layers: Layers, zero_line: F64, scale: F64) -> List<Block> {
  var blocks = List<Block>(), ceiling = zero_line, floor = zero_line
  for layer in [Layer.exchange, Layer.fees, Layer.dispute, Layer.unresolved, Layer.transit] {
    height = F64(layers.of(layer).abs()) * scale
    if layers.of(layer) > 0 {
      ceiling -= height
      blocks.push(Block { layer, top: ceiling, height })
    } else if layers.of(layer) < 0 {
      blocks.push(Block { layer, top: floor, height })
      floor += height
    }
  }

  blocks
}

// The end of the month that has the most new lines, if none at all is booked in `month_end`'s
// month.
pub fn likelier_month_end(lines: [Line], month_end: Date) -> Date? {
  var counts = Map<Date, Int>()
  for line in lines {
    if line.origin != :this_month { continue }
    counts.get_or_insert(line.booked.year_month().last_day(), 0) += 1
  }

  if counts.has(month_end.year_month().last_day()) { return none }
  counts.keys().max_by(last_day => counts[last_day])
}
