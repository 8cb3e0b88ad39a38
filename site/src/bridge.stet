// Lays the layers end to end, as a waterfall that runs from zero to the gap.
import ./layers { Layer, Layers }

// Where a bar is, in percent of the chart's width.
pub data Bar { left: F64, width: F64 }

pub data Bridge { steps: List<(Layer, Bar)>, whole: Bar }

pub fn Bridge.new(totals: Layers) -> Bridge {
  var ends: List<Int> = [0]
  for at, layer in Layer.all { ends.push(ends[at] + totals.of(layer)) }

  (low, high) = (ends.min() else 0, ends.max() else 0)
  Bridge {
    steps: Layer.all.map(layer => (layer, bar(ends[Int(layer)], ends[Int(layer) + 1], low, high))),
    whole: bar(0, totals.total(), low, high),
  }
}

fn bar(from: Int, to: Int, low: Int, high: Int) -> Bar {
  range = F64(max(high - low, 1))
  Bar {
    left: F64(min(from, to) - low) * 100.0 / range,
    width: F64((to - from).abs()) * 100.0 / range,
  }
}

test "a negative layer runs back from where the last one ended" {
  bridge = Bridge(Layers { transit: 60, exchange: -100, dispute: 50 })
  expect bridge.steps.map(((_, step)) => (step.left, step.width))
    == [(40.0, 60.0), (0.0, 100.0), (0.0, 0.0), (0.0, 50.0), (50.0, 0.0)]
  expect bridge.whole == Bar { left: 40.0, width: 10.0 }
}
