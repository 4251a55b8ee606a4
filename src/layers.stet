// Chooses the layers for a brace's beams. A pin has to be exactly as long as the layers that it
// joins and crosses, so the spare pins decide which layers can be reached.

import ./beams { Layer }
import ./parts { Part, Stock }

fn pin_between(one: Layer, other: Layer) -> Part { :pin((one - other).abs() + 1) }

pub fn layers_reached_from(layer: Layer, spares: Stock) -> List<Layer> {
  spares.pin_lengths().flat_map(length => {
    [layer - (length - 1), layer + (length - 1)].filter_map(reached => Layer.of(reached))
  })
}

// The layers on which one beam could be pinned to both members. Shorter pins come first, and then
// lower layers.
pub fn layers_for_one(start: Layer, end: Layer, spares: Stock) -> List<Layer> {
  layers_reached_from(start, spares)
    .filter(layer => spares.covers([pin_between(start, layer), pin_between(end, layer)]))
    .sorted_by(layer => ((start - layer).abs() + (end - layer).abs(), layer))
}

// The same for two beams, which are pinned to a member each, and `joints` times to each other.
pub fn layers_for_two(
  start: Layer,
  end: Layer,
  joints: Size,
  spares: Stock,
) -> List<(Layer, Layer)> {
  var plans = List<(Layer, Layer)>()
  for first in layers_reached_from(start, spares) {
    for second in layers_reached_from(end, spares) {
      var pins = List.filled(joints, pin_between(first, second))
      pins.extend([pin_between(start, first), pin_between(end, second)])
      if spares.covers(pins) { plans.push((first, second)) }
    }
  }

  plans.sorted_by(((first, second)) => {
    length = (start - first).abs() + joints * (first - second).abs() + (end - second).abs()
    (length, first, second)
  })
}
