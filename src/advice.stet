// When no brace is found, looks for a few more parts that would allow a one-beam brace.

import ./frame { Frame }
import ./grid { halves_per_step }
import ./parts { BeamSize, Part, Spacing, Stock }
import ./search { Request, best_single }

// Longer parts than these are hard to come by, so they aren't suggested.
const longest_beam_steps = 40
const longest_pin = 6

fn with_pins(spares: Stock) -> Stock {
  var stock = spares
  for layers in 2..=longest_pin { stock.set(:pin(layers), 2) }
  stock
}

fn with_beams(spares: Stock, spacing: Spacing) -> Stock {
  var stock = spares
  for holes in 2..=1 + longest_beam_steps * halves_per_step / spacing.halves {
    stock.set(:beam(BeamSize { holes, spacing }), 1)
  }

  stock
}

// Returns the pieces to get. It tries pins alone first, and beams with half-step holes last, since
// not every kit has those. It asks for exact pins, even if longer ones may stand in.
pub fn parts_to_get(frame: Frame, request: Request) -> List<Part>? {
  owned = frame.spares.without_stand_ins()
  var stocks: List<Stock> = [with_pins(owned)]
  for spacing in Spacing.all {
    stocks.extend([with_beams(owned, spacing), with_pins(with_beams(owned, spacing))])
  }

  var imagined = copy frame
  for spares in take stocks {
    imagined.spares = spares
    brace = best_single(imagined, request) else continue
    return frame.spares.shortfall(brace.parts())
  }

  none
}
