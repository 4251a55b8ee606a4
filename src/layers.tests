fn pins(short: Size, long: Size, long_pins: Bool = false) -> Stock {
  var stock = Stock.new(long_pins)
  stock.set(:pin(2), short)
  stock.set(:pin(3), long)
  stock
}

fn for_one(start: Layer, end: Layer, spares: Stock) -> List<Layer> {
  layers_for_one(start, end, spares).map(choice => choice.0)
}

fn for_two(start: Layer, end: Layer, coupling: Coupling, spares: Stock) -> List<(Layer, Layer)> {
  layers_for_two(start, end, coupling, spares).map(layering => (layering.first, layering.second))
}

test "one beam goes on a layer that the pins reach from both members" {
  expect for_one(3, 3, pins(2, 2)) == [2, 4, 1, 5]
  expect for_one(1, 3, pins(2, 0)) == [2]
  expect for_one(2, 3, pins(1, 1)) == [1, 4]
  expect for_one(2, 3, pins(9, 0)) == []
  expect for_one(3, 3, pins(1, 1)) == []
}

test "nothing goes under the board" { expect for_one(1, 1, pins(2, 0)) == [2] }

test "two beams go on different layers, with a pin for each joint" {
  expect for_two(1, 2, :elbow, pins(3, 0)) == [(2, 1), (2, 3)]
  expect for_two(1, 2, :splice, pins(3, 0)) == []
  expect for_two(1, 1, :splice, pins(3, 1)) == [(2, 3), (3, 2)]
  expect for_two(1, 1, :elbow, pins(9, 0)) == []
}

test "with stand-ins, the least extra length comes before the shortest pins" {
  stock = pins(0, 4, long_pins: true)
  expect for_one(3, 3, stock) == [1, 5, 2, 4]
  expect for_one(1, 2, stock) == [3]
  expect for_two(1, 1, :splice, stock) == [(2, 3), (3, 2)]
}
