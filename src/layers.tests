fn pins(short: Size, long: Size) -> Stock {
  var stock = Stock.new()
  stock.set(:pin(2), short)
  stock.set(:pin(3), long)
  stock
}

test "one beam goes on a layer that the pins reach from both members" {
  expect layers_for_one(3, 3, pins(2, 2)) == [2, 4, 1, 5]
  expect layers_for_one(1, 3, pins(2, 0)) == [2]
  expect layers_for_one(2, 3, pins(1, 1)) == [1, 4]
  expect layers_for_one(2, 3, pins(9, 0)) == []
  expect layers_for_one(3, 3, pins(1, 1)) == []
}

test "nothing goes under the board" { expect layers_for_one(1, 1, pins(2, 0)) == [2] }

test "two beams go on different layers, with a pin for each joint" {
  expect layers_for_two(1, 2, 1, pins(3, 0)) == [(2, 1), (2, 3)]
  expect layers_for_two(1, 2, 2, pins(3, 0)) == []
  expect layers_for_two(1, 1, 2, pins(3, 1)) == [(2, 3), (3, 2)]
  expect layers_for_two(1, 1, 1, pins(9, 0)) == []
}
