const seven: Part = :beam(BeamSize { holes: 7 })
const fine_seven: Part = :beam(BeamSize { holes: 7, spacing: :half })

test "a stock covers only as many as it has of each kind" {
  var stock = Stock.new()
  stock.set(seven, 1)
  stock.set(:pin(2), 2)
  expect stock.covers([seven, :pin(2), :pin(2)])
  expect not stock.covers([seven, seven])
  expect not stock.covers([fine_seven])
  expect not stock.covers([:pin(3)])
}

test "lists what's in stock, shortest first" {
  var stock = Stock.new()
  for part in [seven, fine_seven, :pin(3), :pin(2)] { stock.set(part, 1) }
  stock.set(:pin(4), 0)
  stock.set(:beam(BeamSize { holes: 3 }), 0)
  expect stock.beam_sizes().map(size => size.span()) == [6, 12]
  expect stock.pin_lengths() == [2, 3]
}

expect describe([fine_seven, :pin(3), :pin(2), :pin(3)])
  == "1 beam of 7 half-step holes, 2 pins of 3 layers, 1 pin of 2 layers"
