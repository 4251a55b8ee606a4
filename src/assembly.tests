import ./helpers { beam }

fn hole(beam_at: Size, number: HoleNumber) -> Hole { Hole { beam: beam_at, number } }

// A base on layer 1, and a mast on layer 2, pinned at their first holes.
fn corner() -> Assembly {
  var frame = Assembly.new()
  frame.add_beam(beam(9, (0, 0), (1, 0), 1))
  frame.add_beam(beam(9, (0, 0), (0, 1), 2))
  frame.add_pin(hole(0, 1), hole(1, 1))
  frame
}

test "a 3-4-5 brace goes on with a long pin and a short one" {
  var frame = corner()
  frame.add_beam(beam(6, (8, 0), (0, 6), 3))
  frame.add_pin(hole(0, 5), hole(2, 1))
  frame.add_pin(hole(1, 4), hole(2, 6))
  expect frame.pins.map(pin => pin.shaft.part()) == [:pin(2), :pin(3), :pin(2)]
}

test "a pin is refused unless its holes exist and line up" {
  var frame = corner()
  frame.add_beam(beam(6, (8, 0), (0, 6), 3))
  expect frame.add_pin(hole(1, 4), hole(2, 5)) fails :misaligned
  expect frame.add_pin(hole(1, 10), hole(2, 5)) fails :no_such_hole(_)
  expect frame.add_pin(hole(1, 1), hole(3, 1)) fails :no_such_hole(_)
  expect frame.add_pin(hole(1, 4), hole(1, 4)) fails :same_layer
}

test "a beam can't share room with another" {
  var frame = corner()
  expect frame.add_beam(beam(6, (8, 0), (0, 6), 2)) fails :overlaps_beam(1)
}

test "a hole takes one pin, even one that only passes through it" {
  var frame = corner()
  frame.add_beam(beam(6, (0, 0), (3, 4), 3))
  expect frame.add_pin(hole(1, 1), hole(2, 1)) fails :hits_pin(0)

  var stack = Assembly.new()
  for layer in 1..=4 { stack.add_beam(beam(3, (0, 0), (1, 0), layer)) }
  stack.add_pin(hole(0, 1), hole(2, 1))
  expect stack.add_pin(hole(1, 1), hole(3, 1)) fails :hits_pin(0)
}

test "a long pin and a solid beam exclude each other, whichever comes first" {
  var frame = corner()
  frame.add_beam(beam(6, (8, 0), (0, 6), 3))
  in_the_way = beam(3, (7, 0), (8, 0), 2)

  var blocked = copy frame
  blocked.add_beam(in_the_way)
  expect blocked.add_pin(hole(0, 5), hole(2, 1)) fails :blocked_by_beam(3)

  frame.add_pin(hole(0, 5), hole(2, 1))
  expect frame.add_beam(in_the_way) fails :blocks_pin(1)
}
