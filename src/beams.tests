import ./grid { Point }
import ./helpers { beam }

test "holes are counted from the first, wherever the origin is" {
  slanted = Beam { ..beam(9, (0, 0), (3, 4), 1), origin_hole: 3 }
  expect slanted.spot(3).point() == Point { x: 0, y: 0 }
  expect slanted.spot(8).point() == Point { x: 6, y: 8 }
  expect slanted.hole_at(Spot { x: -12, y: -16, per: 5 }) == 1
  expect slanted.hole_at(Spot { x: 3, y: 4, per: 1 }) is none

  fine = Beam { ..slanted, size: BeamSize { holes: 9, spacing: :half } }
  expect fine.hole_at(Spot { x: 3, y: 4, per: 1 }) == 8
}

test "beams overlap only on the same layer, and may touch" {
  base = beam(5, (0, 0), (1, 0), 1)
  expect base.overlaps(beam(5, (4, -4), (4, 0), 1))
  expect not base.overlaps(beam(5, (4, -4), (4, 0), 2))
  expect base.overlaps(beam(5, (0, 1), (1, 1), 1))
  expect not base.overlaps(beam(5, (0, 2), (1, 2), 1))
  expect not base.overlaps(beam(5, (10, 0), (11, 0), 1))
}

test "a pin passes through a hole, or a full step to the side" {
  base = beam(5, (0, 0), (1, 0), 2)
  upright = beam(5, (4, 0), (4, 1), 1).line
  expect not base.blocks(Shaft.between(upright, 0, 1, 3))
  expect base.blocks(Shaft.between(upright, 1, 1, 3))
  expect not base.blocks(Shaft.between(upright, 1, 3, 4))
  expect not base.blocks(Shaft.between(upright, 2, 1, 3))
  expect base.blocks(Shaft.between(base.line, 1, 3, 1))
}

test "pins in one place hit each other only if they share a layer" {
  line = beam(5, (0, 0), (1, 0), 1).line
  pin = Shaft.between(line, 0, 1, 2)
  expect pin.hits(Shaft.between(line, 0, 2, 3))
  expect not pin.hits(Shaft.between(line, 0, 3, 4))
  expect not pin.hits(Shaft.between(line, 1, 1, 2))
}
