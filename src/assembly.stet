// Beams and pins that really fit together. The student's frame is one of these, and so is each
// option.

import ./beams { Beam, HoleNumber, PinLength, Shaft }
import ./clearance
import ./grid

// `beam` is a position in an assembly's list of beams.
pub data Hole { beam: Size, number: HoleNumber }

pub data Pin { from: Hole, to: Hole, shaft: Shaft }

pub type Assembly { pub readonly beams: List<Beam> = [], pub readonly pins: List<Pin> = [] }
  // Every pin joins two holes whose positions coincide exactly.
  claim every pin in @pins { is_seated(pin, @beams) }

  // Beams on the same layer never overlap.
  claim every i in 0..@beams.size {
    every j in 0..i { not @beams[j].overlaps(@beams[i]) }
  }

  // Pins keep out of each other's way.
  claim every i in 0..@pins.size {
    every j in 0..i { not @pins[j].shaft.hits(@pins[i].shaft) }
  }

  // A pin meets a beam only at a hole.
  claim every pin in @pins {
    every beam in @beams { not beam.blocks(pin.shaft) }
  }

// Whether both of the pin's holes exist, and are exactly where the pin is. It starts in the lower
// one, and reaches the other.
spec fn is_seated(pin: Pin, beams: [Beam]) -> Bool {
  first = beams.get(pin.from.beam) else return false
  second = beams.get(pin.to.beam) else return false
  pin.from.number <= first.size.holes
    and pin.to.number <= second.size.holes
    and first.spot(pin.from.number) == pin.shaft.spot()
    and first.spot(pin.from.number).coincides(second.spot(pin.to.number))
    and pin.shaft.low == min(first.layer, second.layer)
    and pin.shaft.high >= max(first.layer, second.layer)
    and first.layer != second.layer
}

// Why a part can't be added. `beam` and `pin` are the positions of parts that are already there.
pub type Clash =
  | overlaps_beam(beam: Size)
  | blocks_pin(pin: Size)
  | no_such_hole(Hole)
  | same_layer
  | misaligned
  | too_short(needed: Int)
  | hits_pin(pin: Size)
  | blocked_by_beam(beam: Size)

pub fn Assembly.new() -> Assembly { Assembly {} }

pub fn Assembly.beam_clash(self, beam: Beam) -> Clash? {
  if @beams.find_where(other => other.overlaps(beam)) is some(at) { return :overlaps_beam(at) }
  if @pins.find_where(pin => beam.blocks(pin.shaft)) is some(at) { return :blocks_pin(at) }
  none
}

pub fn Assembly.shaft_clash(self, shaft: Shaft) -> Clash? {
  if @pins.find_where(pin => pin.shaft.hits(shaft)) is some(at) { return :hits_pin(at) }
  if @beams.find_where(beam => beam.blocks(shaft)) is some(at) { return :blocked_by_beam(at) }
  none
}

pub fn Assembly.add_beam(edit self, beam: Beam) {
  claim @pins == old @pins
  claim @beams == if succeeds { old @beams + [beam] } else { old @beams }

  if @beam_clash(beam) is some(clash) { fail clash }
  @beams.push(beam)
}

// How far one of its pins sticks out beyond the two layers that it joins.
pub fn Assembly.extra_length(self, pin: Pin) -> Int {
  pin.shaft.high - max(@beams[pin.from.beam].layer, @beams[pin.to.beam].layer)
}

// With no length, the pin is just long enough.
pub fn Assembly.add_pin(edit self, from: Hole, to: Hole, length: PinLength? = none) {
  claim @beams == old @beams
  claim if fails { @pins == old @pins }
  claim if succeeds {
    @pins.last() is some(pin) and @pins == old @pins + [pin] and pin.from == from and pin.to == to
  }

  claim if succeeds and @pins.last() is some(pin) {
    if length is some(layers) { pin.shaft.length() == layers } else { @extra_length(pin) == 0 }
  }

  if not @has(from) { fail Clash.no_such_hole(from) }
  if not @has(to) { fail Clash.no_such_hole(to) }

  first = @beams[from.beam]
  second = @beams[to.beam]
  if first.layer == second.layer { fail Clash.same_layer }
  if not first.spot(from.number).coincides(second.spot(to.number)) { fail Clash.misaligned }

  exact = Shaft.between(first.line, first.offset(from.number), first.layer, second.layer)
  shaft = if length is some(layers) { exact.with_length(layers) } else { exact }
  if shaft.high < exact.high { fail Clash.too_short(exact.length()) }

  prove is_seated(Pin { from, to, shaft }, @beams)
  if @shaft_clash(shaft) is some(clash) { fail clash }
  @pins.push(Pin { from, to, shaft })
}

fn Assembly.has(self, hole: Hole) -> Bool {
  @beams.get(hole.beam) is some(beam) and hole.number <= beam.size.holes
}

// Whether a pin is in that hole, either at one of its ends or on its way through.
spec fn fills(pin: Pin, beam: Beam, hole: HoleNumber) -> Bool {
  pin.shaft.low <= beam.layer <= pin.shaft.high and beam.spot(hole).coincides(pin.shaft.spot())
}

// No hole takes two pins.
pub proof fn one_pin_to_a_hole(
  assembly: Assembly,
  earlier: Size,
  later: Size,
  beam: Beam,
  hole: HoleNumber,
) {
  require earlier < later < assembly.pins.size
  claim not (fills(assembly.pins[earlier], beam, hole) and fills(assembly.pins[later], beam, hole))

  first = assembly.pins[earlier]
  second = assembly.pins[later]
  if fills(first, beam, hole) and fills(second, beam, hole) {
    grid.coinciding_is_transitive(beam.spot(hole), first.shaft.spot(), second.shaft.spot())
    clearance.same_start_is_not_apart(first.shaft.middle(), second.shaft.middle(), 1)
  }
}
