// Reads the file that describes what's built already, and which parts are left over.

import ./assembly { Assembly, Clash, Hole }
import ./beams { Beam, HoleNumber, Layer, PinLength, max_layer }
import ./grid { Coordinate, Line, Point, halves_per_step, max_steps }
import ./parts { BeamSize, HoleCount, Part, Stock, max_holes }

// `names` has a name for each of the assembly's beams.
pub data Frame { assembly: Assembly, names: List<Text>, spares: Stock }

pub data BadLine { number: Int, reason: Text }

type Mistake { reason: Text }

fn mistake(reason: Str) -> Mistake { Mistake { reason } }

const beam_sample = "beam base: 11 holes, hole 1 at (0, 0), toward (10, 0), layer 1"
const pin_sample = "pin base 1 to mast 1"
const spare_samples = `"spare 2 beams of 7 holes" or "spare 4 pins of 2 layers"`

// Punctuation is only there to help the eye.
const separators = ascii_set(" \t,:()")

// `long_pins` is whether a longer spare pin may stand in for a shorter one.
pub fn read_frame(text: Str, long_pins: Bool = false) -> Frame {
  claim if succeeds { result.spares.long_pins == long_pins }

  var frame = Frame { assembly: Assembly.new(), names: [], spares: Stock.new(long_pins) }
  for index, line in text.trim_prefix("\u{feff}").lines() {
    frame.read_line(words_of(line)) catch e { fail BadLine { number: index + 1, reason: e.reason } }
  }

  frame
}

fn words_of(line: Str) -> List<Str> {
  (content, _) = line.cut('#')
  content.split_in(separators).filter(word => not word.is_empty())
}

// The kind of part and the count, if it's a spare line. It's from a file that has been read, but
// may still have the file's byte-order mark or its CR.
pub fn spares_on(line: Str) -> (Part, Size)? {
  plain = line.replace("\u{feff}", "")
  words = words_of(plain.trim_end())
  ["spare", ..] = words else return none
  read_spares(words[1..]) catch e { panic("a line that was read is refused: {e.reason}") }
}

fn Frame.read_line(edit self, words: [Str]) {
  match words {
    [] => {}
    ["beam", ..] => @read_beam(words[1..])
    ["pin", ..] => @read_pin(words[1..])
    ["spare", ..] => @read_spare(words[1..])
    else => fail mistake("a line has to begin with beam, pin or spare")
  }
}

fn Frame.read_beam(edit self, words: [Str]) {
  misworded = mistake("expected a line like \"{beam_sample}\"")
  place_at = words.size - 10
  if place_at < 1 { fail misworded }
  ["hole", hole, "at", x, y, "toward", to_x, to_y, "layer", layer] =
    words[place_at..] else fail misworded

  name = words[0]
  if name.chars.any(c => c.is_unsafe_to_print()) { fail mistake("that name can't be printed") }
  if @names.has(name) { fail mistake("there's already a beam named {name}") }

  size = read_size(words[1..place_at]) else fail misworded
  origin_hole = read_hole_number(hole)
  if origin_hole > size.holes { fail mistake("{name} has no hole {origin_hole}") }

  beam = Beam {
    size,
    line: read_direction(read_point(x, y), read_point(to_x, to_y)),
    origin_hole,
    layer: read_layer(layer),
  }

  @assembly.add_beam(beam) catch clash { fail mistake(@explain(clash)) }
  @names.push(name)
}

fn Frame.read_pin(edit self, words: [Str]) {
  misworded = mistake("expected a line like \"{pin_sample}\"")
  [from_name, from_number, "to", to_name, to_number, ..] = words else fail misworded
  length: PinLength? = match words[5..] {
    [] => none
    [layers, "layers", "long"] => read_pin_length(layers)
    else => fail misworded
  }

  from = @read_hole(from_name, from_number)
  to = @read_hole(to_name, to_number)
  @assembly.add_pin(from, to, length) catch clash { fail mistake(@explain(clash)) }
}

fn read_spares(words: [Str]) -> (Part, Size) {
  misworded = mistake("expected a line like {spare_samples}")
  part: Part = match words {
    [_, "beam" | "beams", "of", ..] => :beam(read_size(words[3..]) else fail misworded)
    [_, "pin" | "pins", "of", layers, "layers"] => :pin(read_pin_length(layers))
    else => fail misworded
  }

  count = read_count(words[0]) else fail mistake("{words[0]} isn't a number of parts")
  (part, count)
}

fn Frame.read_spare(edit self, words: [Str]) {
  (part, count) = read_spares(words)
  total = Size.of(@spares.count(part) + count) else fail mistake("that's too many parts to count")
  @spares.set(part, total)
}

fn Frame.read_hole(self, name: Str, number: Str) -> Hole {
  beam = @names.find(name) else fail mistake("no beam above this line is named {name}")
  Hole { beam, number: read_hole_number(number) }
}

fn read_count(word: Str) -> Size? { Size.of(try word.parse_digits(10)) }

fn read_between(word: Str, low: Int, high: Int, what: Str) -> Int {
  claim if succeeds { low <= result <= high }

  if read_count(word) is some(number) and low <= number <= high { return number }
  fail mistake("{what} has to be from {low} to {high}, not {word}")
}

fn read_hole_number(word: Str) -> HoleNumber { read_between(word, 1, max_holes, "a hole's number") }

fn read_layer(word: Str) -> Layer { read_between(word, 1, max_layer, "a layer") }

fn read_hole_count(word: Str) -> HoleCount {
  read_between(word, 2, max_holes, "the number of holes")
}

fn read_pin_length(word: Str) -> PinLength { read_between(word, 2, max_layer, "a pin's length") }

// Returns none if the words aren't in either form.
fn read_size(words: [Str]) -> BeamSize? {
  match words {
    [holes, "holes"] => BeamSize { holes: read_hole_count(holes) }
    [holes, "half-step", "holes"] => BeamSize { holes: read_hole_count(holes), spacing: :half }
    else => none
  }
}

fn read_direction(origin: Point, target: Point) -> Line {
  if origin == target {
    fail mistake("the two points have to differ, to give a direction")
  }

  Line.through(origin, target)
    else fail mistake("the way from {origin} to {target} isn't along a whole-number triangle")
}

fn read_point(x: Str, y: Str) -> Point { Point { x: read_coordinate(x), y: read_coordinate(y) } }

fn read_coordinate(word: Str) -> Coordinate {
  parse_halves(word) else fail mistake(
    "a position has to be in whole or half steps, within {max_steps} of 0, not {word}"
  )
}

fn parse_halves(word: Str) -> Coordinate? {
  unsigned = word.strip_prefix("-")
  (whole, fraction) = (unsigned else word).cut('.')
  half = match fraction {
    none | some("0") => 0
    some("5") => 1
    else => return none
  }

  halves = (try read_count(whole)) * halves_per_step + half
  Coordinate.of(if unsigned is none { halves } else { -halves })
}

fn Frame.explain(self, clash: Clash) -> Text {
  match clash {
    :overlaps_beam(beam) => "this beam overlaps {@names[beam]} on the same layer"
    :blocks_pin(pin) => "this beam is in the way of {@pin_name(pin)}"
    :no_such_hole(hole) => "{@names[hole.beam]} has no hole {hole.number}"
    :same_layer => "a pin can't join beams that are on the same layer"
    :misaligned => "those two holes don't line up exactly"
    :too_short(needed) => "this pin is too short, since those two holes need {needed} layers"
    :hits_pin(pin) => "this pin runs into {@pin_name(pin)}"
    :blocked_by_beam(beam) => "{@names[beam]} is in the way of this pin"
  }
}

fn Frame.pin_name(self, position: Size) -> Text {
  from = @assembly.pins[position].from
  "the pin in hole {from.number} of {@names[from.beam]}"
}
