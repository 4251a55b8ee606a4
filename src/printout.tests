// Reads the command's output as a student would: builds each option from its lines, and measures
// what was built, to check all that's said about it.

import ./assembly { Assembly, Pin }
import ./beams { Beam }
import ./frame { read_frame }
import ./samples { Sample }

// A position in steps.
data Place { x: F64, y: F64 }

fn place_of(pin: Pin, beams: [Beam]) -> Place {
  spot = beams[pin.to.beam].spot(pin.to.number)
  Place { x: F64(spot.x) / F64(2 * spot.per), y: F64(spot.y) / F64(2 * spot.per) }
}

fn layers_of(pin: Pin, beams: [Beam]) -> (Int, Int) {
  (one, other) = (beams[pin.from.beam].layer, beams[pin.to.beam].layer)
  (min(one, other), min(one, other) + pin.shaft.length() - 1)
}

fn note_for(pin: Pin, letter: Char, beams: [Beam]) -> Text {
  Place { x, y } = place_of(pin, beams)
  (low, high) = layers_of(pin, beams)
  is_on_grid = [x, y].all(steps => (2.0 * steps).round() == 2.0 * steps)
  "{letter}{if is_on_grid { " at ({x}, {y})" } else { "" }}, layers {low} to {high}"
}

// `wanted` is an angle that may lean either way.
fn slope_between(from: Place, to: Place, wanted: F64) -> Text {
  degrees = ((to.y - from.y) / (to.x - from.x)).atan().to_degrees()
  lean = if degrees > 0.0 { "rising" } else { "falling" }
  miss = (degrees.abs() - wanted).abs()
  "{degrees.abs().to_fixed(1)}° {lean} from end to end, {miss.to_fixed(1)}° off"
}

fn shape_between(from: Place, to: Place) -> Text {
  (run, rise) = ((to.x - from.x).abs(), (to.y - from.y).abs())
  if rise == 0.0 { return "a level run of {run}" }
  if run == 0.0 { return "an upright run of {rise}" }
  "a {min(run, rise)}-{max(run, rise)}-{(run * run + rise * rise).sqrt()} triangle"
}

// Turns "2 beams of 7 holes, 1 pin of 2 layers" into "7 holes", "7 holes" and "2 layers".
fn pieces_in(list: Str) -> List<Text> {
  var pieces = List<Text>()
  for item in list.split_text(", ") {
    count = item.cut(' ').0.to_int() else panic("{item} has no count")
    size = item.cut_text(" of ").1 else panic("{item} has no size")
    for _ in 0..count { pieces.push(size) }
  }

  pieces
}

// Where a letter is in a drawing that isn't shrunk, going by the numbers along its edges.
fn read_off(drawing: Str, letter: Char) -> Place? {
  rows = drawing.lines()
  labels = try rows.last()
  margin = labels.size - labels.trim_start().size
  left = try labels.words().first()?.to_float()
  top = try rows[0].words().first()?.to_float()
  row = try rows.find_where(line => line.char_list().has(letter))
  column = try rows[row].char_list().find(letter)
  Place { x: left + F64(column - margin) / 4.0, y: top - F64(row) / 2.0 }
}

fn expect_facts(facts: [Str], rank: Int, built: Assembly, pins: [Pin], beams: [Beam], wanted: F64) {
  places = pins.map(pin => place_of(pin, built.beams))
  (first, last) = (places[0], places[places.size - 1])
  is_elbow = pins.size == 3
  kind = ["one beam", "two beams with an elbow", "two beams spliced in a line"][pins.size - 2]
  shape = if is_elbow {
    "{shape_between(first, places[1])}, then {shape_between(places[1], last)}"
  } else {
    shape_between(first, last)
  }

  expect facts[0] == "Option {rank}: {kind}, {beams.size + pins.size} parts"
  expect facts[1] == "  Slope: {slope_between(first, last, wanted)}"
  expect facts[2] == "  Shape: {shape}"
  expect facts.any(line => line.contains("The elbow at B is a hinge")) == is_elbow

  var pieces = beams.map(beam => "{beam.size.holes} {beam.size.spacing.noun}")
  for pin in pins {
    (low, high) = layers_of(pin, built.beams)
    pieces.push("{high - low + 1} layers")
  }

  expect pieces_in(facts[3].trim_prefix("  Parts: ")).sorted() == pieces.sorted()
}

// Returns what each option builds.
pub fn build_each(sample: Sample, output: Str, wanted: F64) -> List<Assembly> {
  paragraphs = output.trim_end().split_text("\n\n").map(paragraph => "{paragraph}")
  var assemblies = List<Assembly>()
  for option in paragraphs[1..].chunks(3) {
    [facts, drawing, steps] = option else panic("an option has three paragraphs")
    built = read_frame(sample.text + steps).assembly
    beams = built.beams[sample.frame.assembly.beams.size..]
    pins = built.pins[sample.frame.assembly.pins.size..]
    expect_facts(facts.lines(), assemblies.size + 1, built, pins, beams, wanted)

    for at, pin in pins {
      letter = "ABCD".char_list()[at]
      (line, note) = steps.lines()[beams.size + at].cut_text("  # ")
      expect note == note_for(pin, letter, built.beams)

      // Only a stand-in's line gives a length.
      exact = (built.beams[pin.from.beam].layer - built.beams[pin.to.beam].layer).abs() + 1
      expect line.ends_with(" layers long") == (pin.shaft.length() > exact)
      expect sample.frame.spares.long_pins or pin.shaft.length() == exact

      // A character is a quarter of a step wide, and half a step tall.
      place = place_of(pin, built.beams)
      expect read_off(drawing, letter) is some(drawn)
        and (drawn.x - place.x).abs() <= 0.125
        and (drawn.y - place.y).abs() <= 0.25
    }

    assemblies.push(built)
  }

  assemblies
}
