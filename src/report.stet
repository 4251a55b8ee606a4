// Puts options, plans and a frame's ways to move into words.

import ./assembly { Hole, Pin }
import ./beams { Beam }
import ./brace { Brace, names_with }
import ./frame { Frame }
import ./grid { Triangle, steps_text }
import ./motion { Motions }
import ./parts { Part, describe }
import ./plan { Plan, Step }
import ./search { Kind, Option }
import ./sketch { legend, sketch }
import ./slope { Slope, degrees_text }
import ./view { pin_letter }

// This follows any report that no brace was found, since one of these may still fit.
const not_tried = "Not tried: level or upright braces, and holes between grid points.\n"

table kind_text(kind: Kind) -> Str {
  :single => "one beam"
  :elbow  => "two beams with an elbow"
  :splice => "two beams spliced in a line"
}

fn summary(option: Option) -> Text {
  "{kind_text(option.kind)}, {option.brace.parts().size} parts"
}

pub fn title(option: Option, rank: Int) -> Text { "Option {rank}: {summary(option)}" }

pub fn step_title(step: Step, number: Int) -> Text {
  names = step.frame.names
  (start, end) = step.option.members()
  "Brace {number}: {names[start]} to {names[end]}, {summary(step.option)}"
}

fn triangle_text(triangle: Triangle) -> Text {
  length = steps_text(triangle.length)
  (run, rise) = (triangle.shift.run.abs(), triangle.shift.rise.abs())
  if rise == 0 { return "a level run of {length}" }
  if run == 0 { return "an upright run of {length}" }
  "a {steps_text(min(run, rise))}-{steps_text(max(run, rise))}-{length} triangle"
}

pub fn facts(option: Option, wanted: Slope) -> List<Text> {
  shapes = option.brace.beams().map(beam => triangle_text(beam.line.heading))
  is_elbow = option.kind is :elbow
  var lines: List<Text> = [
    "Slope: {Slope.of(option.shift)} from end to end, {degrees_text(wanted.degrees_to(option.shift))} off",
    "Shape: {if is_elbow { shapes.join(", then ") } else { shapes[0] }}",
    "Parts: {describe(option.brace.parts())}",
  ]

  if is_elbow {
    lines.push("The elbow at B is a hinge, so this won't stiffen the frame by itself.")
  }

  lines
}

fn beam_line(name: Str, beam: Beam) -> Text {
  origin = beam.line.origin
  target = origin.moved(beam.line.heading.shift) else panic("a leg points at a place on the board")
  "beam {name}: {beam.size.holes} {beam.size.spacing.noun}, hole {beam.origin_hole} at {origin}, toward {target}, layer {beam.layer}"
}

fn hole_text(names: [Text], hole: Hole) -> Text { "{names[hole.beam]} {hole.number}" }

fn pin_note(pin: Pin, position: Size) -> Text {
  place = if pin.shaft.spot().point() is some(point) { " at {point}" } else { "" }
  "{pin_letter(position)}{place}, layers {pin.shaft.low} to {pin.shaft.high}"
}

// How to build the brace, as lines that can be added to the frame's file.
pub fn build_lines(frame: Frame, brace: Brace) -> List<Text> {
  names = names_with(frame, brace)
  var lines = List<Text>()
  for at, beam in brace.beams() { lines.push(beam_line(names[brace.frame_beams + at], beam)) }
  for at, pin in brace.pins() {
    var line = "pin {hole_text(names, pin.from)} to {hole_text(names, pin.to)}"
    if brace.assembly.extra_length(pin) > 0 { line.add(", {pin.shaft.length()} layers long") }
    lines.push("{line.pad_end(26)}  # {pin_note(pin, at)}")
  }

  lines
}

fn titled_text(frame: Frame, option: Option, heading: Str, wanted: Slope) -> Text {
  var text = "{heading}\n"
  for paragraph in [facts(option, wanted), sketch(option.brace), build_lines(frame, option.brace)] {
    for line in paragraph { text.add("  {line}\n") }
    text.add("\n")
  }

  text
}

pub fn list_heading(first: Str, second: Str, wanted: Slope) -> Text {
  "Braces from {first} to {second}, for a slope of {wanted}\n{legend}\n\n"
}

pub fn option_text(frame: Frame, option: Option, rank: Int, wanted: Slope) -> Text {
  titled_text(frame, option, title(option, rank), wanted)
}

pub const all_elbows_hint = "These are all elbows. Use --straight to see braces with no hinge.\n"

pub fn no_brace_text(first: Str, second: Str) -> Text {
  "No brace was found between {first} and {second} with your spare parts.\n"
}

// What follows the report that no brace was found between two members.
pub fn advice_text(to_get: [Part]?) -> Text {
  parts = to_get else return not_tried
  "One would fit if you also had {describe(parts)}.\n{not_tried}"
}

pub fn motion_text(names: [Text], motions: Motions) -> Text {
  if motions.is_stiff() { return "The frame is stiff.\n" }

  ways = motions.ways()
  var text = "The frame can move in {ways} {if ways == 1 { "way" } else { "ways" }}.\n"
  for at, group in motions.groups() {
    text.add("  Group {at + 1}: {group.map(beam => names[beam]).join(", ")}\n")
  }

  text
}

// What follows the report on the frame as it was.
pub fn plan_text(frame: Frame, plan: Plan, wanted: Slope) -> Text {
  var text = ""
  if not plan.steps.is_empty() {
    text.add("\n{legend}\n\n")
    for at, step in plan.steps {
      text.add(titled_text(step.frame, step.option, step_title(step, at + 1), wanted))
    }

    text.add("Parts in all: {describe(plan.whole.parts())}\n")
    text.add(motion_text(names_with(frame, plan.whole), plan.motions))
  }

  if not plan.motions.is_stiff() {
    text.add("No brace that would stiffen it was found with the parts that are left.\n{not_tried}")
    if not plan.steps.is_empty() {
      text.add("Another --slope, or --save and then --stiffen on that file, may get further.\n")
    }
  }

  text
}
