// The three jobs: list the braces between two members, check a frame, and stiffen it. Each returns
// its exit code.

import cli
import io
import ./advice { parts_to_get }
import ./command_line { Options, default_top }
import ./failure { Failure }
import ./frame { BadLine, Frame, read_frame }
import ./motion { Motions, is_rigid }
import ./plan { plan_braces }
import ./report {
  advice_text, all_elbows_hint, list_heading, motion_text, no_brace_text, option_text, plan_text,
}
import ./rewrite { braced_text }
import ./saving { check_save, save_frame, save_sheet }
import ./search { Option, Request, find_options, hides_straight_brace }
import ./sheet { plan_sheet, sheet }

const exit_none_found: u8 = 1
const exit_can_move: u8 = 1

fn load_text(file: cli.FileOrDash) -> Text {
  bytes = io.reader_or_stdin(file.path()).read_all() catch e {
    fail Failure.bad_input("{file.text()}: {e.reason}")
  }

  bytes.into_text() else fail Failure.bad_input("{file.text()}: it isn't UTF-8 text")
}

fn load_frame(file: cli.FileOrDash, text: Str, long_pins: Bool) -> Frame {
  claim if succeeds { result.spares.long_pins == long_pins }

  read_frame(text, long_pins) catch BadLine(line) {
    fail Failure.bad_input("{file.text()}: line {line.number}: {line.reason}")
  }
}

fn find_member(frame: Frame, name: Str) -> Size {
  frame.names.find(name) else fail Failure.bad_input("the frame has no beam named {name}")
}

fn request_for(frame: Frame, first: Str, second: Str, options: Options) -> Request {
  start = find_member(frame, first)
  end = find_member(frame, second)
  if start == end { fail Failure.bad_input("name two different beams to join") }

  Request {
    start,
    end,
    slope: options.wanted_slope(),
    top: options.top else default_top,
    every_place: options.every_place,
    straight: options.straight,
  }
}

fn print(text: Str) {
  io.write_stdout(text) catch e { fail Failure.write_failed("the output is incomplete: {e}") }
}

spec fn is_as_asked(option: Option, frame: Frame, first: Str, second: Str) -> Bool {
  start = frame.names.find(first) else return false
  end = frame.names.find(second) else return false
  option.brace.suits(frame) and option.brace.joins(start, end)
}

pub fn join(first: Str, second: Str, options: Options) -> u8 {
  // Whatever is printed or drawn joins the beams that were named, with parts from the frame's file.
  claim before option_text(frame, option, _, _) {
    load_frame returned frame and is_as_asked(option, frame, first, second)
  }

  claim before sheet(frame, _, drawn) {
    load_frame returned frame
      and every option in drawn { is_as_asked(option, frame, first, second) }
  }

  // A pin stands in for a shorter one only if the command line says that it may.
  claim before option_text(frame, _, _, _) { frame.spares.long_pins == options.long_pins }
  claim before sheet(frame, _, _) { frame.spares.long_pins == options.long_pins }

  frame = load_frame(options.frame, load_text(options.frame), options.long_pins)
  request = request_for(frame, first, second, options)
  found = find_options(frame, request)
  if found.is_empty() {
    print(no_brace_text(first, second))
    print(advice_text(parts_to_get(frame, request)))
    return exit_none_found
  }

  if options.svg is some(out) { save_sheet(out, sheet(frame, request.slope, found)) }

  print(list_heading(first, second, request.slope))
  for at, option in found { print(option_text(frame, option, at + 1, request.slope)) }
  if hides_straight_brace(frame, request, found) { print(all_elbows_hint) }

  0
}

fn motions_of(frame: Frame, file: cli.FileOrDash) -> Motions {
  if frame.names.is_empty() {
    fail Failure.bad_input("{file.text()}: the frame has no beams")
  }

  Motions.of(frame.assembly)
}

pub fn check(file: cli.FileOrDash) -> u8 {
  claim if succeeds and result == 0 {
    any load_frame(_, _, _) returned frame { is_rigid(frame.assembly) }
  }

  frame = load_frame(file, load_text(file), long_pins: false)
  motions = motions_of(frame, file)
  print(motion_text(frame.names, motions))
  if motions.is_stiff() { 0 } else { exit_can_move }
}

pub fn stiffen(options: Options) -> u8 {
  // What's printed and saved is a plan for the frame that was read, with its own spares.
  claim before plan_text(frame, plan, _) { load_frame returned frame and plan.whole.suits(frame) }
  claim before braced_text(text, plan) {
    any load_frame(_, source, _) returned frame { source == text and plan.whole.suits(frame) }
  }

  // A pin stands in for a shorter one only if the command line says that it may.
  claim before plan_braces(frame, _, _) { frame.spares.long_pins == options.long_pins }

  claim if succeeds and result == 0 {
    any plan_braces(_, _, _) returned plan { is_rigid(plan.whole.assembly) }
  }

  text = load_text(options.frame)
  frame = load_frame(options.frame, text, options.long_pins)
  motions = motions_of(frame, options.frame)
  slope = options.wanted_slope()
  if options.save is some(out) { check_save(out, options.svg) }

  plan = plan_braces(frame, motions, slope)
  if options.svg is some(out) and not plan.steps.is_empty() {
    save_sheet(out, plan_sheet(plan.steps, slope))
  }

  // This comes after the drawing, so that a run that fails can be repeated.
  if options.save is some(out) { save_frame(out, braced_text(text, plan)) }

  print(motion_text(frame.names, motions) + plan_text(frame, plan, slope))
  if plan.motions.is_stiff() { 0 } else { exit_can_move }
}
