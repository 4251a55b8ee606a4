// braces FRAME MEMBER MEMBER [--slope SLOPE] [--top N] [--straight] [--every-place] [--long-pins]
//   [--svg FILE]
// braces FRAME --check
// braces FRAME --stiffen [--slope SLOPE] [--long-pins] [--svg FILE] [--save FILE]

import cli
import ./failure { Failure }
import ./slope { Slope, parse_slope }

// Finds diagonal braces between two beams of a frame, whose holes line up exactly.
pub data Options {
  frame: cli.FileOrDash,  // the file that lists your beams, pins and spare parts
  first: Text?,  // the name of one beam to join
  second: Text?,  // the name of the other
  slope: Text?,  // as 3/4 or 37deg; begin with + or - to choose the lean (45deg by default)
  top: Top?,  // how many options to show (5 by default)
  straight: Bool,  // leave out elbows
  every_place: Bool,  // also show the same brace at other holes
  long_pins: Bool,  // let a longer spare pin stand in for a shorter one
  svg: cli.File?,  // also draw the braces to scale in this file
  check: Bool,  // name no beams, and say what can still move
  stiffen: Bool,  // name no beams, and plan braces for the whole frame
  save: cli.File?,  // with --stiffen, also write the braced frame to this new file
}

pub Options is cli.Cli {
  frame as "FRAME",
  first as "FIRST",
  second as "SECOND",
  slope as "-s --slope SLOPE",
  top as "-n --top N",
  svg as "--svg FILE",
  save as "--save FILE"
}

pub type Top = Int where it >= 1

const default_slope = "45deg"
pub const default_top = 5

pub type Job = join(first: Text, second: Text) | check | stiffen

// Whether anything is given that's only for listing the braces between two beams.
fn Options.is_for_members(self) -> Bool {
  @first is not none or @top is not none or @straight or @every_place
}

pub fn Options.job(self) -> Job {
  if @save is not none and not @stiffen { fail Failure.bad_input("--save needs --stiffen") }

  if @check {
    if @is_for_members() or @slope is not none or @long_pins or @svg is not none or @stiffen {
      fail Failure.bad_input("--check takes only a frame")
    }

    return :check
  }

  if @stiffen {
    if @is_for_members() {
      fail Failure.bad_input("--stiffen takes no beams' names, --top, --straight or --every-place")
    }

    return :stiffen
  }

  (some(first), some(second)) = (@first, @second)
    else fail Failure.bad_input("name two beams to join, or use --check or --stiffen")
  :join(first, second)
}

pub fn Options.wanted_slope(self) -> Slope {
  parse_slope(@slope else default_slope)
    else fail Failure.bad_input("--slope has to be like 3/4, or an angle from 0deg to 90deg")
}
