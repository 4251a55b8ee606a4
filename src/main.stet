// Reads the command line, runs the job that it names, and reports any failure.

import cli
import io
import system
import ./command_line { Options }
import ./jobs { check, join, stiffen }
import ./report { option_text }
import ./saving { save_frame, save_sheet }
import ./sheet { sheet }

fn run(options: Options) -> u8 {
  // Options are listed only by `join`, and for the beams that the command line names.
  claim before join(first, second, _) { options.first == first and options.second == second }
  claim never uses option_text except [join]
  claim never uses sheet except [join]

  // These two have the rules for what may be replaced.
  claim never uses files except [files.read, save_sheet, save_frame]

  match options.job() {
    :join(first, second) => join(first, second, options)
    :check => check(options.frame)
    :stiffen => stiffen(options)
  }
}

fn main() -> u8 {
  options = cli.read<Options>("braces") catch e { return cli.report(e) }
  run(options) catch failure {
    match failure {
      :bad_input(message) => io.report(2, "braces: {system.unquoted_line(message)}")
      :write_failed(message) => io.report(3, "braces: {system.unquoted_line(message)}")
    }
  }
}
