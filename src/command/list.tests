// Listing the braces between two members, with --slope, --top, --straight and --every-place.

import server/scenarios { CommandResult, read_file, run_command, write_file }
import ../brace { Brace }
import ../printout { build_each }
import ../samples { Layout, Sample, short_of_pins }
import ../search { Request, find_options }
import ../search_model { unrestricted_singles }
import ./tool { base_and_mast, drawn_by, expected_output, ramp, stocked, with_tool }

test "prints the best option, from a file or from standard input" with scenarios {
  with_tool(() => {
    expect run_command("corner base mast --slope 3/4 --top 1")
      == CommandResult { stdout: expected_output("corner") }
    expect run_command("- base mast -s 3/4 -n 1", input: stocked)
      == CommandResult { stdout: expected_output("corner") }
  })
}

fn titles(arguments: Str) -> List<Text> {
  run_command(arguments).stdout
    .lines()
    .filter_map(line => line.strip_prefix("Option ").map(rest => "{rest}"))
}

test "the options choose what's listed" with scenarios {
  with_tool(() => {
    expect titles("corner base mast").size == 5
    expect titles("corner base mast")[2] == "3: two beams with an elbow, 5 parts"
    expect titles("corner base mast --straight")[2] == "3: two beams spliced in a line, 6 parts"
    expect run_command("corner mast base --slope -3/4").stdout.contains("slope of 36.9° falling")
  })
}

test "--every-place shows a brace at each hole that it can slide to" with scenarios {
  rails = """
    beam low: 6 holes, hole 1 at (0, 0), toward (1, 0), layer 1
    beam high: 6 holes, hole 1 at (0, 4), toward (1, 4), layer 1
    spare 1 beam of 6 holes
    spare 2 pins of 2 layers
    """

  with_tool(() => {
    expect run_command("- low high -n 9", input: rails).stdout.count("Option ") == 2
    expect run_command("- low high -n 9 --every-place", input: rails).stdout.count("Option ") == 6
  })
}

test "--every-place ranks each place, and a rising slope puts a falling brace last" with scenarios {
  frame = """
    beam low: 5 holes, hole 1 at (0, 0), toward (1, 0), layer 1
    beam high: 5 holes, hole 1 at (0, 4), toward (1, 4), layer 1
    spare 1 beam of 6 holes
    spare 2 pins of 2 layers
    """

  with_tool(() => {
    expect run_command("- low high --slope +50deg --top 3 --every-place", input: frame)
      == CommandResult { stdout: expected_output("every_place") }
  })
}

test "members that are half a step out take a half-step beam, or get advice to find one"
    with scenarios {
  frame = """
    beam low: 4 holes, hole 1 at (-2, -1), toward (0, -1), layer 1
    beam high: 3 holes, hole 3 at (0.5, 1), toward (1, 1), layer 3
    spare 2 pins of 2 layers
    spare 1 beam of 6 half-step holes
    """

  plain = frame.replace("1 beam of 6 half-step holes", "3 beams of 15 holes")
  with_tool(() => {
    expect run_command("- low high --slope -50deg --top 1", input: frame)
      == CommandResult { stdout: expected_output("half_step") }
    expect run_command("- low high", input: plain) == CommandResult {
      exit_code: 1,
      stdout: "No brace was found between low and high with your spare parts.\n"
        + "One would fit if you also had 1 beam of 6 half-step holes.\n"
        + "Not tried: level or upright braces, and holes between grid points.\n",
    }
  })
}

test "a slanted member is braced at a hole that's on the grid" with scenarios {
  with_tool(() => {
    expect run_command("- base ramp --straight", input: ramp)
      == CommandResult { stdout: expected_output("slanted_member") }
  })
}

test "the drawing of a long brace is shrunk" with scenarios {
  frame = """
    beam base: 25 holes, hole 1 at (0, 0), toward (1, 0), layer 1
    beam mast: 7 holes, hole 1 at (0, 1), toward (0, 2), layer 1
    spare 1 beam of 26 holes
    spare 2 pins of 2 layers
    """

  with_tool(() => {
    expect run_command("- base mast --slope 7/24 --top 1", input: frame)
      == CommandResult { stdout: expected_output("shrunk") }
  })
}

fn member_names(sample: Sample) -> Text {
  "{sample.frame.names[sample.start]} {sample.frame.names[sample.end]}"
}

test "what's printed builds the options that were asked for, and describes them truly"
    with scenarios {
  set_time_limit(120s)
  (every_place, straight, long_pins) = (each(false, true), each(false, true), each(false, true))
  var flags = "-s 30deg -n 1000"
  if every_place { flags.add(" --every-place") }
  if straight { flags.add(" --straight") }
  if long_pins { flags.add(" --long-pins") }

  samples = if long_pins {
    List.filled_by(600, seed => short_of_pins(seed))
  } else {
    Layout.all.flat_map(layout => List.filled_by(300, seed => Sample(layout, seed)))
  }

  with_tool(() => {
    for sample in samples {
      outcome = run_command("- {member_names(sample)} {flags}", input: sample.text)
      request = Request { ..sample.request("30deg"), every_place, straight }
      wanted = find_options(sample.frame, request).map(option => option.brace.assembly)
      expect outcome.exit_code == if wanted.is_empty() { 1 } else { 0 }
      expect build_each(sample, outcome.stdout, 30.0) == wanted
    }
  })
}

test "exits with 1 if no brace is found, and says what would help" with scenarios {
  with_tool(() => {
    expect run_command("bare base mast") == CommandResult {
      exit_code: 1,
      stdout: "No brace was found between base and mast with your spare parts.\n"
        + "One would fit if you also had 1 beam of 11 holes, 1 pin of 3 layers, 1 pin of 2 layers.\n"
        + "Not tried: level or upright braces, and holes between grid points.\n",
    }
  })
}

test "a search says that it didn't try holes between grid points" with scenarios {
  frame = """
    beam base: 7 holes, hole 1 at (0, 0), toward (4, 0), layer 1
    beam arm: 5 holes, hole 1 at (0, 0), toward (4, 3), layer 2
    pin base 1 to arm 1
    spare 1 beam of 4 holes
    spare 4 pins of 2 layers
    spare 4 pins of 3 layers
    """

  expected = """
    No brace was found between base and arm with your spare parts.
    Not tried: level or upright braces, and holes between grid points.

    """

  with_tool(() => {
    expect run_command("- base arm", input: frame)
      == CommandResult { exit_code: 1, stdout: expected }
  })
}

// The words for the brace, if it's of a kind that the search leaves out.
fn left_out_as(brace: Brace) -> Str? {
  [some(from), some(to)] =
    brace.pins().map(pin => pin.shaft.spot().point()) else return "holes between grid points"
  if from.x == to.x or from.y == to.y { "level or upright braces" } else { none }
}

test "if nothing is found where a beam would fit, the printout says that its kind wasn't tried"
    with scenarios {
  set_time_limit(120s)
  with_tool(() => {
    var kinds = Set<Text>()
    for seed in 0..2000 {
      sample = Sample(:scattered, seed)
      outcome = run_command("- {member_names(sample)}", input: sample.text)
      if outcome.exit_code == 0 { continue }

      untried = outcome.stdout.cut_text("\nNot tried: ").1 else ""
      for brace in unrestricted_singles(sample.frame, sample.start, sample.end) {
        kind = left_out_as(brace) else panic("a brace was missed in {sample.text}")
        sample.check(untried.contains(kind), "to hear that it didn't try {kind}")
        kinds.add(kind)
      }
    }

    expect kinds.size == 2
  })
}

const all_elbows = "These are all elbows. Use --straight to see braces with no hinge.\n"

test "a list of elbows points to --straight, if that has a splice" with scenarios {
  frame = """
    {base_and_mast}
    spare 2 beams of 7 holes
    spare 1 beam of 5 holes
    spare 6 pins of 2 layers
    """

  with_tool(() => {
    write_file("out.svg", "{drawn_by}\n<svg xmlns='http://www.w3.org/2000/svg'/>\n")
    expect run_command("- base mast --top 1 --svg out.svg", input: frame)
      == CommandResult { stdout: expected_output("elbow") + all_elbows }
    expect read_file("out.svg") is some(svg)
      and svg.contains("an elbow")
      and not svg.contains("--straight")
    expect run_command("- base mast --top 1 --straight --svg out.svg", input: frame)
      == CommandResult { stdout: expected_output("splice") }

    // A splice takes four pins.
    expect run_command("- base mast --top 1", input: frame.replace("6 pins", "3 pins"))
      == CommandResult { stdout: expected_output("elbow") }
  })
}

test "a list ends with the hint exactly when it's all elbows and --straight would list something"
    with scenarios {
  set_time_limit(120s)
  (flags, long_pins) = (each("-n 1", "-n 3 --every-place", "-n 1000"), each(false, true))
  with_tool(() => {
    var hinted = 0, only_elbows = 0
    for seed in 0..600 {
      sample = if long_pins { short_of_pins(seed) } else { Sample(:rails, seed) }
      command = "- low high {flags}{if long_pins { " --long-pins" } else { "" }}"
      printout = run_command(command, input: sample.text).stdout
      straight = run_command("{command} --straight", input: sample.text)
      shown = printout.count("\nOption ")
      are_elbows = shown > 0 and printout.count("with an elbow") == shown
      is_hidden = are_elbows and straight.exit_code == 0
      sample.check(printout.ends_with("\n\n{all_elbows}") == is_hidden, "a hint just if it helps")
      expect printout.count("--straight") == Int(is_hidden)
      expect not straight.stdout.contains("--straight")
      if is_hidden { hinted += 1 } else if are_elbows { only_elbows += 1 }
    }

    // The samples have the cases that matter, and the whole list hides nothing.
    expect only_elbows > 0
    if flags == "-n 1" { expect hinted > 0 } else if flags == "-n 1000" { expect hinted == 0 }
  })
}
