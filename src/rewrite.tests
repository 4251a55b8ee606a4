import ./brace { names_with }
import ./frame { read_frame }
import ./helpers { corner, plan_for }
import ./samples { linkage, linkage_short_of_pins }

fn rewritten(text: Str) -> Text { braced_text(text, plan_for(read_frame(text))) }

test "only the counts change, whatever the lines end with" {
  (newline, opening) = (each("\n", "\r\n"), each("", "\u{feff}"))
  before = """
    {opening}spare 1 pin of 2 layers  # 1 is blue
    {corner}

    # spare 9 beams of 7 holes
    spare 00 beams of 7 holes
    spare 2 beams of 3 holes
    \tspare:(012) beams of 7 holes,
    spare 10 pins of 2 layers
    spare 05 pins of 2 layers # no newline follows
    """

  after = """
    {opening}spare 0 pin of 2 layers  # 1 is blue
    {corner}

    # spare 9 beams of 7 holes
    spare 00 beams of 7 holes
    spare 2 beams of 3 holes
    \tspare:(10) beams of 7 holes,
    spare 7 pins of 2 layers
    spare 05 pins of 2 layers # no newline follows
    beam brace1: 7 holes, hole 1 at (6, 0), toward (0, 8), layer 2
    beam brace2: 7 holes, hole 1 at (0, 8), toward (6, 0), layer 1
    pin base 7 to brace1 1      # A at (6, 0), layers 1 to 2
    pin brace1 5 to brace2 7    # B, layers 1 to 2
    pin brace1 7 to brace2 5    # C, layers 1 to 2
    pin mast 9 to brace2 1      # D at (0, 8), layers 1 to 2

    """

  expect rewritten(before.replace("\n", newline)) == after.replace("\n", newline)
}

// With no braces, it doesn't even gain a newline.
expect rewritten(corner) == corner

test "the text reads back as the braced frame, and no part is gained or lost" {
  set_time_limit(120s)
  long_pins = each(false, true)
  for seed in 0..500 {
    sample = if long_pins { linkage_short_of_pins(seed) } else { linkage(seed) }
    text = sample.replace("b1", "brace2")
    before = read_frame(text, long_pins)
    plan = plan_for(before)
    after = read_frame(braced_text(text, plan))
    expect after.assembly == plan.whole.assembly and after.names == names_with(before, plan.whole)

    used = plan.whole.parts()
    kinds = before.spares.beam_sizes().map(size => Part.beam(size))
      + before.spares.pin_lengths().map(layers => Part.pin(layers))
    for part in kinds + used {
      expect after.spares.count(part) + used.count(other => other == part)
        == before.spares.count(part)
    }
  }
}
