import ./helpers { corner }
import ./parts { Spacing }

// What's said about a line that's added to the corner.
fn complaint(line: Str) -> Text {
  _ = read_frame("{corner}\n{line}") catch e { return "{e.number}: {e.reason}" }
  "accepted"
}

test "reads beams, pins and spares" {
  frame = read_frame("""
    {corner}

    # Spares add up.
    beam tie 11 half-step holes hole 3 at -0.5,2.0 toward 1,4 layer 3  # a slanted one
    spare 2 beams of 7 holes
    spare 1 beam of 7 holes
    spare 1 beam of 7 half-step holes
    spare 4 pins of 3 layers
    """)

  expect frame.names == ["base", "mast", "tie"]
  expect frame.assembly.pins.size == 1
  tie = frame.assembly.beams[2]
  expect tie.size == BeamSize { holes: 11, spacing: :half } and tie.layer == 3
  expect tie.spot(3).point() == Point { x: -1, y: 4 }
  expect tie.spot(8).point() == Point { x: 2, y: 8 }
  expect frame.spares.count(:beam(BeamSize { holes: 7 })) == 3
  expect frame.spares.count(:beam(BeamSize { holes: 7, spacing: :half })) == 1
  expect frame.spares.count(:pin(3)) == 4
}

// With so few sizes, lines often name the same part.
data SpareLine { count: u8, kind: SpareKind, size: SpareSize }
type SpareKind = plain_beam | half_step_beam | pin
type SpareSize = Int where 2 <= it <= 4

test "the stock has exactly the spares that the lines add up to" (lines: List<SpareLine>) {
  text = lines.map(line => match line.kind {
    :plain_beam => "spare {line.count} beams of {line.size} holes"
    :half_step_beam => "spare {line.count} beams of {line.size} half-step holes"
    :pin => "spare {line.count} pins of {line.size} layers"
  })

  spares = read_frame("{corner}\n{text.join("\n")}").spares
  for size in 2..=9 {
    for kind in SpareKind.all {
      part: Part = match kind {
        :plain_beam => :beam(BeamSize { holes: size })
        :half_step_beam => :beam(BeamSize { holes: size, spacing: :half })
        :pin => :pin(size)
      }

      listed = lines.filter(line => line.kind == kind and line.size == size)
      expect spares.count(part) == listed.sum(line => Int(line.count))
    }
  }
}

test "a beam is where its line says, anywhere on the board" (
  size: BeamSize,
  hole: HoleNumber,
  origin: Point,
  layer: Layer,
) {
  // It points toward the middle of the board.
  target = Point {
    x: origin.x + if origin.x > 0 { -3 } else { 3 },
    y: origin.y + if origin.y > 0 { -4 } else { 4 },
  }

  [from, to] = [origin, target].map(point => "({F64(point.x) / 2.0}, {F64(point.y) / 2.0})")
    else panic("there are two")
  holes = if size.spacing == Spacing.half { "half-step holes" } else { "holes" }
  origin_hole = min(hole, size.holes)
  frame = read_frame(
    "beam a: {size.holes} {holes}, hole {origin_hole} at {from}, toward {to}, layer {layer}"
  )
  expect frame.assembly.beams
    == [Beam { size, line: try Line.through(origin, target), origin_hole, layer }]
}

expect read_frame("\u{feff}{corner.replace("\n", "\r\n")}").names == ["base", "mast"]

test "says what's wrong with a line's words" {
  expect complaint("girder") == "4: a line has to begin with beam, pin or spare"
  expect complaint("beam a 5 holes") == "4: expected a line like \"{beam_sample}\""
  expect complaint("pin base mast") == "4: expected a line like \"{pin_sample}\""
  expect complaint("spare 2 beams of") == "4: expected a line like {spare_samples}"
  expect complaint("spare -1 pins of 2 layers") == "4: -1 isn't a number of parts"
  expect complaint("spare 1 pin of 1 layers") == "4: a pin's length has to be from 2 to 1000, not 1"
  expect complaint("spare 1 beam of 1001 holes")
    == "4: the number of holes has to be from 2 to 1000, not 1001"
  expect complaint("pin base 1 to boom 1") == "4: no beam above this line is named boom"
}

test "says what's wrong with a beam" {
  expect complaint("beam base 5 holes hole 1 at 0 0 toward 1 0 layer 3")
    == "4: there's already a beam named base"
  expect complaint("beam \u{1b}a 5 holes hole 1 at 0 0 toward 1 0 layer 3")
    == "4: that name can't be printed"
  expect complaint("beam a 5 holes hole 6 at 0 0 toward 1 0 layer 3") == "4: a has no hole 6"
  expect complaint("beam a 5 holes hole 1 at 0 0 toward 1 0 layer 0")
    == "4: a layer has to be from 1 to 1000, not 0"
  expect complaint("beam a 5 holes hole 1 at 0 0 toward 0 0 layer 3")
    == "4: the two points have to differ, to give a direction"
  expect complaint("beam a 5 holes hole 1 at 0 0 toward 7 7 layer 3")
    == "4: the way from (0, 0) to (7, 7) isn't along a whole-number triangle"

  x = each("0.25", "10000.5", "--1", "1.", "99999999999999999999")
  expect complaint("beam a 5 holes hole 1 at {x} 0 toward 1 0 layer 3")
    == "4: a position has to be in whole or half steps, within 10000 of 0, not {x}"
}

test "refuses a frame that can't be built" {
  expect complaint("beam a 5 holes hole 1 at 3 0.5 toward 3 1 layer 1")
    == "4: this beam overlaps base on the same layer"
  expect complaint("pin base 2 to mast 2") == "4: those two holes don't line up exactly"
  expect complaint("pin base 10 to mast 1") == "4: base has no hole 10"
  expect complaint("pin base 2 to base 2") == "4: a pin can't join beams that are on the same layer"
  expect complaint("pin mast 1 to base 1") == "4: this pin runs into the pin in hole 1 of base"

  top = "beam top 3 holes hole 1 at 4 0 toward 4 1 layer 3"
  between = "beam between 3 holes hole 1 at 3.5 0 toward 4 0 layer 2"
  pin = "pin base 5 to top 1"
  expect complaint("{top}\n{between}\n{pin}") == "6: between is in the way of this pin"
  expect complaint("{top}\n{pin}\n{between}")
    == "6: this beam is in the way of the pin in hole 5 of base"
}

// A beam that starts over the base's hole 5.
fn upright(name: Str, layer: Int) -> Text {
  "beam {name} 3 holes hole 1 at 4 0 toward 4 1 layer {layer}"
}

test "a pin with a length starts at the lower of its layers, whichever hole is named first" {
  (holes, length) = (each("base 5 to top 1", "top 1 to base 5"), each(3, 4, 1000))
  beams = "{corner}\n{upright("top", 3)}"
  pin = read_frame("{beams}\npin {holes}, {length} layers long").assembly.pins[1]
  expect pin.shaft.low == 1 and pin.shaft.high == length
  expect (pin == read_frame("{beams}\npin {holes}").assembly.pins[1]) == (length == 3)
}

test "a pin may stick out above the last layer" {
  text = "{upright("a", 999)}\n{upright("b", 1000)}\npin a 1 to b 1, 1000 layers long"
  expect read_frame(text).assembly.pins[0].shaft.high == 1998
}

test "says what's wrong with a pin's length" {
  pin = "{upright("top", 3)}\npin base 5 to top 1"
  expect complaint("{pin}, 2 layers long")
    == "5: this pin is too short, since those two holes need 3 layers"
  for length in ["1", "0", "-3", "3.5", "1001"] {
    expect complaint("{pin}, {length} layers long")
      == "5: a pin's length has to be from 2 to 1000, not {length}"
  }

  for ending in ["3", "3 layers", "layers long", "3 layers long too"] {
    expect complaint("{pin}, {ending}") == "5: expected a line like \"{pin_sample}\""
  }
}

test "a pin's extra length needs room, whichever part comes first" {
  pin = "{upright("post", 2)}\npin base 5 to post 1, 3 layers long"
  lid = "beam lid 3 holes hole 1 at 3.5 0 toward 4 0 layer 3"
  expect complaint("{lid}\n{pin}") == "6: lid is in the way of this pin"
  expect complaint("{pin}\n{lid}") == "6: this beam is in the way of the pin in hole 5 of base"
  expect complaint("{pin}\n{lid.replace("layer 3", "layer 4")}") == "accepted"

  // It may end in a third beam's hole, which then takes no other pin.
  pair = "{upright("a", 3)}\n{upright("b", 4)}"
  expect complaint("{pair}\n{pin}") == "accepted"
  expect complaint("{pair}\n{pin}\npin a 1 to b 1")
    == "8: this pin runs into the pin in hole 5 of base"
  expect complaint("{pair}\npin a 1 to b 1\n{pin}")
    == "8: this pin runs into the pin in hole 1 of a"
}

test "any word in any place is accepted or refused, without a crash" (
  word: Text,
  place: u8,
  sample: u8,
) {
  samples = [
    beam_sample.replace("base", "boom"),
    "pin base 1 to mast 1",
    "pin base 1 to mast 1, 3 layers long",
    "spare 2 beams of 7 holes",
  ]
  var words = samples[sample % 4].words().map(each_word => "{each_word}")
  words[place % words.size] = word
  _ = complaint(words.join(" "))
}
