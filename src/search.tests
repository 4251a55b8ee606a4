import ./frame { read_frame }
import ./grid { Point }
import ./helpers { asking, corner }

const pins = "spare 9 pins of 2 layers\nspare 9 pins of 3 layers"

const rails = """
  beam low: 6 holes, hole 1 at (0, 0), toward (1, 0), layer 1
  beam high: 6 holes, hole 1 at (0, 4), toward (1, 4), layer 1
  """

// Sums up an option: the members' holes, and each beam's holes, hole on the anchor and layer.
fn summary(option: Option) -> Text {
  ends = option.brace.pins().filter(pin => pin.from.beam < 2).map(pin => "{pin.from.number}")
  beams = option.brace.beams().map(beam => "{beam.size.holes}h@{beam.origin_hole} L{beam.layer}")
  "{ends.join("-")}: {beams.join(", ")}"
}

fn found(lines: [Str], request: Request = asking("45deg")) -> List<Text> {
  find_options(read_frame(lines.join("\n")), request).map(option => summary(option))
}

test "braces a corner with whole-number triangles, closest slope first" {
  frame = [corner, pins, "spare 1 beam of 11 holes"]
  expect found(frame, asking("3/4"))
    == ["9-7: 11h@1 L3", "5-4: 11h@1 L3", "7-9: 11h@1 L3", "4-5: 11h@1 L3"]
  expect found(frame, asking("2/1", top: 1)) == ["7-9: 11h@1 L3"]
}

test "takes the shortest beam that reaches" {
  beams = "spare 1 beam of 9 holes\nspare 1 beam of 7 holes\nspare 1 beam of 5 holes"
  expect found([corner, pins, beams]).filter(text => not text.contains(","))
    == ["4-5: 7h@1 L3", "5-4: 7h@1 L3"]
}

test "finds nothing without the pins that the layers need" {
  expect found([corner, "spare 1 beam of 11 holes", "spare 9 pins of 2 layers"]) == []
}

test "a brace that slides along its members is shown once, unless every place is asked for" {
  frame = [rails, pins, "spare 1 beam of 6 holes"]
  expect found(frame, asking("+1/1")) == ["1-4: 6h@1 L2", "4-1: 6h@1 L2"]
  expect found(frame, Request { ..asking("+1/1"), every_place: true })
      .map(text => text.first_bytes(3))
    == ["1-4", "2-5", "3-6", "4-1", "5-2", "6-3"]
}

test "a brace slides, or changes its layer, to pass what's in its way" {
  frame = "{rails}\n{pins}\nspare 1 beam of 8 holes"
  first = asking("+1/1", top: 1)
  beyond = "beam beyond 2 holes hole 1 at 4 5.5 toward 5 5.5 layer 2"
  across = "beam across 6 holes hole 1 at 0 2 toward 1 2 layer 2"
  expect found([frame], first) == ["1-4: 8h@1 L2"]
  expect found([frame, beyond], first) == ["1-4: 8h@3 L2"]
  expect found([frame, across], first) == ["1-4: 8h@1 L3"]
}

test "a brace that's blocked at its first place is found farther along" {
  block = "beam block 2 holes hole 1 at -0.5 2 toward 0 2 layer 2"
  frame = [rails, block, "spare 1 beam of 6 holes", "spare 2 pins of 2 layers"]
  expect found(frame, asking("+1/1", top: 1)) == ["2-5: 6h@1 L2"]
}

test "a brace is shown farther along if it takes shorter pins there" {
  block = "beam block 2 holes hole 1 at -0.5 2 toward 0 2 layer 2"
  frame = [rails, block, pins, "spare 1 beam of 6 holes"]
  first = asking("+1/1", top: 1)
  expect found(frame, first) == ["2-5: 6h@1 L2"]
  expect found(frame, Request { ..first, every_place: true }) == ["1-4: 6h@1 L3"]
}

test "members that are half a step out need a beam with half-step holes" {
  offset = rails.replace("(0, 4), toward (1, 4)", "(0.5, 2), toward (1, 2)")
  expect found([offset, pins, "spare 1 beam of 15 holes"]) == []
  expect found([offset, pins, "spare 1 beam of 6 half-step holes"])
    == ["1-2: 6h@1 L2", "3-1: 6h@1 L2"]
}

test "a slanted member is pinned where its holes are on the grid" {
  ramp = """
    beam base: 9 holes, hole 1 at (0, 0), toward (1, 0), layer 1
    beam ramp: 7 holes, hole 1 at (0, 0), toward (3, 4), layer 2
    pin base 1 to ramp 1
    """

  expect found([ramp, pins, "spare 1 beam of 6 holes"]) == ["7-6: 6h@1 L3"]
}

test "an elbow of two 3-4-5 triangles spans what no one beam can" {
  frame = read_frame("{corner}\n{pins}\nspare 2 beams of 6 holes")
  options = find_options(frame, asking("45deg"))
  expect options.first_items(3).map(option => (option.kind, summary(option)))
    == [(:single, "4-5: 6h@1 L3"), (:single, "5-4: 6h@1 L3"), (:elbow, "8-8: 6h@1 L2, 6h@1 L1")]
  expect options[2].brace.pins()[1].shaft.spot().point() == Point { x: 6, y: 6 }
}

test "the straightest elbow is the one that turns the least" {
  // From (6, 0) to (0, 12), elbows at (1, 12) and (6, 4) both take 14 steps. They turn by 67 and 37
  // degrees.
  frame = read_frame("{corner.replace("9 holes", "13 holes")}\n{pins}\nspare 2 beams of 15 holes")
  elbows = find_options(frame, asking("2/1"))
    .filter(option => option.shift == Shift { run: -12, rise: 24 })
    .map(option => option.brace.pins()[1].shaft.spot().point())
  expect elbows == [Point { x: 12, y: 8 }]
}

test "an elbow's beams can't both be the only one of their size" {
  request = asking("45deg", top: 3)
  expect found([corner, pins, "spare 1 beam of 6 holes"], request).size == 2
  expect found([corner, pins, "spare 1 beam of 6 holes\nspare 1 beam of 7 holes"], request)[2]
    == "8-8: 6h@1 L2, 7h@1 L1"
}

test "an elbow's beam doesn't just lie along its member" {
  // From (4, 0) to (0, 3), and then a step up the mast, would count as 45 degrees.
  frame = read_frame("{corner}\n{pins}\nspare 1 beam of 6 holes\nspare 1 beam of 2 holes")
  elbows = find_options(frame, asking("45deg")).filter(option => option.kind is :elbow)
  expect not elbows.is_empty()
  for option in elbows {
    expect option.brace.pins()[1].shaft.spot().point() is some(elbow)
      and elbow.x != 0
      and elbow.y != 0
  }
}

test "two short beams are spliced into a long one, with two pins" {
  frame = read_frame("{corner}\n{pins}\nspare 2 beams of 7 holes")
  options = find_options(frame, Request { ..asking("3/4"), straight: true })
  expect options.map(option => (option.kind, summary(option))) == [
    (:single, "5-4: 7h@1 L3"),
    (:single, "4-5: 7h@1 L3"),
    (:splice, "9-7: 7h@1 L2, 7h@1 L1"),
    (:splice, "7-9: 7h@1 L2, 7h@1 L1"),
  ]
  expect options[2].brace.pins()[1..3].map(pin => (Int(pin.from.number), Int(pin.to.number)))
    == [(5, 7), (7, 5)]
}

test "beams that share only one hole aren't a splice" {
  expect found([corner, pins, "spare 2 beams of 6 holes"], Request {
    ..asking("3/4"),
    straight: true,
  }).size == 2
}

test "a plain beam and a half-step one splice into a 4.5-6-7.5 triangle" {
  shifted = """
    beam low: 2 holes, hole 1 at (0, 0), toward (1, 0), layer 1
    beam high: 2 holes, hole 1 at (4.5, 6), toward (5, 6), layer 2
    spare 1 beam of 6 holes
    spare 1 beam of 8 half-step holes
    """

  expect found([shifted, pins], Request { ..asking("4/3"), straight: true })
    == ["1-1: 8h@1 L2, 6h@1 L1"]
}

test "a splice is still found when its beams can't lap as far as they reach" {
  frame = """
    beam b0 4 holes hole 1 at 1.5 1 toward 2 1 layer 2
    beam b1 5 half-step holes hole 1 at 3 3 toward 1 4.5 layer 1
    beam b2 4 holes hole 1 at 0 3.5 toward -2 5 layer 1
    beam b3 4 holes hole 1 at 1 0 toward -1 1.5 layer 3
    spare 1 beam of 6 half-step holes
    spare 1 beam of 7 half-step holes
    spare 1 beam of 4 holes
    spare 4 pins of 2 layers
    """

  expect found([frame]).map(text => text.first_bytes(3)) == ["1-1", "4-1"]
}
