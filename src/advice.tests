import ./frame { read_frame }
import ./helpers { asking, corner }
import ./parts { describe }
import ./samples { Layout, Sample }
import ./search { find_options }
import ./search_model { singles, slanted_pairs }

fn advice(lines: [Str]) -> Text? {
  describe(try parts_to_get(read_frame(lines.join("\n")), asking("0deg")))
}

test "suggests only what's missing" {
  expect advice([corner, "spare 1 beam of 7 holes", "spare 1 pin of 2 layers"])
    == "1 pin of 3 layers"
  expect advice([corner, "spare 1 pin of 3 layers", "spare 1 pin of 2 layers"])
    == "1 beam of 11 holes"
}

test "asks for exact pins, even if a spare one could stand in" {
  frame = read_frame("{corner}\nspare 2 pins of 3 layers", long_pins: true)
  expect parts_to_get(frame, asking("0deg")).map(parts => describe(parts))
    == "1 beam of 11 holes, 1 pin of 2 layers"
}

test "suggests a half-step beam for members that are half a step out" {
  expect advice([
    "beam low: 2 holes, hole 1 at (0, 0), toward (1, 0), layer 1",
    "beam high: 2 holes, hole 1 at (1.5, 2), toward (2, 2), layer 1",
    "spare 1 pin of 2 layers",
  ]) == "1 beam of 6 half-step holes, 1 pin of 2 layers"
}

test "has no advice where no whole-number triangle exists" {
  expect advice([
    "beam low: 2 holes, hole 1 at (0, 0), toward (1, 0), layer 1",
    "beam high: 2 holes, hole 1 at (0, 1), toward (1, 1), layer 1",
  ]) is none
}

// Two short members, whose first holes are that far apart.
fn advice_across(run: Str, rise: Str, high_layer: Int = 1) -> Text? {
  advice([
    "beam low: 2 holes, hole 1 at (0, 0), toward (-1, 0), layer 1",
    "beam high: 2 holes, hole 1 at ({run}, {rise}), toward (99, {rise}), layer {high_layer}",
  ])
}

test "suggests beams of up to 40 steps" {
  expect advice_across("24", "32") == "1 beam of 41 holes, 2 pins of 2 layers"
  expect advice_across("22.5", "30") == "1 beam of 76 half-step holes, 2 pins of 2 layers"
  expect advice_across("9", "40") is none
}

test "suggests pins of up to 6 layers" {
  layers = each(3..=6)
  expect advice_across("3", "4", layers + 1)
    == "1 beam of 6 holes, 1 pin of 2 layers, 1 pin of {layers} layers"
  expect advice_across("3", "4", 11) == "1 beam of 6 holes, 2 pins of 6 layers"
  expect advice_across("3", "4", 12) is none
}

// What a student has to get, from the easiest to the hardest.
type Need = pins | plain_beam | half_step_beam

// Tries everything, with enough pins and a beam that's just long enough for each pair of holes.
fn model_need(sample: Sample) -> Need? {
  var frame = copy sample.frame
  for layers in 2..=6 { frame.spares.set(:pin(layers), 9) }

  pairs = slanted_pairs(sample)
  if pairs.any(((a, b)) => not singles(frame, a, b).is_empty()) { return :pins }

  for (need, spacing) in [(Need.plain_beam, Spacing.whole), (Need.half_step_beam, Spacing.half)] {
    for (a, b) in pairs {
      length = a.point.shift_to(b.point).triangle()?.length else continue
      frame.spares.set(:beam(BeamSize { holes: 1 + length / spacing.halves, spacing }), 1)
      if not singles(frame, a, b).is_empty() { return need }
    }
  }

  none
}

fn need_of(parts: [Part]) -> Need {
  for part in parts {
    if part is :beam(size) {
      return if size.spacing is :whole { :plain_beam } else { :half_step_beam }
    }
  }

  :pins
}

test "advice is given whenever more parts would help, and getting them makes a brace fit" {
  set_time_limit(120s)
  layout = each(Layout.all)
  var needs = List<Need?>()
  for seed in 0..1000 {
    sample = Sample(layout, seed)
    request = Request {
      ..sample.request(),
      top: 1,
      straight: seed % 2 == 0,
      every_place: seed % 3 == 0,
    }

    if not find_options(sample.frame, request).is_empty() { continue }

    advised = parts_to_get(sample.frame, request)
    need = model_need(sample)
    sample.check(
      advised.map(parts => need_of(parts)) == need,
      "advice for {need?.name else "nothing"}",
    )
    needs.push_unique(need)

    // The student adds the parts to the file, in the words of the advice.
    parts = advised else continue
    restocked = read_frame("{sample.text}spare {describe(parts).replace(", ", "\nspare ")}")
    found = find_options(restocked, request)
    sample.check(found.size == 1 and found[0].kind is :single, "a brace with {describe(parts)}")

    // None of them is left over.
    for part in parts {
      used = found[0].brace.parts().count(other => other == part)
      sample.check(used == restocked.spares.count(part), "a use for {describe(parts)}")
    }
  }

  expect needs.size == Need.all.size + 1
}
