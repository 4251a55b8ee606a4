// Compares each plan with a slow model of --stiffen. For every brace, the model lists the options
// between all pairs of beams afresh, builds each, and takes the best that leaves fewer ways to
// move.

import ./frame { read_frame }
import ./helpers { asking, plan_for, slope_of }
import ./motion_model { model_ways }
import ./report { build_lines }
import ./samples { linkage, linkage_short_of_pins }
import ./search { Request, find_options }

data Rank { parts: Int, miss: Int, shortness: Int, members: (Int, Int), holes: (Int, Int) }

Rank is Ordered

fn rank_of(option: Option, slope: Slope) -> Rank {
  [first, .., last] = option.brace.pins() else panic("a brace has a pin at each end")
  Rank {
    parts: option.brace.parts().size,
    miss: slope.miss(option.shift),
    shortness: -option.shift.length_squared(),
    members: (first.from.beam, last.from.beam),
    holes: (first.from.number, last.from.number),
  }
}

fn model_step(frame: Frame, members: Size, slope: Slope) -> Option? {
  var options = List<Option>()
  for end in 0..members {
    for start in 0..end {
      request = Request { start, end, slope, top: 1_000_000, every_place: true, straight: true }
      options.append(find_options(frame, request))
    }
  }

  ways = model_ways(frame.assembly)
  options
    .sorted_by(option => rank_of(option, slope))
    .first_where(option => model_ways(option.brace.assembly) < ways)
}

fn model_plan(text: Str, slope: Slope, long_pins: Bool) -> List<Option> {
  var built: Text = text, frame = read_frame(text, long_pins), options = List<Option>()
  members = frame.names.size
  while model_step(frame, members, slope) is some(option) {
    options.push(option)
    built.add("{build_lines(frame, option.brace).join("\n")}\n")
    frame = read_frame(built, long_pins)
    for part in options.flat_map(used => used.brace.parts()) {
      frame.spares.set(part, frame.spares.count(part) - 1)
    }
  }

  options
}

test "a plan takes the best brace that helps each time, and stops only when there's none" {
  set_time_limit(120s)
  slope = slope_of(each("45deg", "+4/3", "-10deg"))
  long_pins = each(false, true)
  var stand_ins = 0, splices = 0, stiffened = 0, unfinished = 0
  for seed in 0..600 {
    text = if long_pins { linkage_short_of_pins(seed) } else { linkage(seed) }
    frame = read_frame(text, long_pins)
    plan = plan_for(frame, slope)
    expect (text, plan.steps.map(step => step.option)) == (text, model_plan(text, slope, long_pins))

    for step in plan.steps {
      expect model_ways(step.option.brace.assembly) == model_ways(step.frame.assembly) - 1
    }

    expect plan.motions.is_stiff() == (model_ways(plan.whole.assembly) == 0)
    expect plan.whole.assembly == (plan.steps.last()?.option.brace.assembly else frame.assembly)

    stand_ins += plan.whole.pins().count(pin => plan.whole.assembly.extra_length(pin) > 0)
    splices += plan.steps.count(step => step.option.kind is :splice)
    if plan.steps.size > 1 {
      if plan.motions.is_stiff() { stiffened += 1 } else { unfinished += 1 }
    }
  }

  // The samples have the cases that matter.
  expect splices > 30 and stiffened > 10 and unfinished > 30
  expect if long_pins { stand_ins > 100 } else { stand_ins == 0 }
}

test "a brace that's in line with the hinge is passed over" {
  frame = read_frame("""
    beam near: 6 holes, hole 1 at (0, 0), toward (-3, -4), layer 1
    beam far: 6 holes, hole 1 at (0, 0), toward (3, 4), layer 2
    pin near 1 to far 1
    spare 1 beam of 11 holes
    spare 1 pin of 4 layers
    spare 1 pin of 3 layers
    """)

  expect find_options(frame, asking("45deg", top: 1)).size == 1
  expect plan_for(frame).steps.is_empty()
}
