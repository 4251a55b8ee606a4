// Stiffens a whole frame, by adding the best brace that helps, until there's none.

import ./assembly { Assembly }
import ./brace { Brace, attach, braced, link_of }
import ./frame { Frame }
import ./motion { Motions, Strut }
import ./routes { Ends }
import ./search { Kind, Option, anchors_of, straight_option }
import ./slope { Slope }

// One brace. `frame` has the earlier ones in it, and `start` and `end` are the members' positions.
pub data Step { frame: Frame, start: Size, end: Size, option: Option }

// `whole` has the parts of all the steps, and `motions` are those that are left.
pub data Plan { steps: List<Step>, whole: Brace, motions: Motions }

// Each brace is added to the frame as the one before it left it.
spec fn follow_on(steps: [Step], frame: Frame) -> Bool {
  every at, step in steps {
    step.option.brace.suits(step.frame) and step.frame.assembly == built_by(steps[..at], frame)
  }
}

spec fn built_by(steps: [Step], frame: Frame) -> Assembly {
  steps.last()?.option.brace.assembly else frame.assembly
}

// Lists the pairs of holes that a straight brace might join, best first.
fn ranked_places(frame: Frame, motions: Motions, slope: Slope) -> List<Ends> {
  longest = 2 * (frame.spares.beam_sizes().last()?.span() else return [])
  anchors = List.filled_by(frame.assembly.beams.size, member => anchors_of(frame, member))
  var places = List<Ends>()
  for first, starts in anchors {
    for second in first + 1..anchors.size {
      if motions.are_locked(first, second) { continue }

      for start in starts {
        for end in anchors[second] {
          shift = start.point.shift_to(end.point)
          if shift.is_slanted()
              and shift.length_squared() <= longest * longest
              and shift.triangle() is not none {
            places.push(Ends { start, end })
          }
        }
      }
    }
  }

  // They're in order of their members and then their holes, and the sort keeps that for ties.
  places.sort_by(ends => (slope.miss(ends.shift()), -ends.shift().length_squared()))
  places
}

fn strut_between(ends: Ends) -> Strut {
  Strut {
    one: ends.start.hole.beam,
    from: ends.start.point,
    other: ends.end.hole.beam,
    to: ends.end.point,
  }
}

// Each brace leaves less room, fewer spares and fewer ways to move. So a place that's been passed
// over can't become useful later, and it's enough to go through them once for each kind.
fn choose_steps(frame: Frame, take motions: Motions, slope: Slope) -> List<Step> {
  claim follow_on(result, frame)

  places = ranked_places(frame, motions, slope)
  var steps = List<Step>(), built = frame
  for kind in [Kind.single, Kind.splice] {
    invariant follow_on(steps, frame) and built.assembly == built_by(steps, frame)

    for ends in places {
      invariant follow_on(steps, frame) and built.assembly == built_by(steps, frame)

      strut = strut_between(ends)
      if not motions.would_stretch(strut) { continue }

      option = straight_option(built, kind, ends) else continue
      before = replace(edit built, braced(built, option.brace))
      steps.push(Step { frame: before, start: strut.one, end: strut.other, option })
      motions.add(strut)
    }
  }

  steps
}

// `motions` are the frame's own.
pub fn plan_braces(frame: Frame, motions: Motions, slope: Slope) -> Plan {
  claim follow_on(result.steps, frame) and result.whole.assembly == built_by(result.steps, frame)

  // The braces all fit at once, and together use no more parts than the student owns.
  claim result.whole.suits(frame)
  claim result.motions.cover(result.whole.assembly)

  steps = choose_steps(frame, motions, slope)

  // The steps are checked together, against the frame and the spares that the student began with.
  built = steps.last()?.option.brace.assembly else frame.assembly
  beams = built.beams[frame.assembly.beams.size..]
  pins = built.pins[frame.assembly.pins.size..].map(pin => link_of(pin))
  whole = attach(frame, beams, pins) catch e { panic("a plan was refused: {e}") }
  if whole.assembly != built { panic("a plan isn't what its steps built") }

  // A brace can't take away more than one way to move, so each has taken away exactly one.
  left = Motions.of(whole.assembly)
  if left.ways() != motions.ways() - steps.size { panic("a planned brace holds nothing") }

  Plan { steps, whole, motions: left }
}
