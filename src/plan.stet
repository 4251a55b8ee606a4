// Stiffens a whole frame, by adding the best brace that helps, until there's none.

import ./assembly { Assembly }
import ./brace { Brace, attach, braced, link_of }
import ./fitting { Anchor }
import ./frame { Frame }
import ./grid { Point, Triangle }
import ./motion { Motions, Strut }
import ./routes { Ends }
import ./search { Kind, Option, anchors_of, straight_option }
import ./slope { Slope }

// One brace. `frame` has the earlier ones in it.
pub data Step { frame: Frame, option: Option }

// `whole` has the parts of all the steps, and `motions` are those that are left.
pub data Plan { steps: List<Step>, whole: Brace, motions: Motions }

// Each brace is added to the frame as the one before it left it.
spec fn follow_on(steps: [Step], frame: Frame) -> Bool {
  every at, step in steps {
    step.option.brace.suits(step.frame) and step.frame.assembly == built_by(steps[..at], frame)
  }
}

spec fn built_by(steps: [Step], frame: Frame) -> Assembly {
  steps.last()?.option.brace.assembly else frame.assembly
}

// A member's anchors are in order along it. This is the range of those that are at most `reach`
// ahead of the point or behind it, looking along the member. No others can be within that distance.
fn abreast_of(point: Point, reach: Int, heading: Triangle, anchors: [Anchor]) -> (Size, Size) {
  limit = reach * heading.length
  (
    anchors.partition_point(anchor => point.shift_to(anchor.point).dot(heading.shift) < -limit),
    anchors.partition_point(anchor => point.shift_to(anchor.point).dot(heading.shift) <= limit),
  )
}

// Pairs of holes tie if they miss the slope by as much, are as long, and are in the same members.
data Standing { miss: Int, shortness: Int, first: Size, second: Size }

Standing is Ordered

// There may be millions of pairs, so each is just two positions in its members' lists of anchors.
type HolePairs = List<(u16, u16)>

// Lists the pairs of holes that a straight brace of up to that length might join, best first. Those
// that tie are in order of their holes. `anchors` has a list for each member.
fn ranked_pairs(
  frame: Frame,
  anchors: [List<Anchor>],
  longest: Int,
  motions: Motions,
  slope: Slope,
) -> List<MapEntry<Standing, HolePairs>> {
  var by_standing = Map<Standing, HolePairs>()
  for first, starts in anchors {
    for second in first + 1..anchors.size {
      if motions.are_locked(first, second) { continue }

      heading = frame.assembly.beams[second].line.heading
      for from, start in starts {
        (low, high) = abreast_of(start.point, longest, heading, anchors[second])
        for to in low..high {
          shift = start.point.shift_to(anchors[second][to].point)
          if shift.is_slanted()
              and shift.length_squared() <= longest * longest
              and shift.triangle() is not none {
            standing = Standing {
              miss: slope.miss(shift),
              shortness: -shift.length_squared(),
              first,
              second,
            }

            by_standing.get_or_insert(standing, []).push((u16(from), u16(to)))
          }
        }
      }
    }
  }

  var ranked = by_standing.entry_list()
  ranked.sort_by(entry => entry.key)
  ranked
}

fn strut_between(ends: Ends) -> Strut {
  Strut {
    one: ends.start.hole.beam,
    from: ends.start.point,
    other: ends.end.hole.beam,
    to: ends.end.point,
  }
}

// Each brace leaves less room, fewer spares and fewer ways to move. So a pair of holes that's been
// passed over can't become useful later, and it's enough to go through them once for each kind.
fn choose_steps(frame: Frame, take motions: Motions, slope: Slope) -> List<Step> {
  claim follow_on(result, frame)

  var steps = List<Step>(), built = frame
  for kind in [Kind.single, Kind.splice] {
    invariant follow_on(steps, frame) and built.assembly == built_by(steps, frame)

    if motions.is_stiff() { break }

    span = built.spares.beam_sizes().last()?.span() else break
    longest = if kind is :single { span } else { 2 * span }
    anchors = List.filled_by(frame.assembly.beams.size, member => anchors_of(built, member))
    ranked = ranked_pairs(built, anchors, longest, motions, slope)
    for MapEntry { key: standing, value: pairs } in ranked {
      invariant follow_on(steps, frame) and built.assembly == built_by(steps, frame)

      // The braces so far may have locked these two members, which rules out all their pairs at
      // once.
      if motions.are_locked(standing.first, standing.second) { continue }

      for (from, to) in pairs {
        invariant follow_on(steps, frame) and built.assembly == built_by(steps, frame)

        ends = Ends { start: anchors[standing.first][from], end: anchors[standing.second][to] }
        strut = strut_between(ends)
        if not motions.would_stretch(strut) { continue }

        option = straight_option(built, kind, ends) else continue
        before = replace(edit built, braced(built, option.brace))
        steps.push(Step { frame: before, option })
        motions.add(strut)
      }
    }
  }

  steps
}

// `motions` are the frame's own.
pub fn plan_braces(frame: Frame, motions: Motions, slope: Slope) -> Plan {
  claim follow_on(result.steps, frame) and result.whole.assembly == built_by(result.steps, frame)

  // The braces all fit at once, and together use no more parts than the student owns.
  claim result.whole.suits(frame)
  claim result.motions.cover(result.whole.assembly)

  steps = choose_steps(frame, motions, slope)

  // The steps are checked together, against the frame and the spares that the student began with.
  built = steps.last()?.option.brace.assembly else frame.assembly
  beams = built.beams[frame.assembly.beams.size..]
  pins = built.pins[frame.assembly.pins.size..].map(pin => link_of(pin))
  whole = attach(frame, beams, pins) catch e { panic("a plan was refused: {e}") }
  if whole.assembly != built { panic("a plan isn't what its steps built") }

  // A brace can't take away more than one way to move, so each has taken away exactly one.
  left = Motions.of(whole.assembly)
  if left.ways() != motions.ways() - steps.size { panic("a planned brace holds nothing") }

  Plan { steps, whole, motions: left }
}
