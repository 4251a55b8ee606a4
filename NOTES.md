# Notes

## Open questions
- **What is a half-step offset?** Here, the grid has a point every half step, and a beam may have a
  hole every step or every half step. Both are needed: a beam with whole-step holes can never join
  two points that are half a step out from each other, since no whole-number triangle has that shape.
- **Must the joint of a two-beam connection be on the grid?** Here an elbow's must. Two beams could
  also meet between grid points, at almost any distance, but that isn't searched.
- **Is an elbow a brace?** It fits without strain, but it's a hinge, so it can't stiffen a frame by
  itself. It's offered, with a warning, beside two beams that are spliced in a straight line.
- **Are pins parts?** Here they are: they're counted in the ranking, and the student has to own them.
- **Are spacers parts?** Here they aren't, and the printout doesn't mention them. Two pins that are half
  a step apart may also cross the same empty layer, where two spacers a step wide wouldn't fit.
- **Should a hinge come before a rigid brace?** Here fewer parts always win, so elbows can fill the list.
  Without its long pins, examples/corner.txt has 23 elbows before its first splice.
- **Should the advice be the least to get?** Here it's for one beam, and then the closest slope and the
  shortest pins. So it may name two pins where one longer pin would do, or a beam where more pins would
  make a splice. If only two beams could fit, there's no advice.
- **Should an earlier drawing be kept when nothing fits?** Here it is, though it may use parts that are gone.
- **How long may a blocked search take?** If other beams wall the members off on every layer, all the
  two-beam braces are tried. With half-step holes and six layers, that's 2 s for beams of 35 steps and
  20 s for 100. For 1,000 it's minutes or more.

## Rules that must always hold
1. Every pin joins holes that line up exactly, so nothing has to be forced.
2. Beams on the same layer never overlap.
3. No hole takes two pins.
4. A long pin never has to go through the solid part of a beam.
5. An option never uses more parts than I own.
6. An option joins the two members that I named, and leaves my frame as it was.
7. Options with fewer parts come first, and then those closest to my slope.
8. A drawing is never saved over my frame.

## Other rules
- A beam is one step wide, with rounded ends. Beams on a layer may touch.
- A pin is exactly as long as the layers that it joins and crosses. A longer one isn't used in its place.
- Pins that share a layer are at least half a step apart. Where a pin crosses an empty layer, it keeps
  a step from every beam's middle, to leave room for a spacer.
- A pin of the frame may pass through a third beam's hole. A new pin never does, and a new beam is
  never threaded onto an old pin.
- A frame that breaks rules 1 to 4 is refused, with the line that's at fault.
- A brace's ends are on the grid, and aren't level with each other or one above the other. A splice's
  two middle pins may be between grid points.
- The slope of an elbow is that of the line between its ends. An elbow has at least one slanted beam,
  bends by no more than a right angle, and has no beam that lies along the member it's pinned to.
- Two beams aren't offered where one will do. Without `--every-place`, that includes where one would do
  if it were slid along the members.
- Of options that are as close to the slope, to a millionth of a degree, the longer one is first.
- Each option is shown in one form: the straightest elbow or the splice with the widest-set pins, then
  the shortest pins in all, the lowest layers (the first beam's before the second's) and the shortest
  beams in all. A brace that could slide along the members is shown where its form is best.
- When nothing fits, the advice is for a one-beam brace of up to 40 steps, with pins of up to 6 layers.
  It names only pins if those are enough, and a beam with half-step holes only if no plain one will do.
  No SVG file is written then.
- A drawing shows the frame up to 4 steps around the brace, and shrinks if that's over 22 steps across.
- Every pin of a brace has its letter in both drawings. One that would hide another moves to the next
  character in the terminal, and to one side on the sheet, with a line to its pin.
- `--svg` replaces a file only if it's empty or begins with `<`, as a drawing does. Otherwise it exits with 2.
