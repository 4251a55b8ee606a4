# Notes

## Open questions
- **What is a half-step offset?** Here, the grid has a point every half step, and a beam may have a
  hole every step or every half step. Both are needed: a beam with whole-step holes can never join
  two points that are half a step out from each other, since no whole-number triangle has that shape.
- **Must the joint of a two-beam connection be on the grid?** Here an elbow's must. Two beams could
  also meet between grid points, at almost any distance, but that isn't searched.
- **Is an elbow a brace?** It fits without strain, but it's a hinge, so it can't stiffen a frame by
  itself. It's offered, with a warning, beside two beams that are spliced in a straight line.
- **Are pins parts?** Here they are: they're counted in the ranking, and the student has to own them.

## Rules that must always hold
1. Every pin joins holes that line up exactly, so nothing has to be forced.
2. Beams on the same layer never overlap.
3. No hole takes two pins.
4. A long pin never has to go through the solid part of a beam.
5. An option never uses more parts than I own.
6. An option joins the two members that I named, and leaves my frame as it was.
7. Options with fewer parts come first, and then those closest to my slope.
