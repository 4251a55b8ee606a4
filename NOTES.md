# Notes

## Open questions
None.

## Rules that must always hold
1. Every pin joins holes that line up exactly, so nothing has to be forced.
2. Beams on the same layer never overlap.
3. No hole takes two pins.
4. A pin never has to go through the solid part of a beam, even with its extra length.
5. The parts of an option, or of a whole plan, all fit at once, leave my frame as it was, and are no more
   than I own. A pin counts under its real length.
6. Without `--long-pins`, a new pin is exactly as long as the layers that it joins and crosses.
7. An option joins the two members that I named.
8. Options with fewer parts come first, and then those closest to my slope.
9. A frame is called stiff exactly when no beam can start to move against another, and each planned
   brace takes away one way to move.
10. My work is never overwritten. `--save` changes no file that has something in it, and `--svg` changes
    one only if its first line is a drawing's. So a drawing is never saved over my frame.

## Other rules
### What fits
- A beam is one step wide, with rounded ends. Beams on a layer may touch.
- Pins that share a layer are at least half a step apart, even where both cross an empty layer. There a
  pin keeps a step from every beam's middle, to leave room for a spacer. Spacers aren't parts, and the
  printout doesn't mention them.
- A pin of the frame may pass through a third beam's hole, or end in one. A new pin never does, even
  with its extra length, and a new beam is never threaded onto an old pin.
- A pin in the frame's file is 2 to 1,000 layers long, as a spare one is. Its extra length may stick out
  above layer 1,000.
- A frame that breaks rules 1 to 4 is refused, with the line that's at fault.

### What's offered
- The grid has a point every half step. A splice's two middle pins may be between those points.
- The slope of an elbow is that of the line between its ends. An elbow has at least one slanted beam,
  bends by no more than a right angle, and has no beam that lies along the member it's pinned to.
- Two beams aren't offered where one will do. Without `--every-place`, that includes where one would do
  if it were slid along the members. With `--long-pins`, it includes where one would need a stand-in.
- Options are equally close to the slope if they're so to a millionth of a degree.
- Each option is shown in one form: the least extra length of pins in all, then the straightest elbow or
  the splice with the widest-set pins, the shortest pins in all, the lowest layers (the first beam's
  before the second's), the shortest beams in all, and the shortest pin at A, then at B, and so on. A
  brace that could slide along the members is shown where its form is best.
- A plan's ties go to the earlier first member, the earlier second member, the lower hole of the first,
  and then of the second.
- When no brace is found, the advice is for a one-beam brace of up to 40 steps, with pins of up to 6 layers.
  It names only pins if those are enough, and a beam with half-step holes only if no plain one will do.
  It's for the closest slope and the shortest pins, so it isn't always the least to get.

### What's printed and drawn
- A drawing shows the frame up to 4 steps around the brace, and shrinks if that's over 22 steps across.
- Every pin of a brace has its letter in both drawings. One that would hide another moves to the next
  character in the terminal, and to one side on the sheet, with a line to its pin.
- `Parts in all:` lists beams before pins, each in order of first use.
- A plan that stops short says what it didn't try. If it has a brace, it also suggests another `--slope`, or
  another run on the saved frame.

### Files and options
- When no brace is found, or a plan has no braces, no SVG file is written, and an earlier one stays.
- For `--svg`, a file's first line ends with LF, CR LF or the file. Anything else on it, even a space or a
  byte-order mark, means that it isn't a drawing.
- `--save` changes only the number in a `spare` line, and keeps a line that reaches 0. Where several lines
  list a part, the earliest is used up first. The added lines end in CR LF if the frame's do.
- `--save` refuses the drawing's file even if there's nothing to draw. The drawing is written first, so if
  that's refused or fails, nothing is saved.
- Naming a folder for `--save` or `--svg` is a failed write.
- `--stiffen` takes only `--slope`, `--long-pins`, `--svg` and `--save`.
