# Diagonal Braces on a Pegboard

Most diagonal braces almost fit, and strain the frame. This command finds the ones whose holes line
up exactly, using only your spare parts. It picks their layers and draws them.

Build it with `stet build`, which writes tmp/main. Describe what you've built, as examples/corner.txt
does:

    # A mast that stands on a base, and swings until it's braced.
    beam base: 11 holes, hole 1 at (0, 0), toward (10, 0), layer 1
    beam mast: 9 holes, hole 1 at (0, 0), toward (0, 8), layer 2
    pin base 1 to mast 1

    spare 2 beams of 7 holes
    spare 1 beam of 5 holes
    spare 6 pins of 2 layers
    spare 2 pins of 3 layers

Then name the two beams to join:

    $ tmp/main examples/corner.txt base mast --slope 3/4 --top 1
    Braces from base to mast, for a slope of 36.9°
    o is a hole, * a pin of the frame, █ the brace, and A to D its pins.

    Option 1: one beam, 3 parts
      Slope: 36.9° falling from end to end, 0.0° off
      Shape: a 3-4-5 triangle
      Parts: 1 beam of 7 holes, 1 pin of 3 layers, 1 pin of 2 layers

       8  ·   o   ·   ·   ·   ·   ·   ·   ·   ·
              │
       7  ·   o   ·   ·   ·   ·   ·   ·   ·   ·
              │
       6  ·   o   ·   ·   ·   ·   ·   ·   ·   ·
              │
       5  ·   o   ·   ·   ·   ·   ·   ·   ·   ·
              │
       4  ·   o   ·   ·   ·   ·   ·   ·   ·   ·
           █▄▄│
       3  ·  ▀B▄  ·   ·   ·   ·   ·   ·   ·   ·
              │▀▀█▄
       2  ·   o   ▀█▄▄·   ·   ·   ·   ·   ·   ·
              │      ▀█▄
       1  ·   o   ·   ·▀▀█▄   ·   ·   ·   ·   ·
              │           ▀█▄▄
       0  ·   *───o───o───o──▀A───o───o───o───o
          -1  0   1   2   3   4   5   6   7   8

      beam brace1: 7 holes, hole 1 at (4, 0), toward (0, 3), layer 3
      pin base 5 to brace1 1      # A at (4, 0), layers 1 to 3
      pin mast 4 to brace1 6      # B at (0, 3), layers 2 to 3

To keep a brace, add its last lines to your file, and take its parts off your spares. For members that
are half a step out, and drawings to scale:

    tmp/main examples/half-step.txt low high --svg tmp/braces.svg

| Option | |
|-|-|
| `-s`, `--slope` | Rise over run (`3/4`) or an angle (`37deg`). Begin with `+` for rising or `-` for falling, or else either will do. It's `45deg` by default. |
| `-n`, `--top` | How many options to show. It's 5 by default. |
| `--straight` | Leave out elbows. |
| `--every-place` | Also show the same brace slid to other holes. |
| `--svg FILE` | Also draw the options to scale in that file. It may replace an earlier drawing, but never your frame. |

It exits with 1 if nothing fits, and says which parts would make a one-beam brace fit, if it finds some.
It exits with 2 for bad input, and 3 if it can't write.

## The frame's file
- A step is the distance between a plain beam's holes. Positions are in whole or half steps, with y up.
- A `beam` has one of its holes at a position, and its hole numbers go up `toward` another. It may be
  slanted along a whole-number triangle. Write `half-step holes` for a beam with a hole every half step.
- Layer 1 lies on the board. If a brace may go behind your frame, number the frame's layers from 3.
- A `pin` joins two holes, of beams that are listed above it.
- `spare` parts are those that aren't in the frame yet. A pin of 2 layers joins neighboring layers,
  and a pin of 3 crosses one between them.
- A beam has up to 1,000 holes, there are 1,000 layers, and positions are within 10,000 steps of 0.

## What it looks for
| Kind | Parts | |
|-|-|-|
| One beam | 3 | Along a whole-number triangle, such as 3-4-5, or 1.5-2-2.5 in half steps. |
| An elbow | 5 | Two beams that meet at a point of the grid. It's a hinge, so it doesn't stiffen the frame by itself. |
| A splice | 6 | Two beams lapped in a line and pinned twice, to make a longer one. |

Options with the fewest beams and pins come first, and then those closest to your slope.

## How sure it is
These rules are checked on every run, in exact arithmetic, as each part is added to your frame or to an
option. It's proved that no option can get past those checks:
- Every pin joins two holes whose positions coincide exactly, and no beam is stretched to get there.
- Beams on the same layer never overlap: their middle lines are at least a step apart all along.
- No hole takes two pins, and a pin goes through a beam only at a hole.
- An option leaves your frame as it was, and adds no more of any part than you have spare.

These are proved of the search itself, with no check as it runs:
- Every option joins the two beams that you named. Either one beam is pinned to both, or two beams are
  pinned to one each and to each other. It has no other parts.
- The search lists options with fewer parts first, then those that miss your slope by less, and then the
  longer ones, measured between their end pins. The angle of a miss is worked out in floats, and the
  proof takes it as given.

The proofs start from the frame as it was read, and end where an option is handed over to be printed or
drawn. They don't say that any option is found, or that one is slanted. So the rest is only tested:

| What | How it's tested |
|-|-|
| No option is missed, each is slanted and in its best form, and no new pin or beam is threaded through another part of your frame | Against trying everything on 3,300 small random frames, with and without `--every-place` and `--straight`. Both sides use the same check for overlap, which is compared with measuring. |
| The angles that rank the options, and that `--top` keeps the best | On random frames and a large one, for many slopes of each lean, with ties. |
| The printed order, build lines, notes, parts, slopes, shapes and the drawing's letters | The command runs on 600 random frames. Each option is built from its lines, and measured. |
| Advice is given whenever more parts would allow a one-beam brace, and getting them makes it fit | Against trying everything, on those of 2,000 random frames where nothing fits, and at its limits. |
| Every pin's letter can be read, in both drawings | On short laps in every direction, and drawings that beams of up to 1,000 holes shrink. |
| `--svg` never replaces your frame | With the frame named or piped in, and with each run of its lines as the file to replace. |
| Reading beams and spares | On generated lines. |
| The SVG's words and key | On random frames. |
| Reading pins and slopes, refusals, and the rest of the drawings | On examples. |
