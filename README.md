# Diagonal Braces on a Pegboard

This command is for robotics students who build with beams that have evenly spaced holes. Most diagonal
braces almost fit, and strain the frame. It finds the ones whose holes line up exactly, using only your
spare parts, and draws them. It can also say what still moves in a frame, and plan braces for all of it.

## Find a brace
Describe your frame and your spare parts in a text file, as examples/corner.txt does:

    # A mast that stands on a base, and swings until it's braced.
    beam base: 11 holes, hole 1 at (0, 0), toward (10, 0), layer 1
    beam mast: 9 holes, hole 1 at (0, 0), toward (0, 8), layer 2
    pin base 1 to mast 1

    spare 2 beams of 7 holes
    spare 1 beam of 5 holes
    spare 6 pins of 2 layers
    spare 2 pins of 3 layers

Positions are in *steps*, the distance from one hole to the next. Beams are stacked in *layers*, and
layer 1 lies on the board. Build the command, and name the two beams to join, which are the *members*:

    $ stet build
    $ tmp/main examples/corner.txt base mast --slope 3/4 --top 1
    Braces from base to mast, for a slope of 36.9°
    o is a hole, * a pin of the frame, █ the brace, and A to D its pins.

    Option 1: one beam, 3 parts
      Slope: 36.9° falling from end to end, 0.0° off
      Shape: a 3-4-5 triangle
      Parts: 1 beam of 7 holes, 1 pin of 3 layers, 1 pin of 2 layers

       8  ·   o   ·   ·   ·   ·   ·   ·   ·   ·
              │
       7  ·   o   ·   ·   ·   ·   ·   ·   ·   ·
              │
       6  ·   o   ·   ·   ·   ·   ·   ·   ·   ·
              │
       5  ·   o   ·   ·   ·   ·   ·   ·   ·   ·
              │
       4  ·   o   ·   ·   ·   ·   ·   ·   ·   ·
           █▄▄│
       3  ·  ▀B▄  ·   ·   ·   ·   ·   ·   ·   ·
              │▀▀█▄
       2  ·   o   ▀█▄▄·   ·   ·   ·   ·   ·   ·
              │      ▀█▄
       1  ·   o   ·   ·▀▀█▄   ·   ·   ·   ·   ·
              │           ▀█▄▄
       0  ·   *───o───o───o──▀A───o───o───o───o
          -1  0   1   2   3   4   5   6   7   8

      beam brace1: 7 holes, hole 1 at (4, 0), toward (0, 3), layer 3
      pin base 5 to brace1 1      # A at (4, 0), layers 1 to 3
      pin mast 4 to brace1 6      # B at (0, 3), layers 2 to 3

The last three lines say how to build the brace. To keep it, add them to your file, and take its parts
off your spares.

There are three kinds of brace:
- **One beam** lies along a whole-number triangle, such as 3-4-5, or 1.5-2-2.5 in half steps.
- **An elbow** is two beams that meet at an angle. It's a hinge, so it doesn't stiffen the frame by itself.
- **A splice** is two beams that are lapped in a line and pinned twice, to make a longer one.

They take 3, 5 and 6 parts. Options with fewer parts come first, then those closest to your slope, and
then the longer ones. If only elbows are shown, and `--straight` would list something, the last line says so.

A brace's ends and an elbow's joint are always on a grid of half steps, which most holes of a slanted
beam aren't. Level and upright braces are never tried. If no brace is found, the command says what it
didn't try, and names any parts that it finds would make a one-beam brace fit.

| Option | What it does |
|-|-|
| `-s`, `--slope` | Sets the slope, as rise over run (`3/4`) or an angle (`37deg`). Begin with `+` for rising or `-` for falling, or else either will do. It's `45deg` by default. |
| `-n`, `--top` | Sets how many options to show. It's 5 by default. |
| `--straight` | Leaves out elbows. |
| `--every-place` | Also shows the same brace slid to other holes. |
| `--long-pins` | Lets a longer spare pin stand in for a shorter one. |
| `--svg FILE` | Also draws the options to scale in that file. |

The exit code is 0 for success, and 1 if no brace is found or the frame can still move. It's 2 for bad
input or a file that mustn't be replaced, and 3 if the command can't write.

## The frame's file
- A `beam` has one of its holes at a position, and its hole numbers go up `toward` another. Positions are
  in whole or half steps, with y up. A beam may be slanted along a whole-number triangle. Write
  `half-step holes` for a beam with a hole every half step, as examples/half-step.txt does.
- A `pin` joins two holes, of beams that are listed above it. It's just long enough, unless its line gives
  a length, as in `pin mast 4 to brace1 6, 3 layers long`. That needs no `--long-pins`. A length that's too
  short is refused.
- A `spare` line lists parts that aren't in the frame yet. A pin of 2 layers joins neighboring layers, and
  a pin of 3 crosses one between them.
- If a brace may go behind your frame, number the frame's layers from 3.

## Check or stiffen the whole frame
`--check` says whether the frame is stiff, and takes no other option:

    $ tmp/main examples/posts.txt --check
    The frame can move in 2 ways.
      Group 1: base
      Group 2: left
      Group 3: right

It counts the independent ways in which the beams can start to move against each other in the plane.
Beams don't bend, the board holds nothing, and a pin is a hinge for every beam whose hole it's in. So three
hinges in a straight line give, and a loose beam adds three ways. Beams that can't start to move against
each other form a group.

`--stiffen` says the same, and then adds braces one at a time, until it finds none that fits and helps:

    $ tmp/main examples/posts.txt --stiffen --save tmp/braced.txt
    …
    Brace 1: base to left, one beam, 3 parts
    …
    Brace 2: base to right, one beam, 3 parts
    …
    Parts in all: 1 beam of 11 holes, 1 beam of 7 holes, 2 pins of 2 layers, 2 pins of 3 layers
    The frame is stiff.

Each brace is one beam or a splice between two beams of your file, and is the best that takes away a way
to move, ranked as options are. **A choice is never undone,** so an early brace may take the room or the
parts that a later one needed. If the plan stops short, try another `--slope`, or run `--stiffen` on the
saved frame, which lets it pin braces to the earlier ones.

`--save FILE` writes your frame with the braces added and the spares' counts lowered, finished or not. It
refuses a file that has anything in it, and the drawing's file. `--svg` and `--long-pins` work here too.

## When short pins run out
With `--long-pins`, a longer pin starts at the lower of the two layers that it joins. Its extra length
points away from the board, and needs room like the rest of it:

    $ tmp/main examples/long-pins.txt base mast --slope 3/4 --top 1 --long-pins
    …
      Parts: 1 beam of 7 holes, 2 pins of 3 layers
    …
      beam brace1: 7 holes, hole 1 at (4, 0), toward (0, 3), layer 3
      pin base 5 to brace1 1      # A at (4, 0), layers 1 to 3
      pin mast 4 to brace1 6, 3 layers long  # B at (0, 3), layers 2 to 4

Braces are ranked as usual, and each has exact pins if it can. Lists of parts and `--save` count the pins
that are really used. If no brace is found, the advice still asks for exact pins.

## Keeping a drawing
`--svg` writes to a new or empty file, a pipe or a device. It replaces a file only if that has the first
line that every drawing has:

    <!-- Drawn by braces, which may replace this file. -->

**A drawing that you've edited is replaced if it still has the line,** so take the line out to keep your work.

## What's proved, and what's only tested
These rules are checked on every run, in exact arithmetic, for your frame, each option, and each plan as a
whole. It's proved that whatever passes those checks keeps the rules:
- Every pin joins two holes whose positions coincide exactly, and no beam is stretched to get there.
- Beams on the same layer never overlap: their middle lines are at least a step apart all along.
- No hole takes two pins, and a pin goes through a beam only at a hole. That includes its extra length.
- An option or a plan leaves your frame as it was, and adds no more of any part than you have spare,
  counting each pin under its real length. Without `--long-pins`, every pin that it adds is exactly long
  enough.

Every run of `--stiffen` also checks that the plan leaves one way fewer to move for each of its braces.

These are proved outright:
- Every option in a list joins the two members. Either one beam is pinned to both, or two beams are pinned
  to one each and to each other. It has no other parts.
- The search lists options with fewer parts first, then those that miss your slope by less, and then the
  longer ones. The proof takes the angle of each miss as given.
- When `--check` or `--stiffen` exits with 0, no beam can start to move against another, once any planned
  braces are added.
- The code that saves a frame only makes a new file, replaces one that's still empty, or writes to
  something that isn't a file. `--svg` writes only after finding that its file is missing, is empty, has a
  drawing's first line, or isn't a file. What another program puts there during the write can still be lost.

The proofs start from the frame as it was read, and end where a brace is handed over to be printed, drawn
or saved. The rest is only tested:
- On thousands of small random frames, the search is compared with trying everything. That tests that no
  option is missed, that each is slanted, in its best form and threaded through no other part, and that the
  advice is right. Both sides share the check for overlap, which is compared with measuring.
- The ways to move, the groups, that a stiff frame is called stiff, and which braces a plan chooses are
  compared with slower methods on random frames.
- On random frames, printed options are built from their lines and measured, which tests their angles too.
  Saved frames are read back.
- Reading the file, refusals, hints, the drawings and speed are tested on examples and generated input.

`stet prove --thorough` runs the proofs, and `stet test --thorough --scripts` runs the tests.

## Limits and measured times
A beam has up to 1,000 holes, there are 1,000 layers, and positions are within 10,000 steps of 0. A search
has no time limit.

A plan for thirty beams of 35 holes takes from a moment to a few seconds. Large frames take longer, and more
so with long spares, or where so many braces are blocked that every splice has to be tried. These plans are
for a hundred level beams of 1,000 holes, a step apart and on six layers, with 400 of each spare beam. None
took 200 MB.

| Spare beams | Spare pins | Time |
|-|-|-|
| 35 and 7 holes | 2 to 6 layers | 7 s |
| 35 holes | 2 to 6 layers | 10 s |
| 1,000 and 7 holes | 2 to 6 layers | 26 to 40 s |
| 35 and 7 holes | 2 layers, so the plan stops short | 8 minutes |

With `--svg`, the first of those takes 19 s and 5 GB, and its drawing has 1.8 GB. Long spares slow a list
down too: two 1,000-hole members that are out of reach of 1,000-hole spares take 30 s to find no brace.

With `--long-pins` and pins of a dozen layers, two 35-hole members that are walled off took 0.1 s, and the
slowest of 3,000 such frames took 1.3 s. With pins of 1,000 layers, a plan for thirty beams took 21 s, and a
list in a frame of 1,000 beams took over a minute.
