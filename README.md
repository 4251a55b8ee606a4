# Diagonal Braces on a Pegboard

Most diagonal braces almost fit, and strain the frame. This command finds the ones whose holes line
up exactly, using only your spare parts. It picks their layers and draws them. It can also say what
still moves in a frame, and plan the braces to stiffen all of it.

Build it with `stet build`, which writes tmp/main. Describe what you've built, as examples/corner.txt
does:

    # A mast that stands on a base, and swings until it's braced.
    beam base: 11 holes, hole 1 at (0, 0), toward (10, 0), layer 1
    beam mast: 9 holes, hole 1 at (0, 0), toward (0, 8), layer 2
    pin base 1 to mast 1

    spare 2 beams of 7 holes
    spare 1 beam of 5 holes
    spare 6 pins of 2 layers
    spare 2 pins of 3 layers

Then name the two beams to join:

    $ tmp/main examples/corner.txt base mast --slope 3/4 --top 1
    Braces from base to mast, for a slope of 36.9°
    o is a hole, * a pin of the frame, █ the brace, and A to D its pins.

    Option 1: one beam, 3 parts
      Slope: 36.9° falling from end to end, 0.0° off
      Shape: a 3-4-5 triangle
      Parts: 1 beam of 7 holes, 1 pin of 3 layers, 1 pin of 2 layers

       8  ·   o   ·   ·   ·   ·   ·   ·   ·   ·
              │
       7  ·   o   ·   ·   ·   ·   ·   ·   ·   ·
              │
       6  ·   o   ·   ·   ·   ·   ·   ·   ·   ·
              │
       5  ·   o   ·   ·   ·   ·   ·   ·   ·   ·
              │
       4  ·   o   ·   ·   ·   ·   ·   ·   ·   ·
           █▄▄│
       3  ·  ▀B▄  ·   ·   ·   ·   ·   ·   ·   ·
              │▀▀█▄
       2  ·   o   ▀█▄▄·   ·   ·   ·   ·   ·   ·
              │      ▀█▄
       1  ·   o   ·   ·▀▀█▄   ·   ·   ·   ·   ·
              │           ▀█▄▄
       0  ·   *───o───o───o──▀A───o───o───o───o
          -1  0   1   2   3   4   5   6   7   8

      beam brace1: 7 holes, hole 1 at (4, 0), toward (0, 3), layer 3
      pin base 5 to brace1 1      # A at (4, 0), layers 1 to 3
      pin mast 4 to brace1 6      # B at (0, 3), layers 2 to 3

To keep a brace, add its last lines to your file, and take its parts off your spares. For members that
are half a step out, and drawings to scale:

    tmp/main examples/half-step.txt low high --svg tmp/braces.svg

| Option | |
|-|-|
| `-s`, `--slope` | Rise over run (`3/4`) or an angle (`37deg`). Begin with `+` for rising or `-` for falling, or else either will do. It's `45deg` by default. |
| `-n`, `--top` | How many options to show. It's 5 by default. |
| `--straight` | Leave out elbows. |
| `--every-place` | Also show the same brace slid to other holes. |
| `--long-pins` | Let a longer spare pin stand in for a shorter one. It works with `--stiffen` too. |
| `--svg FILE` | Also draw the options to scale in that file. It may replace an earlier drawing, as below. |

It exits with 1 if it finds no brace, and says which parts would make a one-beam brace fit, if it finds
some. It also says what it never tries: level or upright braces, and holes between grid points, which most
holes of a slanted beam are. One of those may still fit. It exits with 2 for bad input, and 3 if it can't
write.

Every drawing begins with this line:

    <!-- Drawn by braces, which may replace this file. -->

`--svg` replaces a file only if it's empty or has exactly that first line. It leaves any other untouched,
and exits with 2. So an older drawing, from before they had the line, is refused. **A drawing that you've
edited is replaced if it still has the line,** so take the line out to keep your work. You can also draw
to a pipe or a device.

## When short pins run out
With `--long-pins`, a longer spare pin may be used where a shorter one would do. It starts at the lower of
the two layers that it joins, and its extra length points away from the board, where it needs room like
the rest of the pin. Its line gives its length, and the layers from one end of it to the other:

    $ tmp/main examples/long-pins.txt base mast --slope 3/4 --top 1 --long-pins
    …
      Parts: 1 beam of 7 holes, 2 pins of 3 layers
    …
      beam brace1: 7 holes, hole 1 at (4, 0), toward (0, 3), layer 3
      pin base 5 to brace1 1      # A at (4, 0), layers 1 to 3
      pin mast 4 to brace1 6, 3 layers long  # B at (0, 3), layers 2 to 4

Options and planned braces are ranked as usual. Each is shown in the form with the least extra length in
all, so it has exact pins if it can. Lists of parts and `--save` count the pins that are really used. When
none is found, the advice still asks for exact pins.

A long pin reaches many layers, and they take time to try. With pins of a dozen layers you'll hardly
notice: two 35-hole members that are walled off took 0.1 s, and the slowest of 3,000 such frames took
1.3 s. With pins of 1,000 layers, a plan for thirty beams took 21 s, and a list in a frame of 1,000 beams
took over a minute.

## The whole frame
`--check` says whether the frame is stiff, and takes no other option:

    $ tmp/main examples/posts.txt --check
    The frame can move in 2 ways.
      Group 1: base
      Group 2: left
      Group 3: right

It counts the independent ways in which the beams can start to move in the plane, other than all
together. Beams don't bend, the board holds nothing, and a pin is a hinge for every beam whose hole it's
in, even one that it passes through. So three hinges in a straight line give, and a loose beam adds three
ways. Beams that can't start to move against each other form a group.

`--stiffen` says the same, and then adds braces one at a time, until it finds none that fits and helps:

    $ tmp/main examples/posts.txt --stiffen --save tmp/braced.txt
    …
    Brace 1: base to left, one beam, 3 parts
    …
    Brace 2: base to right, one beam, 3 parts
    …
    Parts in all: 1 beam of 11 holes, 1 beam of 7 holes, 2 pins of 2 layers, 2 pins of 3 layers
    The frame is stiff.

Each brace is one beam or a splice between two beams of your file. It's the best that takes away a way to
move, by fewest parts, then closest slope, then greatest length. **A choice is never undone,** so an early
brace may take the room or the parts that a later one needed, and another plan might finish where this
one can't. Another `--slope` gives another plan. `--stiffen` on the saved frame may get further too, since
it can then pin braces to the earlier ones. A plan that stops short says what it didn't try, and suggests
both of those if it has a brace.

`--svg` draws the plan's braces. `--save FILE` writes your frame's text with the braces added and the
spares' counts lowered, finished or not. It refuses a file that has anything in it, and the drawing's file.

Both exit with 0 if the frame ends up stiff, and with 1 if it doesn't. A plan for thirty beams of 35 holes
takes from a moment to a few seconds. Large frames take longer, and more so with long spares, or where so
many braces are blocked that every splice has to be tried. These times were measured on a hundred level
beams of 1,000 holes, a step apart and on six layers, with 400 of each spare beam. None took 200 MB.

| Spare beams | Spare pins | Time |
|-|-|-|
| 35 and 7 holes | 2 to 6 layers | 7 s |
| 35 holes | 2 to 6 layers | 10 s |
| 1,000 and 7 holes | 2 to 6 layers | 26 to 40 s |
| 35 and 7 holes | 2 layers, so the plan stops short | 8 minutes |

With `--svg`, the first of those takes 19 s and 5 GB, and its drawing has 1.8 GB. Long spares slow a list
down too: two 1,000-hole members that are out of reach of 1,000-hole spares take 30 s to find no brace.

## The frame's file
- A step is the distance between a plain beam's holes. Positions are in whole or half steps, with y up.
- A `beam` has one of its holes at a position, and its hole numbers go up `toward` another. It may be
  slanted along a whole-number triangle. Write `half-step holes` for a beam with a hole every half step.
- Layer 1 lies on the board. If a brace may go behind your frame, number the frame's layers from 3.
- A `pin` joins two holes, of beams that are listed above it. It's just long enough, unless its line gives
  a length, as in `pin mast 4 to brace1 6, 3 layers long`. That needs no `--long-pins`. A length that's too
  short to join the holes is refused.
- `spare` parts are those that aren't in the frame yet. A pin of 2 layers joins neighboring layers,
  and a pin of 3 crosses one between them.
- A beam has up to 1,000 holes, there are 1,000 layers, and positions are within 10,000 steps of 0.

## What it looks for
| Kind | Parts | |
|-|-|-|
| One beam | 3 | Along a whole-number triangle, such as 3-4-5, or 1.5-2-2.5 in half steps. |
| An elbow | 5 | Two beams that meet at a point of the grid. It's a hinge, so it doesn't stiffen the frame by itself. |
| A splice | 6 | Two beams lapped in a line and pinned twice, to make a longer one. |

Options with the fewest beams and pins come first, and then those closest to your slope. So elbows
come before splices. If every option that's shown is an elbow, and `--straight` would list something, the
printout's last line says so.

## How sure it is
These rules are checked on every run, in exact arithmetic, as each part is added to your frame or to an
option. It's proved that whatever passes those checks keeps the rules:
- Every pin joins two holes whose positions coincide exactly, and no beam is stretched to get there.
- Beams on the same layer never overlap: their middle lines are at least a step apart all along.
- No hole takes two pins, and a pin goes through a beam only at a hole. That includes its extra length.
- An option leaves your frame as it was, and adds no more of any part than you have spare, counting each
  pin under its real length. Without `--long-pins`, every pin that it adds is exactly long enough.

These are proved of the search itself, with no check as it runs:
- Every option joins the two beams that you named. Either one beam is pinned to both, or two beams are
  pinned to one each and to each other. It has no other parts.
- The search lists options with fewer parts first, then those that miss your slope by less, and then the
  longer ones, measured between their end pins. The angle of a miss is worked out in floats, and the
  proof takes it as given.

For the whole frame:
- It's proved that when `--check` or `--stiffen` exits with 0, no beam can start to move against another,
  once any planned braces are added. It's only tested that a stiff frame always gets that 0, and that the
  printed verdict, number of ways and groups are right. All of them are worked out exactly.
- Each plan is checked as a whole on every run. It's proved that if it passes, its braces all fit at once
  by the four rules above, and together use no more parts than you have spare.
- On every run, the braced frame's ways to move are counted afresh, and have to be fewer by one for each
  brace.
- It's proved that the code that saves a frame only makes a new file, replaces one that's still empty, or
  writes to something that isn't a file, such as a pipe. If another program fills an empty file in the
  instant that it's replaced, that can still be lost. On some shared folders, a new file has the same gap.

It's proved that `--svg` writes to a file only after finding that it's missing, is empty, has a drawing's
first line, or is something other than a file. It looks once the search is over, just before it writes.
What another program puts in the file while the drawing is being written can still be lost.

The proofs start from the frame as it was read, and end where an option or a plan is handed over to be
printed, drawn or saved. They don't say that any option is found, that one is slanted, which braces a
plan chooses, or which beams those join. So the rest is only tested:

| What | How it's tested |
|-|-|
| No option is missed, each is slanted and in its best form, and no new pin or beam is threaded through another part of your frame | Against trying everything on 3,300 small random frames, and on 600 more with `--long-pins`, with and without `--every-place` and `--straight`. Both sides use the same check for overlap, which is compared with measuring. |
| `--long-pins` doesn't change the form of a brace that exact pins can build | By listing 3,000 random frames with and without it. |
| The angles that rank the options, and that `--top` keeps the best | On random frames and a large one, for many slopes of each lean, with ties. |
| The printed order, build lines, notes, parts, slopes, shapes and the drawing's letters | The command runs on 600 random frames, and on 600 more with `--long-pins`. Each option is built from its lines, and measured. |
| Advice is given whenever more parts would allow a one-beam brace, and getting them makes it fit | Against trying everything, on those of 2,000 random frames where no brace is found, and at its limits. |
| When it gives up, it says what it didn't try | Against one-beam braces of any slope, with one end on or off the grid, on 2,000 random frames. Against a second run, for 300 plans. |
| A list of elbows points to `--straight` exactly when that would list something | By running both commands on 600 random frames, and on 600 more with `--long-pins`. |
| Every pin's letter can be read, in both drawings | On short laps in every direction, and drawings that beams of up to 1,000 holes shrink. |
| That each drawing has its first line, that a file with that line is replaced, and that `--svg` never replaces your frame | With that line cut short, added to or changed at each byte. With the frame named or piped in, and with each run of its lines as the file to replace. |
| The number of ways to move and the groups, and that a frame in which nothing moves is called stiff | Against a count by another method, on 1,000 random linkages with and without longer pins, and on hinges that are in a line or nearly so. |
| Each planned brace is the best that helps, takes away one way to move, and is in the form that `--every-place` shows, and a plan stops only when there's none | Against listing and building every option afresh for each brace, on 600 random linkages for three slopes, with and without `--long-pins`. The forms are also compared on 8,500 frames, where each splice is found by sliding beams along every lap too. |
| A saved frame is the braced one, with the right spares and its other lines as they were | By reading back 500 random ones with and without `--long-pins`, and on examples. |
| `--save` refuses your work and the drawing's file | On examples, with links, with two runs at once, and with a file that appears at each point of a run. |
| A plan's printout and drawing, and its speed | On examples, on thirty rails that wall each other off, and on four frames of a hundred 1,000-hole beams. |
| The speed of `--long-pins` | On 38 frames with walls between the members or behind them. |
| Reading beams and spares | On generated lines. |
| The SVG's words and key | On random frames. |
| Reading pins and slopes, refusals, and the rest of the drawings | On examples. |
