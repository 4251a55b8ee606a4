# Reviews

## 2027-01-09, after `--long-pins` (at 0c327ab)
I found no wrong answer, panic or lost data. I found two runs that are much slower than README.md says.
Both take an unusual frame, and both end with the right answer.

### What I tried
- About 58,000 small random frames, against a model written apart from the program's own. It tries
  everything, and compared the options, their order and form, the ways to move, the groups, each planned
  brace and the saved spares. Any advice was followed, and made a brace fit. The frames had slanted and
  half-step beams and pins with a length, and ran with and without `--long-pins` and `--every-place`.
- The time of about 58,000 runs on frames of up to thirty 35-hole beams, with pins of up to 12 layers.
  None took over 3 seconds. Then walled-off members, and the largest sizes that README.md names.
- `--save` and `--svg` with links, pipes, devices, missing folders and each other's file. Frames with CR LF,
  markup in names, spares in comments and on several lines, or at the board's edge and top layer. A frame
  that's cut short or given twice, the printout as a frame, and pin lengths and slopes at their limits.
- I checked that one drawing with odd names is well-formed XML, but had no way to view an SVG.

### Bugs
**1. With `--long-pins`, pins of a dozen layers can turn a moment into a minute.**

    { echo 'beam low: 35 holes, hole 1 at (0, 0), toward (1, 0), layer 1'
      echo 'beam high: 35 holes, hole 1 at (0, 12), toward (1, 12), layer 1'
      for n in $(seq 12); do echo "beam wall$n: 95 holes, hole 1 at (-30, 6), toward (1, 6), layer $n"; done
      echo 'spare 2 beams of 69 half-step holes'
      for n in 3 4 6 8 10 12; do echo "spare 1 pin of $n layers"; done
    } > tmp/walled.txt
    tmp/main tmp/walled.txt low high --long-pins

- Right: "No brace fits", about as soon as without the option, which takes 0.1 s. README.md says "With pins
  of a dozen layers you'll hardly notice". NOTES.md warns of walled-off members, but not of this difference.
- Seen: that answer after 64 s, with nothing printed meanwhile. With `2 beams of 35 holes` as the spare
  beams, it takes 14 s. With only six walls, and one pin each of 3, 4, 5 and 6 layers, it takes 18 s.

**2. A plan for a hundred beams of 1,000 holes can take minutes.**

    { for n in $(seq 0 99); do
        echo "beam rail$n: 1000 holes, hole 1 at (0, $n), toward (1, $n), layer $((1 + n % 6))"
      done
      for n in 35 7; do echo "spare 400 beams of $n holes"; done
      for n in 2 3 4 5 6; do echo "spare 900 pins of $n layers"; done
    } > tmp/rails.txt
    tmp/main tmp/rails.txt --stiffen

- Right: a plan in "about 15 seconds", which README.md gives for this size, whatever the spares.
- Seen: 106 s and 1.4 GB. With spare beams of 1,000 holes in place of 35, 354 s and 3.2 GB, while other
  runs shared the machine. With only the 7-hole spares, it does take 13 s.

### For the owner to decide
NOTES.md or README.md has each of these rules, but they could hurt a user.

1. **`--svg` replaces any file that begins with `<`.** A web page that began `<!doctype html>` was replaced
   without a word. So would a drawing made by hand be. Should it replace only its own drawings?
2. **"No brace that would stiffen it fits" is said even when a level or upright one would.** Here a spare
   beam from `base 5` up to `arm 6`, on layer 3, fits, and `--check` then calls the frame stiff. Should
   `--stiffen` offer it, or say "no slanted brace"?

       beam base: 5 holes, hole 1 at (0, 0), toward (4, 0), layer 1
       beam arm: 6 holes, hole 1 at (0, 0), toward (4, 3), layer 2
       pin base 1 to arm 1
       spare 1 beam of 4 holes
       spare 4 pins of 2 layers
       spare 4 pins of 3 layers

3. **It's also said when a brace could be pinned to one of the plan's own.** Then `--stiffen` on the saved
   frame finds another, with the same parts. That was so for 4 of 12,000 random frames of two or three beams.
4. **With `--long-pins`, the advice can ask for a pin that isn't needed.** Take the spare beam out of
   examples/long-pins.txt, and join `base` to `mast`. It asks for a beam and a pin of 2 layers, though a
   beam alone would do. The ticket asked for exact pins.
5. **When nothing fits, an earlier drawing stays in the `--svg` file,** and nothing says so. A student who
   opens it sees braces for another frame, or for parts that are gone.

## 2027-01-09, a second look (at 97eca4f)
I looked where the review above didn't, and found no new bug. The code hasn't changed since, so its two
bugs are still open. I didn't try them again.

### What I tried
- About 15,000 random frames of two to six beams, some slanted or with half-step holes:
  - Without `--long-pins`, the options, the plan and `--check` print just what they did before the ticket
    (at feffdae), as the ticket demands.
  - The kinds and sizes of the options, and the number of ways to move, stay the same when the frame is
    mirrored or moved far off, or its lines are shuffled. The options do when the members are swapped, too.
  - I kept about 25,000 printed braces, elbows included, and braced those in turn. Each frame was read back,
    and the plan that was then saved got the same verdict from `--check`.
  - In about 40,000 drawings, the letters, the terminal's axes, and the sheet's holes and stacking agree with
    the build lines. The brace is always within the sheet's picture.
  - About 150,000 copies with a word or two damaged gave no panic, and no saved frame that can't be read.
- There's no browser here, so I painted four sheets with a script of my own, with bars for the words. The
  shapes and spacing look right. Nobody has yet reviewed the lettering in a real viewer.
- Writes that run out of room, runs that are killed or interrupted, hard links and private files. No file
  was left half written. Names such as `to`, `7`, `--check` and `brace1`, and names in other scripts.
- The time for lattices of up to 840 beams, 300 loose beams, and spares of every length. None took over 8 s.
  Two 1,000-hole members that are out of reach of 1,000-hole spares took 30 to 50 s to get "No brace fits".
  I don't count that, since no student has such parts.

### For the owner to decide
These go on from the five above. Each follows a documented rule, but could hurt a user.

6. **"No brace fits" is said when one fits a slanted beam's hole that's between grid points.** Most holes of
   a slanted beam are, and that includes a brace that was kept. Only NOTES.md says that they're never used.
   Here `base arm` and `--stiffen` both find nothing, and there's no advice:

       beam base: 7 holes, hole 1 at (0, 0), toward (4, 0), layer 1
       beam arm: 5 holes, hole 1 at (0, 0), toward (4, 3), layer 2
       pin base 1 to arm 1
       spare 1 beam of 4 holes
       spare 4 pins of 2 layers
       spare 4 pins of 3 layers

   Yet those spares make an exact 3-4-5 triangle. With the lines below, `--check` calls the frame stiff.
   Should it search such holes, or say that it left them out?

       beam b: 4 holes, hole 1 at (5, 0), toward (2, 4), layer 3
       pin base 6 to b 1
       pin arm 5 to b 4

7. **A plan often stops short where another slope would finish, and the printout doesn't hint at it.** I
   tried 4,000 random bases with two or three posts. The plan left 1,540 of them loose, and one of six other
   slopes stiffened 262 of those. In 2 of the 4,000, adding `--long-pins` spoiled a plan that had finished. This
   frame ends up stiff with `--stiffen`, but can still move with `--stiffen --long-pins`. README.md warns
   that a choice is never undone. Should the program try other plans, or suggest them?

       beam base: 13 holes, hole 1 at (0, 0), toward (1, 0), layer 1
       beam left: 9 holes, hole 1 at (0, 0), toward (0, 1), layer 2
       beam mid: 9 holes, hole 1 at (4, 0), toward (4, 1), layer 2
       beam right: 7 holes, hole 1 at (8, 0), toward (8, 1), layer 2
       pin base 1 to left 1
       pin base 5 to mid 1
       pin base 9 to right 1
       spare 2 beams of 11 holes
       spare 1 beam of 9 holes
       spare 1 pin of 2 layers
       spare 6 pins of 3 layers

8. **Elbows can crowd out every brace that would hold.** Take the pins of 3 layers out of examples/corner.txt,
   and join `base` to `mast`. All five options are elbows, and each says that it won't stiffen the frame. A
   splice that does is option 24. SPEC.md ranks by part count, but should the list point to `--straight`?
9. **A splice may hang on two pins that are half a step apart, with no room for their spacers.** With
   `low high --straight`, option 1 here is 10 steps long, and B and C are half a step apart across empty
   layer 3. Elsewhere a spacer is taken to be a step wide. Should there be a least lap, or a warning?

       beam low: 9 holes, hole 1 at (0, 0), toward (1, 0), layer 1
       beam high: 9 holes, hole 1 at (0, 6), toward (1, 6), layer 1
       spare 1 beam of 11 half-step holes
       spare 1 beam of 12 half-step holes
       spare 1 pin of 2 layers
       spare 2 pins of 3 layers
       spare 1 pin of 4 layers
