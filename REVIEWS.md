# Reviews

## 2027-01-09, after `--long-pins` (at 0c327ab)
I found no wrong answer, panic or lost data. I found two runs that are much slower than README.md says.
Both take an unusual frame, and both end with the right answer.

### What I tried
- About 58,000 small random frames, against a model written apart from the program's own. It tries
  everything, and compared the options, their order and form, the ways to move, the groups, each planned
  brace and the saved spares. Any advice was followed, and made a brace fit. The frames had slanted and
  half-step beams and pins with a length, and ran with and without `--long-pins` and `--every-place`.
- The time of about 58,000 runs on frames of up to thirty 35-hole beams, with pins of up to 12 layers.
  None took over 3 seconds. Then walled-off members, and the largest sizes that README.md names.
- `--save` and `--svg` with links, pipes, devices, missing folders and each other's file. Frames with CR LF,
  markup in names, spares in comments and on several lines, or at the board's edge and top layer. A frame
  that's cut short or given twice, the printout as a frame, and pin lengths and slopes at their limits.
- I checked that one drawing with odd names is well-formed XML, but had no way to view an SVG.

### Bugs
**1. With `--long-pins`, pins of a dozen layers can turn a moment into a minute.**

    { echo 'beam low: 35 holes, hole 1 at (0, 0), toward (1, 0), layer 1'
      echo 'beam high: 35 holes, hole 1 at (0, 12), toward (1, 12), layer 1'
      for n in $(seq 12); do echo "beam wall$n: 95 holes, hole 1 at (-30, 6), toward (1, 6), layer $n"; done
      echo 'spare 2 beams of 69 half-step holes'
      for n in 3 4 6 8 10 12; do echo "spare 1 pin of $n layers"; done
    } > tmp/walled.txt
    tmp/main tmp/walled.txt low high --long-pins

- Right: "No brace fits", about as soon as without the option, which takes 0.1 s. README.md says "With pins
  of a dozen layers you'll hardly notice". NOTES.md warns of walled-off members, but not of this difference.
- Seen: that answer after 64 s, with nothing printed meanwhile. With `2 beams of 35 holes` as the spare
  beams, it takes 14 s. With only six walls, and one pin each of 3, 4, 5 and 6 layers, it takes 18 s.

**2. A plan for a hundred beams of 1,000 holes can take minutes.**

    { for n in $(seq 0 99); do
        echo "beam rail$n: 1000 holes, hole 1 at (0, $n), toward (1, $n), layer $((1 + n % 6))"
      done
      for n in 35 7; do echo "spare 400 beams of $n holes"; done
      for n in 2 3 4 5 6; do echo "spare 900 pins of $n layers"; done
    } > tmp/rails.txt
    tmp/main tmp/rails.txt --stiffen

- Right: a plan in "about 15 seconds", which README.md gives for this size, whatever the spares.
- Seen: 106 s and 1.4 GB. With spare beams of 1,000 holes in place of 35, 354 s and 3.2 GB, while other
  runs shared the machine. With only the 7-hole spares, it does take 13 s.

### For the owner to decide
NOTES.md or README.md has each of these rules, but they could hurt a user.

1. **`--svg` replaces any file that begins with `<`.** A web page that began `<!doctype html>` was replaced
   without a word. So would a drawing made by hand be. Should it replace only its own drawings?
2. **"No brace that would stiffen it fits" is said even when a level or upright one would.** Here a spare
   beam from `base 5` up to `arm 6`, on layer 3, fits, and `--check` then calls the frame stiff. Should
   `--stiffen` offer it, or say "no slanted brace"?

       beam base: 5 holes, hole 1 at (0, 0), toward (4, 0), layer 1
       beam arm: 6 holes, hole 1 at (0, 0), toward (4, 3), layer 2
       pin base 1 to arm 1
       spare 1 beam of 4 holes
       spare 4 pins of 2 layers
       spare 4 pins of 3 layers

3. **It's also said when a brace could be pinned to one of the plan's own.** Then `--stiffen` on the saved
   frame finds another, with the same parts. That was so for 4 of 12,000 random frames of two or three beams.
4. **With `--long-pins`, the advice can ask for a pin that isn't needed.** Take the spare beam out of
   examples/long-pins.txt, and join `base` to `mast`. It asks for a beam and a pin of 2 layers, though a
   beam alone would do. The ticket asked for exact pins.
5. **When nothing fits, an earlier drawing stays in the `--svg` file,** and nothing says so. A student who
   opens it sees braces for another frame, or for parts that are gone.
