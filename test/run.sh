#!/bin/sh
# Braces a corner twice with the built program, adding the first brace to the frame in between.
set -eu

cat > frame <<'END'
beam base: 11 holes, hole 1 at (0, 0), toward (10, 0), layer 1
beam mast: 9 holes, hole 1 at (0, 0), toward (0, 8), layer 2
pin base 1 to mast 1
spare 1 beam of 11 holes
spare 1 pin of 2 layers
spare 1 pin of 3 layers
END

"$PROGRAM" frame base mast --slope 3/4 --top 1 --svg first.svg > first
grep -q 'Shape: a 6-8-10 triangle' first
grep -q '</svg>' first.svg

# The holes that the first brace took aren't offered again.
grep -E '^  (beam|pin) ' first >> frame
"$PROGRAM" - base mast --slope 3/4 --top 100 < frame > second
grep -q 'pin base 5 to brace2' second
if grep -E 'pin (base 9|mast 7) ' second; then exit 1; fi

# The drawing isn't saved over the frame, even by way of standard input and a link.
cp frame kept
ln -s frame link
code=0
"$PROGRAM" - base mast --svg link < frame > refused 2>&1 || code=$?
[ "$code" = 2 ]
cmp frame kept

# A drawing still goes to a device, a pipe, or the file that standard output was sent to.
"$PROGRAM" frame base mast --svg /dev/null > out
mkfifo pipe
timeout 30 cat pipe > piped &
"$PROGRAM" frame base mast --svg pipe > out
wait
"$PROGRAM" frame base mast --svg /dev/stdout > both
cat piped out | cmp - both
[ "$(head -n 1 piped)" = '<!-- Drawn by braces, which may replace this file. -->' ]

# With no spares, it exits with 1.
code=0
grep -v spare frame | "$PROGRAM" - base mast > third || code=$?
[ "$code" = 1 ]
grep -q 'One would fit if you also had' third

# A plan is saved with its drawing, and what's saved is stiff.
grep -v brace1 frame > swinging
"$PROGRAM" swinging --stiffen --save braced --svg plan.svg > plan
grep -q 'Brace 1: base to mast' plan.svg
"$PROGRAM" braced --check > checked

# --save replaces no work by way of a link, and shares no file with the drawing, even a new one.
: > empty
ln empty twin
ln -s new ahead
for files in 'link' 'empty --svg twin' 'ahead --svg new' 'new --svg ahead'; do
  code=0
  "$PROGRAM" swinging --stiffen --save $files > out 2> refused || code=$?
  [ "$code" = 2 ]
  [ ! -s out ]
done
cmp frame kept
[ ! -s empty ]
[ ! -e new ]

# The longest pins stand in for short ones, in every kind of brace.
sed '/^spare/d' swinging > long
printf 'spare 2 beams of 7 holes\nspare 4 pins of 1000 layers\n' >> long
timeout 60 "$PROGRAM" long base mast --long-pins --top 100 > listed
for kind in 'one beam' 'with an elbow' 'spliced in a line'; do grep -q "$kind" listed; done
"$PROGRAM" long --stiffen --long-pins --save long_braced > plan
grep -qx 'spare 2 pins of 1000 layers' long_braced
"$PROGRAM" long_braced --check > checked
