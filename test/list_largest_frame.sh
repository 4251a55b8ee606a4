#!/bin/sh
# Lists the braces between the longest beams, in a frame of 1,000 beams at the edge of the board.
set -eu

{
  echo 'beam base: 1000 holes, hole 1 at (-10000, -10000), toward (10000, -10000), layer 999'
  echo 'beam mast: 1000 holes, hole 1 at (-10000, -10000), toward (-10000, 10000), layer 1000'
  echo 'pin base 1 to mast 1'
  awk 'BEGIN { for (n = 1; n <= 998; n++)
    print "beam rail" n, "1000 holes hole 1 at -10000", n - 10000, "toward 0", n - 10000, "layer 1" }'
  echo 'spare 2 beams of 1000 holes'
  echo 'spare 2 beams of 1000 half-step holes'
  echo 'spare 9 pins of 2 layers'
  echo 'spare 9 pins of 3 layers'
} > frame

start=$(date +%s)
"$PROGRAM" frame base mast --top 50 --svg out.svg > out
[ "$(wc -c < out.svg)" -lt 20000000 ]
[ "$(grep -c '^Option' out)" = 50 ]

# Without the rails, it goes on past the one-beam options.
grep -v rail frame | "$PROGRAM" - base mast --top 2000 > out
[ "$(grep -c '^Option' out)" = 2000 ]
grep -q 'two beams with an elbow' out

# With no short pins, both kinds are found with stand-ins.
grep -v -e rail -e 'pins of 2' frame | "$PROGRAM" - base mast --top 2000 --long-pins > out
[ "$(grep -c '^Option' out)" = 2000 ]
grep -q 'two beams with an elbow' out
grep -q ', 3 layers long  # ' out
echo "the three runs took $(( $(date +%s) - start )) s"
