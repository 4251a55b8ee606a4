#!/bin/sh
# Plans for thirty beams of 35 holes take only seconds, even where most braces are blocked.
set -eu

# Takes the number of layers that the rails are spread over, the longest pin, and the spare sizes.
plan_rails() {
  layers=$1
  longest_pin=$2
  shift 2
  {
    awk -v layers="$layers" 'BEGIN { for (n = 0; n < 30; n++)
      print "beam rail" n, "35 holes hole 1 at 0", n, "toward 1", n, "layer", 1 + n % layers }'
    for holes in "$@"; do
      echo "spare 90 beams of $holes holes"
      echo "spare 90 beams of $holes half-step holes"
    done
    for length in $(seq "$shortest_pin" "$longest_pin"); do echo "spare 400 pins of $length layers"; done
  } > frame

  rm -f braced
  code=0
  timeout 30 "$PROGRAM" frame --stiffen $flags --save braced --svg plan.svg > plan || code=$?
  if [ "$code" != "$expected" ]; then
    echo "exit $code, where 124 is a timeout, on $layers layers with pins up to $longest_pin and $*"
    exit 1
  fi

  # Thirty loose beams can move in 87 ways, and each brace takes away one.
  left=$((87 - $(grep -c '^Brace ' plan)))
  "$PROGRAM" braced --check > checked || true
  if [ "$expected" = 0 ]; then
    [ "$left" = 0 ]
    grep -qx 'The frame is stiff.' checked
  else
    grep -qx "The frame can move in $left ways." checked
  fi
}

shortest_pin=2
flags=

expected=0
plan_rails 6 6 3 5 7 9 11 13 15 25 35
plan_rails 3 6 4 5

expected=1
plan_rails 3 2 $(seq 2 35)
plan_rails 3 6 $(seq 20 35)
plan_rails 6 6 1000

# The only pins are long ones, which reach many layers as stand-ins.
flags=--long-pins
shortest_pin=6
expected=0
plan_rails 6 6 3 5 7 9 11 13 15 25 35
grep -q ', 6 layers long  # ' braced

shortest_pin=12
expected=1
plan_rails 3 12 $(seq 20 35)

# A chain of 1,000 of the longest beams, each hinged to the one before it.
awk 'BEGIN { for (n = 0; n < 1000; n++) {
  x = int((n + 1) / 2) * 2; y = int(n / 2) * 2
  print "beam link" n, "1000 holes hole 1 at", x, y, "toward", x + 1 - n % 2, y + n % 2, "layer", 1 + n
  if (n > 0) print "pin link" n - 1, "3 to link" n, 1 } }' > chain
timeout 30 "$PROGRAM" chain --check > checked || true
grep -qx 'The frame can move in 999 ways.' checked
grep -qx '  Group 1000: link999' checked
