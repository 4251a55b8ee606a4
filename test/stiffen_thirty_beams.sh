#!/bin/sh
# Plans for thirty beams of 35 holes take only seconds, even where most braces are blocked.
set -eu
. "$(dirname "$0")/helpers.sh"

# Takes the number of layers that the rails are spread over, the lengths of the spare pins as one
# argument, and then the sizes of the spare beams.
thirty_rails() (
  level_rails 30 35 "$1"
  spare_pins 400 $2
  shift 2
  for holes in "$@"; do
    echo "spare 90 beams of $holes holes"
    echo "spare 90 beams of $holes half-step holes"
  done
)

# Takes the exit code, and then any more options.
expect_plan() (
  code=$1
  shift
  rm -f braced
  expect_exit 30 "$code" frame --stiffen "$@" --save braced --svg plan.svg

  # Thirty loose beams can move in 87 ways, and each brace takes away one.
  left=$((87 - $(grep -c '^Brace ' out)))
  expect_exit 30 "$code" braced --check
  if [ "$code" = 0 ]; then
    [ "$left" = 0 ]
    grep -qx 'The frame is stiff.' out
  else
    grep -qx "The frame can move in $left ways." out
  fi
)

thirty_rails 6 '2 3 4 5 6' 3 5 7 9 11 13 15 25 35 > frame
expect_plan 0
thirty_rails 3 '2 3 4 5 6' 4 5 > frame
expect_plan 0

# These plans stop short.
thirty_rails 3 2 $(seq 2 35) > frame
expect_plan 1
thirty_rails 3 '2 3 4 5 6' $(seq 20 35) > frame
expect_plan 1
thirty_rails 6 '2 3 4 5 6' 1000 > frame
expect_plan 1

# The only pins are long ones, which reach many layers as stand-ins.
thirty_rails 6 6 3 5 7 9 11 13 15 25 35 > frame
expect_plan 0 --long-pins
grep -q ', 6 layers long  # ' braced
thirty_rails 3 12 $(seq 20 35) > frame
expect_plan 1 --long-pins
