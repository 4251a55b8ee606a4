#!/bin/sh
# A plan for a hundred beams of 1,000 holes takes about as long as README.md says.
set -eu
. "$(dirname "$0")/helpers.sh"

# Takes the number of spare beams of each size, and then the sizes.
spares() {
  count=$1
  shift
  for holes in "$@"; do echo "spare $count beams of $holes holes"; done
  spare_pins 900 2 3 4 5 6
}

# Takes the exit code, and the checksum of the plan's build lines. The limit allows for a slow machine.
expect_plan() {
  expect_exit 45 "$1" frame --stiffen
  sum=$(grep -E '^  (beam|pin) ' out | cksum)
  if [ "$sum" != "$2" ]; then
    echo "a plan with checksum $sum in place of $2"
    exit 1
  fi
}

{ level_rails 100 1000 6; spares 400 35 7; } > frame
expect_plan 0 '799822432 57991'

# The beams run out after forty braces.
{ level_rails 100 1000 6; spares 20 35 7; } > frame
expect_plan 1 '4105217351 7548'

# The rails are upright, and their holes are numbered from the top.
awk 'BEGIN { for (n = 0; n < 100; n++)
  print "beam rail" n, "1000 holes hole 1 at", n, "0 toward", n, "-1 layer", 1 + n % 6 }' > frame
spares 400 25 7 >> frame
expect_plan 0 '1135029248 58688'

# Fifty beams cross fifty others, and are hinged to the first of them.
awk 'BEGIN { for (n = 0; n < 50; n++) {
  print "beam h" n, "1000 holes hole 1 at 0", 10 * n, "toward 1", 10 * n, "layer 1"
  print "beam v" n, "1000 holes hole 1 at", 10 * n, "0 toward", 10 * n, "1 layer 2"
  print "pin h" n, "1 to v0", 10 * n + 1 } }' > frame
spares 400 35 7 >> frame
expect_plan 0 '66699539 38608'
