#!/bin/sh
# --check answers in seconds for a chain of 1,000 of the longest beams, each hinged to the one before.
set -eu
. "$(dirname "$0")/helpers.sh"

awk 'BEGIN { for (n = 0; n < 1000; n++) {
  x = int((n + 1) / 2) * 2; y = int(n / 2) * 2
  print "beam link" n, "1000 holes hole 1 at", x, y, "toward", x + 1 - n % 2, y + n % 2, "layer", 1 + n
  if (n > 0) print "pin link" n - 1, "3 to link" n, 1 } }' > chain
expect_exit 30 1 chain --check
grep -qx 'The frame can move in 999 ways.' out
grep -qx '  Group 1000: link999' out
