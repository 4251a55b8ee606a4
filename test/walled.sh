#!/bin/sh
# Members that are walled off get their answer within seconds, however many layers --long-pins reaches.
set -eu
. "$(dirname "$0")/helpers.sh"

# Takes the members' layer, the spare beams' size, and then the lengths of the spare pins.
members() {
  echo "beam low: 35 holes, hole 1 at (0, 0), toward (1, 0), layer $1"
  echo "beam high: 35 holes, hole 1 at (0, 12), toward (1, 12), layer $1"
  echo "spare 2 beams of $2"
  shift 2
  spare_pins 1 "$@"
}

# Takes its y, and its first and last layers.
wall() {
  for layer in $(seq "$2" "$3"); do
    echo "beam wall$1_$layer: 95 holes, hole 1 at (-30, $1), toward (1, $1), layer $layer"
  done
}

{ members 1 '69 half-step holes' 3 4 6 8 10 12; wall 6 1 12; } > frame
expect_exit 5 1 frame low high --long-pins
cmp out - <<'END'
No brace was found between low and high with your spare parts.
Not tried: level or upright braces, and holes between grid points.
END

{ members 1 '69 half-step holes' 3 4 5 6; wall 6 1 6; } > frame
expect_exit 5 1 frame low high --long-pins

# Whatever stops the braces, each kind of search is soon done. The last layout has one way through.
for size in '35 holes' '69 half-step holes' '200 holes'; do
  for pins in '3 4 6 8 10 12' '2 3 4 5 6 7 8 9 10 11 12' '12 12 12 12'; do
    for layout in between amid behind gap; do
      code=1
      case $layout in
        between) members 1 "$size" $pins; wall 1 1 12 ;;
        amid) members 12 "$size" $pins; wall 6 1 23 ;;
        behind) members 1 "$size" $pins; wall -1 1 12; wall 13 1 12 ;;
        gap) members 1 "$size" $pins; wall 6 1 11; code=0 ;;
      esac > frame

      for flag in '' --straight --every-place; do
        expect_exit 5 $code frame low high --top 20 $flag --long-pins
      done
      expect_exit 5 1 frame --stiffen --long-pins
    done
  done
done
