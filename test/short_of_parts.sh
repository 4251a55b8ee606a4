#!/bin/sh
# When the spares can't make any brace, the built program says so soon, even for the longest members.
set -eu
. "$(dirname "$0")/helpers.sh"

# Takes the spare lines, and then any options.
expect_only_advice() {
  spares=$1
  shift
  cat > frame <<END
beam base: 1000 holes, hole 1 at (0, 0), toward (1, 0), layer 1
beam mast: 1000 holes, hole 1 at (0, 0), toward (0, 1), layer 2
pin base 1 to mast 1
$spares
END

  expect_exit 30 1 frame base mast "$@"
  grep -q 'One would fit if you also had' out
}

many_beams=$(for holes in 3 5 7 9 11 13 15 25 35 50 75 100 500 1000; do
  echo "spare 2 beams of $holes holes"
  echo "spare 2 beams of $holes half-step holes"
done)

# One beam would need a pin of each length here. An elbow takes two beams and three short pins, and a
# splice takes a fourth pin. Each of these stocks is short in another way.
expect_only_advice 'spare 9 pins of 2 layers'
expect_only_advice "$many_beams"
expect_only_advice "$many_beams
spare 9 pins of 3 layers"
expect_only_advice "$many_beams
spare 2 pins of 2 layers"
expect_only_advice "$many_beams
spare 3 pins of 2 layers" --straight
expect_only_advice 'spare 1 beam of 1000 holes
spare 9 pins of 2 layers'
