#!/bin/sh
# When the spares can't make any brace, the built program says so soon, even for the longest members.
set -eu

# Takes the spare lines, and then any options.
expect_nothing_fits() {
  spares=$1
  shift
  cat > frame <<END
beam base: 1000 holes, hole 1 at (0, 0), toward (1, 0), layer 1
beam mast: 1000 holes, hole 1 at (0, 0), toward (0, 1), layer 2
pin base 1 to mast 1
$spares
END

  code=0
  timeout 30 "$PROGRAM" frame base mast "$@" > out || code=$?
  if [ "$code" != 1 ]; then
    echo "exit $code, where 124 is a timeout, for $spares $*"
    exit 1
  fi
  grep -q 'One would fit if you also had' out
}

# One beam would need a longer pin here, and there's no second beam.
expect_nothing_fits 'spare 1 beam of 1000 holes
spare 9 pins of 2 layers'
