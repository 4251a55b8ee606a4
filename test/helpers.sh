# What the scripts share. It has no #! line, so it isn't run as a test.

# Takes a time limit in seconds, the exit code to expect, and then the program's arguments, which
# begin with the frame's file. What the program prints is left in the file `out`.
expect_exit() (
  seconds=$1
  expected=$2
  shift 2
  code=0
  timeout "$seconds" "$PROGRAM" "$@" > out || code=$?
  if [ "$code" != "$expected" ]; then
    cat "$1"
    echo "exit $code in place of $expected, where 124 is a timeout, for $* with the frame above"
    exit 1
  fi
)

# Level beams that are a step apart. Takes how many there are, their holes, and the number of layers
# that they're spread over.
level_rails() {
  awk -v count="$1" -v holes="$2" -v layers="$3" 'BEGIN { for (n = 0; n < count; n++)
    print "beam rail" n, holes, "holes hole 1 at 0", n, "toward 1", n, "layer", 1 + n % layers }'
}

# Takes the number of each, and then the lengths.
spare_pins() (
  count=$1
  shift
  for length in "$@"; do echo "spare $count pins of $length layers"; done
)
