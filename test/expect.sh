# The checks that the large scripts share. With no #! line, this file isn't run as a test.

expect_equal() {
  [ "$1" = "$2" ] || { echo "expected '$2', but got '$1'"; exit 1; }
}

# Runs the program, which has to exit with 1, print no results, and end its message with these words.
expect_refusal() {
  words=$1
  shift
  code=0
  "$PROGRAM" "$@" > out 2> err || code=$?
  expect_equal "$code $(cat out)$(grep -o "$words\$" err)" "1 $words"
}
