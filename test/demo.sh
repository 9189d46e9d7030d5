#!/bin/sh
# Runs README.md's example through the built program, $PROGRAM.
set -eu

project=$(dirname "$0")/..

sweep() {
  code=0
  "$PROGRAM" run "$@" --solver "$project/demo/solver.sh" --speeds 0.4:0.8:0.2 --angles 0:16:4 \
    > out 2> err || code=$?
  test "$code" = 3
}

# The input has to have this many lines that README.md shows.
expect_shown() {
  test "$(sed 's/^/    /' | grep -cxFf "$project/README.md")" = "$1"
}

sweep example
head -n 7 out | expect_shown 7
tail -n 2 out | expect_shown 2
"$PROGRAM" polar example --speed 0.8 | expect_shown 5

# With more licenses the runs' numbers vary, but the table is the same.
sweep wing --licenses 3
diff - wing/lift.csv <<'END'
angle\speed,0.4,0.6,0.8
0,0.218,0.25,0.333
4,0.611,0.7,0.933
8,1.004,1.15,1.533
12,1.397 | 0.851,1.6 | 0.975,2.133
16,0.917,1.05,
END

grep -q 'Unsolved (speed,angle): 0.8,16$' out
"$PROGRAM" report wing | diff - out
"$PROGRAM" ancestry wing 0.8,0 > ancestry
grep -q 'from a cold start' ancestry
