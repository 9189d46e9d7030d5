#!/bin/sh
# A toy solver: solver.sh SPEED ANGLE FOLDER [SEED_FOLDER]
#
# Its wing stalls above 14 degrees, and stays stalled until it's below 11. Above Mach 0.7 it blows
# up unless its seed is within 0.06 of its own speed, and a stalled wing there never settles.
set -eu

seed="0 0"
if [ $# -gt 3 ]; then seed=$(cat "$4/solution"); fi

exec awk -v mach="$1" -v angle="$2" -v folder="$3" -v seed="$seed" 'BEGIN {
  split(seed, from)
  stalled = angle > 14 || (from[2] && angle >= 11)

  rate = from[1] > 0 ? 0.5 : 0.9
  if (mach > 0.7 && stalled) rate = 1
  if (mach > 0.7 && (mach - from[1]) ^ 2 > 0.06 ^ 2 || mach >= 1) rate = 1.2

  # A hopeless run goes on until it is stopped.
  for (residual = 1; residual > 1e-7; residual *= rate) {
    print "residual", residual
    fflush()
    if (++steps % 10 == 0) system("sleep 0.02")
  }

  lift = (stalled ? 0.6 + 0.015 * angle : 0.2 + 0.09 * angle) / sqrt(1 - mach * mach)
  drag = 0.008 + 0.012 * lift * lift + (stalled ? 0.01 * angle : 0)
  print mach, stalled > (folder "/solution")
  printf "lift %.3f\ndrag %.4f\n", lift, drag
}'
