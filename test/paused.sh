#!/bin/sh
# Checks with real processes that a paused solver gets to clean up when it's stopped.
set -eu

# The file `job` is a job on a cluster. If it's left there, the lifts are 9.
cat > 0.4 <<'END'
if [ "$1" = 0 ] && [ -z "$3" ]; then
  trap 'trap "" TERM; rm job; exit 1' TERM
  touch job
  kill -STOP $$
  while :; do sleep 0.1; done
fi
echo residual 1e-7
if [ -e job ]; then echo lift 9; else echo lift 1; fi
echo drag 0.1
END

"$PROGRAM" run wing --solver sh --speeds 0.4 --angles 0,2 --check off --time-limit 1s --grace 2s \
  > out 2> err
grep -q 'ran out of time' err
diff - out <<'END'
Lift
angle\speed  0.4
0            1
2            1

Drag
angle\speed  0.4
0            0.1
2            0.1

Solved 2 of 2 cases in 3 runs, with 0 disagreements.
END
