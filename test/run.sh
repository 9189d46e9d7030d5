#!/bin/sh
# Runs the built program, $PROGRAM, with a solver that always settles.
set -eu

printf '#!/bin/sh\necho "residual 0"; echo "lift $2"; echo "drag $1"\n' > solver
chmod +x solver
"$PROGRAM" run wing --solver ./solver --speeds 0.3,0.5 --angles -2,2 --licenses 2 > out 2> err
printf 'angle\\speed,0.3,0.5\n-2,-2,-2\n2,2,2\n' | diff - wing/lift.csv
printf 'angle\\speed,0.3,0.5\n-2,0.3,0.5\n2,0.3,0.5\n' | diff - wing/drag.csv

# A large grid takes one cold start, and a run each way between every two neighbors.
"$PROGRAM" run large --solver ./solver --speeds 1:25:1 --angles 1:40:1 --licenses 8 > out 2> err
grep -qx 'Solved 1,000 of 1,000 cases in 3,871 runs, with 0 disagreements.' out

# The polar has every case in order, and each line agrees with its run's row in runs.csv.
"$PROGRAM" polar large > polar
for speed in $(seq 25); do seq -f "$speed,%g" 40; done > cases
tail -n +2 polar | cut -d , -f 1,2 | diff cases -
awk -F , -v OFS=, '{ print $2, $3, $7, $8, $1 }' large/runs.csv > rows
test "$(grep -cxFf rows polar)" = 1001
"$PROGRAM" polar large --speed 10.0 > one_speed
grep -E '^(speed|10),' polar | diff - one_speed

# All of it grew from run 0, and comes back as it was. The reason is about as long as an argument can be.
cat large/*.csv > before
reason=$(printf 'é,"%.0s' $(seq 30000))
"$PROGRAM" withdraw large 0 --reason "$reason" > withdrawn
head -n 1 withdrawn | grep -qx 'Withdrew 3,871 answers.'
test "$("$PROGRAM" report large | grep '^Withdrawn')" = "Withdrawn run 0 at 1,1: $reason"
test "$(grep -c ',withdrawn with run 0,,,' large/runs.csv)" = 3870

"$PROGRAM" restore large 0 > restored
printf 'Restored 3,871 answers.\n\n' | cat - out | diff - restored
cat large/*.csv | diff - before
