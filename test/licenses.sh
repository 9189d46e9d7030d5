#!/bin/sh
# Checks with real processes that a license is held until a run has really exited. The file `seat` is
# the one license, and a solver that finds it locked leaves the file `overdrawn`.
set -eu
. "$(dirname "$0")/helpers.sh"

cat > solver <<'END'
#!/bin/sh
exec 9> seat
flock -n 9 || touch overdrawn
touch "$3/started"
case $2 in
  1) # It's slow to exit, and then claims to have succeeded.
    trap 'sleep 0.5; touch cleaned-up; printf "residual 0\nlift 1\ndrag 1\n"; exit 0' TERM
    echo residual nan
    while :; do sleep 0.1; done ;;
  2) # It ignores the stop.
    trap '' TERM
    echo residual nan
    sleep 100 ;;
  3) # The script exits, but its helper has left the process group and ignores the stop.
    setsid sh -c 'trap "" TERM; echo residual nan; sleep 100' &
    wait ;;
  4) # The script succeeds while a helper is still at work.
    sleep 100 &
    printf 'residual 0\nlift 1\ndrag 1\n' ;;
  5) # It works only after the first sweep has been killed.
    if [ ! -e killed ]; then setsid sleep 100 & wait; fi
    printf 'residual 0\nlift 1\ndrag 1\n' ;;
  6) # The script succeeds, and so does its helper once it's told to stop.
    (trap 'sleep 0.2; exit 0' TERM; sleep 100 & wait) &
    printf 'residual 0\nlift 1\ndrag 1\n' ;;
esac
END
chmod +x solver

sweep() {
  expected=$1
  shift
  code=0
  "$PROGRAM" run "$@" --solver ./solver --speeds 1 > out 2> err || code=$?
  test "$code" = "$expected" || { cat err; exit 1; }
}

sweep 3 slow --angles 1 --grace 30s
test -e cleaned-up

sweep 3 stubborn --angles 1:4:1 --grace 1s
test "$(grep -c ',diverged,' stubborn/runs.csv)" = 3
grep -q ',left processes running,' stubborn/runs.csv
flock -n seat true

sweep 3 obliging --angles 6 --grace 1s
grep -q ',left processes running,' obliging/runs.csv
flock -n seat true

"$PROGRAM" run crashed --solver ./solver --speeds 1 --angles 5 > out 2> err &
first=$!
await 'test -e crashed/runs/*/0/started'
if flock -n crashed/logs/0.lock true; then echo "a running solver should hold its lock"; exit 1; fi
kill -9 "$first"
wait "$first" || true
touch killed

# This stands in for a process of the killed sweep that takes two more seconds to die.
flock crashed/logs/0.lock flock seat sh -c 'touch lingering; sleep 2' &
await 'test -e lingering'
sweep 0 crashed --angles 5
wait
grep -q '^0,.*,was interrupted,' crashed/runs.csv

test ! -e overdrawn
