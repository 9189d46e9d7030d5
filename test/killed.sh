#!/bin/sh
# Checks with real processes that a solver gets to clean up however its sweep ends, and that the next
# sweep waits for it. The folder `job` is a job on a cluster, which holds the one license.
set -eu
. "$(dirname "$0")/helpers.sh"

cat > solver <<'END'
#!/bin/sh
mkdir job || touch overdrawn
if [ -e resumed ]; then
  rmdir job
  printf 'residual 0\nlift 1\ndrag 1\n'
  exit
fi

cancel() {
  trap '' TERM
  touch canceling
  until [ -e released ]; do sleep 0.1; done
  rmdir job
  exit 0
}

trap '' PIPE
trap cancel TERM
touch started
while :; do
  echo working
  sleep 0.01
done
END
chmod +x solver

# A shell's background jobs would otherwise ignore Ctrl-C.
start_sweep() {
  env --default-signal=INT "$PROGRAM" run wing --solver ../solver --speeds 1 --angles 0 \
    --time-limit 1m "$@" > out 2> err &
  sweep=$!
}

# Ends the sweep by these signals. It has to exit with this code while its solver is still canceling.
end_sweep() {
  expected=$1
  shift
  await 'test -e started'
  for signal in "$@"; do
    kill "-$signal" "$sweep"
    await 'test -e canceling'
    sleep 0.3
  done

  code=0
  wait "$sweep" || code=$?
  test "$code" = "$expected"
  test -e job
  touch resumed
}

expect_clean_up() (
  mkdir "$*" && cd "$*"
  start_sweep
  end_sweep "$@"

  start_sweep
  sleep 1
  test ! -e wing/runs/*/1
  touch released
  wait "$sweep"
  test ! -e overdrawn
  grep -q '^0,.*,was interrupted,' wing/runs.csv
)

expect_clean_up 137 KILL
expect_clean_up 130 INT INT
expect_clean_up 137 TERM KILL
expect_clean_up 142 ALRM  # The sweep has no handler for this one.

# Withdrawing and restoring don't wait for a killed sweep's solver, and the next sweep still does.
(
  mkdir marked && cd marked
  touch resumed
  start_sweep
  wait "$sweep"
  rm resumed
  start_sweep --angles 0,1
  end_sweep 137 KILL

  timeout 5 "$PROGRAM" withdraw wing 0 --reason first > out
  timeout 5 "$PROGRAM" restore wing 0 > out
  timeout 5 "$PROGRAM" withdraw wing 0 --reason second > out
  grep -q "^1,.*,hasn't finished," wing/runs.csv

  start_sweep --angles 0,1
  sleep 1
  test ! -e wing/runs/*/2
  touch released
  wait "$sweep"
  test ! -e overdrawn
  grep -q '^1,.*,was interrupted,' wing/runs.csv
)

# A solver that never finishes canceling is killed after --grace, and not before.
mkdir stubborn && cd stubborn
start_sweep --grace 4s
end_sweep 137 KILL
if flock -w 1 wing/logs/0.lock true; then echo "the solver was killed too soon"; exit 1; fi
flock -w 15 wing/logs/0.lock true
