#!/bin/sh
# Checks with real processes that a paused solver gets to clean up when it's stopped.
set -eu
. "$(dirname "$0")/helpers.sh"

# The file `job` is a job on a cluster. If it's left there, the lifts are 9.
cat > 0.4 <<'END'
if [ "$1" = 0 ] && [ -z "$3" ]; then
  trap 'trap "" TERM; rm job; exit 1' TERM
  touch job
  kill -STOP $$
  while :; do sleep 0.1; done
fi
echo residual 1e-7
if [ -e job ]; then echo lift 9; else echo lift 1; fi
echo drag 0.1
END

"$PROGRAM" run wing --solver sh --speeds 0.4 --angles 0,2 --check off --time-limit 1s --grace 2s \
  > out 2> err
grep -q 'ran out of time' err
cat > expected <<'END'
Lift
angle\speed  0.4
0            1
2            1

Drag
angle\speed  0.4
0            0.1
2            0.1

Solved 2 of 2 cases in 3 runs, with 0 disagreements.
END
diff expected out

# So does a paused process that a solver has left behind.
cat > 0.4 <<'END'
if [ "$1" = 0 ] && [ -z "$3" ]; then
  sh -c 'trap "rm job; exit" TERM; touch job; kill -STOP $$; while :; do sleep 0.1; done' &
  until [ -e job ]; do sleep 0.1; done
fi
echo residual 1e-7
if [ -e job ]; then echo lift 9; else echo lift 1; fi
echo drag 0.1
END

"$PROGRAM" run left --solver sh --speeds 0.4 --angles 0,2 --check off --grace 2s > out 2> err
grep -q 'left processes running' err
diff expected out

# The rest try each place that a process can be in, with each way to pause it and to stop its run.
# Its handler needs over half of --grace, and is paused again in the middle.
cat > worker <<'END'
cancel() {
  trap '' TERM
  sleep 1
  kill -STOP $$
  sleep 2.5
  rm job
  exit 1
}

trap cancel TERM
touch job
echo $$ > worker_pid
if [ "$PAUSE" = terminal ]; then read -r password < /dev/tty; else kill -STOP $$; fi
touch woken
while :; do sleep 0.1; done
END

cat > wrapper <<'END'
#!/bin/bash
case $PLACE in
  wrapper) exec sh ../worker ;;
  child) sh ../worker & wait ;;
  group) set -m; sh ../worker & sleep 100 ;;
  session) trap : TERM; setsid sh ../worker & wait; wait ;;
  orphan) (setsid sh ../worker &); sleep 100 ;;
  beside_reader) # This one keeps reading the terminal, which keeps pausing the whole group.
    sh ../worker &
    (trap '' TERM; until [ -s worker_pid ]; do sleep 0.1; done; read -r password < /dev/tty) &
    wait ;;
  leftover) sh ../worker & ;;
  far_leftover) setsid sh ../worker & ;;
esac
END

# A shell's background jobs would otherwise ignore Ctrl-C.
cat > sweep <<'END'
echo $$ > sweep_pid
exec env --default-signal=INT "$PROGRAM" run wing --solver ../wrapper --speeds 1 --angles 0 \
  --grace 6s --time-limit "$1"
END
chmod +x wrapper

# Leaves a file in `passed` if the job has been canceled by the time the sweep ends.
try() (
  export PLACE="$1" PAUSE="$2"
  mkdir "$*" && cd "$*"
  if [ "$3" = time_limit ]; then limit=4s; else limit=1m; fi
  script -qc "sh ../sweep $limit" /dev/null < /dev/null > out &
  if [ "$3" != exit ]; then
    await 'test -s worker_pid && grep -q "^State:.T" "/proc/$(cat worker_pid)/status"'

    # Whoever paused a run that hasn't been stopped may want it to stay so.
    sleep 0.5
    test ! -e woken
  fi

  case $3 in
    hopeless) echo residual nan > "/proc/$(cat worker_pid)/fd/1" ;;
    ctrl_c) kill -INT "$(cat sweep_pid)" ;;
  esac

  wait
  test -s worker_pid
  test ! -e job
  touch "../passed/$*"
)

mkdir passed
start() {
  echo "$*" >> tried
  try "$@" &
}

for stop in time_limit hopeless ctrl_c; do
  for place in wrapper child group session orphan; do start $place signal $stop; done
  for place in wrapper child group; do start $place terminal $stop; done
  start beside_reader signal $stop
done

start leftover signal exit
start leftover terminal exit
start far_leftover signal exit
wait
ls passed | sort > all_passed
sort tried | diff - all_passed

# One that won't exit is still killed, however often it pauses.
cat > 1 <<'END'
trap '' TERM
while :; do kill -STOP $$; done
END

timeout 20 "$PROGRAM" run stubborn --solver sh --speeds 1 --angles 0 --time-limit 1s --grace 1s \
  > out 2> err || test $? = 3
grep -q 'ran out of time' err
