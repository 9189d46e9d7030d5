#!/bin/sh
# A cluster's scheduler ends a job by signaling all its processes at once, and not only the sweep.
set -eu
. "$(dirname "$0")/helpers.sh"

cat > solver <<'END'
#!/bin/sh
trap 'exit 0' TERM
echo residual 1
if [ ! -e resumed ]; then
  sleep 100 &
  echo $$ $! > pids
  wait
fi
printf 'residual 0\nlift 1\ndrag 1\n'
END
chmod +x solver

"$PROGRAM" run wing --solver ./solver --speeds 1 --angles 0 > out 2> err &
sweep=$!
await 'test -s pids'

# The sweep is paused so that it hears of the signal and of its solver's exit together.
kill -STOP "$sweep"
kill -TERM "$sweep" $(cat pids)
sleep 0.5
kill -CONT "$sweep"
wait "$sweep" || test $? = 143
echo 'run 0 at 1,0 from a cold start was interrupted' | diff - err

touch resumed
"$PROGRAM" run wing --solver ./solver --speeds 1 --angles 0 > out 2> err
