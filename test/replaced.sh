#!/bin/sh
# Checks with real processes that a solver can't reach the folder that has taken its own one's name.
set -eu
export HELPERS="$(dirname "$0")/helpers.sh"
. "$HELPERS"

# Its solution is the number of its wing. If it's slow, it only writes that once it's released.
cat > solver <<'END'
#!/bin/sh
. "$HELPERS"
wing=$WING
if [ $# -gt 3 ]; then wing=$(cat "$4/solution"); fi
if [ "$SLOW" = yes ]; then
  touch started
  await 'test -e released'
fi
echo "$wing" > "$3/solution"
printf 'residual 0\nlift %s\ndrag 1\n' "$wing"
END
chmod +x solver

sweep() {
  WING=2 SLOW=no "$PROGRAM" run wing --solver ./solver --speeds 1 --angles "$1" --check off > out 2> err
}

WING=1 SLOW=yes "$PROGRAM" run wing --solver ./solver --speeds 1 --angles 0 > old_out 2> old_err &
old=$!
await 'test -e started'
mv wing wing.old
sweep 0
touch released
wait "$old" || test $? = 1

sweep 0,1
printf 'angle\\speed,1\n0,2\n1,2\n' | diff - wing/lift.csv
