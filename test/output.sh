#!/bin/sh
# Checks with real processes that a run is judged by all that its solver printed.
set -eu

cat > solver <<'END'
#!/bin/sh
case $2 in
  1) # It opens its output by name, as a program does when it's given /dev/stdout as its log.
    printf 'residual 0\nlift 1\ndrag 1\n'
    sleep 0.5
    echo residual nan > /dev/stdout ;;
  2) # A limit on the size of its files stands in for a disk that fills up inside the last number.
    trap '' XFSZ
    ulimit -f 1
    printf '%0485d\nresidual 0\nlift 1\ndrag 1.5e-2\n' 0 || true ;;
esac
END
chmod +x solver

"$PROGRAM" run wing --solver ./solver --speeds 1 --angles 1,2 --halvings 0 > out 2> err || test $? = 3
printf 'angle\\speed,1\n1,\n2,0.015\n' | diff - wing/drag.csv

# The angle's four digits in base 4 choose how each of four lines is printed.
cat > mixed <<'END'
#!/bin/sh
ways=$2
for line in 'residual 1' 'residual 0' 'lift 0.25' 'drag 1.5e-2'; do
  case $((ways % 4)) in
    0) echo "$line" ;;
    1) echo "$line" > /dev/stdout ;;
    2) echo "$line" >> /dev/stdout ;;
    3) echo "$line" | dd of=/dev/stdout status=none ;;
  esac
  ways=$((ways / 4))
done
END

# The angle is how many bytes of those lines would fit in a file.
cat > cramped <<'END'
#!/bin/sh
trap '' XFSZ
ulimit -f 1
printf "%0$((511 - $2))d\nresidual 1\nresidual 0\nlift 0.25\ndrag 1.5e-2\n" 0 || true
END
chmod +x mixed cramped

# Each case has to give the same answer at its first try, and leave the same lines in its log.
expect_whole() {
  "$PROGRAM" run "$1-wing" --solver "./$1" --speeds 1 --angles "0:$2:1" --check off --halvings 0 \
    > out 2> err || { tail -n 1 out; exit 1; }
  test "$(grep -c ',settled,0.25,0.015,' "$1-wing/runs.csv")" = $(($2 + 1))
  for run in $(seq 0 "$2"); do tail -n 4 "$1-wing/logs/$run.out" | diff lines -; done
}

printf 'residual 1\nresidual 0\nlift 0.25\ndrag 1.5e-2\n' > lines
expect_whole mixed 255
expect_whole cramped 44
