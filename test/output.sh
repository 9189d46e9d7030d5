#!/bin/sh
# Checks with real processes that a run is judged by all that its solver printed.
set -eu

cat > solver <<'END'
#!/bin/sh
case $2 in
  1) # It opens its output by name, as a program does when it's given /dev/stdout as its log.
    printf 'residual 0\nlift 1\ndrag 1\n'
    sleep 0.5
    echo residual nan > /dev/stdout ;;
  2) # A limit on the size of its files stands in for a disk that fills up inside the last number.
    trap '' XFSZ
    ulimit -f 1
    printf '%0485d\nresidual 0\nlift 1\ndrag 1.5e-2\n' 0 || true ;;
esac
END
chmod +x solver

"$PROGRAM" run wing --solver ./solver --speeds 1 --angles 1,2 --halvings 0 > out 2> err || test $? = 3
printf 'angle\\speed,1\n1,\n2,0.015\n' | diff - wing/drag.csv
