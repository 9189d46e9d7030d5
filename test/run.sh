#!/bin/sh
# Runs the built program, $PROGRAM, with a solver that always settles.
set -eu

printf '#!/bin/sh\necho "residual 0"; echo "lift $2"; echo "drag $1"\n' > solver
chmod +x solver
"$PROGRAM" run wing --solver ./solver --speeds 0.3,0.5 --angles -2,2 --licenses 2 > out 2> err
printf 'angle\\speed,0.3,0.5\n-2,-2,-2\n2,2,2\n' | diff - wing/lift.csv
printf 'angle\\speed,0.3,0.5\n-2,0.3,0.5\n2,0.3,0.5\n' | diff - wing/drag.csv
