#!/bin/sh
# Tries the built program, $PROGRAM, on real files and pipes. It runs in an empty folder.
set -eu

cat > district <<'END'
year 2024-09-06 2024-09-13
present /
unexplained N
threshold call 4 unexplained
closed sat
closed sun
school oak
END

# The registers may come from a pipe.
echo 'ada,oak,NN    NN//' | "$PROGRAM" totals district /dev/stdin > out
grep -qx 'ada,12,2,0,4,6' out

# Saving the pages again keeps the permissions that they were given.
echo 'ada,oak,NN    NN//' > registers
"$PROGRAM" update district registers --casebook book > out
chmod 600 book/cases
echo 'bo,oak,NN    NN//' >> registers
"$PROGRAM" update district registers --casebook book > out
test "$(echo $(ls book))" = 'cases patches'
ls -l book/cases | grep -q '^-rw-------'
