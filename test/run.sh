#!/bin/sh
# Tries the built program, $PROGRAM, on real files and pipes. It runs in an empty folder.
set -eu

cat > district <<'END'
year 2024-09-06 2024-09-13
present /
unexplained N
threshold call 4 unexplained
closed sat
closed sun
school oak
END

# The registers may come from a pipe.
echo 'ada,oak,NN    NN//' | "$PROGRAM" totals district /dev/stdin > out
grep -qx 'ada,12,2,0,4,6' out

# A pipe with no student in it is refused.
for command in totals find 'update --casebook book'; do
  for blanks in '' '\n\r\n' '\357\273\277'; do
    status=0
    printf "$blanks" | "$PROGRAM" $command district /dev/stdin > out 2> errors || status=$?
    test $status = 1
    test ! -s out
    grep -q '/dev/stdin: .*no students' errors
  done
done

# Saving the pages again keeps the permissions that they were given.
echo 'ada,oak,NN    NN//' > registers
"$PROGRAM" update district registers --casebook book > out
chmod 600 book/cases
echo 'bo,oak,NN    NN//' >> registers
"$PROGRAM" update district registers --casebook book > out
test "$(echo $(ls book))" = 'cases patches'
ls -l book/cases | grep -q '^-rw-------'

# Calls may come from a pipe, even one whose writer needs the casebook first.
cat > calls <<'END'
date,student,case,threshold,outcome,note
2024-09-09,ada,1,call,done,"café, then home"
END
{ "$PROGRAM" update district registers --casebook book > out; cat calls; } |
  "$PROGRAM" record /dev/stdin --casebook book
"$PROGRAM" history --casebook book | cmp - calls
ls -l book/entries | grep -q '^-rw-------'
