#!/bin/sh
set -e

# A pipe as the output is refused at once. It used to be read from, which never ended.
printf 'department,purpose,amount\nParks,Seeds,1.50\n' > budget.csv
mkfifo pipe
code=0
timeout 60 "$PROGRAM" build budget.csv -o pipe 2> message || code=$?
test "$code" = 1
grep -q "won't be replaced" message

# A budget and an index can each come through a pipe, which can't be read in parts.
cat budget.csv > pipe &
timeout 60 "$PROGRAM" build pipe -o index > /dev/null
cat index > pipe &
test "$(timeout 60 "$PROGRAM" total pipe)" = "1.50 in 1 line"
