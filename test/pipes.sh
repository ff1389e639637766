#!/bin/sh
set -e

# A pipe as the output is refused at once. It used to be read from, which never ended.
printf 'department,purpose,amount\nParks,Seeds,1.50\n' > budget.csv
mkfifo pipe
code=0
timeout 60 "$PROGRAM" build budget.csv -o pipe 2> message || code=$?
test "$code" = 1
grep -q "won't be replaced" message
