#!/bin/sh
# Checks that the example prints what README.md says it does. It runs in an empty folder.
set -eu

project=$(dirname "$0")/..
sed -n '/^```$/,/^```$/p' "$project/README.md" | grep -v '^```$' > expected
test -s expected

code=0
"$PROGRAM" "$project/example/list.json" "$project/example/reports" --until 2027-01-05 > out || code=$?
test "$code" = 1
head -n "$(wc -l < expected)" out | diff expected -
