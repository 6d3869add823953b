#!/bin/sh
# Checks that README.md's example, run as it's shown, prints what it says. It runs in an empty folder.
set -eu

project=$(dirname "$0")/..
sed -n '/^```$/,/^```$/p' "$project/README.md" | grep -v '^```$' > expected
test -s expected
arguments=$(sed -n 's|^    tmp/main ||p' "$project/README.md")

code=0
(cd "$project" && "$PROGRAM" $arguments) > out || code=$?
test "$code" = 1
head -n "$(wc -l < expected)" out | diff expected -
