#!/bin/sh
# Tries the built program, $PROGRAM, on what a simulated disk doesn't have. It runs in an empty folder.
set -eu

expect_text() {
  grep -qF -- "$1" out || { echo "expected '$1', but got: $(cat out)"; exit 1; }
}

echo '{"domain": "example.com", "services": []}' > list.json
mkdir reports elsewhere
mkfifo reports/pipe.xml
echo '<feedback/>' > elsewhere/report.xml
ln -s ../elsewhere/report.xml reports/link.xml
echo '<feedback/>' > "reports/$(printf 'caf\351').xml"
head -c 2000000 /dev/zero | gzip > reports/bomb.gz

code=0
"$PROGRAM" list.json reports --max-unpacked 1 > out || code=$?
test "$code" = 1
expect_text "pipe.xml can't be read"
expect_text "bomb.gz can't be read: it unpacks to more than"
expect_text "link.xml can't be read"
expect_text ".xml can't be read: <org_name> is missing"

head -c 600000000 /dev/zero | gzip -1 > reports/bomb.gz
code=0
"$PROGRAM" list.json reports > out || code=$?
test "$code" = 1
expect_text "bomb.gz can't be read: it unpacks to more than --max-unpacked allows"

"$PROGRAM" --help > out
expect_text usage
expect_text "larger or unpacks to more than this (50 by default)"
