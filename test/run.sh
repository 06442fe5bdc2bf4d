#!/bin/sh
# Tests the output and exit codes of the built program, $PROGRAM. It runs in an empty folder.
set -eu

# Runs a command, saves what it prints in the files out and err, and checks its exit code.
expect_exit() {
  expected_code=$1
  shift
  code=0
  "$@" > out 2> err || code=$?
  if [ "$code" != "$expected_code" ]; then
    echo "$*: expected exit code $expected_code, but got $code: $(cat err)"
    exit 1
  fi
}

expect_text() {
  grep -qF -- "$2" "$1" || { echo "expected '$2' in $1, but got: $(cat "$1")"; exit 1; }
}

examples=$(dirname "$0")/../examples
cp "$examples/family.json" catalog.json

expect_exit 0 "$PROGRAM" catalog.json --shape 16:10
diff "$examples/family-16x10.json" out
expect_text err "picnic: Max isn't named"

expect_exit 0 "$PROGRAM" catalog.json --shape 16:10 --out frame.json
diff "$examples/family-16x10.json" frame.json

# The other examples in README.md.
expect_exit 0 "$PROGRAM" catalog.json --shape 1280x800 --album "New house" --out house.json
expect_text house.json '"caption": "Ann, Cy"'

cp "$examples/resident.json" resident.json
expect_exit 0 "$PROGRAM" catalog.json --shape 16:10 --resident resident.json
expect_text out '"caption": "Bobby (your son), you"'
expect_text out '"caption": "you, Cy"'
expect_text err "Cy: isn't in the resident's file"

# A report that can't be written isn't a success.
expect_exit 3 sh -c '"$PROGRAM" catalog.json --shape 16:10 2> /dev/full'
diff "$examples/family-16x10.json" out

# The catalog is recognized under another name.
ln -s catalog.json link.json
expect_exit 2 "$PROGRAM" catalog.json --shape 16:10 --out link.json
expect_text err "the library's own catalog"
ln catalog.json hard-link.json
expect_exit 2 "$PROGRAM" catalog.json --shape 16:10 --out hard-link.json
diff "$examples/family.json" catalog.json

# So is the resident's file.
ln -s resident.json who.json
expect_exit 2 "$PROGRAM" catalog.json --shape 16:10 --resident resident.json --out who.json
expect_text err "--out is the resident's file"
diff "$examples/resident.json" resident.json

expect_exit 1 "$PROGRAM" frame.json --shape 16:10

expect_exit 2 "$PROGRAM" missing --shape 16:10
expect_text err 'no such file or folder'

expect_exit 0 "$PROGRAM" --help
expect_text out usage
