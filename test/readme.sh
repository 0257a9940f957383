#!/bin/sh
# Runs README.md's example on the built program, $PROGRAM, and expects the report that it shows.
set -eu

# Prints the README's block of code in the language $1.
block() { sed -n '/^```'"$1"'$/,/^```$/p' "$(dirname "$0")/../README.md" | grep -v '^```'; }

ln -s "$PROGRAM" trailtiles
block sh > example
code=0
PATH="$PWD:$PATH" sh -e example > out || code=$?
test "$code" = 1
block text | diff - out
