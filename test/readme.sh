#!/bin/sh
# Runs README.md's examples on the built program, $PROGRAM, and expects the reports that it shows.
set -eu

# Prints the README's block of code number $2 in the language $1.
block() {
  awk -v fence="\`\`\`$1" -v wanted="$2" '
    $0 == "```" { inside = 0 }
    inside { print }
    $0 == fence && ++seen == wanted { inside = 1 }
  ' "$(dirname "$0")/../README.md"
}

ln -s "$PROGRAM" trailtiles
for number in 1 2 3; do
  block sh "$number" > example
  code=0
  PATH="$PWD:$PATH" sh -e example > out || code=$?
  test "$code" = 1
  block text "$number" | diff - out
done
