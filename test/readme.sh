#!/bin/sh
# Checks that the command's example in README.md runs as it's shown there.
set -eu
. "$(dirname "$0")/expect.sh"

top=$(dirname "$0")/..

# Prints the lines of README.md that follow this one, to the end of their block of code.
shown_after() {
  awk -v start="$1" '/^```/ { inside = 0 } inside { print } $0 == start { inside = 1 }' \
    "$top/README.md"
}

expect_as_shown() {
  expect_exit "$1" "$PROGRAM" "$2" "$top/examples/rules.json" "$top/examples/horsebox.json"
  shown_after "\$ tmp/main $2 examples/rules.json examples/horsebox.json" | diff - out
}

shown_after '```json' | diff - "$top/examples/horsebox.json"
expect_as_shown 1 check
expect_as_shown 0 pairs
expect_as_shown 1 advise
