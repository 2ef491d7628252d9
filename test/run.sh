#!/bin/sh
# Tests the output and exit codes of the built program, $PROGRAM. It runs in an empty folder.
set -eu

. "$(dirname "$0")/expect.sh"

examples=$(dirname "$0")/../examples

expect_exit 1 "$PROGRAM" check "$examples/rules.json" "$examples/horsebox.json"
expect_text out 'Verdict: not covered by the license'

expect_exit 0 "$PROGRAM" pairs "$examples/rules.json" "$examples/horsebox.json"
expect_text out '1,101 kg  not covered by the license'

expect_exit 1 "$PROGRAM" advise "$examples/rules.json" "$examples/horsebox.json"
expect_text out '  - get B96'

sed 's/"B"/"BE"/' "$examples/horsebox.json" > trip.json
expect_exit 0 "$PROGRAM" check "$examples/rules.json" trip.json
expect_text out 'Verdict: allowed'

expect_exit 2 "$PROGRAM" check "$examples/rules.json" missing
expect_text err 'no such file or folder'

expect_exit 0 "$PROGRAM" --help
expect_text out usage

# An answer that can't be written mustn't pass for a verdict, whichever the verdict is.
to_full_disk() { "$@" > /dev/full; }

if [ -c /dev/full ]; then
  for trip in "$examples/horsebox.json" trip.json; do
    for command in check pairs advise; do
      expect_exit 2 to_full_disk "$PROGRAM" "$command" "$examples/rules.json" "$trip"
      expect_text err 'standard output'
    done
  done
fi
