#!/bin/sh
# Tests the output and exit codes of the built program, $PROGRAM. It runs in an empty folder.
. "$(dirname "$0")/helpers.sh"

cat > blink <<'END'
lines 2
levels 2
peripheral timer line 0
task tick priority 2 on timer
  start blink
  work 1
task blink priority 1
  work 3
fire timer at 0 every 10
END

expect_exit 0 "$PROGRAM" plan blink
expect_text out 'RAM:   11 bytes'

expect_exit 0 "$PROGRAM" run blink --ticks 20 --trace
expect_text out 'blink begins'
expect_text out 'agree on 18 events in 20 ticks'

sed 's/levels 2/levels 1/' blink > flat
expect_exit 1 "$PROGRAM" plan flat
expect_text err 'Too few priority levels'

expect_exit 2 "$PROGRAM" plan missing
expect_text err 'no such file or folder'

for command in plan run; do
  expect_exit 3 sh -c '"$PROGRAM" "$1" blink > /dev/full' sh "$command"
  expect_text err 'The output is incomplete'
done

expect_exit 0 "$PROGRAM" --help
expect_text out usage
