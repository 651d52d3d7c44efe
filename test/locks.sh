#!/bin/sh
# Runs a task that holds as many locks at once as the code has addresses for, and unlocks the oldest
# first. That one alone keeps the handler out, so the handler begins while the rest are still held.
. "$(dirname "$0")/helpers.sh"

awk 'BEGIN {
  count = 32762
  print "lines 2\nlevels 2\nperipheral pin line 0\nfire pin at 1\nboot low"
  for (n = 0; n < count; n++) print "shared x" n " bytes 1"
  print "task high priority 2 on pin\nlock x0\nwork 1\nunlock x0"
  print "task low priority 1"
  for (n = 0; n < count; n++) print "lock x" n
  print "work 2\nunlock x0\nwork 1"
  for (n = 1; n < count; n++) print "unlock x" n
  print "work 1"
}' > most

expect_exit 0 "$PROGRAM" plan most
expect_text out 'RAM:   65,536 bytes of 65,536, leaving 0'

expect_exit 0 "$PROGRAM" run most --ticks 6
expect_text out 'high  .-L...      .-L...'
expect_text out 'low   LL-L#.      LL-L#.'
expect_text out 'Deepest stack: 32,768 of 32,769 bytes.'
expect_match out 'Same order: .* in 6 ticks'
