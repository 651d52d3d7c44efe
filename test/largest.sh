#!/bin/sh
# Runs a board that's at every limit: all 64 lines, each at its own level, 256 started tasks, and
# every address of code and of RAM.
. "$(dirname "$0")/helpers.sh"

awk 'BEGIN {
  print "lines 64\nlevels 127"
  for (n = 0; n < 32; n++) {
    print "peripheral p" n " line " 2 * n + 1
    print "fire p" n " at " n " every " 20000 + 97 * n
    print "task h" n " priority " 2 * n + 1 " on p" n "\nwork 1"
    for (k = 0; k < 8; k++) print "start t" (8 * n + 37 * k) % 256, n
  }
  for (n = 0; n < 256; n++) {
    print "shared x" n " bytes 8"
    print "task t" n " priority " 2 * (n % 32) " limit 40 message 4"
    for (k = 0; k < 84; k++) print "lock x" (n + k % 3) % 256 "\nwork 1\nunlock x" (n + k % 3) % 256
  }
  for (k = 0; k < 127; k++) print "work 1"
  print "shared rest bytes 11296"
}' > largest

expect_exit 0 "$PROGRAM" plan largest
expect_text out 'RAM:   65,536 bytes of 65,536, leaving 0'
expect_text out 'Flash: 2,753 bytes'

expect_exit 0 "$PROGRAM" run largest --ticks 5000000
expect_match out 'Same order: .* in 5,000,000 ticks'

sed 's/bytes 11296/bytes 11297/' largest > over
expect_exit 1 "$PROGRAM" plan over
expect_text err 'Too little RAM: the plan needs 65537 bytes'

sed 's/^shared rest.*/work 1/' largest > over
expect_exit 1 "$PROGRAM" plan over
expect_text err 'Too much code: the tasks need 65537 addresses'

{ sed '$d' largest; printf 'task extra priority 0\nwork 1\n'; } > over
expect_exit 1 "$PROGRAM" plan over
expect_text err 'Too many started tasks: there are 257'
