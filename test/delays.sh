#!/bin/sh
# Runs the boards with the most delayed starts, and the most delayed tasks, that fit in the RAM.
. "$(dirname "$0")/helpers.sh"

# The alarm's count wraps 15 times. Each start is made on an even tick, and is due on an odd one.
cat > most <<'END'
lines 3
levels 3
peripheral rtc line 0
peripheral timer line 1
alarm rtc
shared rest bytes 1
task tick priority 2 on timer
  start late after 65535
  work 1
task late priority 1 limit 10919
  work 1
fire timer at 0 every 2
END

expect_exit 0 "$PROGRAM" plan most
expect_text out 'RAM:   65,536 bytes of 65,536, leaving 0'

# In each 65,536 ticks, 10,919 starts are accepted. They finish in the next 65,536.
expect_exit 0 "$PROGRAM" run most --ticks 1048575
expect_match out '^  late +163785 +163785 +349584 +0$'
expect_match out 'Same order: .* in 1,048,575 ticks'

sed 's/bytes 1$/bytes 2/' most > over
expect_exit 1 "$PROGRAM" plan over
expect_text err 'Too little RAM: the plan needs 65537 bytes'

# All 64 lines, and 256 tasks that delay and cancel each other.
awk 'BEGIN {
  print "lines 64\nlevels 64\nperipheral rtc line 63\nalarm rtc"
  for (n = 0; n < 256; n++) {
    print "task t" n " priority " n % 63 " limit 17 message 4\nwork 1"
    print "cancel t" (7 * n + 3) % 256
    for (k = 0; k < 20; k++) print "start t" (n + 13 * k) % 256, n, "after", 1 + (n * 257 + k * 3001) % 65535
    print "boot t" n " after " 1 + n
  }
}' > widest

expect_exit 0 "$PROGRAM" plan widest
expect_match out '^ +63 +rtc +alarm +64 '

expect_exit 0 "$PROGRAM" run widest --ticks 1000000
expect_match out 'Same order: .* in 1,000,000 ticks'

# The longest ready queue that fits. It's filled with two tasks' starts in turn, and one is cancelled.
awk 'BEGIN {
  print "lines 3\nlevels 3\nperipheral rtc line 0\nalarm rtc stack 2"
  print "task boss priority 2\ncancel beep\nwork 1"
  print "task log priority 1 limit 35504\nwork 1"
  print "task beep priority 1 limit 5000\nstart beep after 1\nwork 1"
  for (n = 0; n < 35504; n++) print "boot log" (n < 5000 ? "\nboot beep" : "")
  print "boot boss"
}' > longest

expect_exit 0 "$PROGRAM" plan longest
expect_text out 'RAM:   65,536 bytes of 65,536, leaving 0'

expect_exit 0 "$PROGRAM" run longest --ticks 50000
expect_match out '^  log +35504 +35504 +0 +0 +0$'
expect_match out '^  beep +0 +0 +0 +0 +5000$'
