# A weather station: a timer takes samples, and a serial port asks for reports.
lines 8
levels 4
ram 160

peripheral timer    line 0
peripheral serial   line 2
peripheral watchdog line 3   # No task handles it, but its line is taken.

shared reading bytes 4
shared history bytes 24

task tick priority 40 on timer
  start sample
  work 1

task request priority 30 on serial stack 4
  work 1
  start report 7

task sample priority 20 stack 8
  work 2
  lock reading
    work 1
  unlock reading
  start record

task record priority 10 limit 2 stack 6
  lock history
    work 2
    lock reading
      work 3
    unlock reading
  unlock history

task report priority 10 limit 2 message 2 stack 16
  lock history
    work 2
  unlock history
  work 5

boot report 1
fire timer at 2 every 12
fire serial at 21
fire serial at 23
fire serial at 24
