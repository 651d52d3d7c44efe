Tasks
  task    priority  level  stack
  press          3      3      3
  settle         2      2      3
  beep           2      2      4
  drive          1      1      7

Interrupt lines
  line  peripheral  runs          level  flash
     0  button      press             3  00 07 04 00
     1  rtc         alarm             4  01 08 03 00
     2  (spare)     dispatcher 0      1  02 02 01 00
     3  (spare)     dispatcher 1      2  03 04 02 00
     4  (spare)     (left alone)
     5  (spare)     (left alone)

Dispatchers
  number  line  queue mask  slots  flash              tasks
       0     2           1      1  02 01 11 00 01 00  drive
       1     3           4      3  03 04 14 00 03 00  settle, beep

Started tasks
  number  task    dispatcher  limit  message  flash
       0  settle           1      1        0  09 00 01 19 00 01 00 00
       1  beep             1      2        1  0e 00 01 1b 00 02 00 01
       2  drive            0      1        0  11 00 00 1f 00 01 00 00

Alarm
  timers at  slots  flash
         33      3  21 00 03 00

Delayed starts
  number  task    timers at  flash
       0  settle         43  2b 00
       1  beep           46  2e 00
       2  drive      (none)  00 00

Masking levels
  none

RAM
  address  bytes  use
        0     17  stack, for the deepest task of each level
       17      3  ready queue of level 1
       20      5  ready queue of level 2
       25      2  inbox of settle
       27      4  inbox of beep
       31      2  inbox of drive
       33     10  order of all delayed starts
       43      3  delayed starts of settle
       46      7  delayed starts of beep

Memory cost
  RAM:   53 bytes of 64, leaving 11
  Flash: 62 bytes of tables
