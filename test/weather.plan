Tasks
  task     priority  level  stack
  tick           40      4      3
  request        30      3      7
  sample         20      2     12
  record         10      1     11
  report         10      1     22

Interrupt lines
  line  peripheral  runs          level  flash
     0  timer       tick              4  00 09 03 00
     1  (spare)     dispatcher 0      1  01 02 01 00
     2  serial      request           3  02 07 07 00
     3  watchdog    (left alone)
     4  (spare)     dispatcher 1      2  04 04 02 00
     5  (spare)     (left alone)
     6  (spare)     (left alone)
     7  (spare)     (left alone)

Dispatchers
  number  line  queue mask  slots  flash              tasks
       0     1           3      4  01 03 2c 00 04 00  record, report
       1     4           4      1  04 04 32 00 01 00  sample

Started tasks
  number  task    dispatcher  limit  message  flash
       0  sample           1      1        0  0b 00 01 35 00 01 00 00
       1  record           0      2        0  12 00 00 37 00 02 00 00
       2  report           0      2        2  1a 00 00 39 00 02 00 02

Masking levels
  shared data  mask  flash  locked by
  reading         2  02     sample, record
  history         1  01     record, report

RAM
  address  bytes  use
        0     44  stack, for the deepest task of each level
       44      6  ready queue of level 1
       50      3  ready queue of level 2
       53      2  inbox of sample
       55      2  inbox of record
       57      6  inbox of report
       63      4  shared reading
       67     24  shared history

Memory cost
  RAM:   91 bytes of 160, leaving 69
  Flash: 54 bytes of tables
