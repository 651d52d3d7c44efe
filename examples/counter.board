lines 4                    # interrupt lines, numbered from 0
levels 2                   # priority levels above the idle loop
ram 64                     # spare bytes

peripheral timer line 0    # list every real one, even if no task handles it
shared count bytes 2

task tick priority 20 on timer    # a handler; a higher priority is more urgent
  lock count
    work 1                        # compute for one tick
  unlock count
  start show 7                    # with 7 as its message

task show priority 10 limit 2 message 1 stack 8
  lock count
    work 3
  unlock count

boot show 0                # started before anything runs
fire timer at 1 every 10   # what the simulated peripheral does
