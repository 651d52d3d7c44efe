# irqplan

Multitasking for a board with a few hundred bytes to spare. irqplan maps your tasks onto unused
interrupt lines, so that an (invented) interrupt controller does the scheduling:

- Each priority gets one of the controller's levels.
- The started tasks of one priority share a *dispatcher*, on a line that no peripheral owns.
  Starting a task queues its message and sets that line's pending bit.
- Locking shared data raises the controller's mask to the level of the data's most urgent user.

It prints the tables and their memory cost, and runs them on a simulated board beside an ordinary
software scheduler. If there are too few lines, levels or bytes, it explains what's short.

## Running it

    stet build -o tmp/irqplan
    tmp/irqplan plan examples/weather.board            # the tables, and the memory cost
    tmp/irqplan run examples/weather.board --trace     # every event, with the controller's registers
    tmp/irqplan run examples/weather.board --ticks 30

`plan` prints [test/weather.plan](test/weather.plan), and the last command's output begins:

    The first 30 ticks (# runs, L runs with a lock, - waits)
               controller                      reference
               0         10        20          0         10        20
      tick     ..#...........#...........#...  ..#...........#...........#...
      request  .....................#.##.....  .....................#.##.....
      sample   ..-##L........---##L......---#  ..-##L........---##L......---#
      record   ......-----LLL-LL---L-L--L-LL-  ......-----LLL-LL---L-L--L-LL-
      report   LL----#####...........--------  LL----#####...........--------

It exits with 1 for a shortage, 2 for a mistake in the file or the command line, 3 if output was
lost, and 4 if the two schedulers disagree.

## Board files

    lines 4                    # interrupt lines, up to 64, numbered from 0
    levels 2                   # priority levels above the idle loop, up to 127
    ram 64                     # spare bytes; all 65536 if it's left out

    peripheral timer line 0    # list every real one, even if no task handles it
    shared count bytes 2

    task tick priority 20 on timer    # a handler; a higher priority is more urgent
      lock count
        work 1                        # compute for one tick
      unlock count
      start show 7                    # with 7 as its message

    task show priority 10 limit 2 message 1 stack 8
      lock count
        work 3
      unlock count

    boot show 0                # started before anything runs
    fire timer at 1 every 10   # what the simulated peripheral does; "every" is optional

A task without `on` runs once for each `start`. `limit` is how many starts may wait (1 by default),
`message` is the bytes that each carries, and `stack`, which a handler may have too, is the bytes that
the task's own code needs. They go in that order. Every task needs some `work`, and locks have to
nest. Indentation means nothing.

## The memory cost

| In RAM | Bytes |
|-|-|
| The one stack | For each level, the most that one of its tasks needs: 3 for the interrupt, its message, its `stack`, and 1 for each nested lock |
| A dispatcher's ready queue | 2, and 1 for each start that may wait |
| A started task's inbox | 2, and `limit` × `message` |
| Shared data | Its `bytes` |

A queue with more than 255 slots takes 2 bytes more. The stack allows for every level being
interrupted at its deepest, which your tasks may never do, so `run` says how much was used.

| In flash, a row for each | Bytes, little-endian |
|-|-|
| Line in use | 4: line, level × 2 (+ 1 for a handler, which wins ties), vector (2) |
| Dispatcher | 6: line, its queues' mask, ready queue's address (2) and slots (2) |
| Started task | 8: entry (2), dispatcher, inbox's address (2), limit (2), message size |
| Piece of shared data | 1: mask |

Machine code isn't counted. Vectors and entries are addresses in the simulator's code, where each
step takes one. [NOTES.md](NOTES.md) has the reference scheduler's rules.

## What's proved, and what isn't

Proved for every board, of the calls that return:
- The plan never merges or swaps two priorities, and uses only levels that the board has.
- The plan gives every started task a dispatcher at its level, and every dispatcher a line of its own
  that no peripheral has.
- Planning reports too few levels or lines exactly when there are too few.
- Shared data's mask is the level of the most urgent task that locks it. A dispatcher's queue mask
  covers the dispatcher and every task that starts one of its tasks.
- The regions of RAM don't overlap, they add up to the total, and no tables are made if that's more
  than the board has.
- Each row of a table reads back as it was written.
- Given its registers, the controller picks the most urgent line that's pending, enabled and above the
  mask, and the lowest line on a tie.

Checked on every `run`, and tested on random boards, but not proved:
- The tables and the reference scheduler give the same events, at the same ticks, with the same messages.
- The simulated board gets only the RAM that was costed, and its stack stays inside its region.

Only tested: reading board files, copying the plan and the masks into the tables, the regions' sizes,
that messages keep their order and limits, that a lock has one holder, and all that's printed. The
simulated kernel takes no time, so no run interrupts it to try the queue masks.
