# irqplan

irqplan is for a kit maker who wants multitasking on a board with only a few hundred bytes to spare.
You describe the board and its tasks in a text file. irqplan maps the tasks onto unused interrupt
lines, so that the interrupt controller does the scheduling, with almost no kernel.

It prints the tables that the kernel needs, and their exact memory cost. It can also run them on a
simulated board beside an ordinary software scheduler, the *reference*, to show that the tasks run in
the same order. If the board has too few lines, levels or bytes, it explains what's short. The
controller is an invented one, and irqplan makes no machine code.

## A first board

Build the command, from the top of this project:

    stet build -o tmp/irqplan

This board file is [examples/counter.board](examples/counter.board). A timer's handler updates a
count, and then starts a less urgent task that shows it.

    lines 4                    # interrupt lines, numbered from 0
    levels 2                   # priority levels above the idle loop
    ram 64                     # spare bytes

    peripheral timer line 0    # list every real one, even if no task handles it
    shared count bytes 2

    task tick priority 20 on timer    # a handler; a higher priority is more urgent
      lock count
        work 1                        # compute for one tick
      unlock count
      start show 7                    # with 7 as its message

    task show priority 10 limit 2 message 1 stack 8
      lock count
        work 3
      unlock count

    boot show 0                # started before anything runs
    fire timer at 1 every 10   # what the simulated peripheral does

`plan` prints the tables and their cost:

    tmp/irqplan plan examples/counter.board

It prints:

    Tasks
      task  priority  level  stack
      tick        20      2      4
      show        10      1     13

    Interrupt lines
      line  peripheral  runs          level  flash
         0  timer       tick              2  00 05 02 00
         1  (spare)     dispatcher 0      1  01 02 01 00
         2  (spare)     (left alone)
         3  (spare)     (left alone)

    Dispatchers
      number  line  queue mask  slots  flash              tasks
           0     1           2      2  01 02 11 00 02 00  show

    Started tasks
      number  task  dispatcher  limit  message  flash
           0  show           0      2        1  08 00 00 15 00 02 00 01

    Masking levels
      shared data  mask  flash  locked by
      count           2  02     tick, show

    RAM
      address  bytes  use
            0     17  stack, for the deepest task of each level
           17      4  ready queue of level 1
           21      4  inbox of show
           25      2  shared count

    Memory cost
      RAM:   27 bytes of 64, leaving 37
      Flash: 23 bytes of tables

Each priority has one of the controller's *levels*. The started tasks of one priority share a
*dispatcher*, on a line that no peripheral owns, so starting `show` just queues its message and sets
line 1's pending bit. Locking `count` raises the controller's *mask* to the level of its most urgent
user, which holds `tick` back. Unlocking lowers the mask as far as the task's own level and its other
locks allow.

`run` tries those tables on the simulated board:

    tmp/irqplan run examples/counter.board --ticks 20

It prints:

    The first 20 ticks (# runs, L runs with a lock, - waits)
            controller            reference
            0         10          0         10
      tick  .--L.......L........  .--L.......L........
      show  LLL-LLL.....LLL.....  LLL-LLL.....LLL.....

    Totals
      task  finished  ticks  starts refused  firings missed
      tick         2      2               0               0
      show         3      9               0               0

    Deepest stack: 16 of 17 bytes.
    Same order: the controller and the reference agree on 33 events in 20 ticks.

The timer fires at tick 1, but `tick` waits until `show` unlocks `count` at tick 3. A run lasts 80 ticks
if you leave out `--ticks`. Add `--trace` to see every event, with the controller's mask and pending
lines. [examples/weather.board](examples/weather.board) is a larger board, and `plan` prints
[test/weather.plan](test/weather.plan) for it.

The command exits with 1 for a shortage, 2 for a mistake in the file or the command line, 3 if output
was lost, and 4 if the two schedulers disagree.

## Board files

A board has up to 64 `lines` and 127 `levels`. Its addresses have 16 bits, so `ram` is at most 65536,
and is that if it's left out. There can be up to 256 started tasks. In a `fire` line, `every` is
optional.

A task with `on` is a peripheral's handler. A task without it runs once for each `start` or `boot`.
`limit` is how many starts may wait (1 by default), `message` is the bytes that each carries, and
`stack`, which a handler may have too, is the bytes that the task's own code needs. They go in that
order. A start counts against the limit until it begins or is cancelled. Every task needs some `work`.

A step belongs to the nearest task above it, however it's indented, and no other kind of statement may
come between them. **If you comment out a `task` line, comment out its steps too,** or the task above
will silently do them.

A task may unlock what it holds in any order, and lock it again later. It can't lock what it already
holds, unlock what it doesn't, or end with a lock held.

The file is UTF-8, and its lines end with LF or CR LF. An extra CR or a form feed at either end of a
line is accepted. Any other line break is refused, even in a comment, since it could hide a statement.

[NOTES.md](NOTES.md) has the finer rules, such as which of two equal tasks goes first.

### Delays and timeouts

To delay a start, give the kernel one peripheral as its *alarm*, and add `after`:

    peripheral rtc line 1
    alarm rtc stack 6          # gives it to the kernel; it can't have a handler or a "fire"

    task press priority 3 on button
      cancel settle            # drops every start of settle that hasn't begun
      start settle after 5     # falls due 5 ticks from now; from 1 to 65535
      work 1

    boot beep 7 after 100      # a message goes before "after"

A delayed start counts against its task's limit from when it's made, so it's refused at once, or
never. When it falls due, it takes its place in line as if it were started just then, and only from
then is it drawn as waiting. The alarm's `stack` is the bytes that its own code needs, such as for the
registers that it saves: from 0 to 65535, and 0 if it's left out. The alarm takes one more level,
above every task's. But a board with no delayed start pays nothing for its alarm, whatever its
`stack`, and the alarm's line is left alone.

`cancel` drops the starts that aren't due yet, those that are due and wait in line, and plain ones
made without `after`. It takes no time, and their slots are free at once. Only a task that something
delays can be cancelled, and on a board with a `cancel`, `run` also counts each task's cancelled
starts. [examples/robot.board](examples/robot.board) debounces a button, and `plan` prints
[test/robot.plan](test/robot.plan) for it.

### Stopping a task that repeats itself

A run that has already begun is never cancelled, and the starts that it makes afterward stand. So a
more urgent task can't reliably stop `poll` below: if it interrupts a run, its cancel drops nothing,
and `poll` then starts itself again.

**Cancel it from another task of its own priority.** Equals never interrupt each other, so that
always works. Give the handler that priority, or have an urgent one start a task that has it:

    task poll priority 1
      work 1
      start poll after 10

    task press priority 2 on button
      start stop
      work 1

    task stop priority 1       # the same as poll's
      cancel poll
      work 1

A `poll` that's in line ahead of `stop` still runs first.

## What's proved, and what's only tested

For every board file that's accepted, it's proved that on the simulated board:

- Your tasks run in the same order as under the reference, given the same boots and firings.
- No peripheral loses its line, and no two priorities are merged or swapped.
- You're only told of a shortage if the board lacks what the costs below call for.
- Two tasks never hold the same shared data at once.
- The tables run in the memory that was costed, and no stack or queue overflows.
- A start within its task's limit keeps its message and its turn, and begins at most once. A delayed
  one falls due on time, and a cancelled one never begins.

Reading your file, firing the simulated peripherals at the right ticks, and all the printing are
only tested. Nothing is proved about a real board, whose kernel takes time and whose code may use
more stack than you declare.

### Where the proofs stop

- They're about the simulated board, whose kernel takes no time and so is never interrupted. The queue
  masks aren't proved to be enough for a real kernel.
- Simulated tasks lock shared data, but don't read or write it. They and the alarm use just the `stack`
  that they declare. Real code also needs room for saved registers and the kernel's own variables,
  which the proved cost has only if those `stack`s cover them.
- A delayed start falls due on time, but may begin later. The alarm's code takes no time here, and a
  real one would have to allow for a count that passes a timer while it runs.
- A waiting task may never begin, if more urgent tasks, or handlers of its own priority, keep the
  board busy.
- The stack is proved to be large enough. It may be larger than your tasks can ever use, so a board
  can be refused for RAM that it wouldn't have needed.
- A step of the simulated board is proved never to crash or hang. The rest of the command isn't, so
  the rules above hold whenever it gives an answer.

### Only tested

These are checked by tests, and aren't proved:

- That the board which is read is the one that the file describes, and that no good file is refused.
  Random boards are written out and read back.
- That boots and firings come at the right ticks, and before the starts that are due then. Both
  schedulers get them from the same code, so `run` couldn't show a mistake there. That code is compared
  with a loop over every tick.
- That src/schedule.stet says what NOTES.md does. Runs that were worked out by hand, and an audit of
  random boards' events, check that.
- The exit codes, and all the printing: the tables, the explanations of shortages, the drawing, the
  totals and the deepest stack. On random boards, the tables' bytes and the costs are read back from the
  output, and the drawing and the totals are compared with the run's events.

### Also checked on every `run`

The two sides' events are compared, the stack can't leave its region, and the kernel checks its mask
before it uses a queue.

### The proofs in detail

The scheduling rules are written once more, plainly, in [src/schedule.stet](src/schedule.stet), and
[src/guarantees.stet](src/guarantees.stet) says what follows from them. The machine, down to its
registers and bytes, and the reference are each proved to follow them, with the lemmas in
src/proofs/. Those proofs need a [valid](src/validity.stet) board and [rightly
linked](src/linkage.stet) tables, and the command is proved to use no others. The rules' numbers are
those in [NOTES.md](NOTES.md).

- **Same order (rule 1).** Given the same boots and firings, the tables on the simulated board and
  the reference scheduler give the same events, at the same ticks and with the same messages, until
  the clock reaches `--ticks`. That includes delays and cancels. See `compare`.
- **Peripherals' lines (rule 2).** In the tables, a peripheral's line leads to its own handler, or
  has no row. Only the alarm's leads to the kernel, and only if a start is delayed. Each dispatcher
  has a spare line to itself. See `Image.of`.
- **Priorities (rule 3).** The tables give each task a level that the board has, and never merge or
  swap two priorities. The alarm's level is above them all. See `Plan.of` and `Image.of`.
- **Shortages (rule 4).** Too few levels or lines are reported exactly when there are too few,
  counting the alarm's level. After that, tables are refused exactly when the cost that's given
  below is more than the RAM, or they need too many started tasks or code addresses. See `Plan.of`
  and `Image.of`.
- **Shared data (rule 5).** No two tasks hold the same data at once. The data's mask is the level of
  the most urgent task that locks it. While a task runs, the controller's mask is exactly the
  highest of that task's level and the masks of the data that it holds. See `has_one_holder`,
  `masks_just_what_is_held` and `Image.of`.
- **Unlocks (rule 5).** An unlock gives up the lock that it names, and none of the task's others.
  All of the above holds for any order of unlocks. That every order is accepted in a board file is
  only tested. See `unlocks_what_it_holds`.
- **The kernel's data (rule 5).** A dispatcher's queue mask is the highest level among its tasks and
  whatever starts them, which includes the alarm if one is delayed. The code that uses its queues is
  only entered with the mask at least that high, and the code that changes timers only with the
  alarm masked. See `Image.of`, `Machine.apply` and its critical sections.
- **Memory (rule 6).** Each region of RAM, and the flash, has exactly the size that's given below.
  The regions don't overlap, and add up to the total. The simulated board has just that RAM, and
  never faults: the stack (with the alarm's), each queue and each list of timers stay inside their
  own regions. See `Layout.of`, `Image.of` and `Machine.apply`.
- **Messages (rule 7).** A start is refused exactly when its task's limit is reached, counting
  delayed starts. Otherwise it joins the line: at once, or if it's delayed, as rule 8 says. Unless
  it's cancelled, it stays there until it begins, once, with its message. It never passes a more
  urgent task in the line, or a start of its own priority that joined earlier. The board never idles
  while a task is in line. See `Machine.apply`, `nobody_jumps_the_queue`,
  `only_what_was_started_begins` and `idles_only_when_done`.
- **Cancels (rule 7).** `cancel T` drops and counts all of T's starts that are delayed or in line,
  and none of them ever begins. Other tasks' starts keep their order and their messages. Afterward,
  a line is pending just if something still waits for it. See `Machine.apply`,
  `cancel_drops_just_its_task` and `cancel_is_final`.
- **Delays (rule 8).** Unless it's refused or cancelled, a start with `after N` falls due exactly N
  ticks later, however long the board has run. It then joins the line once, with its own message,
  before any task moves. Those due together join in the order that they were made. See
  `Machine.apply`, `falls_due_once`, `is_never_late` and `ties_keep_their_order`.
- **Stopping a task (rule 9).** After a cancel from another task of T's priority, or a lower one, T
  has no start and no unfinished run. That lasts until something else starts it. See
  `is_stopped_by_an_equal`.

## The memory cost

| In RAM | Bytes |
|-|-|
| The one stack | For each level, the most that one of its tasks needs: 3 for the interrupt, its message, its `stack`, and 1 for each of the most locks that it holds at once |
| A dispatcher's ready queue | 2, and 1 for each start that may wait |
| A started task's inbox | 2, and `limit` × `message` |
| Shared data | Its `bytes` |
| The alarm's interrupt, if any start is delayed | 3 and the alarm's `stack`, added to the one stack |
| The order of all delayed starts, if there are any | 1, and 3 × the sum of the limits of the tasks that are ever delayed |
| The delayed starts of a task that's ever delayed | 1, and `limit` × (`message` + 2) |

A queue with more than 255 slots takes 2 bytes more, and each of the last two takes 1 more if it has
that many. The stack allows for every level being interrupted at its deepest, which your tasks may
never do, so `run` says how much was used.

Machine code, saved registers and the kernel's own variables aren't counted.

### Byte layouts

Delayed starts are kept in lists of *timers*: a count, and then the slots, soonest first. A slot has
the alarm's count at which it's due (2), and then a task's number or a message. Delaying, releasing
or cancelling a start can move all the slots behind it. Cancelling one that's in line goes once
through its dispatcher's ready queue.

A lock's byte keeps the lower of the old mask and the data's mask, plus 128 if the data's is strictly
lower. So the controller and a task's lock bytes have its level and every mask that it holds, and an
unlock needs nothing else to find the new mask ([src/locks.stet](src/locks.stet)). One that's out of
order can search and move all of its task's lock bytes.

| In flash, a row for each | Bytes, little-endian |
|-|-|
| Line in use | 4: line, level × 2 (+ 1 for a handler, which wins ties), vector (2) |
| Dispatcher | 6: line, its queues' mask, ready queue's address (2) and slots (2) |
| Started task | 8: entry (2), dispatcher, inbox's address (2), limit (2), message size |
| Piece of shared data | 1: mask |
| The alarm, if any start is delayed | 4, besides its line's row: its timers' address (2) and slots (2) |
| Started task, again, if any start is delayed | 2: its own timers' address, or 0 if it's never delayed |

Vectors and entries are addresses in the simulator's code, where each step takes one, and so does the
alarm's code.

## Changing it

`stet test --scripts` runs the tests, and `stet prove` proves the claims. The kernel is in
[src/machine/kernel.stet](src/machine/kernel.stet). Each module's own tests are beside it, and
src/topics/ has tests of whole boards, with a file each for priorities, locks, delays, cancels and
shortages.
