# Notes

## Open questions about the spec
None.

## Rules that must always hold
1. My tasks run in exactly the same order as under the reference scheduler, with delays too.
2. A line that belongs to a real peripheral is never given to anything else.
3. Two different priorities are never merged or swapped.
4. If my board has too few lines, levels or bytes, I'm told what's short. If it has enough for
   the costs in README.md, I get a plan.
5. Two tasks never hold the same shared data at once. My task may unlock in whatever order I write, and
   holds back just what its own priority and the locks that it still holds call for. So a task that's
   no longer kept out begins at once, even between an `unlock` and the next `lock`.
6. The memory cost is exact: the tables run in the bytes that were printed, the alarm's stack included,
   and need no more.
7. A start beyond its task's limit is refused, and I'm told. Any other is delivered once, in order and
   with its message, unless it's cancelled: after `cancel T`, no earlier start of T ever begins.
8. A delayed start that's accepted and not cancelled falls due once, exactly N ticks later, with its own
   message, however long the board has run.
9. A cancel from another task of the same priority always stops a task that repeats itself, until
   something else starts it.

## Other rules

### The order of tasks
- The reference scheduler is preemptive, with fixed priorities and priority-ceiling mutexes. Among
  equals that wait, peripherals' handlers go first, by line, and then the other tasks in the order that
  they were started.
- Only `work` takes time. At each tick, peripherals fire first, then delayed starts fall due in the order
  that they were made, and only then does a task move. So a task can be preempted between its last work
  and its end, and a start that's cancelled at the tick when it's due shows `is due` first.
- No task or lock holds the alarm back.
- A refused start is dropped and counted, and the task that made it carries on.
- A cancelled start causes nothing later: no event, no interrupt and no use of the stack. A dispatcher
  with nothing left waiting is no longer pending, as of the cancel's own row in the trace.
- A peripheral that fires while its handler is already waiting is counted as missed. One that has no
  handler does nothing.
- A run stops as soon as the clock reaches `--ticks`, so a task whose work ends just then isn't counted
  as finished, and a start that's due just then isn't shown. The whole run is compared and counted, but
  only its first 200 ticks are drawn.

### Board files
- A peripheral has at most one handler, and no task may start a handler, since that would fake the
  peripheral's interrupt.
- A message is a number below 2^64 that fits the task's message size, or 0 if it's left out. That size
  is at most 255 bytes.
- `plan` doesn't warn of more `boot`s of a task than its limit. The extra ones are dropped, and only
  `run` says so.
- A task that ends with several locks held is told of the one among them that it locked last.
- A handler or a `fire` for the alarm is reported at the `task` or `fire` line, and not at the `alarm`.

### Shortages
- The board's spare bytes are RAM, and nothing limits the flash.
- A lock's byte of stack is added to that of the tasks that it keeps out, though they can't run on top
  of it.
- Shortages of levels and of lines are reported together. RAM, the 256 started tasks and the 65,536
  code addresses are checked after those, one at a time.
