# Notes

## Open questions about the spec
None.

## Rules that must always hold
1. My tasks run in exactly the same order as under the reference scheduler, with delays too.
2. A line that belongs to a real peripheral is never given to anything else.
3. Two different priorities are never merged or swapped.
4. If my board has too few lines, levels or bytes, I'm told what's short. If it has enough for
   the costs in README.md, I get a plan.
5. Two tasks never hold the same shared data at once, and a lock holds back no more levels than it must.
6. The memory cost is exact: the tables run in the bytes that were printed, the alarm's stack included,
   and need no more.
7. A start within a task's message limit is delivered once, in order, unless it's cancelled. One beyond
   it is refused, and I'm told.
8. A delayed start that's accepted and not cancelled falls due once, exactly N ticks later, with its own
   message, however long the board has run.
9. My task may unlock what it holds in whatever order I write.
10. After `cancel T`, no start of T that was made before it ever begins. Other tasks' starts keep their
    order and their messages.
11. A cancel from another task of the same priority always stops a task that repeats itself, until
    something else starts it.

## Other rules
- The reference scheduler is preemptive, with fixed priorities and priority-ceiling mutexes. Equal
  priorities never preempt each other. Among those that wait, peripherals' handlers go first, by line,
  and then the other tasks in the order that they were started. So a handler that's always busy keeps
  its equals waiting for ever.
- After an unlock, a task holds back just what its own priority and the locks that it still holds call
  for. So a task that's no longer kept out begins at once, even between an `unlock` and the next `lock`.
- A task that ends with several locks held is told of the one among them that it locked last.
- The stack has room for every level at its deepest at once, even if that nesting can't happen, and a
  lock's byte is added to the tasks that it keeps out. So a board can be refused that would have run.
- The memory cost is the RAM for the stack, the queues, the delayed starts and the shared data, and the
  flash for the tables. Machine code, saved registers and the kernel's own variables aren't counted, so
  a real task's `stack`, or the alarm's, has to cover those that it needs. The board's spare bytes are
  RAM, and nothing limits the flash.
- `plan` doesn't warn of more `boot`s of a task than its limit. The extra ones are dropped, and only
  `run` says so.
- The hardware has up to 64 lines and 127 levels, 16-bit addresses, and one byte for a queued task's
  number and for a message's size.
- A limit counts the starts that wait, and the delayed ones. A start has its slot from when it's made
  until its task begins or it's cancelled, so it's refused at once, or never.
- A refused start is dropped and counted, and the task that made it carries on.
- A peripheral that fires while its handler is already waiting is counted as missed. One that has no
  handler does nothing.
- A peripheral has at most one handler, and no task may start a handler, since that would fake the
  peripheral's interrupt.
- Only `work` takes time. All that's due at a tick fires before any task moves at that tick, so a
  task can be preempted between its last work and its end.
- A delayed start that falls due takes its place in line as if it were started just then: after that
  tick's firings, and before any task moves. Those due together go in the order that they were made.
- A start that's due at its cancel's tick shows `is due` first. A cancelled start causes nothing later: no
  event, no interrupt and no use of the stack. A dispatcher with nothing left waiting is no longer
  pending, as of the cancel's own row in the trace.
- No task or lock holds the alarm back, and it takes no time. Its code takes one of the 65,536 addresses.
- A board with no delayed start pays nothing for an alarm that it names, and its line is left alone.
- A handler or a `fire` for the alarm is reported at the `task` or `fire` line, and not at the `alarm`.
- A run stops as soon as the clock reaches `--ticks`, so a task whose work ends just then isn't counted
  as finished, and a start that's due just then isn't shown. The whole run is compared and counted, but
  only its first 200 ticks are drawn.
- A message is a number below 2^64 that fits the task's message size, or 0 if it's left out.
- Shortages of levels and of lines are reported together. RAM, the 256 started tasks and the 65,536
  code addresses are checked after those, one at a time.
