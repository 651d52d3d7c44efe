# Notes

## Open questions about the spec
- **Should the "exact" stack leave out nesting that can't happen?** Here it has room for every level
  at its deepest at once, so a board can be refused that would have run. If a booted task only starts
  a less urgent one, and each has `stack 100`, they never overlap. The plan takes 216 bytes where 113
  would do, and `ram 200` is refused. A lock's byte is also added to the tasks that it keeps out. A
  smaller stack would depend on who starts whom and when, and could overflow if the real code differs.
- **What does the "ordinary software scheduler" do about ties and locks?** Here it's preemptive, with
  fixed priorities and priority-ceiling mutexes. Equal priorities never preempt each other. Among
  those that wait, peripherals' handlers go first, by line, and then the other tasks in the order
  that they were started. A pending bit doesn't record when it was set, so strict arrival order
  between a handler and its equals would cost a level and a queue for each peripheral.
  So a handler that's always busy keeps its equals waiting for ever, where arrival order wouldn't.
- **What counts as memory cost?** Here it's the RAM for the stack, the queues and the shared data,
  and the flash for the tables. Machine code isn't counted, as the spec names no instruction set.
  The board's spare bytes are taken to be RAM, so nothing limits the flash.
  Nor are saved registers or the kernel's own variables counted, so a real task's `stack` has to cover them.
- **Should `plan` refuse more `boot`s of a task than its limit?** Here it prints the tables without a
  warning. The extra boots are always dropped, and only `run` says so.
- **How large is the invented hardware?** Here it has up to 64 lines and 127 levels, 16-bit
  addresses, and one byte for a queued task's number and for a message's size.

## Rules that must always hold
1. My tasks run in exactly the same order as under the reference scheduler.
2. A line that belongs to a real peripheral is never given to anything else.
3. Two different priorities are never merged or swapped.
4. If my board has too few lines, levels or bytes, I'm told what's short. If it has enough for
   the costs in README.md, I get a plan.
5. Two tasks never hold the same shared data at once, and a lock holds back no more levels than it must.
6. The memory cost is exact: the tables run in the bytes that were printed, and need no more.
7. A start within a task's message limit is delivered once, in order. One beyond it is refused, and I'm told.

## Other rules
- A limit counts the starts that wait. A start's slot is free again as soon as its task begins.
- A refused start is dropped and counted, and the task that made it carries on.
- A peripheral that fires while its handler is already waiting is counted as missed. One that has no
  handler does nothing.
- A peripheral has at most one handler, and no task may start a handler, since that would fake the
  peripheral's interrupt.
- Only `work` takes time. All that's due at a tick fires before any task moves at that tick, so a
  task can be preempted between its last work and its end.
- A run stops as soon as the clock reaches `--ticks`, so a task whose work ends just then isn't counted
  as finished. The whole run is compared and counted, but only its first 200 ticks are drawn.
- A message is a number below 2^64 that fits the task's message size, or 0 if it's left out.
- Shortages of levels and of lines are reported together. RAM, the 256 started tasks and the 65,536
  code addresses are checked after those, one at a time.
