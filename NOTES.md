# Notes

## Open questions about the spec
- **What does the "ordinary software scheduler" do about ties and locks?** Here it's preemptive, with
  fixed priorities and priority-ceiling mutexes. Equal priorities never preempt each other. Among
  those that wait, peripherals' handlers go first, by line, and then the other tasks in the order
  that they were started. A pending bit doesn't record when it was set, so strict arrival order
  between a handler and its equals would cost a level and a queue for each peripheral.
- **What counts as memory cost?** Here it's the RAM for the stack, the queues and the shared data,
  and the flash for the tables. Machine code isn't counted, as the spec names no instruction set.
  The board's spare bytes are taken to be RAM, so nothing limits the flash.
- **How large is the invented hardware?** Here it has up to 64 lines and 127 levels, 16-bit
  addresses, and one byte for a queued task's number and for a message's size.

## Rules that must always hold
1. My tasks run in exactly the same order as under the reference scheduler.
2. A line that belongs to a real peripheral is never given to anything else.
3. Two different priorities are never merged or swapped.
4. If my board has too few lines, levels or bytes, I'm told what's short. If it has enough, I get a plan.
5. Two tasks never hold the same shared data at once, and a lock holds back no more levels than it must.
6. The memory cost is exact: the tables run in the bytes that were printed, and need no more.
7. A start within a task's message limit is delivered once, in order. One beyond it is refused, and I'm told.

## Other rules
