# Reviews

## 2027-01-08, at 2ee616e (after delays, and unlocks in any order)

**No bug found.**

### What I tried
- 6,000 random boards, against a separate tick-by-tick model of README.md and NOTES.md. They mixed
  unnested locks, delays, cancels, ties, queues of 255 and 256 slots, names such as `after` and `7`, and
  shuffled statements. 2,183 were rightly refused for a shortage. On the other 3,817, the flash bytes, the
  costs, every traced event, mask and pending bit, the drawing, the totals and the deepest stack all
  matched. 41 of those ran for 140,000 ticks, so the alarm's count wrapped.
- 1,500 boards whose locks nest print the same bytes as before the last ticket. The 16 given cases pass.
- The limits: exactly 65,536 bytes of RAM, the most code addresses and started tasks and one more,
  64 nested handlers, 32,762 locks unlocked in a scattered order, 10,800 delayed starts cancelled again
  and again, 300,000 `fire` lines, and a clock at 2^63 - 1. Nothing panicked or took over 2 seconds.
- Files that are empty, doubled, cut at every byte, not UTF-8, linked or piped in; odd numbers and line
  breaks; mistakes in locks, delays and cancels; bad arguments; and output to a full disk.

### For the owner to decide
Each of these follows NOTES.md, but could hurt a user.

1. **A debounce can lose its last bounce.** Take `fire button at 3` out of examples/robot.board, so that
   the button bounces at 1 and 6. At 6, `settle` is already due. So `cancel` drops nothing, and the new
   `start settle after 5` is refused, as the old start still has the slot. `settle` runs at 7, and not at
   11, though the example says "Each bounce begins the wait again". The only sign in Totals is one
   refused start. With `limit 2`, it runs twice. Likewise, a task that does `start timeout after 5`,
   `work 5` and `cancel timeout` still times out. Should `cancel` also drop a start that's due but hasn't
   begun, or should the example warn of this?
2. **The alarm can't be given more stack.** Saved registers aren't counted, and a task's `stack` has to
   cover its own. The alarm has no `stack`, and gets just 3 bytes. So a real alarm routine that saves a
   register can overflow the printed stack, unless a task's `stack` is padded for it. Should `alarm` take
   a `stack`?

These are as you've already settled them, and I saw each again: a board that needs 113 bytes is costed
at 216 and refused with `ram 200`; a handler that's always busy starves its equals; and `plan` doesn't
warn of more `boot`s than a task's limit.

### Harmless
- README.md says that any other line break is refused, but an extra CR or a form feed at either end of a
  line is accepted. It can hide nothing there.
- In a trace, an event of over 28 characters pushes the reference's column out of line.

## 2027-01-08, at 4dd3586 (a second look at the same code)

**No bug found.**

### What I tried
- 60,000 boards with up to three words or lines changed, moved, doubled or left out, against a separate
  checker of the file's rules. Numbers were put at each limit and one past it. The same 46,919 were
  mistakes to both, and each report that had a line named one that was at fault.
- 3,000 boards cut down to exactly the lines, levels and RAM that they need, and then to one fewer of
  each. Every explanation had the right counts and tasks, from `plan` and from `run` alike.
- Those 3,000 again, with one thing changed that shouldn't matter: other spare lines, priorities up to
  2^63 - 1, `work` split into single ticks, a shorter `--ticks`, and all firings moved to near 2^16, 2^32
  or 2^63. The schedule never changed.
- Every way to take 5 locks and unlock them, with each lock's mask at 3, 4, 63 or 64 (967,680 in all), on
  top of a preempted task's locks. The traced mask was right after each step.
- Boards far past the limits (200,000 tasks or priorities, a million steps) are refused within a second.
  86,400,000 ticks of the robot take 1 second, and a 1.2 GB trace takes 4, in little memory. The slowest
  was 5 seconds, for a million delays that each went in front of 10,900 others.
- A file emptied during a run, a folder, a loop of links, odd file names, slow pipes in and out, a closed
  standard output, and other spellings of the options.

### For the owner to decide
Each of these follows README.md and NOTES.md, but could hurt a user.

1. **`cancel` doesn't always stop a task that repeats itself.** Boot a task `poll` of priority 1 that does
   `work 1` and `start poll after 10`, and let a handler of priority 2 do `cancel poll` and `work 1`. Fired
   at 10 or 13, it stops the polling. Fired at 11 or 12, it drops nothing, and `poll` goes on for ever.
   At 11, that's the gap in the review above. At 12, `poll` has already begun, and delays its next start
   after the cancel, so dropping due starts too wouldn't help. A board file has no other way to stop it.
   Should there be one, or should README.md warn of this?
2. **Commenting out a `task` line gives its steps to the task above.** Put `#` before `task request` in
   examples/weather.board. It's accepted without a word, and `tick` now does `request`'s work and starts
   `report` every time. That's because indentation means nothing. Should README.md warn of this?

### Harmless
- Of several mistakes, the one that's reported may not be the first in the file.
- In a trace, a list of pending lines that's over 8 characters, such as `10,11,12,13`, pushes both event
  columns out of line.
