// Locks, on whole boards. src/locks.tests has the lock bytes alone, src/masks.tests has the masks,
// and src/compare.tests and src/reference.tests have each scheduler's own part in an unlock.
import server/scenarios { CommandResult, run_command, write_file }
import ../main { with_tool }
import ../run { report }
import ../samples { board_of, link }

test "the timeline shows a task waiting for a lock" {
  board = board_of("""
    lines 2; levels 2; peripheral pin line 0; shared x bytes 1; boot a; fire pin at 2
    task a priority 1; work 1; lock x; work 3; unlock x; work 1
    task b priority 2 on pin; work 1; lock x; work 1; unlock x
    """)

  expect report(board, link(board), 12, false).starts_with("""
    The first 12 ticks (# runs, L runs with a lock, - waits)
         controller    reference
         0         10  0         10
      a  #LLL--#.....  #LLL--#.....
      b  ..--#L......  ..--#L......

    """)
}

test "the mask stays up until the second unlock, in either order" with scenarios {
  with_tool(() => {
    (first, second) = each(("raw", "cooked"), ("cooked", "raw"))
    write_file(
      "both",
      """
        lines 4
        levels 3
        peripheral adc line 0
        shared raw bytes 2
        shared cooked bytes 2
        task sample priority 2 on adc
          lock raw
          lock cooked
          work 1
          unlock cooked
          unlock raw
        task logger priority 1
          lock raw
          lock cooked
          work 2
          unlock {first}
          work 1
          unlock {second}
          work 1
        boot logger
        fire adc at 1
        """,
    )

    stdout = """
      Trace
        tick  mask  pending   controller                    reference
           0     0  1         start logger                  start logger
           0     1  -         logger begins                 logger begins
           0     2  -         logger locks raw              logger locks raw
           0     2  -         logger locks cooked           logger locks cooked
           0     2  -         logger works 1                logger works 1
           1     2  0         adc fires                     adc fires
           1     2  0         logger works 1                logger works 1
           2     2  0         logger unlocks {first.pad_end(6)}         logger unlocks {first}
           2     2  0         logger works 1                logger works 1
           3     1  0         logger unlocks {second.pad_end(6)}         logger unlocks {second}
           3     2  -         sample begins                 sample begins
           3     2  -         sample locks raw              sample locks raw
           3     2  -         sample locks cooked           sample locks cooked
           3     2  -         sample works 1                sample works 1
           4     2  -         sample unlocks cooked         sample unlocks cooked
           4     2  -         sample unlocks raw            sample unlocks raw
           4     1  -         sample ends                   sample ends
           4     1  -         logger works 1                logger works 1
           5     0  -         logger ends                   logger ends
           5     0  -         idle 1                        idle 1

      The first 6 ticks (# runs, L runs with a lock, - waits)
                controller  reference
                0           0
        sample  .--L..      .--L..
        logger  LLL-#.      LLL-#.

      Totals
        task    finished  ticks  starts refused  firings missed
        sample         1      1               0               0
        logger         1      4               0               0

      Deepest stack: 8 of 10 bytes.
      Same order: the controller and the reference agree on 20 events in 6 ticks.

      """

    expect run_command("run both --ticks 6 --trace") == CommandResult { stdout }
  })
}

test "a task that an unlock lets in begins before the next lock" with scenarios {
  with_tool(() => {
    text = """
      lines 3
      levels 3
      peripheral adc line 0
      peripheral uart line 1
      shared raw bytes 1
      shared packet bytes 1
      task sample priority 3 on adc
        lock raw
        work 1
        unlock raw
      task send priority 2 on uart
        lock packet
        work 1
        unlock packet
      task logger priority 1
        lock raw
        lock packet
        work 2
        unlock raw
        lock raw
        work 1
        unlock packet
        work 1
        unlock raw
      boot logger
      fire adc at 1
      fire uart at 1
      """

    stdout = """
      Trace
        tick  mask  pending   controller                    reference
           0     0  2         start logger                  start logger
           0     1  -         logger begins                 logger begins
           0     3  -         logger locks raw              logger locks raw
           0     3  -         logger locks packet           logger locks packet
           0     3  -         logger works 1                logger works 1
           1     3  0         adc fires                     adc fires
           1     3  0,1       uart fires                    uart fires
           1     3  0,1       logger works 1                logger works 1
           2     2  0,1       logger unlocks raw            logger unlocks raw
           2     3  1         sample begins                 sample begins
           2     3  1         sample locks raw              sample locks raw
           2     3  1         sample works 1                sample works 1
           3     3  1         sample unlocks raw            sample unlocks raw
           3     2  1         sample ends                   sample ends
           3     3  1         logger locks raw              logger locks raw
           3     3  1         logger works 1                logger works 1
           4     3  1         logger unlocks packet         logger unlocks packet
           4     3  1         logger works 1                logger works 1
           5     1  1         logger unlocks raw            logger unlocks raw
           5     2  -         send begins                   send begins
           5     2  -         send locks packet             send locks packet
           5     2  -         send works 1                  send works 1
           6     2  -         send unlocks packet           send unlocks packet
           6     1  -         send ends                     send ends
           6     0  -         logger ends                   logger ends
           6     0  -         idle 2                        idle 2

      The first 8 ticks (# runs, L runs with a lock, - waits)
                controller  reference
                0           0
        sample  .-L.....    .-L.....
        send    .----L..    .----L..
        logger  LL-LL-..    LL-LL-..

      Totals
        task    finished  ticks  starts refused  firings missed
        sample         1      1               0               0
        send           1      1               0               0
        logger         1      4               0               0

      Deepest stack: 8 of 13 bytes.
      Same order: the controller and the reference agree on 26 events in 8 ticks.

      """

    write_file("relock", text)
    expect run_command("run relock --ticks 8 --trace") == CommandResult { stdout }
  })
}

test "a handler unlocks out of order, and locks the same data again" with scenarios {
  with_tool(() => {
    write_file(
      "again",
      """
        lines 4
        levels 3
        peripheral adc line 0
        shared raw bytes 2
        shared cooked bytes 2
        peripheral timer line 1
        task tick priority 3 on timer stack 1
          work 1
        task sample priority 2 on adc
          lock raw
          lock cooked
          work 1
          unlock raw
          work 2
          lock raw
          work 1
          unlock cooked
          work 1
          unlock raw
          work 1
        fire adc at 0 every 10
        fire timer at 2 every 10
        """,
    )

    stdout = """
      The first 20 ticks (# runs, L runs with a lock, - waits)
                controller            reference
                0         10          0         10
        tick    ..#.........#.......  ..#.........#.......
        sample  LL-LLL#...LL-LLL#...  LL-LLL#...LL-LLL#...

      Totals
        task    finished  ticks  starts refused  firings missed
        tick           2      2               0               0
        sample         2     12               0               0

      Deepest stack: 8 of 9 bytes.
      Same order: the controller and the reference agree on 40 events in 20 ticks.

      """

    expect run_command("run again --ticks 20") == CommandResult { stdout }
  })
}

test "locks that overlap cost only the most that are held at once" with scenarios {
  with_tool(() => {
    write_file(
      "logger",
      """
        lines 4
        levels 3
        peripheral adc line 0
        shared raw bytes 2
        shared cooked bytes 2
        shared packet bytes 4
        ram 24
        task sample priority 2 on adc
          lock raw
          work 1
          unlock raw
          lock cooked
          unlock cooked
          lock packet
          unlock packet
        task logger priority 1 stack 2
          lock raw
          lock cooked
          work 2
          unlock raw
          lock packet
          work 2
          unlock cooked
          work 1
          unlock packet
          work 2
        boot logger
        fire adc at 1
        """,
    )

    tables = """
      Tasks
        task    priority  level  stack
        sample         2      2      4
        logger         1      1      7

      Interrupt lines
        line  peripheral  runs          level  flash
           0  adc         sample            2  00 05 02 00
           1  (spare)     dispatcher 0      1  01 02 01 00
           2  (spare)     (left alone)
           3  (spare)     (left alone)

      Dispatchers
        number  line  queue mask  slots  flash              tasks
             0     1           1      1  01 01 0b 00 01 00  logger

      Started tasks
        number  task    dispatcher  limit  message  flash
             0  logger           0      1        0  0b 00 00 0e 00 01 00 00

      Masking levels
        shared data  mask  flash  locked by
        raw             2  02     sample, logger
        cooked          2  02     sample, logger
        packet          2  02     sample, logger

      RAM
        address  bytes  use
              0     11  stack, for the deepest task of each level
             11      3  ready queue of level 1
             14      2  inbox of logger
             16      2  shared raw
             18      2  shared cooked
             20      4  shared packet

      Memory cost
        RAM:   24 bytes of 24, leaving 0
        Flash: 25 bytes of tables

      """

    drawing = """
      The first 10 ticks (# runs, L runs with a lock, - waits)
                controller  reference
                0           0
        sample  .----L....  .----L....
        logger  LLLLL-##..  LLLLL-##..

      Totals
        task    finished  ticks  starts refused  firings missed
        sample         1      1               0               0
        logger         1      7               0               0

      Deepest stack: 9 of 11 bytes.
      Same order: the controller and the reference agree on 25 events in 10 ticks.

      """

    expect run_command("plan logger") == CommandResult { stdout: tables }
    expect run_command("run logger --ticks 10") == CommandResult { stdout: drawing }
  })
}

test "mistakes with locks are still reported after an unlock out of order" with scenarios {
  with_tool(() => {
    text = """
      lines 4
      levels 3
      peripheral adc line 0
      shared raw bytes 2
      shared cooked bytes 2
      task logger priority 1
        lock raw
        lock cooked
        work 1
        unlock raw

      """

    for (ending, stderr) in [
      ("unlock raw\nunlock cooked", "wrong:11: 'raw' isn't locked\n"),
      ("", "wrong:6: this task never unlocks 'cooked'\n"),
      ("lock cooked\nunlock cooked", "wrong:11: 'cooked' is already locked\n"),
    ] {
      write_file("wrong", text + ending)
      expect run_command("plan wrong") == CommandResult { exit_code: 2, stderr }
    }
  })
}
