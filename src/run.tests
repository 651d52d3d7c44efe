import ./board { Task }
import ./samples { board_of, link, random_board, robot_text, weather }

fn report(board: Board, image: Image, ticks: Tick, traces: Bool) -> Text {
  var output = List<u8>()
  run(board, image, ticks, traces, bytes => output.extend(bytes))
  output.utf8_lossy()
}

fn overloaded() -> Board {
  board_of("""
    lines 2; levels 2; peripheral pin line 0; fire pin at 0 every 1
    task a priority 2 on pin; start b; work 2
    task b priority 1; work 1
    """)
}

test "refused starts and missed firings are counted" {
  expect report(overloaded(), link(overloaded()), 5, false).ends_with("""
    Totals
      task  finished  ticks  starts refused  firings missed
      a            2      5               0               2
      b            0      0               2               0

    Deepest stack: 3 of 6 bytes.
    Same order: the controller and the reference agree on 18 events in 5 ticks.

    """)
}

test "a trace shows that a start sets a pending bit" {
  expect report(overloaded(), link(overloaded()), 1, true).starts_with("""
    Trace
      tick  mask  pending   controller                    reference
         0     0  0         pin fires                     pin fires
         0     2  -         a begins                      a begins
         0     2  1         start b                       start b
         0     2  1         a works 1                     a works 1


    """)
}

test "wrong tables are reported at the first event that differs" {
  var image = link(weather())
  image.tables.masks[0] = 1
  message = report(weather(), image, 80, false) catch Divergence(e) {
    explain_divergence(weather(), e)
  }

  expect message == """
    The order differs at tick 15. That's a bug in irqplan, so don't use these tables.
      controller: sample begins
      reference:  record works 2
    """
}

test "the timeline shows a task waiting for a lock" {
  board = board_of("""
    lines 2; levels 2; peripheral pin line 0; shared x bytes 1; boot a; fire pin at 2
    task a priority 1; work 1; lock x; work 3; unlock x; work 1
    task b priority 2 on pin; work 1; lock x; work 1; unlock x
    """)

  expect report(board, link(board), 12, false).starts_with("""
    The first 12 ticks (# runs, L runs with a lock, - waits)
         controller    reference
         0         10  0         10
      a  #LLL--#.....  #LLL--#.....
      b  ..--#L......  ..--#L......

    """)
}

test "a long run is compared to its end, but only its beginning is drawn" {
  board = board_of("lines 1; levels 1; boot a; task a priority 1; work 9223372036854775807")
  output = report(board, link(board), Int.max_value(), false)
  expect output.starts_with("The first 200 ticks")
  expect output.ends_with("3 events in 9,223,372,036,854,775,807 ticks.\n")
}

test "events after the drawing ends are still counted" {
  output = report(overloaded(), link(overloaded()), 300, false)
  expect output.starts_with("The first 200 ticks") and output.contains("a          149    300")
}

// The words of each row that begins with this name, in the drawing and then in the totals.
fn rows_named(page: Str, name: Str) -> List<List<Str>> {
  page.lines().map(line => line.words().list()).filter(words => words.first() == name)
}

fn dropped_in(events: [Event], id: Size) -> Int {
  events.sum(e => if e is :cancelled(owner, count) and owner == id { count } else { 0 })
}

// One task's row of the drawing, with each mark counted afresh from all the events before it.
fn plain_marks(events: [Event], id: Size, task: Task) -> Text {
  var marks = ""
  for at, event in events {
    past = events[..at]
    recent = past[past.find_last_where(e => e is :cancelled(owner, _) and owner == id) else 0..]
    not_due = recent.count(
      e => e is :started(start) and start.task == id and start.after is not none
    ) - recent.count(e => e is :due(start) and start.task == id)
    starts =
      past.count(e => e is :started(start) and start.task == id) - dropped_in(past, id) - not_due
    firings = past.count(e => e is :fired(peripheral) and task.trigger == :handler(peripheral))
    locks = past.count(e => e is :locked(owner, _) and owner == id)
    unlocks = past.count(e => e is :unlocked(owner, _) and owner == id)
    mark = if event is :worked(running, _) and running == id {
      if locks > unlocks { "L" } else { "#" }
    } else {
      if starts + firings > past.count(e => e == :ended(id)) { "-" } else { "." }
    }

    marks.add(mark.repeat(event.ticks()))
  }

  marks
}

test "the drawing and the totals tell of every event, on any board" (seed: u64) {
  (board, ticks) = (random_board(seed), 40)
  image = link(board)
  var events = List<Event>()
  compare(board, image, ticks, (pair, _) => events.push(pair.reference))
  page = report(board, image, ticks, false)
  cancels = board.tasks.flat_map(task => copy task.steps).any(step => step is :cancel(_))
  for id, task in board.tasks {
    marks = plain_marks(events, id, task)
    finished = events.count(e => e == :ended(id))
    worked = marks.count("#") + marks.count("L")
    refused = events.count(e => e is :refused(start) and start.task == id)
    missed = events.count(e => e is :missed(peripheral) and task.trigger == :handler(peripheral))
    cancelled = if cancels { " {dropped_in(events, id)}" } else { "" }
    expect rows_named(page, task.name).map(words => words[1..].join(" "))
      == ["{marks} {marks}", "{finished} {worked} {refused} {missed}{cancelled}"]
  }
}

fn with_alarm(ticks: Tick, statements: Str, traces: Bool = false) -> Text {
  board = board_of("lines 6; levels 4; peripheral rtc line 1; alarm rtc; {statements}")
  report(board, link(board), ticks, traces)
}

test "a delay leaves the board free, and is drawn as waiting only once it's due" {
  output = with_alarm(30, """
    task blink priority 2; work 1; start blink after 6
    task crunch priority 1 stack 4; work 20
    boot blink after 3; boot crunch
    """)

  expect output == """
    The first 30 ticks (# runs, L runs with a lock, - waits)
              controller                      reference
              0         10        20          0         10        20
      blink   ...#......#......#......#.....  ...#......#......#......#.....
      crunch  ###-######-######-#####.......  ###-######-######-#####.......

    Totals
      task    finished  ticks  starts refused  firings missed
      blink          4      4               0               0
      crunch         1     20               0               0

    Deepest stack: 10 of 13 bytes.
    Same order: the controller and the reference agree on 30 events in 30 ticks.

    """
}

test "no lock holds the alarm back, and starts that are due together keep their order" {
  output = with_alarm(14, """
    shared bus bytes 2
    task boss priority 2; start a after 5; start b 7 after 3; work 1; start c after 2
    lock bus; work 4; start d; work 1; unlock bus
    task d priority 1; work 1
    task c priority 1; work 1
    task b priority 1 message 1; work 1
    task a priority 1; lock bus; work 1; unlock bus
    boot boss
    """)

  expect output == """
    The first 14 ticks (# runs, L runs with a lock, - waits)
            controller      reference
            0         10    0         10
      boss  #LLLLL........  #LLLLL........
      d     .....----#....  .....----#....
      c     ...----#......  ...----#......
      b     ...---#.......  ...---#.......
      a     .....---L.....  .....---L.....

    Totals
      task  finished  ticks  starts refused  firings missed
      boss         1      6               0               0
      d            1      1               0               0
      c            1      1               0               0
      b            1      1               0               0
      a            1      1               0               0

    Deepest stack: 7 of 11 bytes.
    Same order: the controller and the reference agree on 31 events in 14 ticks.

    """
}

test "delayed starts count against the limit, and may overtake each other" {
  output = with_alarm(16, """
    task send priority 1; start beep 1 after 10; start beep 2 after 4; start beep 3 after 1
    start beep 4; work 5; start beep 5; work 1
    task beep priority 2 limit 2 message 1; work 2
    boot send
    """)

  expect output == """
    The first 16 ticks (# runs, L runs with a lock, - waits)
            controller        reference
            0         10      0         10
      send  ####--#--#--....  ####--#--#--....
      beep  ....##.##.##....  ....##.##.##....

    Totals
      task  finished  ticks  starts refused  firings missed
      send         1      6               0               0
      beep         3      6               2               0

    Deepest stack: 7 of 10 bytes.
    Same order: the controller and the reference agree on 23 events in 16 ticks.

    """
}

test "the longest delay is exact while the alarm's count wraps" {
  output = with_alarm(196_606, """
    task slow priority 2; start slow after 65535; work 1
    task quick priority 1; start quick after 1000; work 2
    boot slow after 65535; boot quick
    """)

  expect output.ends_with("""
    Totals
      task   finished  ticks  starts refused  firings missed
      slow          2      3               0               0
      quick       197    394               0               0

    Deepest stack: 3 of 9 bytes.
    Same order: the controller and the reference agree on 1,199 events in 196,606 ticks.

    """)
}

test "a trace shows each delayed start, and the pending bit that it sets when it's due" {
  output =
    with_alarm(3, "task a priority 1 message 1; work 1; boot a 1 after 2; boot a 3 after 1", true)
  expect output.starts_with("""
    Trace
      tick  mask  pending   controller                    reference
         0     0  -         start a(1) after 2            start a(1) after 2
         0     0  -         start a(3) after 1: refused   start a(3) after 1: refused
         0     0  -         idle 2                        idle 2
         2     0  0         a(1) is due                   a(1) is due
         2     1  -         a(1) begins                   a(1) begins

    """)
}

test "a button is debounced, even if it bounces just as the start falls due" {
  output = with_alarm(40, """
    peripheral button line 0
    task press priority 2 on button; cancel settle; start settle after 5; work 1
    task settle priority 1 limit 2; work 2
    fire button at 1; fire button at 3; fire button at 6; fire button at 20; fire button at 25
    """)

  expect output == """
    The first 40 ticks (# runs, L runs with a lock, - waits)
              controller                                reference
              0         10        20        30          0         10        20        30
      press   .#.#..#.............#....#..............  .#.#..#.............#....#..............
      settle  ...........##.................##........  ...........##.................##........

    Totals
      task    finished  ticks  starts refused  firings missed  starts cancelled
      press          5      5               0               0                 0
      settle         2      4               0               0                 3

    Deepest stack: 3 of 9 bytes.
    Same order: the controller and the reference agree on 47 events in 40 ticks.

    """
}

test "a cancelled start frees its slot, splits nothing and takes no stack" {
  output = with_alarm(
    9,
    """
      task a priority 1; cancel b; start b after 2; start b after 3; cancel b; start b after 9; work 5
      task b priority 1 limit 2; work 1; boot a
      """,
    true,
  )

  expect output.contains("""
         0     1  -         cancel b: 0 dropped           cancel b: 0 dropped
         0     1  -         start b after 2               start b after 2
         0     1  -         start b after 3               start b after 3
         0     1  -         cancel b: 2 dropped           cancel b: 2 dropped
         0     1  -         start b after 9               start b after 9
         0     1  -         a works 5                     a works 5
         5     0  -         a ends                        a ends
         5     0  -         idle 4                        idle 4
    """)

  expect output.contains("Deepest stack: 3 of 6 bytes.")
}

test "a bounce at the very tick that the wait ends begins it again" {
  board = board_of(robot_text.replace("fire button at 3\n", ""))
  expect report(board, link(board), 24, false) == """
    The first 24 ticks (# runs, L runs with a lock, - waits)
              controller                reference
              0         10        20    0         10        20
      press   .#....#.................  .#....#.................
      settle  ...........#............  ...........#............
      beep    ..............##..##....  ..............##..##....
      drive   #-####-####-##--##--####  #-####-####-##--##--####

    Totals
      task    finished  ticks  starts refused  firings missed  starts cancelled
      press          2      2               0               0                 0
      settle         1      1               0               0                 1
      beep           2      4               0               0                 0
      drive          1     17               0               0                 0

    Deepest stack: 11 of 17 bytes.
    Same order: the controller and the reference agree on 38 events in 24 ticks.

    """
}

test "a timeout that's cancelled as it falls due never runs, and leaves nothing pending" {
  statements = """
    task ask priority 2; start timeout after 5; work 5; cancel timeout
    task timeout priority 1; work 1
    boot ask
    """

  expect with_alarm(12, statements, traces: true) == """
    Trace
      tick  mask  pending   controller                    reference
         0     0  2         start ask                     start ask
         0     2  -         ask begins                    ask begins
         0     2  -         start timeout after 5         start timeout after 5
         0     2  -         ask works 5                   ask works 5
         5     2  0         timeout is due                timeout is due
         5     2  -         cancel timeout: 1 dropped     cancel timeout: 1 dropped
         5     0  -         ask ends                      ask ends
         5     0  -         idle 7                        idle 7

    The first 12 ticks (# runs, L runs with a lock, - waits)
               controller    reference
               0         10  0         10
      ask      #####.......  #####.......
      timeout  ............  ............

    Totals
      task     finished  ticks  starts refused  firings missed  starts cancelled
      ask             1      5               0               0                 0
      timeout         0      0               0               0                 1

    Deepest stack: 6 of 9 bytes.
    Same order: the controller and the reference agree on 8 events in 12 ticks.

    """
}

test "a cancel frees the slots of plain, due and delayed starts, and leaves the others in order" {
  statements = """
    task boss priority 2; start log 1; start beep 2 after 1; work 2
    start log 3; start beep 4; start beep 5 after 9; start log 6; cancel beep
    start beep 7; start beep 8 after 1; start beep 9; work 1
    task log priority 1 limit 3 message 1; work 1
    task beep priority 1 limit 3 message 1; work 1
    boot boss
    """

  expect with_alarm(14, statements, traces: true) == """
    Trace
      tick  mask  pending   controller                    reference
         0     0  2         start boss                    start boss
         0     2  -         boss begins                   boss begins
         0     2  0         start log(1)                  start log(1)
         0     2  0         start beep(2) after 1         start beep(2) after 1
         0     2  0         boss works 1                  boss works 1
         1     2  0         beep(2) is due                beep(2) is due
         1     2  0         boss works 1                  boss works 1
         2     2  0         start log(3)                  start log(3)
         2     2  0         start beep(4)                 start beep(4)
         2     2  0         start beep(5) after 9         start beep(5) after 9
         2     2  0         start log(6)                  start log(6)
         2     2  0         cancel beep: 3 dropped        cancel beep: 3 dropped
         2     2  0         start beep(7)                 start beep(7)
         2     2  0         start beep(8) after 1         start beep(8) after 1
         2     2  0         start beep(9)                 start beep(9)
         2     2  0         boss works 1                  boss works 1
         3     2  0         beep(8) is due                beep(8) is due
         3     0  0         boss ends                     boss ends
         3     1  0         log(1) begins                 log(1) begins
         3     1  0         log works 1                   log works 1
         4     0  0         log ends                      log ends
         4     1  0         log(3) begins                 log(3) begins
         4     1  0         log works 1                   log works 1
         5     0  0         log ends                      log ends
         5     1  0         log(6) begins                 log(6) begins
         5     1  0         log works 1                   log works 1
         6     0  0         log ends                      log ends
         6     1  0         beep(7) begins                beep(7) begins
         6     1  0         beep works 1                  beep works 1
         7     0  0         beep ends                     beep ends
         7     1  0         beep(9) begins                beep(9) begins
         7     1  0         beep works 1                  beep works 1
         8     0  0         beep ends                     beep ends
         8     1  -         beep(8) begins                beep(8) begins
         8     1  -         beep works 1                  beep works 1
         9     0  -         beep ends                     beep ends
         9     0  -         idle 5                        idle 5

    The first 14 ticks (# runs, L runs with a lock, - waits)
            controller      reference
            0         10    0         10
      boss  ###...........  ###...........
      log   ---###........  ---###........
      beep  .-----###.....  .-----###.....

    Totals
      task  finished  ticks  starts refused  firings missed  starts cancelled
      boss         1      3               0               0                 0
      log          3      3               0               0                 0
      beep         3      3               0               0                 3

    Deepest stack: 6 of 10 bytes.
    Same order: the controller and the reference agree on 37 events in 14 ticks.

    """
}

const polling: Str =
  "peripheral button line 0; boot poll; task poll priority 1; work 1; start poll after 10"

test "a handler of its own priority stops a task that repeats itself, even as it falls due" {
  stop = "task stop priority 1 on button; cancel poll; work 1"
  expect with_alarm(30, "{polling}; {stop}; fire button at 11") == """
    The first 30 ticks (# runs, L runs with a lock, - waits)
            controller                      reference
            0         10        20          0         10        20
      poll  #.............................  #.............................
      stop  ...........#..................  ...........#..................

    Totals
      task  finished  ticks  starts refused  firings missed  starts cancelled
      poll         1      1               0               0                 1
      stop         1      1               0               0                 0

    Deepest stack: 3 of 6 bytes.
    Same order: the controller and the reference agree on 13 events in 30 ticks.

    """
}

test "a run that has begun isn't cancelled, and the start that it makes afterward stands" {
  stop = "task stop priority 2 on button; cancel poll; work 1"
  expect with_alarm(30, "{polling}; {stop}; fire button at 12") == """
    The first 30 ticks (# runs, L runs with a lock, - waits)
            controller                      reference
            0         10        20          0         10        20
      poll  #..........#-..........#......  #..........#-..........#......
      stop  ............#.................  ............#.................

    Totals
      task  finished  ticks  starts refused  firings missed  starts cancelled
      poll         3      3               0               0                 0
      stop         1      1               0               0                 0

    Deepest stack: 6 of 9 bytes.
    Same order: the controller and the reference agree on 23 events in 30 ticks.

    """
}

test "a cancel from its own priority stops a task that repeats itself, whenever it comes" {
  stop = each(
    "task stop priority 1 on button",
    "task press priority 2 on button; start stop; work 1; task stop priority 1",
  )

  tick = each(0..=24)
  output = with_alarm(40, "{polling}; {stop}; cancel poll; work 1; fire button at {tick}")
  (poll_marks, stop_marks) = (rows_named(output, "poll")[0][1], rows_named(output, "stop")[0][1])
  expect stop_marks.find('#') is some(at) and poll_marks[at..] == ".".repeat(40 - at)
}

test "a cancel drops the starts behind a run that has begun, whether it's preempted or running" {
  output = with_alarm(8, """
    task a priority 1 limit 2; start a; start b; work 1; start a; start a after 9; cancel a; work 1
    task b priority 2; cancel a; work 2
    boot a
    """)

  expect rows_named(output, "a").map(words => words[1..].join(" "))
    == ["--##.... --##....", "1 2 0 0 3"]
}
