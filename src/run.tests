// The trace, the drawing and the totals. The rules that they show are tested in topics/.
import ./board { Task }
import ./samples { board_of, link, random_board }

pub fn report(board: Board, image: Image, ticks: Tick, traces: Bool) -> Text {
  var output = List<u8>()
  run(board, image, ticks, traces, bytes => output.extend(bytes))
  output.utf8_lossy()
}

pub fn with_alarm(ticks: Tick, statements: Str, traces: Bool = false) -> Text {
  board = board_of("lines 6; levels 4; peripheral rtc line 1; alarm rtc; {statements}")
  report(board, link(board), ticks, traces)
}

fn overloaded() -> Board {
  board_of("""
    lines 2; levels 2; peripheral pin line 0; fire pin at 0 every 1
    task a priority 2 on pin; start b; work 2
    task b priority 1; work 1
    """)
}

test "refused starts and missed firings are counted" {
  expect report(overloaded(), link(overloaded()), 5, false).ends_with("""
    Totals
      task  finished  ticks  starts refused  firings missed
      a            2      5               0               2
      b            0      0               2               0

    Deepest stack: 3 of 6 bytes.
    Same order: the controller and the reference agree on 18 events in 5 ticks.

    """)
}

test "a trace shows that a start sets a pending bit" {
  expect report(overloaded(), link(overloaded()), 1, true).starts_with("""
    Trace
      tick  mask  pending   controller                    reference
         0     0  0         pin fires                     pin fires
         0     2  -         a begins                      a begins
         0     2  1         start b                       start b
         0     2  1         a works 1                     a works 1


    """)
}

test "a long run is compared to its end, but only its beginning is drawn" {
  board = board_of("lines 1; levels 1; boot a; task a priority 1; work 9223372036854775807")
  output = report(board, link(board), Int.max_value(), false)
  expect output.starts_with("The first 200 ticks")
  expect output.ends_with("3 events in 9,223,372,036,854,775,807 ticks.\n")
}

test "events after the drawing ends are still counted" {
  output = report(overloaded(), link(overloaded()), 300, false)
  expect output.starts_with("The first 200 ticks") and output.contains("a          149    300")
}

// The words of each row that begins with this name, in the drawing and then in the totals.
pub fn rows_named(page: Str, name: Str) -> List<List<Str>> {
  page.lines().map(line => line.words().list()).filter(words => words.first() == name)
}

fn dropped_in(events: [Event], id: Size) -> Int {
  events.sum(e => if e is :cancelled(owner, count) and owner == id { count } else { 0 })
}

// One task's row of the drawing, with each mark counted afresh from all the events before it.
fn plain_marks(events: [Event], id: Size, task: Task) -> Text {
  var marks = ""
  for at, event in events {
    past = events[..at]
    recent = past[past.find_last_where(e => e is :cancelled(owner, _) and owner == id) else 0..]
    not_due = recent.count(
      e => e is :started(start) and start.task == id and start.after is not none
    ) - recent.count(e => e is :due(start) and start.task == id)
    starts =
      past.count(e => e is :started(start) and start.task == id) - dropped_in(past, id) - not_due
    firings = past.count(e => e is :fired(peripheral) and task.trigger == :handler(peripheral))
    locks = past.count(e => e is :locked(owner, _) and owner == id)
    unlocks = past.count(e => e is :unlocked(owner, _) and owner == id)
    mark = if event is :worked(running, _) and running == id {
      if locks > unlocks { "L" } else { "#" }
    } else {
      if starts + firings > past.count(e => e == :ended(id)) { "-" } else { "." }
    }

    marks.add(mark.repeat(event.ticks()))
  }

  marks
}

test "the drawing and the totals tell of every event, on any board" (seed: u64) {
  (board, ticks) = (random_board(seed), 40)
  image = link(board)
  var events = List<Event>()
  compare(board, image, ticks, (pair, _) => events.push(pair.reference))
  page = report(board, image, ticks, false)
  cancels = board.tasks.flat_map(task => copy task.steps).any(step => step is :cancel(_))
  for id, task in board.tasks {
    marks = plain_marks(events, id, task)
    finished = events.count(e => e == :ended(id))
    worked = marks.count("#") + marks.count("L")
    refused = events.count(e => e is :refused(start) and start.task == id)
    missed = events.count(e => e is :missed(peripheral) and task.trigger == :handler(peripheral))
    cancelled = if cancels { " {dropped_in(events, id)}" } else { "" }
    expect rows_named(page, task.name).map(words => words[1..].join(" "))
      == ["{marks} {marks}", "{finished} {worked} {refused} {missed}{cancelled}"]
  }
}
