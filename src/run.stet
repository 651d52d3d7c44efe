// Reports on a run of the tables beside the reference scheduler.
import ./board { Board, Tick }
import ./columns { columns }
import ./compare { Divergence, Pair, compare }
import ./controller { Controller }
import ./image { Image }
import ./linkage { is_runnable }
import ./timeline { Timeline, side_by_side }
import ./world { Event }

type Totals {
  finished: Int = 0,
  ticks: Int = 0,
  refused: Int = 0,
  missed: Int = 0,
  cancelled: Int = 0,
}

fn count(edit totals: [Totals], board: Board, event: Event) {
  match event {
    :ended(task) => totals[task].finished += 1
    :worked(task, ticks) => totals[task].ticks += ticks
    :refused(start) => totals[start.task].refused += 1
    :cancelled(task, dropped) => totals[task].cancelled += dropped
    :missed(peripheral) => {
      task = board.handler_of(peripheral) else panic("only a handler can miss a firing")
      totals[task].missed += 1
    }
    else => {}
  }
}

fn totals_table(board: Board, totals: [Totals]) -> Text {
  cancels = board.tasks.any(task => task.steps.any(step => step is :cancel(_)))
  var rows = List<List<Text>>()
  for id, task in board.tasks {
    Totals { finished, ticks, refused, missed, cancelled } = totals[id]
    var row: List<Text> = [task.name, "{finished}", "{ticks}", "{refused}", "{missed}"]
    if cancels { row.push("{cancelled}") }
    rows.push(row)
  }

  last = if cancels { "|>starts cancelled" } else { "" }
  columns("task|>finished|>ticks|>starts refused|>firings missed{last}", rows)
}

// A trace is printed as it's made, so its columns have fixed widths.
fn trace_line(tick: Str, mask: Str, pending: Str, controller: Str, reference: Str) -> Text {
  registers = "{mask.pad_start(4)}  {pending.pad_end(8)}"
  "{tick.pad_start(6)}  {registers}  {controller.pad_end(28)}  {reference}\n"
}

fn trace_pair(board: Board, pair: Pair, controller: Controller) -> Text {
  var pending = List<Text>()
  for line in 0..board.lines {
    if controller.is_pending(line) { pending.push("{line}") }
  }

  trace_line(
    "{pair.tick}",
    "{controller.mask}",
    if pending.is_empty() { "-" } else { pending.join(",") },
    pair.controller.describe(board),
    pair.reference.describe(board),
  )
}

pub fn run<E>(board: Board, image: Image, ticks: Tick, traces: Bool, print: fn([u8]) fails E) {
  proved require is_runnable(board, image)

  var totals = List.filled(board.tasks.size, Totals {}), events = 0, stack = 0
  var controller = Timeline(board), reference = Timeline(board)
  if traces {
    print("Trace\n" + trace_line("tick", "mask", "pending", "controller", "reference"))
  }

  compare(board, image, ticks, (pair, machine) => {
    if traces { print(trace_pair(board, pair, machine.controller)) }
    controller.add(board, pair.controller)
    reference.add(board, pair.reference)
    count(edit totals, board, pair.controller)
    events += 1
    stack = machine.most_stack_used()
  })

  if traces { print("\n") }
  print("""
    {side_by_side(board, controller, reference)}
    Totals
    {totals_table(board, totals)}
    Deepest stack: {stack.with_commas()} of {image.layout.stack_top().with_noun("byte")}.
    Same order: the controller and the reference agree on {events.with_noun("event")} in {ticks.with_noun("tick")}.

    """)
}

pub fn explain_divergence(board: Board, divergence: Divergence) -> Text {
  Pair { tick, controller, reference } = divergence.pair
  """
    The order differs at tick {tick}. That's a bug in irqplan, so don't use these tables.
      controller: {controller.describe(board)}
      reference:  {reference.describe(board)}
    """
}
