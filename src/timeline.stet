// Draws the beginning of a run, with a row for each task and a column for each tick.
import ./board { Board }
import ./columns { columns }
import ./world { Event }

const band_ticks = 40
const drawn_ticks = 5 * band_ticks

type Row { marks: Text = "", waiting: Int = 0, has_begun: Bool = false, locks: Int = 0 }

// One side's picture, made from that side's events alone.
pub type Timeline { rows: List<Row>, ticks: Size = 0 }

pub fn Timeline.new(board: Board) -> Timeline {
  Timeline { rows: List.filled(board.tasks.size, Row {}) }
}

fn Row.mark(self, is_running: Bool) -> u8 {
  if is_running {
    return if @locks > 0 { 'L' } else { '#' }
  }

  if @has_begun or @waiting > 0 { '-' } else { '.' }
}

pub fn Timeline.add(edit self, board: Board, event: Event) {
  if @ticks == drawn_ticks { return }
  match event {
    :fired(peripheral) => {
      task = board.handler_of(peripheral) else panic("a firing with no handler is ignored")
      @rows[task].waiting += 1
    }
    :started(start) | :due(start) => if start.after is none { @rows[start.task].waiting += 1 }
    :cancelled(task, _) => @rows[task].waiting = 0
    :began(start) => {
      @rows[start.task].waiting -= 1
      @rows[start.task].has_begun = true
    }
    :ended(task) => @rows[task].has_begun = false
    :locked(task, _) => @rows[task].locks += 1
    :unlocked(task, _) => @rows[task].locks -= 1
    :worked(task, ticks) => @draw(task, ticks)
    :idled(ticks) => @draw(none, ticks)
    :refused(_) | :missed(_) | :ignored(_) => {}
  }
}

fn Timeline.draw(edit self, running: Int?, ticks: Int) {
  shown = min(ticks, drawn_ticks - @ticks)
  for task, edit row in @rows {
    for _ in 0..shown { row.marks.push(row.mark(running == task)) }
  }

  @ticks += shown
}

pub fn side_by_side(board: Board, controller: Timeline, reference: Timeline) -> Text {
  require controller.ticks == reference.ticks

  var rows = List<List<Text>>()
  for from in 0..controller.ticks by band_ticks {
    to = min(from + band_ticks, controller.ticks)
    var ruler = ""
    for tick in from..to by 10 { ruler = ruler.pad_end(tick - from) + "{tick}" }
    if from > 0 { rows.push([]) }
    rows.push(["", ruler, ruler])
    for id, task in board.tasks {
      rows.push([
        task.name,
        controller.rows[id].marks[from..to],
        reference.rows[id].marks[from..to],
      ])
    }
  }

  """
    The first {controller.ticks.with_noun("tick")} (# runs, L runs with a lock, - waits)
    {columns("|controller|reference", rows)}
    """
}
