// Maps a board's tasks onto the controller's levels and spare lines.
import ./board { Board, Priority, Task }
import ./controller { Level, Line }
import ./validity { any_delays, delays, is_delayed }

// The started tasks of one level share a dispatcher, which takes over a spare line.
pub data Dispatcher { level: Level, line: Line }

pub data Plan {
  levels: List<Level>,  // by task
  dispatchers: List<Dispatcher>,
  delayed: List<Bool>,  // by task, whether any of its starts is delayed
  alarm_level: Level?,  // It's none if no start is delayed.
}

pub data Shortage { of_levels: Bool, of_lines: Bool }

// The tasks' different priorities, lowest first.
pub fn priorities(tasks: [Task]) -> List<Priority> {
  claim every i in 0..result.size {
    every j in 0..i { result[j] < result[i] }
  }

  claim every task in tasks { result.has(task.priority) }
  claim every priority in result {
    any task in tasks { task.priority == priority }
  }

  var found = Set<Priority>()
  for task in tasks { found.add(task.priority) }
  found.keys().sorted()
}

pub fn started_tasks(board: Board) -> List<Task> {
  claim result == board.tasks.filter(task => task.trigger is :started(_))

  board.tasks.filter(task => task.is_started())
}

// For each task, whether a boot or a step delays one of its starts.
pub fn delayed_tasks(board: Board) -> List<Bool> {
  claim result.size == board.tasks.size
  claim every id, found in result { found == is_delayed(board, id) }

  var delayed = List.filled(board.tasks.size, false)
  for done, start in board.boot {
    invariant every id, found in delayed {
      found == any boot in board.boot[..done] { delays(boot, id) }
    }

    if start.after is not none { delayed[start.task] = true }
  }

  for task in board.tasks { mark_delayed(edit delayed, task) }

  delayed
}

fn mark_delayed(edit delayed: List<Bool>, task: Task) {
  claim delayed.size == (old delayed).size
  claim every id, before in old delayed { delayed[id] == (before or any_delays(task.steps, id)) }

  for step in task.steps {
    if step is :start(start) and start.after is not none { delayed[start.task] = true }
  }
}

pub spec fn is_spare(board: Board, line: Int) -> Bool {
  0 <= line < board.lines and every peripheral in board.peripherals { peripheral.line != line }
}

pub fn spare_lines(board: Board) -> List<Line> {
  claim every i in 0..result.size {
    every j in 0..i { result[j] < result[i] }
  }

  claim every line in result { is_spare(board, line) }
  claim every line in 0..board.lines {
    if is_spare(board, line) { result.has(line) }
  }

  var spare = List<Line>()
  for line in 0..board.lines {
    if board.peripherals.all(peripheral => peripheral.line != line) { spare.push(line) }
  }

  spare
}

// A priority's level is its rank, so gaps between priorities cost nothing.
fn level_for_priority(ranked: [Priority], priority: Priority) -> Level {
  claim 1 <= result <= ranked.size and ranked[result - 1] == priority

  1 + (ranked.find(priority) else panic("every task's priority is ranked"))
}

// Every task has one of the board's levels, and priorities are neither merged nor swapped.
pub spec fn Plan.keeps_priorities(self, board: Board) -> Bool {
  @levels.size == board.tasks.size
    and (every level in @levels { 1 <= level <= board.levels })
    and every a, first in board.tasks {
      every b, second in board.tasks {
        (first.priority < second.priority) == (@levels[a] < @levels[b])
      }
    }
}

// No peripheral loses its line, and no line or level has two dispatchers.
pub spec fn Plan.uses_spare_lines(self, board: Board) -> Bool {
  (every dispatcher in @dispatchers { is_spare(board, dispatcher.line) })
    and every a, first in @dispatchers {
      every b, second in @dispatchers {
        if a < b { first.line < second.line and first.level < second.level }
      }
    }
}

// The alarm has a level just if a start is delayed, and the board has it, above every task's.
pub spec fn Plan.serves_delays(self, board: Board) -> Bool {
  @delayed.size == board.tasks.size
    and (every id, found in @delayed { found == is_delayed(board, id) })
    and (@alarm_level is not none) == @delayed.has(true)
    and if @alarm_level is some(alarm) {
      alarm <= board.levels and every level in @levels { level < alarm }
    }
}

// The plan has all that, and every task that can be started has a dispatcher at its level.
pub spec fn Plan.suits(self, board: Board) -> Bool {
  @keeps_priorities(board)
    and @uses_spare_lines(board)
    and @serves_delays(board)
    and every id, task in board.tasks {
      if task.trigger is :started(_) {
        any dispatcher in @dispatchers { dispatcher.level == @levels[id] }
      }
    }
}

pub fn Plan.of(board: Board) -> Plan {
  // It's refused exactly when something is short, and says what.
  spec is_any_delayed = any id in 0..board.tasks.size { is_delayed(board, id) }
  spec too_few_levels = priorities(board.tasks).size + Int(is_any_delayed) > board.levels
  spec too_few_lines = priorities(started_tasks(board)).size > spare_lines(board).size
  claim if too_few_levels or too_few_lines {
    fails Shortage { of_levels, of_lines }
      and of_levels == too_few_levels
      and of_lines == too_few_lines
  } else {
    succeeds
  }

  claim if succeeds { result.suits(board) }

  // No dispatcher takes up a line and a queue for nothing.
  claim if succeeds {
    every dispatcher in result.dispatchers {
      any id, task in board.tasks {
        task.trigger is :started(_) and result.levels[id] == dispatcher.level
      }
    }
  }

  ranked = priorities(board.tasks)
  dispatched = priorities(started_tasks(board))
  spare = spare_lines(board)
  delayed = delayed_tasks(board)
  needs_alarm = delayed.has(true)
  shortage = Shortage {
    of_levels: ranked.size + Int(needs_alarm) > board.levels,
    of_lines: dispatched.size > spare.size,
  }

  if shortage.of_levels or shortage.of_lines { fail shortage }

  levels = board.tasks.map(task => level_for_priority(ranked, task.priority))
  dispatchers = List.filled_by(dispatched.size, at => {
    Dispatcher { level: level_for_priority(ranked, dispatched[at]), line: spare[at] }
  })

  Plan {
    levels,
    dispatchers,
    delayed,
    alarm_level: if needs_alarm { ranked.size + 1 } else { none },
  }
}
