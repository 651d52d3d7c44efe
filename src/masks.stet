// Masking levels. To lock something, a task raises the controller's mask to the level of the most
// urgent task that uses it. No other user can then begin, so nobody ever waits for a lock.
import ./board { Board, Task }
import ./controller { Level }
import ./plan { Plan }

pub spec fn locks(task: Task, shared: Int) -> Bool {
  any step in task.steps { step is :lock(locked) and locked == shared }
}

// Says that `mask` covers every task that locks the data, and is no higher than it has to be.
pub spec fn is_shared_mask(board: Board, plan: Plan, shared: Int, mask: Int) -> Bool {
  plan.levels.size == board.tasks.size
    and (every id, task in board.tasks {
      if locks(task, shared) { plan.levels[id] <= mask }
    })
    and (mask == 0
      or any id, task in board.tasks { locks(task, shared) and plan.levels[id] == mask })
}

// The mask for each piece of shared data.
pub fn shared_masks(board: Board, plan: Plan) -> List<Level> {
  require plan.levels.size == board.tasks.size

  claim result.size == board.shared.size
  claim every shared, mask in result { is_shared_mask(board, plan, shared, mask) }

  var masks = List<Level>.filled(board.shared.size, 0)
  for id, task in board.tasks { raise_for(edit masks, task, plan.levels[id]) }

  masks
}

fn raise_for(edit masks: List<Level>, task: Task, level: Level) {
  claim masks.size == (old masks).size
  claim every shared, before in old masks {
    masks[shared] == if locks(task, shared) { max(before, level) } else { before }
  }

  for step in task.steps {
    if step is :lock(locked) { masks[locked] = max(masks[locked], level) }
  }
}

spec fn starts_at(plan: Plan, task: Task, level: Int) -> Bool {
  any step in task.steps {
    step is :start(start) and plan.levels.get(start.task) == level
  }
}

// The alarm's level, if it starts a task of this level.
spec fn alarm_for(plan: Plan, level: Int) -> Int? {
  if any id, own in plan.levels { own == level and plan.delayed.get(id) == true } {
    plan.alarm_level
  } else {
    none
  }
}

// A dispatcher's queues are shared data too: it takes from them, and every task that starts one of
// its tasks adds to them, as the alarm does if one is delayed. This says that `mask` is the highest
// of their levels.
pub spec fn is_queue_mask(board: Board, plan: Plan, level: Int, mask: Int) -> Bool {
  plan.levels.size == board.tasks.size
    and mask >= level
    and (every id, task in board.tasks {
      if starts_at(plan, task, level) { plan.levels[id] <= mask }
    })
    and (if alarm_for(plan, level) is some(alarm) { alarm <= mask })
    and (mask == level
      or alarm_for(plan, level) == mask
      or any id, task in board.tasks { starts_at(plan, task, level) and plan.levels[id] == mask })
}

pub fn queue_mask(board: Board, plan: Plan, level: Level) -> Level {
  require plan.levels.size == board.tasks.size

  claim is_queue_mask(board, plan, level, result)

  var mask = level
  for id, task in board.tasks {
    for step in task.steps {
      if step is :start(start) and plan.levels[start.task] == level {
        mask = max(mask, plan.levels[id])
      }
    }
  }

  for id, own in plan.levels {
    if plan.alarm_level is some(alarm) and own == level and plan.delayed[id] {
      return max(mask, alarm)
    }
  }

  mask
}
