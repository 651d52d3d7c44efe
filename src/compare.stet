// Runs the tables and the reference scheduler in step, on the same inputs.
import ./board { Board, Tick }
import ./image { Image }
import ./linkage { is_runnable }
import ./machine { Machine }
import ./reference { Reference }
import ./world { Event, World }

// What the two sides did with one input.
pub data Pair { tick: Tick, controller: Event, reference: Event }

pub data Divergence { pair: Pair }

// Shows each pair to `observe`, with the machine as it is afterward. It stops at the first pair
// that differs. That's proved not to happen, but it's cheap to check, and tests damage the tables.
pub fn compare<E>(board: Board, image: Image, ticks: Tick, observe: fn(Pair, Machine) fails E) {
  proved require is_runnable(board, image)

  // The tables and the reference give the same events, in the same order, on every board.
  claim never fails Divergence { .. }

  // The run isn't cut short: it goes on until the clock reaches `ticks`.
  claim before World.new(_, end) { end == ticks }
  claim if succeeds { last World.next returned none }

  var world = World(board, ticks), machine = Machine(board, image), reference = Reference(board)
  while world.next() is some(input) {
    // Both sides stand for the same Schedule, so the rules give them the same event.
    invariant world.board == board and reference.board == board and reference.is_in_step()
    invariant machine.board == board
      and machine.is_in_step()
      and machine.schedule == reference.schedule

    // The rules time a delay by the same clock that the events are stamped with.
    invariant reference.schedule.now == world.now

    pair = Pair {
      tick: world.now,
      controller: machine.apply(input),
      reference: reference.apply(input),
    }

    observe(pair, machine)
    if pair.controller != pair.reference { fail Divergence { pair } }
    world.advance(pair.reference)
  }
}
