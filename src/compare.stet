// Runs the tables and the reference scheduler in step, on the same inputs.
import ./board { Board, Tick }
import ./image { Image }
import ./machine { Machine }
import ./reference { Reference }
import ./validity { is_valid }
import ./world { Event, World }

// What the two sides did with one input.
pub data Pair { tick: Tick, controller: Event, reference: Event }

pub data Divergence { pair: Pair }

// Shows each pair to `observe`, with the machine as it is afterward. It stops at the first pair
// that differs, which would be a bug in this program.
pub fn compare<E>(board: Board, image: Image, ticks: Tick, observe: fn(Pair, Machine) fails E) {
  proved require is_valid(board)

  var world = World(board, ticks), machine = Machine(board, image), reference = Reference(board)
  while world.next() is some(input) {
    invariant world.board == board and reference.board == board and reference.is_in_step()

    pair = Pair {
      tick: world.now,
      controller: machine.apply(input),
      reference: reference.apply(input),
    }

    observe(pair, machine)
    if pair.controller != pair.reference { fail Divergence { pair } }
    world.advance(pair.reference)
  }
}
