// Both schedulers are driven by one World, so comparing them can't show a mistake in it.
import ./board { Firing }

type Soon = Int where 0 <= it <= 30
type Often = Int where 1 <= it <= 30

// What should fire, and when, found by looking at every tick.
fn plain_firings(firings: [Firing], end: Tick) -> List<(Int, Input)> {
  var inputs = List<(Int, Input)>()
  for tick in 0..end {
    for Firing { peripheral, first, period } in firings {
      repeats = period is some(ticks) and tick > first and (tick - first) % ticks == 0
      if tick == first or repeats { inputs.push((tick, :fire(peripheral))) }
    }
  }

  inputs
}

test "boots come first, and peripherals fire on time and before any task moves" (
  times: List<(Soon, Often?)>,
  end: Often,
  stride: Often,
) {
  boot = [Start { task: 1, message: 7 }, Start { task: 0, message: 8 }]
  firings = List.filled_by(times.size, at => Firing {
    peripheral: at % 3,
    first: times[at].0,
    period: times[at].1.map(ticks => Ticks(ticks)),
  })

  board = Board { lines: 0, levels: 0, ram: 0, boot, firings }

  var world = World(board, end), inputs = List<(Int, Input)>(), last_move = -1
  while world.next() is some(input) {
    if input is :run(most) {
      last_move = world.now
      world.advance(:worked(0, min(most, stride)))
    } else {
      expect world.now > last_move
      inputs.push((world.now, input))
    }
  }

  expect world.now == end
  expect inputs[..2] == [(0, :boot(boot[0])), (0, :boot(boot[1]))]
  expect inputs[2..] == plain_firings(firings, end)
}
