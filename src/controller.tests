// Accepts interrupts until there are none, as if each handler returned at once.
fn Controller.drain(edit self) -> List<u16> {
  var vectors = List<u16>()
  mask = @mask
  while @winner() is some(interrupt) {
    vectors.push(@accept(interrupt))
    @mask = mask
  }

  vectors
}

test "lines go by level, then by the tie bit, then by number" {
  var controller = Controller()
  for (line, level, wins_ties) in [(0, 1, true), (1, 2, false), (2, 2, false), (63, 2, true)] {
    controller.enable(line, priority_register(level, wins_ties), u16(100 + line))
    controller.pend(line)
  }

  expect controller.drain() == [163, 101, 102, 100]
}

test "the tie bit doesn't interrupt a handler of the same level" {
  var controller = Controller()
  controller.enable(0, priority_register(3, false), 10)
  controller.enable(1, priority_register(3, true), 11)
  controller.pend(0)
  expect controller.winner() is some(first) and controller.accept(first) == 10
  controller.pend(1)
  expect controller.winner() is none
  controller.mask = 2
  expect controller.drain() == [11]
}

test "the arbiter agrees with a sort" (settings: List<(Line, u8)>, pending: u64, mask: Level) {
  var controller = Controller(), registers = Map<Line, u8>()
  for (line, priority) in settings {
    controller.enable(line, priority, u16(line))
    registers[line] = priority
  }

  var expected = List<(Int, u16)>()
  for line in 0..64 {
    if ((pending >> line) & 1) == 0 { continue }
    controller.pend(line)
    priority = registers.get(line) else continue
    if priority / 2 > mask { expected.push((-Int(priority), u16(line))) }
  }

  controller.mask = mask
  expect controller.drain() == expected.sorted().map(pair => pair.1)
}
