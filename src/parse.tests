import ./samples { weather_text }

fn complaint(text: Str) -> Text {
  _ = parse(text) catch mistake { return "{mistake.line_number else 0}: {mistake.message}" }
  "accepted"
}

// The lines under test come first, separated by "; ".
fn with_board(lines: Str) -> Text {
  rest = "lines 4; levels 2; peripheral pin line 1; shared x bytes 1; shared y bytes 1"
  complaint("{lines}; {rest}".replace("; ", "\n"))
}

test "the weather station is read" {
  board = parse(weather_text)
  expect (board.lines, board.levels, board.ram) == (8, 4, 160)
  expect board.peripherals[2] == Peripheral { name: "watchdog", line: 3 }
  expect board.shared[1] == Shared { name: "history", bytes: 24 }
  expect board.tasks[1].trigger == :handler(1)
  expect board.tasks[1].steps == [:work(1), :start(Start { task: 4, message: 7 })]
  expect board.tasks[2].trigger == :started(Inbox { limit: 1, message_bytes: 0 })
  expect board.tasks[4] == Task {
    name: "report",
    priority: 10,
    trigger: :started(Inbox { limit: 2, message_bytes: 2 }),
    stack_bytes: 16,
    steps: [:lock(1), :work(2), :unlock(1), :work(5)],
  }

  expect board.boot == [Start { task: 4, message: 1 }]
  expect board.firings[0] == Firing { peripheral: 0, first: 2, period: 12 }
  expect board.firings[1] == Firing { peripheral: 1, first: 21, period: none }
}

test complaint {
  ""                                         => "0: 'lines N' is missing"
  "lines 1"                                  => "0: 'levels N' is missing"
  "\u{feff}lines 1\r\n\tlevels 1 # fine\r\n" => "accepted"
  "lines 65"                                 => "1: 'lines' needs a number from 0 to 64, not '65'"
  "lines 1\nlevels"                          => "2: 'levels' needs a number from 0 to 127"
  "lines 1\nlines 1"                         => "2: 'lines' is given twice"
  "lines 1 2"                                => "1: unexpected '2'; the form is: lines N"
  "lines 0\nlevels 0\nperipheral p line 0"   => "3: the board has no lines"
}

test with_board {
  "sleep 1"                                         => "1: unknown statement 'sleep'"
  "ram 9; work 1"                                   => "2: 'work' belongs below a task"
  "peripheral p line 4"                             => "1: 'line' needs a number from 0 to 3, not '4'"
  "peripheral p line 1"                             => "4: line 1 already belongs to 'p'"
  "shared x bytes 2"                                => "5: shared data 'x' is declared twice"
  "task a.b"                                        => "1: 'task' needs a name made of letters, digits, _ and -, not 'a.b'"
  "task a 1"                                        => "1: 'a' needs 'priority' after it, not '1'"
  "task a priority 1"                               => "1: this task needs a 'work' step, since no code runs in no time"
  "task a priority 1 limit 0"                       => "1: 'limit' needs a number from 1 to 65535, not '0'"
  "task a priority 1 on pan"                        => "1: there's no peripheral named 'pan'"
  "task a priority 1 on pin; task b priority 2 on pin" => "2: 'a' already handles that peripheral"
  "task a priority 1 on pin; start a"               => "2: only its peripheral can start 'a'"
  "task a priority 1; start a 0"                    => "2: 'a' takes no message"
  "task a priority 1 message 1; start a 256"        => "2: 'a' needs a number from 0 to 255, not '256'"
  "task a priority 1 message 9; start a 18446744073709551615; work 1" => "accepted"
  "task a priority 1; lock x; lock x"               => "3: 'x' is already locked"
  "task a priority 1; lock x; lock y; unlock x"     => "1: this task never unlocks 'y'"
  "task a priority 1; lock x; lock y; unlock x; unlock y; work 1" => "accepted"
  "task a priority 1; lock x; lock y; unlock x; unlock x" => "5: 'x' isn't locked"
  "task a priority 1; lock x; lock y; unlock x; lock y" => "5: 'y' is already locked"
  "task a priority 1; lock x; lock y; unlock x; lock x" => "1: this task never unlocks 'x'"
  "task a priority 1; lock z; lock x; lock y; unlock z; shared z bytes 1" => "1: this task never unlocks 'y'"
  "task a priority 1; lock y; unlock x"             => "3: 'x' isn't locked"
  "task a priority 1; unlock x"                     => "2: 'x' isn't locked"
  "task a priority 1; lock x; work 1"               => "1: this task never unlocks 'x'"
  "alarm pin"                                       => "accepted"
  "alarm pin stack 0"                               => "accepted"
  "alarm pin stack"                                 => "1: 'stack' needs a number from 0 to 65535"
  "alarm pin stack -1"                              => "1: 'stack' needs a number from 0 to 65535, not '-1'"
  "alarm pin stack 65536"                           => "1: 'stack' needs a number from 0 to 65535, not '65536'"
  "alarm pin 6"                                     => "1: unexpected '6'; the form is: alarm PERIPHERAL [stack BYTES]"
  "alarm stack stack 1; peripheral stack line 0"    => "accepted"
  "alarm pan"                                       => "1: there's no peripheral named 'pan'"
  "alarm pin; alarm pin"                            => "2: 'alarm' is given twice"
  "alarm pin; task a priority 1 on pin; work 1"     => "2: 'pin' is the alarm, so it can't have a handler"
  "fire pin at 1; alarm pin"                        => "1: 'pin' is the alarm, so it can't have a 'fire'"
  "task a priority 1; work 1; start a after 1"      => "3: 'after' needs an alarm; add 'alarm PERIPHERAL'"
  "boot a after 1; task a priority 1; work 1"       => "1: 'after' needs an alarm; add 'alarm PERIPHERAL'"
  "alarm pin; task a priority 1; start a after 0"   => "3: 'after' needs a number from 1 to 65535, not '0'"
  "alarm pin; task a priority 1; start a after"     => "3: 'after' needs a number from 1 to 65535"
  "alarm pin; task a priority 1; start a 0 after 1" => "3: 'a' takes no message"
  "alarm pin; task a priority 1 message 1; start a after 1 2" => "3: unexpected '2'; the form is: start TASK [MESSAGE] [after TICKS]"
  "alarm pin; task after priority 1; work 1; start after; boot after after 65535" => "accepted"
  "task a priority 1; work 1; cancel b"             => "3: there's no task named 'b'"
  "alarm pin; task a priority 1; start a; cancel a; work 1" => "4: nothing delays 'a', so there's nothing to cancel"
  "task a priority 1 on pin; work 1; cancel a"      => "3: nothing delays 'a', so there's nothing to cancel"
  "task a priority 1; cancel a; work 1; boot a after 1; alarm pin" => "accepted"
}

test "a comment that ends in a lone CR doesn't swallow the next statement" {
  expect complaint("lines 2\nlevels 1\n# the serial port\rperipheral uart line 0\n")
    == "3: there's a stray line break (U+000D); lines have to end with LF or CR LF"
}

test "a step belongs to the nearest task above it, even if its own is commented out" {
  board = parse(weather_text.replace("task request", "# task request"))
  expect board.tasks.map(task => task.name) == ["tick", "sample", "record", "report"]
  expect board.tasks[0].steps == [
    :start(Start { task: 1, message: 0 }),
    :work(1),
    :work(1),
    :start(Start { task: 3, message: 7 }),
  ]
}
