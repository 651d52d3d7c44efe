// The order of tasks, on whole boards. src/reference.tests has more stories, and src/machine.tests
// audits the order on random boards.
import server/scenarios { CommandResult, run_command, write_file }
import ../main { with_tool }

test "among equals, handlers go first, by line, and each waits only once" with scenarios {
  with_tool(() => {
    text = """
      lines 4
      levels 1
      peripheral uart line 2
      peripheral pin line 1
      peripheral watchdog line 0
      task log priority 1
        work 1
      task read priority 1 on uart
        work 1
      task press priority 1 on pin
        work 2
      boot log
      fire uart at 0
      fire pin at 0
      fire uart at 1
      fire watchdog at 1
      """

    stdout = """
      Trace
        tick  mask  pending   controller                    reference
           0     0  3         start log                     start log
           0     0  2,3       uart fires                    uart fires
           0     0  1,2,3     pin fires                     pin fires
           0     1  2,3       press begins                  press begins
           0     1  2,3       press works 1                 press works 1
           1     1  2,3       uart fires: missed            uart fires: missed
           1     1  2,3       watchdog fires: no handler    watchdog fires: no handler
           1     1  2,3       press works 1                 press works 1
           2     0  2,3       press ends                    press ends
           2     1  3         read begins                   read begins
           2     1  3         read works 1                  read works 1
           3     0  3         read ends                     read ends
           3     1  -         log begins                    log begins
           3     1  -         log works 1                   log works 1
           4     0  -         log ends                      log ends
           4     0  -         idle 2                        idle 2

      The first 6 ticks (# runs, L runs with a lock, - waits)
               controller  reference
               0           0
        log    ---#..      ---#..
        read   --#...      --#...
        press  ##....      ##....

      Totals
        task   finished  ticks  starts refused  firings missed
        log           1      1               0               0
        read          1      1               0               1
        press         1      2               0               0

      Deepest stack: 3 of 3 bytes.
      Same order: the controller and the reference agree on 16 events in 6 ticks.

      """

    write_file("equals", text)
    expect run_command("run equals --ticks 6 --trace") == CommandResult { stdout }
  })
}
