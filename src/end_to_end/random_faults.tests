// The faults that --errors and --deaths add to a run.
import server/scenarios { run_command }
import ../main { expect_output, planter, with_tool }

test "random faults are printed as lines that repeat the run" (seed: u8) with scenarios {
  with_tool(() => {
    printed = run_command("run planter --errors 3 --deaths 1 --seed {seed}").stdout
    (added, some(rest)) = printed.cut_text("\n\n") else panic("there's only one paragraph")
    lines = added.strip_prefix("Faults added at random:") else panic("no faults were listed")
    expect run_command("run -", input: planter + lines).stdout == rest
  })
}

// These pin down which faults a seed chooses, which people rely on to repeat a run.
test "a seed chooses errors around the scenario's own, and then deaths" with scenarios {
  input = """
    limit 1
    controller cab
    controller left reacts 200us
    controller right
    send cab lower priority 3 at 0ms
    send right seed=low priority 2 at 4ms
    error frame 2 left
    restart cab at 8ms
    """
  output = """
    Faults added at random:
      error frame 3 left right
      error frame 4 right
      error frame 10 right
      die cab after frame 2
      die right after frame 4

    The bus carried 9 frames:
      frame  start ms  carries              sent by  error
          1     0.000  lower                cab
          2     0.520  confirm lower        cab      rejected by left
          3     0.920  confirm lower        right    rejected by left
          4     1.320  confirm lower        right    noticed only by the sender
          5     1.920  confirm lower        left
          6     8.000  join cab             cab
          7     8.640  replay lower to cab  left
          8     9.280  join cab             cab
          9     9.920  welcome cab          left

    cab, left delivered 1 command:
      #  command  from  issued ms  first ms  last ms
      1  lower    cab       0.000     1.720    9.280

    cab died at 0.920 ms, restarted at 8.000 ms, and rejoined at 10.560 ms

    right died at 1.720 ms, having delivered the first 1 of those

    No working controller delivered 1 command:
      command   from   issued ms  fate
      seed=low  right      4.000  never sent

    Bus load was 43.6% over 10.560 ms:
      use                     frames  busy ms   load
      commands                     1    0.520   4.9%
      retransmitted commands       0    0.000   0.0%
      confirmations                1    0.400   3.8%
      repeated confirmations       3    1.120  10.6%
      catching up                  4    2.560  24.2%

    Faults: 3 errors and 2 deaths
    OVER the fault limit of 1: the worst-hit command had 3 errors in its confirmations
    Every rule held

    """
  expect_output("run - --errors 3 --deaths 2 --seed 4 --frames", input, 0, output)
}

test "a seed's errors are spread again when its deaths make the run longer" with scenarios {
  input = """
    controller cab
    controller left reacts 200us
    controller right
    send cab rate=32 priority 3 at 0ms every 5ms times 300
    restart left at 10s
    restart right at 10s
    """
  output = """
    cab, left, right delivered 300 commands

    left died at 696.520 ms, restarted at 10000.000 ms, and rejoined at 10250.320 ms

    right died at 31.320 ms, restarted at 10000.000 ms, and rejoined at 10704.800 ms

    Bus load was 10.5% over 10704.800 ms:
      use                     frames  busy ms  load
      commands                   300  184.320  1.7%
      retransmitted commands      79   49.400  0.5%
      confirmations              300  100.000  0.9%
      repeated confirmations     248   84.240  0.8%
      catching up               1075  704.800  6.6%

    Faults: 400 errors and 2 deaths
    OVER the fault limit of 2: the worst-hit command had 5 errors in its confirmations
    Every rule held

    """
  expect_output("run - --errors 400 --deaths 2 --seed 12 --summary", input, 0, output)
}

test "a seed's errors are spread again when they make the run shorter" with scenarios {
  input = """
    controller cab
    controller left
    send cab go priority 3 at 0ms every 5ms times 300 expires after 450us
    die left after frame 850
    restart left at 2s
    """
  output = """
    left delivered 135 commands

    cab died at 785.800 ms, having delivered 135 commands

    No working controller delivered 165 commands, of which 22 expired

    Bus load was 20.6% over 785.800 ms:
      use                     frames  busy ms  load
      commands                   158   64.960  8.3%
      retransmitted commands       0    0.000  0.0%
      confirmations              136   44.640  5.7%
      repeated confirmations     158   51.920  6.6%

    Faults: 53 errors and 1 death
    Within the fault limit of 2: the worst-hit command had 2 errors in its confirmations
    Every rule held

    """
  expect_output("run - --errors 100 --deaths 1 --seed 2 --summary", input, 0, output)
}
