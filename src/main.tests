// These tests run the real main on a simulated machine. Here are those of its options, input and
// exit codes, and end_to_end/ has a file for each other subject.
import server/scenarios { CommandResult, run_command, start_command }
import ./end_to_end/pieces { one_command }

pub const planter: Str = embed "../scenarios/planter.txt"
pub const over_limit: Str = embed "../scenarios/over-limit.txt"

pub fn with_tool(scene: fn()) {
  scenarios.run(main, autostart: false, files: [("planter", planter), ("over", over_limit)], scene)
}

pub fn expect_output(command: Str, input: Str, exit_code: u8, stdout: Str) {
  with_tool(() => {
    expect run_command(command, input: input) == CommandResult { exit_code, stdout }
  })
}

const planter_report = """
  left, middle, right delivered 3 commands:
    #  command  from      issued ms  first ms  last ms
    1  fan=on   headland      0.100     1.480    2.320
    2  lower    cab           0.000     2.640    2.640
    3  rate=32  cab           5.000     6.000    6.520

  cab died at 6.000 ms, having delivered the first 2 of those

  headland died at 10.600 ms, having delivered the first 3 of those

  No working controller delivered 1 command:
    command  from      issued ms  fate
    raise    headland     10.000  discarded by left, right

  Bus load was 49.1% over 10.600 ms:
    use                     frames  busy ms   load
    commands                     4    2.360  22.3%
    retransmitted commands       1    0.520   4.9%
    confirmations                3    1.040   9.8%
    repeated confirmations       4    1.280  12.1%

  Faults: 3 errors and 2 deaths
  Within the fault limit of 1: the worst-hit command had 1 error in its confirmations
  Every rule held

  """

test "a run prints the deliveries, from a file or from standard input" with scenarios {
  with_tool(() => {
    expect run_command("run planter") == CommandResult { stdout: planter_report }
    expect run_command("run -", input: planter) == CommandResult { stdout: planter_report }
  })
}

test "--frames puts the list of frames before the report" with scenarios {
  with_tool(() => {
    printed = run_command("run planter --frames").stdout
    expect printed.starts_with("The bus carried 12 frames:") and printed.ends_with(planter_report)
  })
}

test "a summary only counts the commands" with scenarios {
  with_tool(() => {
    printed = run_command("run planter --summary").stdout
    expect printed.starts_with("left, middle, right delivered 3 commands\n\n")
    expect printed.contains("cab died at 6.000 ms, having delivered 2 commands\n")
    expect not printed.contains("lower")
  })
}

test "random faults are printed as lines that repeat the run" (seed: u8) with scenarios {
  with_tool(() => {
    printed = run_command("run planter --errors 3 --deaths 1 --seed {seed}").stdout
    (added, some(rest)) = printed.cut_text("\n\n") else panic("there's only one paragraph")
    lines = added.strip_prefix("Faults added at random:") else panic("no faults were listed")
    expect run_command("run -", input: planter + lines).stdout == rest
  })
}

test "a search counts its runs, and exits with 4 if it gave up" with scenarios {
  with_tool(() => {
    expect run_command("search - --deaths 0", input: one_command).stdout.lines() == [
      "Tried every way of adding up to 1 error and 0 deaths",
      "Within the fault limit of 2: 11 runs, of which 0 broke a rule",
      "Over it: 0 runs, of which 0 broke a rule",
    ]
    expect run_command("search -", input: one_command).exit_code == 0

    stopped = run_command("search - --max-runs 5", input: one_command)
    expect stopped.exit_code == 4 and stopped.stdout.starts_with("GAVE UP")
  })
}

test "a search prints faults that break a rule, with exit code 1" with scenarios {
  with_tool(() => {
    found = run_command("search -", input: one_command + "limit 0")
    expect found.exit_code == 1
    expect found.stdout.contains("add:\n  error frame 2 left\n  die cab after frame 2\nBROKEN: ")
    expect run_command("search over").stdout.contains("breaks a rule with nothing added")
  })
}

test "a search that finds a broken rule exits with 1, even if it then gives up" with scenarios {
  with_tool(() => {
    stopped = run_command("search over --max-runs 1")
    expect stopped.exit_code == 1 and stopped.stdout.starts_with("GAVE UP")
  })
}

test "a later death doesn't hide a split from a search" with scenarios {
  input = """
    limit 0
    controller cab
    controller left
    controller right
    send cab lower priority 3 at 0us
    die right at 1h
    """
  output = """
    Tried every way of adding up to 1 error and 1 death
    Within the fault limit of 0: 54 runs, of which 0 broke a rule
    Over it: 36 runs, of which 2 broke a rule

    The shortest way found to break a rule is to add:
      error frame 2 left
      die cab after frame 2
    BROKEN: working controllers deliver the same commands in the same order
      first at 1.560 ms, over lower from cab: delivered by right; discarded by left

    """
  expect_output("search -", input, 1, output)
}

test "a search doesn't count an expired command as lost" with scenarios {
  input = """
    limit 1
    controller cab
    controller left reacts 200us
    controller right
    send cab lower priority 3 at 0us expires after 600us
    send right stop priority 0 at 100us expires after 1500us
    """
  with_tool(() => {
    expect run_command("run - --summary", input: input).stdout.contains("of which 1 expired")
    result = run_command("search - --errors 1 --deaths 2", input: input)
    expect result.exit_code == 0 and result.stdout.starts_with("Tried every way")
  })
}

test "a search finds a death that comes after a restart which did nothing" with scenarios {
  input = """
    limit 0
    controller cab
    controller radar
    controller left
    controller right
    restart radar at 5ms
    send radar speed=9 priority 2 at 7ms
    send right seed=low priority 3 at 10ms
    send cab lower priority 3 at 20ms
    error frame 4 right
    die cab after frame 4
    die radar at 6ms
    """
  output = """
    left delivered 2 commands

    right delivered 1 command

    cab died at 20.920 ms, having delivered 1 command

    radar died at 6.000 ms, having delivered nothing

    No working controller delivered 1 command

    Bus load was 9.0% over 20.920 ms:
      use                     frames  busy ms  load
      commands                     2    1.160  5.5%
      retransmitted commands       0    0.000  0.0%
      confirmations                2    0.720  3.4%
      repeated confirmations       0    0.000  0.0%

    Faults: 1 error and 2 deaths
    OVER the fault limit of 0: the worst-hit command had 1 error in its confirmations
    BROKEN: working controllers deliver the same commands in the same order
      first at 21.560 ms, over lower from cab: delivered by left; discarded by right

    """
  expect_output("run - --summary", input, 1, output)

  spared = input.trim_suffix("die radar at 6ms")
  with_tool(() => {
    expect run_command("run -", input: spared).exit_code == 0
    found = run_command("search - --errors 0 --deaths 1", input: spared)
    expect found.exit_code == 1
    (_, some(example)) = found.stdout.cut_text("add:\n") else panic("there's no example")
    (line, some(verdict)) = example.cut('\n') else panic("there's no verdict")
    expect line.starts_with("  die ") and verdict.starts_with("BROKEN: ")
    expect run_command("run -", input: spared + line).stdout.ends_with(verdict)
  })
}

test "the help gives one lower bound for --max-runs" with scenarios {
  with_tool(() => {
    expect run_command("search --help").stdout.contains("this many runs (at least 1) (1000000 by")
  })
}

fn refusal(message: Str) -> CommandResult {
  CommandResult { exit_code: 2, stderr: "sections: {message}\n" }
}

test "bad input is refused, with exit code 2" with scenarios {
  with_tool(() => {
    expect run_command("run x") == refusal(`"x": no such file or folder`)
    expect run_command("run -", input: "") == refusal("the scenario has no controllers")
    expect run_command("run -", input: "\nlimit") == refusal("line 2: expected limit COUNT")
    expect run_command("run -", input: "controller cab\ndie cab at 1ms\nrestart left at 2ms\n")
      == refusal(`line 3: expected a controller that's declared above, not "left"`)
    expect run_command(
      "run -",
      input: "controller cab\nsend cab lower priority 3 at 0ms expires after 0ms\n",
    ) == refusal(`line 2: expected a time from 1us to 100 years, not "0ms"`)
    scenarios.write_file("binary", [u8(0xff)])
    expect run_command("run binary") == refusal("the scenario isn't UTF-8")
  })
}

test "a reader that goes away ends the tool with 141" with scenarios {
  with_tool(() => {
    process = start_command("run planter")
    process.close_output()
    expect process.wait_for_exit(1m) == 141
  })
}
