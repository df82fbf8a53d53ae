// These tests run the real main on a simulated machine.
import server/scenarios { CommandResult, run_command, start_command }

const planter: Str = embed "../scenarios/planter.txt"
const over_limit: Str = embed "../scenarios/over-limit.txt"

fn with_tool(scene: fn()) {
  scenarios.run(main, autostart: false, files: [("planter", planter), ("over", over_limit)], scene)
}

const planter_report = """
  left, middle, right delivered 3 commands:
    #  command  from      issued ms  first ms  last ms
    1  fan=on   headland      0.100     1.480    2.320
    2  lower    cab           0.000     2.640    2.640
    3  rate=32  cab           5.000     6.000    6.520

  cab died at 6.000 ms, having delivered the first 2 of those

  headland died at 10.600 ms, having delivered the first 3 of those

  No working controller delivered 1 command:
    command  from      issued ms  fate
    raise    headland     10.000  discarded by left, right

  Bus load was 49.1% over 10.600 ms:
    use                     frames  busy ms   load
    commands                     4    2.360  22.3%
    retransmitted commands       1    0.520   4.9%
    confirmations                3    1.040   9.8%
    repeated confirmations       4    1.280  12.1%

  Faults: 3 errors and 2 deaths
  Within the fault limit of 1: the worst-hit command had 1 error in its confirmations
  Every rule held

  """

const over_limit_report = """
  left delivered 1 command:
    #  command  from  issued ms  first ms  last ms
    1  lower    cab       0.000     0.920    0.920

  right delivered 0 commands

  cab died at 0.920 ms, having delivered nothing

  Bus load was 100.0% over 0.920 ms:
    use                     frames  busy ms   load
    commands                     1    0.520  56.5%
    retransmitted commands       0    0.000   0.0%
    confirmations                1    0.400  43.5%
    repeated confirmations       0    0.000   0.0%

  Faults: 1 error and 1 death
  OVER the fault limit of 0: the worst-hit command had 1 error in its confirmations
  BROKEN: working controllers deliver the same commands in the same order

  """

test "a run prints the deliveries, from a file or from standard input" with scenarios {
  with_tool(() => {
    expect run_command("run planter") == CommandResult { stdout: planter_report }
    expect run_command("run -", input: planter) == CommandResult { stdout: planter_report }
  })
}

test "a broken rule is reported, with exit code 1" with scenarios {
  with_tool(() => {
    expect run_command("run over") == CommandResult { exit_code: 1, stdout: over_limit_report }
  })
}

test "--frames puts the list of frames before the report" with scenarios {
  with_tool(() => {
    printed = run_command("run planter --frames").stdout
    expect printed.starts_with("The bus carried 12 frames:") and printed.ends_with(planter_report)
  })
}

test "a summary only counts the commands" with scenarios {
  with_tool(() => {
    printed = run_command("run planter --summary").stdout
    expect printed.starts_with("left, middle, right delivered 3 commands\n\n")
    expect printed.contains("cab died at 6.000 ms, having delivered 2 commands\n")
    expect not printed.contains("lower")
  })
}

test "the report tells what became of each command that was lost with its sender" with scenarios {
  input = """
    controller cab
    controller left
    controller right
    send cab first priority 3 at 0ms
    send cab second priority 3 at 0ms
    send cab third priority 3 at 0ms
    send cab fourth priority 3 at 9ms
    error frame 4 left right
    die cab after frame 4
    """
  with_tool(() => {
    printed = run_command("run -", input: input).stdout
    expect printed.contains("  second   cab       0.000  reached none of them\n")
    expect printed.contains("  third    cab       0.000  never sent\n")
    expect printed.contains("  fourth   cab       9.000  never sent\n")
  })
}

test "a command that only the dead saw confirmed is discarded by the rest" with scenarios {
  input = """
    controller cab
    controller left
    controller right
    send cab lower priority 3 at 0ms
    send cab raise priority 3 at 5ms
    error frame 5 right
    die cab after frame 5
    die left after frame 5
    """
  with_tool(() => {
    result = run_command("run -", input: input)
    expect result.exit_code == 0 and result.stdout.starts_with("right delivered 1 command:")
    expect result.stdout.contains("having delivered the first 1 of those, and then raise\n")
    expect result.stdout.contains("  raise    cab       5.000  discarded by right\n")
  })
}

test "random faults are printed as lines that repeat the run" (seed: u8) with scenarios {
  with_tool(() => {
    printed = run_command("run planter --errors 3 --deaths 1 --seed {seed}").stdout
    (added, some(rest)) = printed.cut_text("\n\n") else panic("there's only one paragraph")
    lines = added.strip_prefix("Faults added at random:") else panic("no faults were listed")
    expect run_command("run -", input: planter + lines).stdout == rest
  })
}

const one_command = """
  controller cab
  controller left
  controller right
  send cab lower priority 3 at 0ms

  """

test "a search counts its runs, and exits with 4 if it gave up" with scenarios {
  with_tool(() => {
    expect run_command("search - --deaths 0", input: one_command).stdout.lines() == [
      "Tried every way of adding up to 1 error and 0 deaths",
      "Within the fault limit of 2: 11 runs, of which 0 broke a rule",
      "Over it: 0 runs, of which 0 broke a rule",
    ]
    expect run_command("search -", input: one_command).exit_code == 0

    stopped = run_command("search - --max-runs 5", input: one_command)
    expect stopped.exit_code == 4 and stopped.stdout.starts_with("GAVE UP")
  })
}

test "a search prints faults that break a rule, with exit code 1" with scenarios {
  with_tool(() => {
    found = run_command("search -", input: one_command + "limit 0")
    expect found.exit_code == 1
    expect found.stdout.contains("add:\n  error frame 2 left\n  die cab after frame 2\nBROKEN: ")
    expect run_command("search over").stdout.contains("breaks a rule with nothing added")
  })
}

test "a search that finds a broken rule exits with 1, even if it then gives up" with scenarios {
  with_tool(() => {
    stopped = run_command("search over --max-runs 1")
    expect stopped.exit_code == 1 and stopped.stdout.starts_with("GAVE UP")
  })
}

test "a later death doesn't hide a split from a run" with scenarios {
  with_tool(() => {
    result = run_command("run -", input: over_limit + "die right at 1h")
    expect result.exit_code == 1
    expect result.stdout.contains("BROKEN: working controllers deliver the same commands")
  })
}

test "a later death doesn't hide a split from a search" with scenarios {
  with_tool(() => {
    result = run_command("search -", input: one_command + "limit 0\ndie right at 1h")
    expect result.exit_code == 1
    expect result.stdout.contains("Over it: 36 runs, of which 2 broke a rule\n")
  })
}

test "the help gives one lower bound for --max-runs" with scenarios {
  with_tool(() => {
    expect run_command("search --help").stdout.contains("this many runs (at least 1) (1000000 by")
  })
}

fn refusal(message: Str) -> CommandResult {
  CommandResult { exit_code: 2, stderr: "sections: {message}\n" }
}

test "bad input is refused, with exit code 2" with scenarios {
  with_tool(() => {
    expect run_command("run x") == refusal(`"x": no such file or folder`)
    expect run_command("run -", input: "") == refusal("the scenario has no controllers")
    expect run_command("run -", input: "\nlimit") == refusal("line 2: expected limit COUNT")
    scenarios.write_file("binary", [u8(0xff)])
    expect run_command("run binary") == refusal("the scenario isn't UTF-8")
  })
}

test "a reader that goes away ends the tool with 141" with scenarios {
  with_tool(() => {
    process = start_command("run planter")
    process.close_output()
    expect process.wait_for_exit(1m) == 141
  })
}
