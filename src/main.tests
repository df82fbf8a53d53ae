// These tests run the real main on a simulated machine. Here are those of its options, input and
// exit codes, and end_to_end/ has a file for each other subject.
import server/scenarios { CommandResult, run_command, start_command }

pub const planter: Str = embed "../scenarios/planter.txt"
pub const over_limit: Str = embed "../scenarios/over-limit.txt"

pub fn with_tool(scene: fn()) {
  scenarios.run(main, autostart: false, files: [("planter", planter), ("over", over_limit)], scene)
}

pub fn expect_output(command: Str, input: Str, exit_code: u8, stdout: Str) {
  with_tool(() => {
    expect run_command(command, input: input) == CommandResult { exit_code, stdout }
  })
}

const planter_report = """
  left, middle, right delivered 3 commands:
    #  command  from      issued ms  first ms  last ms
    1  fan=on   headland      0.100     1.480    2.320
    2  lower    cab           0.000     2.640    2.640
    3  rate=32  cab           5.000     6.000    6.520

  cab died at 6.000 ms, having delivered the first 2 of those

  headland died at 10.600 ms, having delivered the first 3 of those

  No working controller delivered 1 command:
    command  from      issued ms  fate
    raise    headland     10.000  discarded by left, right

  Bus load was 49.1% over 10.600 ms:
    use                     frames  busy ms   load
    commands                     4    2.360  22.3%
    retransmitted commands       1    0.520   4.9%
    confirmations                3    1.040   9.8%
    repeated confirmations       4    1.280  12.1%

  Faults: 3 errors and 2 deaths
  Within the fault limit of 1: the worst-hit command had 1 error in its confirmations
  Every rule held

  """

test "a run prints the deliveries, from a file or from standard input" with scenarios {
  with_tool(() => {
    expect run_command("run planter") == CommandResult { stdout: planter_report }
    expect run_command("run -", input: planter) == CommandResult { stdout: planter_report }
  })
}

const readme: Str = embed "../README.md"

test "the first run in README.md prints what it shows" {
  indented = planter_report.lines().map(line => if line.is_empty() { "" } else { "    {line}" })
  expect readme.contains("    tmp/main run scenarios/planter.txt\n")
  expect readme.contains(indented.join("\n"))
}

test "--frames puts the list of frames before the report" with scenarios {
  with_tool(() => {
    printed = run_command("run planter --frames").stdout
    expect printed.starts_with("The bus carried 12 frames:") and printed.ends_with(planter_report)
  })
}

test "a summary only counts the commands" with scenarios {
  with_tool(() => {
    printed = run_command("run planter --summary").stdout
    expect printed.starts_with("left, middle, right delivered 3 commands\n\n")
    expect printed.contains("cab died at 6.000 ms, having delivered 2 commands\n")
    expect not printed.contains("lower")
  })
}

fn refusal(message: Str) -> CommandResult {
  CommandResult { exit_code: 2, stderr: "sections: {message}\n" }
}

test "bad input is refused, with exit code 2" with scenarios {
  with_tool(() => {
    expect run_command("run x") == refusal(`"x": no such file or folder`)
    expect run_command("run -", input: "") == refusal("the scenario has no controllers")
    expect run_command("run -", input: "\nlimit") == refusal("line 2: expected limit COUNT")
    expect run_command("run -", input: "controller cab\ndie cab at 1ms\nrestart left at 2ms\n")
      == refusal(`line 3: expected a controller that's declared above, not "left"`)
    expect run_command(
      "run -",
      input: "controller cab\nsend cab lower priority 3 at 0ms expires after 0ms\n",
    ) == refusal(`line 2: expected a time from 1us to 100 years, not "0ms"`)
    expect run_command(
      "run -",
      input: "controller cab\nsend cab lower priority 3 at 0ms expires 20ms\n",
    )
      == refusal(
        "line 2: expected send NAME COMMAND priority 0-7 at TIME [every TIME times COUNT] "
          + "[expires after TIME]"
      )
    scenarios.write_file("binary", [u8(0xff)])
    expect run_command("run binary") == refusal("the scenario isn't UTF-8")
  })
}

test "a reader that goes away ends the tool with 141" with scenarios {
  with_tool(() => {
    process = start_command("run planter")
    process.close_output()
    expect process.wait_for_exit(1m) == 141
  })
}
