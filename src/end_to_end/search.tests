// What a search prints, and its exit codes.
import server/scenarios { run_command }
import ../main { expect_output, with_tool }
import ../splits { handed_over }
import ./pieces { one_command }

test "a search counts its runs, and exits with 4 if it gave up" with scenarios {
  with_tool(() => {
    expect run_command("search - --deaths 0", input: one_command).stdout.lines() == [
      "Tried every way of adding up to 1 error and 0 deaths",
      "Within the fault limit of 2: 11 runs, of which 0 broke a rule",
      "Over it: 0 runs, of which 0 broke a rule",
    ]
    expect run_command("search -", input: one_command).exit_code == 0

    stopped = run_command("search - --max-runs 5", input: one_command)
    expect stopped.exit_code == 4 and stopped.stdout.starts_with("GAVE UP")
  })
}

test "a search that gives up counts the runs that it got through" with scenarios {
  output = """
    GAVE UP before trying every way of adding up to 1 error and 0 deaths
    Within the fault limit of 2: 10 runs, of which 0 broke a rule
    Over it: 0 runs, of which 0 broke a rule

    """
  expect_output("search - --deaths 0 --max-runs 10", one_command, 4, output)
}

test "a search prints faults that break a rule, with exit code 1" with scenarios {
  with_tool(() => {
    found = run_command("search -", input: one_command + "limit 0")
    expect found.exit_code == 1
    expect found.stdout.contains("add:\n  error frame 2 left\n  die cab after frame 2\nBROKEN: ")
    expect run_command("search over").stdout.contains("breaks a rule with nothing added")
  })
}

test "a search that finds a broken rule exits with 1, even if it then gives up" with scenarios {
  with_tool(() => {
    stopped = run_command("search over --max-runs 1")
    expect stopped.exit_code == 1 and stopped.stdout.starts_with("GAVE UP")
  })
}

test "a later death doesn't hide a split from a search" with scenarios {
  input = one_command + "limit 0\ndie right at 1h"
  output = """
    Tried every way of adding up to 1 error and 1 death
    Within the fault limit of 0: 54 runs, of which 0 broke a rule
    Over it: 36 runs, of which 2 broke a rule

    The shortest way found to break a rule is to add:
      error frame 2 left
      die cab after frame 2
    BROKEN: working controllers deliver the same commands in the same order
      first at 1.560 ms, over lower from cab: delivered by right; discarded by left

    """
  expect_output("search -", input, 1, output)
}

test "a search doesn't count an expired command as lost" with scenarios {
  input = """
    limit 1
    controller cab
    controller left reacts 200us
    controller right
    send cab lower priority 3 at 0us expires after 600us
    send right stop priority 0 at 100us expires after 1500us
    """
  with_tool(() => {
    expect run_command("run - --summary", input: input).stdout.contains("of which 1 expired")
    result = run_command("search - --errors 1 --deaths 2", input: input)
    expect result.exit_code == 0 and result.stdout.starts_with("Tried every way")
  })
}

// Frame 4 is the cab's confirmation only if the radar dies after its restart, and before it sends.
const needless_restart = """
  limit 0
  controller cab
  controller radar
  controller left
  controller right
  restart radar at 5ms
  send radar speed=9 priority 2 at 7ms
  send right seed=low priority 3 at 10ms
  send cab lower priority 3 at 20ms
  error frame 4 right
  die cab after frame 4

  """

test "a search finds a death that comes after a restart which did nothing" with scenarios {
  input = needless_restart + "die radar at 6ms"
  output = """
    left delivered 2 commands

    right delivered 1 command

    cab died at 20.920 ms, having delivered 1 command

    radar died at 6.000 ms, having delivered nothing

    No working controller delivered 1 command

    Bus load was 9.0% over 20.920 ms:
      use                     frames  busy ms  load
      commands                     2    1.160  5.5%
      retransmitted commands       0    0.000  0.0%
      confirmations                2    0.720  3.4%
      repeated confirmations       0    0.000  0.0%

    Faults: 1 error and 2 deaths
    OVER the fault limit of 0: the worst-hit command had 1 error in its confirmations
    BROKEN: working controllers deliver the same commands in the same order
      first at 21.560 ms, over lower from cab: delivered by left; discarded by right

    """
  expect_output("run - --summary", input, 1, output)

  with_tool(() => {
    expect run_command("run -", input: needless_restart).exit_code == 0
    found = run_command("search - --errors 0 --deaths 1", input: needless_restart)
    expect found.exit_code == 1
    (_, some(example)) = found.stdout.cut_text("add:\n") else panic("there's no example")
    (line, some(verdict)) = example.cut('\n') else panic("there's no verdict")
    expect line.starts_with("  die ") and verdict.starts_with("BROKEN: ")
    expect run_command("run -", input: needless_restart + line).stdout.ends_with(verdict)
  })
}

test "a search gives the earliest death that comes after such a restart" with scenarios {
  output = """
    Tried every way of adding up to 0 errors and 1 death
    Within the fault limit of 0: 2 runs, of which 0 broke a rule
    Over it: 22 runs, of which 1 broke a rule

    The shortest way found to break a rule is to add:
      die radar at 5001us
    BROKEN: working controllers deliver the same commands in the same order
      first at 21.560 ms, over lower from cab: delivered by left; discarded by right

    """
  expect_output("search - --errors 0 --deaths 1", needless_restart, 1, output)
}

test "a search's example can break agreement with no split" with scenarios {
  output = """
    Tried every way of adding up to 0 errors and 0 deaths
    Within the fault limit of 0: 0 runs, of which 0 broke a rule
    Over it: 1 run, of which 1 broke a rule

    The scenario breaks a rule with nothing added
    BROKEN: working controllers deliver the same commands in the same order

    """
  expect_output("search - --errors 0 --deaths 0", handed_over, 1, output)
}

test "the help gives one lower bound for --max-runs" with scenarios {
  with_tool(() => {
    expect run_command("search --help").stdout.contains("this many runs (at least 1) (1000000 by")
  })
}
