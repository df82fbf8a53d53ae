// When a run has a split, and how that's reported.
import server/scenarios { CommandResult, run_command }
import ../main { expect_output, over_limit, with_tool }
import ./pieces { half_confirmed }

// In `over_limit`, left delivers "lower" at 0.920 ms, and right discards it at 1.560 ms. The first
// tests vary who dies, and when.
const split_over_lower = """
  BROKEN: working controllers deliver the same commands in the same order
    first at 1.560 ms, over lower from cab: delivered by left; discarded by right
  """

const half_confirmed_load = """
  Bus load was 100.0% over 0.920 ms:
    use                     frames  busy ms   load
    commands                     1    0.520  56.5%
    retransmitted commands       0    0.000   0.0%
    confirmations                1    0.400  43.5%
    repeated confirmations       0    0.000   0.0%
  """

test "a broken rule is reported, with exit code 1" with scenarios {
  output = """
    left delivered 1 command:
      #  command  from  issued ms  first ms  last ms
      1  lower    cab       0.000     0.920    0.920

    right delivered 0 commands

    cab died at 0.920 ms, having delivered nothing

    {half_confirmed_load}

    Faults: 1 error and 1 death
    OVER the fault limit of 0: the worst-hit command had 1 error in its confirmations
    {split_over_lower}

    """
  with_tool(() => {
    expect run_command("run over") == CommandResult { exit_code: 1, stdout: output }
  })
}

test "a later death doesn't hide a split from a run" with scenarios {
  input = over_limit + "die right at 1h"
  output = """
    left delivered 1 command:
      #  command  from  issued ms  first ms  last ms
      1  lower    cab       0.000     0.920    0.920

    cab died at 0.920 ms, having delivered nothing

    right died at 3600000.000 ms, having delivered nothing

    {half_confirmed_load}

    Faults: 1 error and 2 deaths
    OVER the fault limit of 0: the worst-hit command had 1 error in its confirmations
    {split_over_lower}

    """
  expect_output("run -", input, 1, output)
}

test "a split counts if the one that delivered dies just after it" with scenarios {
  input = over_limit + "die left at 1561us"
  output = """
    right delivered 0 commands

    cab died at 0.920 ms, having delivered nothing

    left died at 1.561 ms, having delivered 1 command

    No working controller delivered 1 command

    {half_confirmed_load}

    Faults: 1 error and 2 deaths
    OVER the fault limit of 0: the worst-hit command had 1 error in its confirmations
    {split_over_lower}

    """
  expect_output("run - --summary", input, 1, output)
}

test "a controller isn't working at the time of its death" with scenarios {
  input = over_limit + "die right at 1560us"
  output = """
    left delivered 1 command

    cab died at 0.920 ms, having delivered nothing

    right died at 1.560 ms, having delivered nothing

    {half_confirmed_load}

    Faults: 1 error and 2 deaths
    OVER the fault limit of 0: the worst-hit command had 1 error in its confirmations
    Every rule held

    """
  expect_output("run - --summary", input, 0, output)
}

test "a split counts even if a replay mends it" with scenarios {
  input = over_limit + "die right at 5000us\nrestart right at 6000us"
  output = """
    left, right delivered 1 command:
      #  command  from  issued ms  first ms  last ms
      1  lower    cab       0.000     0.920    7.280

    cab died at 0.920 ms, having delivered nothing

    right died at 5.000 ms, restarted at 6.000 ms, and rejoined at 8.560 ms

    Bus load was 40.7% over 8.560 ms:
      use                     frames  busy ms   load
      commands                     1    0.520   6.1%
      retransmitted commands       0    0.000   0.0%
      confirmations                1    0.400   4.7%
      repeated confirmations       0    0.000   0.0%
      catching up                  4    2.560  29.9%

    Faults: 1 error and 2 deaths
    OVER the fault limit of 0: the worst-hit command had 1 error in its confirmations
    {split_over_lower}

    """
  expect_output("run -", input, 1, output)
}

test "one that delivers, and dies before the others discard, makes no split" with scenarios {
  input = """
    limit 1
    controller cab
    controller left reacts 900us
    controller right
    {half_confirmed}
    die left at 1500us
    """
  output = """
    right delivered 0 commands

    cab died at 0.920 ms, having delivered nothing

    left died at 1.500 ms, having delivered lower

    No working controller delivered 1 command:
      command  from  issued ms  fate
      lower    cab       0.000  discarded by right

    {half_confirmed_load}

    Faults: 1 error and 2 deaths
    Within the fault limit of 1: the worst-hit command had 1 error in its confirmations
    Every rule held

    """
  expect_output("run -", input, 0, output)
}

test "discarding an earlier copy, and dying with the last one still held, makes no split"
    with scenarios {
  input = """
    limit 0
    controller cab
    controller radar
    controller left
    controller right
    send cab lower priority 3 at 0us
    send radar speed=9 priority 1 at 100us
    send radar speed=10 priority 1 at 100us
    error frame 1 left
    error frame 7 right
    die cab after frame 7
    die right at 3600us
    """
  output = """
    radar, left delivered 3 commands

    cab died at 3.400 ms, having delivered 2 commands

    right died at 3.600 ms, having delivered 2 commands

    Bus load was 100.0% over 3.400 ms:
      use                     frames  busy ms   load
      commands                     3    1.840  54.1%
      retransmitted commands       1    0.520  15.3%
      confirmations                3    1.040  30.6%
      repeated confirmations       0    0.000   0.0%

    Faults: 2 errors and 2 deaths
    OVER the fault limit of 0: the worst-hit command had 1 error in its confirmations
    Every rule held

    """
  expect_output("run - --summary", input, 0, output)
}

test "the earliest split is given, with everybody who is working then" with scenarios {
  input = """
    limit 0
    controller cab
    controller headland
    controller s1
    controller s2
    controller s3
    controller s4
    controller s5
    send cab lower priority 3 at 0us
    send headland raise priority 1 at 10000us
    error frame 2 s2 s4
    error frame 4 s1
    die cab after frame 2
    die headland after frame 4
    die s5 at 1000us
    """
  output = """
    s1 delivered 1 command

    s2, s4 delivered 1 command

    s3 delivered 2 commands

    cab died at 0.920 ms, having delivered nothing

    headland died at 10.920 ms, having delivered 1 command

    s5 died at 1.000 ms, having delivered 1 command

    Bus load was 16.8% over 10.920 ms:
      use                     frames  busy ms  load
      commands                     2    1.040  9.5%
      retransmitted commands       0    0.000  0.0%
      confirmations                2    0.800  7.3%
      repeated confirmations       0    0.000  0.0%

    Faults: 2 errors and 3 deaths
    OVER the fault limit of 0: the worst-hit command had 1 error in its confirmations
    BROKEN: working controllers deliver the same commands in the same order
      first at 1.560 ms, over lower from cab: delivered by headland, s1, s3; discarded by s2, s4

    """
  expect_output("run - --summary", input, 1, output)
}

test "a split may begin with the discard" with scenarios {
  input = """
    limit 0
    controller cab
    controller headland reacts 600us
    controller left
    controller right
    send headland lower priority 3 at 0us
    send headland fan=on priority 1 at 100us
    send right speed=10 priority 1 at 1000us
    error frame 3 cab headland
    error frame 4 left
    die headland after frame 4
    """
  output = """
    The bus carried 6 frames:
      frame  start ms  carries           sent by   error
          1     0.000  lower             headland
          2     0.520  fan=on            headland
          3     1.080  speed=10          right     rejected by cab, headland
          4     1.800  confirm fan=on    headland  rejected by left
          5     2.200  speed=10          right
          6     2.840  confirm speed=10  right

    cab, right delivered 2 commands:
      #  command   from      issued ms  first ms  last ms
      1  fan=on    headland      0.100     3.200    3.200
      2  speed=10  right         1.000     3.200    3.200

    left delivered 1 command:
      #  command   from   issued ms  first ms  last ms
      1  speed=10  right      1.000     3.160    3.160

    headland died at 2.200 ms, having delivered nothing

    No working controller delivered 1 command:
      command  from      issued ms  fate
      lower    headland      0.000  discarded by cab, left, right

    Bus load was 100.0% over 3.160 ms:
      use                     frames  busy ms   load
      commands                     3    1.800  57.0%
      retransmitted commands       1    0.640  20.3%
      confirmations                2    0.720  22.8%
      repeated confirmations       0    0.000   0.0%

    Faults: 2 errors and 1 death
    OVER the fault limit of 0: the worst-hit command had 1 error in its confirmations
    BROKEN: working controllers deliver the same commands in the same order
      first at 3.200 ms, over fan=on from headland: delivered by cab, right; discarded by left

    """
  expect_output("run - --frames", input, 1, output)
}
