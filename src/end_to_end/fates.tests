// What a report says of the commands that no working controller delivered.
import server/scenarios { run_command }
import ../main { expect_output, with_tool }
import ./pieces { cab_left_right, one_command }

test "the report tells what became of each command that was lost with its sender" with scenarios {
  input = """
    {cab_left_right}
    send cab first priority 3 at 0ms
    send cab second priority 3 at 0ms
    send cab third priority 3 at 0ms
    send cab fourth priority 3 at 9ms
    error frame 4 left right
    die cab after frame 4
    """
  with_tool(() => {
    printed = run_command("run -", input: input).stdout
    expect printed.contains("  second   cab       0.000  reached none of them\n")
    expect printed.contains("  third    cab       0.000  never sent\n")
    expect printed.contains("  fourth   cab       9.000  never sent\n")
  })
}

test "a command that only the dead saw confirmed is discarded by the rest" with scenarios {
  input = """
    {one_command}
    send cab raise priority 3 at 5ms
    error frame 5 right
    die cab after frame 5
    die left after frame 5
    """
  with_tool(() => {
    result = run_command("run -", input: input)
    expect result.exit_code == 0 and result.stdout.starts_with("right delivered 1 command:")
    expect result.stdout.contains("having delivered the first 1 of those, and then raise\n")
    expect result.stdout.contains("  raise    cab       5.000  discarded by right\n")
  })
}

test "a command that a controller held when it died is forgotten in its restart" with scenarios {
  input = """
    {one_command}
    error frame 1 right
    die cab after frame 1
    die left at 1ms
    restart left at 2ms
    """
  output = """
    The bus carried 3 frames:
      frame  start ms  carries       sent by  error
          1     0.000  lower         cab      rejected by right
          2     2.000  join left     left
          3     2.640  welcome left  right

    left, right delivered 0 commands

    cab died at 0.600 ms, having delivered nothing

    left died at 1.000 ms, restarted at 2.000 ms, and rejoined at 3.280 ms

    No working controller delivered 1 command:
      command  from  issued ms  fate
      lower    cab       0.000  forgotten in a restart by left

    Bus load was 57.3% over 3.280 ms:
      use                     frames  busy ms   load
      commands                     1    0.600  18.3%
      retransmitted commands       0    0.000   0.0%
      confirmations                0    0.000   0.0%
      repeated confirmations       0    0.000   0.0%
      catching up                  2    1.280  39.0%

    Faults: 1 error and 2 deaths
    Within the fault limit of 2: the worst-hit command had 0 errors in its confirmations
    Every rule held

    """
  expect_output("run - --frames", input, 0, output)
}

test "those that forgot a command are named in the order that they were declared" with scenarios {
  input = """
    {one_command}
    controller fan
    error frame 1 fan
    die cab after frame 1
    die right at 1ms
    die left at 2ms
    restart right at 10ms
    restart left at 20ms
    restart cab at 30ms
    """
  output = """
    cab, left, right, fan delivered 0 commands

    cab died at 0.600 ms, restarted at 30.000 ms, and rejoined at 31.280 ms

    left died at 2.000 ms, restarted at 20.000 ms, and rejoined at 21.280 ms

    right died at 1.000 ms, restarted at 10.000 ms, and rejoined at 11.280 ms

    No working controller delivered 1 command:
      command  from  issued ms  fate
      lower    cab       0.000  forgotten in a restart by left, right

    Bus load was 14.2% over 31.280 ms:
      use                     frames  busy ms   load
      commands                     1    0.600   1.9%
      retransmitted commands       0    0.000   0.0%
      confirmations                0    0.000   0.0%
      repeated confirmations       0    0.000   0.0%
      catching up                  6    3.840  12.3%

    Faults: 1 error and 3 deaths
    Within the fault limit of 2: the worst-hit command had 0 errors in its confirmations
    Every rule held

    """
  expect_output("run -", input, 0, output)
}

test "a controller doesn't forget what it rejected, and a discard comes before forgetting"
    with scenarios {
  input = """
    {one_command}
    error frame 1 left right
    die cab after frame 1
    die left at 1ms
    restart left at 2ms
    restart cab at 5ms
    send cab raise priority 3 at 10ms
    die cab at 10.1ms
    die left at 11ms
    restart left at 20ms
    """
  output = """
    left, right delivered 0 commands

    cab died at 0.600 ms, restarted at 5.000 ms, and rejoined at 6.280 ms

    cab died at 10.520 ms, having delivered nothing

    left died at 1.000 ms, restarted at 2.000 ms, and rejoined at 3.280 ms

    left died at 11.000 ms, restarted at 20.000 ms, and rejoined at 21.280 ms

    No working controller delivered 2 commands:
      command  from  issued ms  fate
      lower    cab       0.000  reached none of them
      raise    cab      10.000  discarded by right

    Bus load was 23.3% over 21.280 ms:
      use                     frames  busy ms   load
      commands                     2    1.120   5.3%
      retransmitted commands       0    0.000   0.0%
      confirmations                0    0.000   0.0%
      repeated confirmations       0    0.000   0.0%
      catching up                  6    3.840  18.0%

    Faults: 1 error and 4 deaths
    Within the fault limit of 2: the worst-hit command had 0 errors in its confirmations
    Every rule held

    """
  expect_output("run -", input, 0, output)
}

test "a dead sender's command is never sent, and the bus can stay empty" with scenarios {
  input = """
    controller cab
    controller left
    die cab at 0ms
    send cab lower priority 3 at 1ms
    """
  output = """
    The bus carried 0 frames

    left delivered 0 commands

    cab died at 0.000 ms, having delivered nothing

    No working controller delivered 1 command:
      command  from  issued ms  fate
      lower    cab       1.000  never sent

    Bus load was 0.0%, as nothing was sent

    Faults: 0 errors and 1 death
    Within the fault limit of 2: the worst-hit command had 0 errors in its confirmations
    Every rule held

    """
  expect_output("run - --frames", input, 0, output)
}
