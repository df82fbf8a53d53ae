// The order of the deaths and restarts that wait for one frame.
import server/scenarios
import ../main { expect_output }

// Its first frame is on the bus from 1.000 ms to 1.520 ms.
const busy_bus = """
  controller cab
  controller left
  send cab lower priority 3 at 1ms
  """

const load_with_one_replay = """
  Bus load was 77.3% over 4.400 ms:
    use                     frames  busy ms   load
    commands                     1    0.520  11.8%
    retransmitted commands       0    0.000   0.0%
    confirmations                1    0.320   7.3%
    repeated confirmations       0    0.000   0.0%
    catching up                  4    2.560  58.2%
  """

test "a death after a restart isn't dropped if they fall in one frame" with scenarios {
  input = """
    {busy_bus}
    die left at 0ms
    restart left at 1.1ms
    die left at 1.4ms
    """
  output = """
    The bus carried 2 frames:
      frame  start ms  carries        sent by  error
          1     1.000  lower          cab
          2     1.520  confirm lower  cab

    cab delivered 1 command:
      #  command  from  issued ms  first ms  last ms
      1  lower    cab       1.000     1.840    1.840

    left died at 0.000 ms, restarted at 1.520 ms, and didn't rejoin

    left died at 1.520 ms, having delivered nothing

    Bus load was 45.7% over 1.840 ms:
      use                     frames  busy ms   load
      commands                     1    0.520  28.3%
      retransmitted commands       0    0.000   0.0%
      confirmations                1    0.320  17.4%
      repeated confirmations       0    0.000   0.0%

    Faults: 0 errors and 2 deaths
    Within the fault limit of 2: the worst-hit command had 0 errors in its confirmations
    Every rule held

    """
  expect_output("run - --frames", input, 0, output)
}

test "a death after a frame has that frame's end as its time, and a death wins a tie"
    with scenarios {
  input = """
    {busy_bus}
    controller right
    restart left at 1.1ms
    die left after frame 1
    restart right at 1.2ms
    die right at 1.2ms
    """
  output = """
    The bus carried 6 frames:
      frame  start ms  carries                sent by  error
          1     1.000  lower                  cab
          2     1.520  confirm lower          cab
          3     1.840  join right             right
          4     2.480  replay lower to right  cab
          5     3.120  join right             right
          6     3.760  welcome right          cab

    cab, right delivered 1 command:
      #  command  from  issued ms  first ms  last ms
      1  lower    cab       1.000     1.840    3.120

    left died at 1.520 ms, having delivered nothing

    right died at 1.520 ms, restarted at 1.520 ms, and rejoined at 4.400 ms

    {load_with_one_replay}

    Faults: 0 errors and 2 deaths
    Within the fault limit of 2: the worst-hit command had 0 errors in its confirmations
    Every rule held

    """
  expect_output("run - --frames", input, 0, output)
}

test "a controller can die and restart twice during one frame" with scenarios {
  input = """
    {busy_bus}
    die left at 1.1ms
    die left at 1.3ms
    restart left at 1.2ms
    restart left at 1.4ms
    """
  output = """
    cab, left delivered 1 command

    left died at 1.520 ms, restarted at 1.520 ms, and didn't rejoin

    left died at 1.520 ms, restarted at 1.520 ms, and rejoined at 4.400 ms

    {load_with_one_replay}

    Faults: 0 errors and 2 deaths
    Within the fault limit of 2: the worst-hit command had 0 errors in its confirmations
    Every rule held

    """
  expect_output("run - --summary", input, 0, output)
}
