// How a restarted controller rejoins, or stays out.
import server/scenarios
import ../main { expect_output }
import ./pieces { cab_left_right, half_confirmed }

const slow_sections = """
  limit 1
  controller cab
  controller left reacts 200us
  controller right reacts 200us
  """

test "a restarted controller is replayed what it missed, and rejoins" with scenarios {
  input = """
    {slow_sections}
    send cab rate=32 priority 3 at 0us
    send cab lower priority 3 at 3000us
    send cab fan=on priority 3 at 6000us
    send cab raise priority 3 at 20000us
    die left at 2000us
    restart left at 10000us
    """
  output = """
    The bus carried 18 frames:
      frame  start ms  carries                sent by      error
          1     0.000  rate=32                cab
          2     0.600  confirm rate=32        cab
          3     1.120  confirm rate=32        left, right
          4     3.000  lower                  cab
          5     3.520  confirm lower          cab
          6     4.040  confirm lower          right
          7     6.000  fan=on                 cab
          8     6.560  confirm fan=on         cab
          9     7.080  confirm fan=on         right
         10    10.000  join left              left
         11    10.640  replay lower to left   cab, right
         12    11.280  join left              left
         13    11.920  replay fan=on to left  cab, right
         14    12.560  join left              left
         15    13.200  welcome left           cab, right
         16    20.000  raise                  cab
         17    20.520  confirm raise          cab
         18    21.040  confirm raise          left, right

    cab, left, right delivered 4 commands:
      #  command  from  issued ms  first ms  last ms
      1  rate=32  cab       0.000     0.920    0.920
      2  lower    cab       3.000     3.840   11.280
      3  fan=on   cab       6.000     6.880   12.560
      4  raise    cab      20.000    20.840   20.840

    left died at 2.000 ms, restarted at 10.000 ms, and rejoined at 13.840 ms

    Bus load was 40.3% over 21.360 ms:
      use                     frames  busy ms   load
      commands                     4    2.200  10.3%
      retransmitted commands       0    0.000   0.0%
      confirmations                4    1.280   6.0%
      repeated confirmations       4    1.280   6.0%
      catching up                  6    3.840  18.0%

    Faults: 0 errors and 1 death
    Within the fault limit of 1: the worst-hit command had 0 errors in its confirmations
    Every rule held

    """
  expect_output("run - --frames", input, 0, output)
}

test "a controller that delivered what the others discarded is refused" with scenarios {
  input = """
    {slow_sections}
    {half_confirmed}
    die left after frame 2
    restart left at 1000us
    """
  output = """
    The bus carried 4 frames:
      frame  start ms  carries        sent by  error
          1     0.000  lower          cab
          2     0.520  confirm lower  cab      rejected by right
          3     1.000  join left      left
          4     2.600  refuse left    right

    right delivered 0 commands

    cab died at 0.920 ms, having delivered nothing

    left died at 0.920 ms, restarted at 1.000 ms, and was refused at 3.240 ms, having delivered lower

    No working controller delivered 1 command:
      command  from  issued ms  fate
      lower    cab       0.000  discarded by right

    Bus load was 67.9% over 3.240 ms:
      use                     frames  busy ms   load
      commands                     1    0.520  16.0%
      retransmitted commands       0    0.000   0.0%
      confirmations                1    0.400  12.3%
      repeated confirmations       0    0.000   0.0%
      catching up                  2    1.280  39.5%

    Faults: 1 error and 2 deaths
    Within the fault limit of 1: the worst-hit command had 1 error in its confirmations
    Every rule held

    """
  expect_output("run - --frames", input, 0, output)
}

test "errors and deaths strike the frames for catching up" with scenarios {
  input = """
    limit 0
    {cab_left_right}
    send cab lower priority 3 at 1000us
    error frame 3 cab
    error frame 5 right
    error frame 7 left
    error frame 8 right
    die cab after frame 7
    die left at 0us
    restart left at 5000us
    """
  output = """
    The bus carried 9 frames:
      frame  start ms  carries               sent by     error
          1     1.000  lower                 cab
          2     1.520  confirm lower         cab
          3     5.000  join left             left        rejected by cab
          4     5.720  join left             left
          5     6.360  replay lower to left  cab, right  noticed only by the sender
          6     7.080  join left             left
          7     7.720  welcome left          cab, right  rejected by left
          8     8.440  welcome left          right       noticed only by the sender
          9     9.160  welcome left          right

    left, right delivered 1 command:
      #  command  from  issued ms  first ms  last ms
      1  lower    cab       1.000     1.840    7.080

    cab died at 8.440 ms, having delivered the first 1 of those

    left died at 0.000 ms, restarted at 5.000 ms, and rejoined at 9.160 ms

    Bus load was 57.6% over 9.800 ms:
      use                     frames  busy ms   load
      commands                     1    0.520   5.3%
      retransmitted commands       0    0.000   0.0%
      confirmations                1    0.320   3.3%
      repeated confirmations       0    0.000   0.0%
      catching up                  7    4.800  49.0%

    Faults: 4 errors and 2 deaths
    Within the fault limit of 0: the worst-hit command had 0 errors in its confirmations
    Every rule held

    """
  expect_output("run - --frames", input, 0, output)
}

test "two controllers catch up at once, behind the other traffic" with scenarios {
  input = """
    limit 0
    controller cab reacts 500us
    controller left
    controller right
    send cab lower priority 3 at 1000us
    send cab fan=on priority 7 at 5100us
    die left at 0us
    die right at 3000us
    restart right at 5000us
    restart left at 5000us
    """
  output = """
    The bus carried 14 frames:
      frame  start ms  carries                 sent by    error
          1     1.000  lower                   cab
          2     2.020  confirm lower           cab
          3     5.000  join left               left
          4     5.640  fan=on                  cab
          5     6.200  join right              right
          6     6.840  confirm fan=on          cab
          7     7.160  replay lower to left    cab
          8     7.800  join left               left
          9     8.440  replay fan=on to left   cab
         10     9.080  join left               left
         11     9.720  welcome left            cab
         12    10.360  replay fan=on to right  cab
         13    11.000  join right              right
         14    11.640  welcome right           cab, left

    cab, left, right delivered 2 commands:
      #  command  from  issued ms  first ms  last ms
      1  lower    cab       1.000     2.340    7.800
      2  fan=on   cab       5.100     7.160   11.000

    left died at 0.000 ms, restarted at 5.000 ms, and rejoined at 10.360 ms

    right died at 3.000 ms, restarted at 5.000 ms, and rejoined at 12.280 ms

    Bus load was 66.1% over 12.280 ms:
      use                     frames  busy ms   load
      commands                     2    1.080   8.8%
      retransmitted commands       0    0.000   0.0%
      confirmations                2    0.640   5.2%
      repeated confirmations       0    0.000   0.0%
      catching up                 10    6.400  52.1%

    Faults: 0 errors and 2 deaths
    Within the fault limit of 0: the worst-hit command had 0 errors in its confirmations
    Every rule held

    """
  expect_output("run - --frames", input, 0, output)
}

test "with nobody working, nobody rejoins" with scenarios {
  input = """
    limit 0
    {cab_left_right}
    send cab lower priority 3 at 1000us
    die left at 0us
    die left at 10000us
    die cab at 10000us
    die right at 10000us
    restart left at 3000us
    restart left at 12000us
    """
  output = """
    cab died at 10.000 ms, having delivered 1 command

    left died at 0.000 ms, restarted at 3.000 ms, and rejoined at 5.560 ms

    left died at 10.000 ms, restarted at 12.000 ms, and didn't rejoin, having delivered 1 command

    right died at 10.000 ms, having delivered 1 command

    No working controller delivered 1 command

    Bus load was 32.0% over 12.640 ms:
      use                     frames  busy ms   load
      commands                     1    0.520   4.1%
      retransmitted commands       0    0.000   0.0%
      confirmations                1    0.320   2.5%
      repeated confirmations       0    0.000   0.0%
      catching up                  5    3.200  25.3%

    Faults: 0 errors and 4 deaths
    Within the fault limit of 0: the worst-hit command had 0 errors in its confirmations
    Every rule held

    """
  expect_output("run - --summary", input, 0, output)
}

test "what a restart loses, or what falls due before a rejoin, doesn't count as lost"
    with scenarios {
  input = """
    limit 0
    {cab_left_right}
    send cab lower priority 3 at 0us
    send cab raise priority 3 at 2000us
    send cab fan=on priority 3 at 5000us
    send cab rate=32 priority 3 at 6000us
    die cab after frame 3
    restart cab at 4000us
    restart right at 4000us
    """
  output = """
    The bus carried 7 frames:
      frame  start ms  carries          sent by      error
          1     0.000  lower            cab
          2     0.520  confirm lower    cab
          3     2.000  raise            cab
          4     4.000  join cab         cab
          5     4.640  welcome cab      left, right
          6     6.000  rate=32          cab
          7     6.600  confirm rate=32  cab

    cab, left, right delivered 2 commands:
      #  command  from  issued ms  first ms  last ms
      1  lower    cab       0.000     0.840    0.840
      2  rate=32  cab       6.000     6.920    6.920

    cab died at 2.520 ms, restarted at 4.000 ms, and rejoined at 5.280 ms

    No working controller delivered 2 commands:
      command  from  issued ms  fate
      raise    cab       2.000  discarded by left, right
      fan=on   cab       5.000  never sent

    Bus load was 51.4% over 6.920 ms:
      use                     frames  busy ms   load
      commands                     3    1.640  23.7%
      retransmitted commands       0    0.000   0.0%
      confirmations                2    0.640   9.2%
      repeated confirmations       0    0.000   0.0%
      catching up                  2    1.280  18.5%

    Faults: 0 errors and 1 death
    Within the fault limit of 0: the worst-hit command had 0 errors in its confirmations
    Every rule held

    """
  expect_output("run - --frames", input, 0, output)
}
