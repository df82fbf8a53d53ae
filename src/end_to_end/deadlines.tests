// Which commands expire, and how that's reported.
import server/scenarios
import ../main { expect_output }

const cab_radar_left = """
  limit 1
  controller cab
  controller radar
  controller left reacts 200us
  """

test "a command expires behind more urgent ones, and one that's confirmed in time doesn't"
    with scenarios {
  input = """
    {cab_radar_left}
    send cab lower priority 1 at 0us
    send cab fan=on priority 1 at 0us
    send radar speed=8 priority 2 at 0us expires after 2000us
    send cab rate=32 priority 5 at 0us expires after 20000us
    """
  output = """
    The bus carried 9 frames:
      frame  start ms  carries          sent by  error
          1     0.000  lower            cab
          2     0.520  confirm lower    cab
          3     0.840  confirm lower    radar
          4     1.160  fan=on           cab
          5     1.720  confirm fan=on   cab
          6     2.040  confirm fan=on   radar
          7     2.360  rate=32          cab
          8     2.960  confirm rate=32  cab
          9     3.280  confirm rate=32  radar

    cab, radar, left delivered 3 commands:
      #  command  from  issued ms  first ms  last ms
      1  lower    cab       0.000     0.840    0.840
      2  fan=on   cab       0.000     2.040    2.040
      3  rate=32  cab       0.000     3.280    3.280

    No working controller delivered 1 command, of which 1 expired:
      command  from   issued ms  fate
      speed=8  radar      0.000  expired

    Bus load was 100.0% over 3.600 ms:
      use                     frames  busy ms   load
      commands                     3    1.680  46.7%
      retransmitted commands       0    0.000   0.0%
      confirmations                3    0.960  26.7%
      repeated confirmations       3    0.960  26.7%

    Faults: 0 errors and 0 deaths
    Within the fault limit of 1: the worst-hit command had 0 errors in its confirmations
    Every rule held

    """
  expect_output("run - --frames", input, 0, output)
}

test "each command of a series has its own deadline, and a summary counts those that expired"
    with scenarios {
  input = """
    {cab_radar_left}
    send radar speed=9 priority 2 at 0ms every 5ms times 8 expires after 5ms
    send cab map priority 1 at 4ms every 500us times 16
    """
  output = """
    cab, radar, left delivered 21 commands

    No working controller delivered 3 commands, of which 3 expired

    Bus load was 64.8% over 36.240 ms:
      use                     frames  busy ms   load
      commands                    21   10.040  27.7%
      retransmitted commands       0    0.000   0.0%
      confirmations               21    6.720  18.5%
      repeated confirmations      21    6.720  18.5%

    Faults: 0 errors and 0 deaths
    Within the fault limit of 1: the worst-hit command had 0 errors in its confirmations
    Every rule held

    """
  expect_output("run - --summary", input, 0, output)
}

test "a command expires between its retries" with scenarios {
  input = """
    {cab_radar_left}
    send radar speed=8 priority 2 at 0us expires after 1000us
    send cab lower priority 3 at 500us
    error frame 1 cab left
    error frame 2 cab left
    """
  output = """
    The bus carried 5 frames:
      frame  start ms  carries        sent by  error
          1     0.000  speed=8        radar    rejected by cab, left
          2     0.680  speed=8        radar    rejected by cab, left
          3     1.360  lower          cab
          4     1.880  confirm lower  cab
          5     2.200  confirm lower  radar

    cab, radar, left delivered 1 command:
      #  command  from  issued ms  first ms  last ms
      1  lower    cab       0.500     2.200    2.200

    No working controller delivered 1 command, of which 1 expired:
      command  from   issued ms  fate
      speed=8  radar      0.000  expired

    Bus load was 100.0% over 2.520 ms:
      use                     frames  busy ms   load
      commands                     2    1.200  47.6%
      retransmitted commands       1    0.680  27.0%
      confirmations                1    0.320  12.7%
      repeated confirmations       1    0.320  12.7%

    Faults: 2 errors and 0 deaths
    Within the fault limit of 1: the worst-hit command had 0 errors in its confirmations
    Every rule held

    """
  expect_output("run - --frames", input, 0, output)
}

test "a confirmation has to begin before the deadline" with scenarios {
  input = """
    limit 1
    controller cab reacts 100us
    controller left reacts 200us
    send cab lower priority 3 at 0us expires after 621us
    send cab raise priority 3 at 10000us expires after 620us
    """
  output = """
    The bus carried 4 frames:
      frame  start ms  carries        sent by  error
          1     0.000  lower          cab
          2     0.620  confirm lower  cab
          3     1.140  confirm lower  left
          4    10.000  raise          cab

    cab, left delivered 1 command:
      #  command  from  issued ms  first ms  last ms
      1  lower    cab       0.000     0.940    0.940

    No working controller delivered 1 command, of which 1 expired:
      command  from  issued ms  fate
      raise    cab      10.000  expired

    Bus load was 16.0% over 10.520 ms:
      use                     frames  busy ms  load
      commands                     2    1.040  9.9%
      retransmitted commands       0    0.000  0.0%
      confirmations                1    0.320  3.0%
      repeated confirmations       1    0.320  3.0%

    Faults: 0 errors and 0 deaths
    Within the fault limit of 1: the worst-hit command had 0 errors in its confirmations
    Every rule held

    """
  expect_output("run - --frames", input, 0, output)
}

test "a command only counts as expired if its sender worked until then" with scenarios {
  input = """
    {cab_radar_left}
    send cab lower priority 1 at 0us
    send radar speed=7 priority 2 at 0us expires after 100us
    send radar speed=8 priority 2 at 0us expires after 840us
    send radar speed=9 priority 2 at 3000us expires after 100us
    die radar at 840us
    """
  output = """
    The bus carried 3 frames:
      frame  start ms  carries        sent by  error
          1     0.000  lower          cab
          2     0.520  confirm lower  cab
          3     1.040  confirm lower  left

    cab, left delivered 1 command:
      #  command  from  issued ms  first ms  last ms
      1  lower    cab       0.000     0.840    0.840

    radar died at 0.840 ms, having delivered the first 1 of those

    No working controller delivered 3 commands, of which 1 expired:
      command  from   issued ms  fate
      speed=7  radar      0.000  expired
      speed=8  radar      0.000  never sent
      speed=9  radar      3.000  never sent

    Bus load was 85.3% over 1.360 ms:
      use                     frames  busy ms   load
      commands                     1    0.520  38.2%
      retransmitted commands       0    0.000   0.0%
      confirmations                1    0.320  23.5%
      repeated confirmations       1    0.320  23.5%

    Faults: 0 errors and 1 death
    Within the fault limit of 1: the worst-hit command had 0 errors in its confirmations
    Every rule held

    """
  expect_output("run - --frames", input, 0, output)
}

test "an expired command isn't replayed, and a rejoined controller's command can meet its deadline"
    with scenarios {
  input = """
    {cab_radar_left}
    send cab lower priority 1 at 1000us
    send radar speed=8 priority 2 at 1100us expires after 200us
    send left seed=low priority 2 at 9000us expires after 5000us
    die left at 0us
    restart left at 4000us
    """
  output = """
    The bus carried 10 frames:
      frame  start ms  carries               sent by     error
          1     1.000  lower                 cab
          2     1.520  confirm lower         cab
          3     1.840  confirm lower         radar
          4     4.000  join left             left
          5     4.640  replay lower to left  cab, radar
          6     5.280  join left             left
          7     5.920  welcome left          cab, radar
          8     9.000  seed=low              left
          9     9.840  confirm seed=low      left
         10    10.160  confirm seed=low      cab, radar

    cab, radar, left delivered 2 commands:
      #  command   from  issued ms  first ms  last ms
      1  lower     cab       1.000     1.840    5.280
      2  seed=low  left      9.000    10.160   10.160

    left died at 0.000 ms, restarted at 4.000 ms, and rejoined at 6.560 ms

    No working controller delivered 1 command, of which 1 expired:
      command  from   issued ms  fate
      speed=8  radar      1.100  expired

    Bus load was 47.7% over 10.480 ms:
      use                     frames  busy ms   load
      commands                     2    1.160  11.1%
      retransmitted commands       0    0.000   0.0%
      confirmations                2    0.640   6.1%
      repeated confirmations       2    0.640   6.1%
      catching up                  4    2.560  24.4%

    Faults: 0 errors and 1 death
    Within the fault limit of 1: the worst-hit command had 0 errors in its confirmations
    Every rule held

    """
  expect_output("run - --frames", input, 0, output)
}
