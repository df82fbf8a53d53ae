#!/bin/sh
# Runs the built program, $PROGRAM, on the widest bus, the longest series, the longest hold, a long
# run that splits, long and frequent catch-ups, and a million deadlines.
set -e

# Each run takes a few seconds of processor time. One that needs far more is killed.
ulimit -t 30

# Plays the file named scenario, and checks the exit code and a line of the summary. Any further
# arguments are options.
expect_line() {
  expected_code=$1
  line=$2
  shift 2
  code=0
  "$PROGRAM" run scenario --summary "$@" > out || code=$?
  [ "$code" = "$expected_code" ] || { echo "expected exit code $expected_code, got $code"; exit 1; }
  grep -qF -- "$line" out || { echo "expected '$line', but got: $(cat out)"; exit 1; }
}

for n in $(seq 0 255); do
  echo "controller c$n reacts $((n * 7))us"
  echo "send c$n from$n priority $((n % 8)) at 0s every 500ms times 10"
done > scenario
expect_line 0 'c254, c255 delivered 2,560 commands' --errors 100
expect_line 0 'and 3 deaths' --errors 100 --deaths 3
expect_line 0 'OVER the fault limit' --errors 1000000

# All of these are issued at once, so they pile up at their sender.
cat > scenario <<END
controller cab
controller left
send cab go priority 3 at 0s every 0s times 1000000
END
expect_line 0 'cab, left delivered 1,000,000 commands'

# A dead sender's command holds up all the others for over four minutes.
cat > scenario <<END
limit 255
controller cab
controller left reacts 1s
controller right
send cab lost priority 0 at 0s
die cab after frame 1
send right go priority 3 at 0s every 2ms times 300000
END
expect_line 0 'left, right delivered 300,000 commands'

# Judging has to get past 20,000 commands that are discarded and 300,000 that are delivered, to a
# split over the very last one.
{
  echo "limit 0"
  for name in cab left right; do echo "controller $name"; done
  for n in $(seq 8); do
    echo "controller slow$n reacts 1s"
    echo "send slow$n x priority 0 at 0s every 0s times 2500"
    echo "die slow$n after frame $((n * 2500))"
  done
  echo "send cab go priority 3 at 0s every 0s times 300000"
  echo "send cab lower priority 4 at 0s"
  echo "error frame 620002 right"
  echo "die cab after frame 620002"
  echo "die right at 1h"
} > scenario
expect_line 1 'over lower from cab: delivered by left; discarded by right'

# A joiner that sent or compared its whole list for each replay would take hours over this.
cat > scenario <<END
controller cab
controller left
die left at 0s
send cab go priority 3 at 0s every 0s times 1000000
restart left at 1h
END
expect_line 0 'cab, left delivered 1,000,000 commands'

# So would one that did so once for each restart, or a verdict that went through every life for each
# frame. Left misses one command in each of 100,000 outages, after delivering 300,000.
{
  echo "controller left"
  echo "controller cab"
  echo "send cab go priority 3 at 0s every 0s times 300000"
  echo "send cab go priority 3 at 1000s every 10ms times 100000"
  seq 1000000 10 1999990 | awk '{ print "die left at " $1 "ms\nrestart left at " $1 + 3 "ms" }'
} > scenario
expect_line 0 'left, cab delivered 400,000 commands'

# All but one of the widest bus catch up at once.
{
  for n in $(seq 0 255); do echo "controller c$n"; done
  echo "send c0 go priority 3 at 0s every 10ms times 5000"
  for n in $(seq 255); do echo "die c$n at 49.5s"; echo "restart c$n at 1m"; done
} > scenario
expect_line 0 'c254, c255 delivered 5,000 commands'

# A million deadlines are waiting at once. A command takes 1,040us, so half of them are too late.
cat > scenario <<END
controller cab
controller left
send cab go priority 3 at 0s every 0s times 1000000 expires after 520s
END
expect_line 0 'delivered 500,000 commands, of which 500,000 expired'

# Each of these expires after it's sent, and is then held for over four minutes. The last command
# has the latest deadline that there can be.
cat > scenario <<END
limit 255
controller cab reacts 1s
controller left
send cab go priority 3 at 0s every 1ms times 1000000 expires after 1us
send left stop priority 0 at 100y expires after 100y
END
expect_line 0 'delivered 1,000,000 commands, of which 1,000,000 expired'
