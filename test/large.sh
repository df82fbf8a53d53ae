#!/bin/sh
# Runs the built program, $PROGRAM, on the widest bus, the longest series and the longest hold.
set -e

# Each run takes a few seconds of processor time. One that needs far more is killed.
ulimit -t 30

# Plays the file named scenario with the given options, and looks for a line in the summary.
expect_line() {
  line=$1
  shift
  "$PROGRAM" run scenario --summary "$@" > out
  grep -qF -- "$line" out || { echo "expected '$line', but got: $(cat out)"; exit 1; }
}

for n in $(seq 0 255); do
  echo "controller c$n reacts $((n * 7))us"
  echo "send c$n from$n priority $((n % 8)) at 0s every 500ms times 10"
done > scenario
expect_line 'c254, c255 delivered 2,560 commands' --errors 100
expect_line 'and 3 deaths' --errors 100 --deaths 3

# All of these are issued at once, so they pile up at their sender.
cat > scenario <<END
controller cab
controller left
send cab go priority 3 at 0s every 0s times 1000000
END
expect_line 'cab, left delivered 1,000,000 commands'

# A dead sender's command holds up all the others for over four minutes.
cat > scenario <<END
limit 255
controller cab
controller left reacts 1s
controller right
send cab lost priority 0 at 0s
die cab after frame 1
send right go priority 3 at 0s every 2ms times 300000
END
expect_line 'left, right delivered 300,000 commands'
