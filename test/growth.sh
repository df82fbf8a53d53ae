#!/bin/sh
# Checks that the cost of a command hardly depends on how many others are waiting. The built
# program, $PROGRAM, plays the same traffic with every mix of the settings that make commands and
# confirmations pile up. Each run is compared with one in which nothing does.
set -e

# Arguments: the fault limit, the sender's reaction, the receivers', and when the first sender dies.
write_scenario() {
  echo "limit $1"
  echo "controller first"
  echo "controller cab reacts $2"
  for n in $(seq 30); do echo "controller c$n reacts $3"; done
  echo "send first lost priority 0 at 0s"
  echo "die first at $4"
  echo "send cab go priority 3 at 0s every 0s times 20000"
}

# Plays a scenario, and prints the processor time that it took, in milliseconds.
cost() {
  write_scenario "$@" > scenario
  ("$PROGRAM" run scenario --summary > out && times > spent) || return 1
  awk -F '[ms ]+' 'NR == 2 { print int(($1 * 60 + $2) * 1000) }' spent
}

plain=$(cost 2 0s 0s 1h)
for limit in 2 255; do
  for sender in 0s 1s; do
    for receivers in 0s 1s; do
      for death in 1h 1us; do
        spent=$(cost $limit $sender $receivers $death)
        if [ "$spent" -gt $((10 * plain)) ]; then
          echo "limit $limit, reactions of $sender and $receivers, and a death at $death:"
          echo "took $spent ms, against $plain ms with nothing waiting"
          exit 1
        fi
      done
    done
  done
done
