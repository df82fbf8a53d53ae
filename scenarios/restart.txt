# The left section loses power, misses two commands, and catches up before the last one.
limit 1
controller cab
controller left reacts 200us
controller right reacts 200us

send cab rate=32 priority 3 at 0ms
send cab lower priority 3 at 3ms
send cab fan=on priority 3 at 6ms
send cab raise priority 3 at 20ms

die left at 2ms
restart left at 10ms
