# A cab and a headland controller command three sections of a planter.
limit 1
controller cab
controller headland
controller left reacts 200us
controller middle reacts 200us
controller right reacts 900us

# The right section rejects "lower", and an urgent command overtakes the retry.
send cab lower priority 3 at 0ms
send headland fan=on priority 1 at 0.1ms
error frame 1 right

# Only the left section hears "rate=32" confirmed, and the cab dies before it can retry.
send cab rate=32 priority 3 at 5ms
error frame 9 headland middle right
die cab after frame 9

# Two sections accept "raise", but its sender dies before it can retry.
send headland raise priority 3 at 10ms
error frame 12 middle
die headland after frame 12
