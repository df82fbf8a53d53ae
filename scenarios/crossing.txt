# Two commands cross, with no faults. It's small enough to search.
limit 1
controller cab
controller headland reacts 100us
controller left reacts 700us
controller right reacts 700us

send cab lower priority 3 at 0ms
send headland stop priority 0 at 0.1ms
