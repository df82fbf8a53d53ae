# With a limit of 0, nobody repeats a confirmation, so one error and a death split the planter.
limit 0
controller cab
controller left
controller right

send cab lower priority 3 at 0ms
error frame 2 right
die cab after frame 2
