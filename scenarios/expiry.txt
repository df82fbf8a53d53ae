# A burst of urgent commands keeps the radar off the bus. Its stale readings expire, and the sections
# go on with a fresh one.
limit 1
controller cab
controller radar
controller left reacts 200us

send radar speed=9 priority 2 at 0ms every 5ms times 5 expires after 5ms
send cab map priority 1 at 4ms every 500us times 12
