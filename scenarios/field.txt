# A minute in the field, to show the load of steady traffic.
limit 2
controller cab reacts 100us
controller radar reacts 100us
controller section1 reacts 300us
controller section2 reacts 300us
controller section3 reacts 300us
controller section4 reacts 300us
controller section5 reacts 800us
controller section6 reacts 800us

send radar speed=9 priority 2 at 0ms every 20ms times 3000
send cab rate=32 priority 3 at 1ms every 100ms times 600
send cab raise priority 1 at 14s every 20s times 3
send cab lower priority 1 at 18s every 20s times 3
