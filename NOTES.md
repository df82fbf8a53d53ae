# Notes

## Open questions about the spec
- **What does the fault limit count?** SPEC.md doesn't state one. Here each scenario states it, as
  the number of late errors that may hit the confirmations of any one command. Errors on the commands
  themselves, and deaths, need no limit. So a run with at most that many faults in all is within it.
- **Does a sender always notice an error?** Here it does: if any controller rejects a frame, its
  senders know, and retry unless they die first. A real CAN bus can break this, when a second
  disturbance hides the error flag from the sender. That isn't simulated, and the rules below
  wouldn't survive it.
- **Can a dead controller come back?** Here it can't. "Working" means that it hasn't died. One that
  dies may have delivered a command that the working ones discard.

## Rules that must always hold
1. Within the fault limit, working controllers deliver the same commands in the same order.
2. No controller delivers a command twice, however often it's retransmitted.
3. A command that no working controller saw confirmed is discarded by all of them.
4. Within the fault limit, a command from a controller that keeps working is never lost.
5. A controller only delivers commands that were issued, and delivers them unchanged.
6. The most urgent frame wins the bus.
