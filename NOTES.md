# Notes

## Open questions about the spec
- **What does the fault limit count?** SPEC.md doesn't state one. Here each scenario states it, as
  the number of late errors that may hit the confirmations of any one command. Errors on the commands
  themselves, and deaths, need no limit. So a run with at most that many faults in all is within it.
- **Does a sender always notice an error?** Here it does: if any controller rejects a frame, its
  senders know, and retry unless they die first. A real CAN bus can break this, when a second
  disturbance hides the error flag from the sender. That isn't simulated, and the rules below
  wouldn't survive it: one such error in a command loses it for good at those who rejected it. The
  alternative is for receivers to repeat whole commands, which takes more of the bus.
- **Can a dead controller come back?** Here it can't. "Working" means that it hasn't died. One that
  dies may have delivered a command that the working ones discard. One that restarted would need a
  way to catch up, and would reuse its sequence numbers.
- **Does an urgent command need a deadline?** Here it only wins the bus from other commands. It waits
  for every confirmation that's ready, and is delivered after the commands in front of it. Under a
  flood at priority 7, a stop at priority 0 took 1.5 ms with reactions of 200us, and 2.1 s with
  reactions of 1s. A deadline would need a limit on how many commands may await confirmation.

## Rules that must always hold
1. Within the fault limit, working controllers deliver the same commands in the same order, and no
   run has a split, as README.md defines it.
2. No controller delivers a command twice, however often it's retransmitted.
3. A command that no working controller saw confirmed is discarded by all of them.
4. Within the fault limit, a command from a controller that keeps working is never lost.
5. A controller only delivers commands that were issued, and delivers them unchanged.
6. The most urgent frame wins the bus.
7. A discard holds up another command for less than the hold time and one frame, not counting the
   time that goes to errors and confirmations.
8. Every run ends, and has just the controllers, traffic and faults that it was given.
9. The verdict reports a split whenever the run had one, whoever dies afterwards, and never makes
   one up.

## Other rules
- Agreement is also broken if controllers that never die end with different lists. Rules 3 and 4,
  and the report's lists of deliveries, count only those controllers as working.
- Judging a run takes time in proportion to its size.
- Between equal priorities, the controller that's declared first wins, and then its oldest command.
- A sender delivers its own commands too, when it sees them confirmed.
- A death that falls inside a frame takes effect when that frame ends. For a frame that's cut short,
  script an error that everybody rejects, and a death after it.
- An error makes the senders retry even if it names no receiver. Two for one frame are merged.
- A fault that names a frame which never comes has no effect. So `--errors` and `--deaths` are upper
  bounds, and a report counts the faults that struck.
- Random and searched faults are added to the scenario's own, and aren't kept within the fault limit.
  A search exits with 1 if any run breaks a rule, even one that's over the limit.
- A search adds deaths at the start and just after frames. Adding receivers to one of the scenario's
  own errors uses up one of its `--errors`.
- A controller has to be declared before a line names it, and `#` always starts a comment.
- Times are rounded down to a microsecond, and go up to 100 years. One `send` line makes at most a
  million commands.
- A command's sequence number never wraps, as it would have to in a real 29-bit identifier.
