# Notes

## Open questions about the spec
None.

## Rules that must always hold
The fault limit counts the errors in one command's confirmations. A sender always notices an error,
and a dead controller stays dead. README.md has to warn that a real bus can hide an error from its
sender, and to say that priority promises no deadline.

1. Within the fault limit, working controllers deliver the same commands in the same order, and no
   run has a split, as README.md defines it.
2. No controller delivers a command twice, however often it's retransmitted.
3. A command that no working controller saw confirmed is discarded by all of them.
4. Within the fault limit, a command from a controller that keeps working is never lost.
5. A controller only delivers commands that were issued, and delivers them unchanged.
6. The most urgent frame wins the bus. That is all that priority promises.
7. A discard holds up another command for less than the hold time and one frame, not counting the
   time that goes to errors and confirmations.
8. Every run ends, and has just the controllers, traffic and faults that it was given.
9. The verdict reports a split whenever the run had one, whoever dies afterwards, and never makes
   one up.

## Other rules
- Agreement is also broken if controllers that never die end with different lists. Rules 3 and 4,
  and the report's lists of deliveries, count only those controllers as working.
- Judging a run takes time in proportion to its size.
- Between equal priorities, the controller that's declared first wins, and then its oldest command.
- A controller that dies may have delivered a command that the working ones go on to discard.
- A sender delivers its own commands too, when it sees them confirmed.
- A death that falls inside a frame takes effect when that frame ends. For a frame that's cut short,
  script an error that everybody rejects, and a death after it.
- An error makes the senders retry even if it names no receiver. Two for one frame are merged.
- A fault that names a frame which never comes has no effect. So `--errors` and `--deaths` are upper
  bounds, and a report counts the faults that struck.
- Random and searched faults are added to the scenario's own, and aren't kept within the fault limit.
  A search exits with 1 if any run breaks a rule, even one that's over the limit.
- A search adds deaths at the start and just after frames. Adding receivers to one of the scenario's
  own errors uses up one of its `--errors`.
- A controller has to be declared before a line names it, and `#` always starts a comment.
- Times are rounded down to a microsecond, and go up to 100 years. One `send` line makes at most a
  million commands.
- A command's sequence number never wraps, as it would have to in a real 29-bit identifier.
