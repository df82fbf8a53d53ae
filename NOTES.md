# Notes

## Open questions about the spec
None.

## Rules that must always hold
README.md defines the fault limit, a working controller and a split. These rules assume that a sender
always notices an error.

1. Within the fault limit, working controllers deliver the same commands in the same order, and no
   run has a split. A controller rejoins with just what its welcomer has delivered, and another may be
   behind then.
2. No controller delivers a command twice, however often it's retransmitted or the controller
   restarts, and none mistakes a new command for an old one.
3. A command that no working controller saw confirmed is discarded by all of them. A replay counts as
   seeing it confirmed.
4. Within the fault limit, a command is never lost if its sender keeps working from when it falls due.
   One that expired doesn't count as lost.
5. A controller only delivers commands that were issued, and delivers them unchanged.
6. The most urgent frame wins the bus.
7. A command that's discarded or has expired holds up another for less than the hold time and one
   frame, not counting the time that goes to errors and confirmations.
8. Every run ends, and has just the controllers, traffic, faults and restarts that it was given. A
   controller's deaths and restarts happen in the order of their times.
9. The verdict reports a split whenever the run had one, whoever dies afterwards and even if a
   replay mends it, and never makes one up.
10. A restarted controller that stays alive is welcomed or refused, if another works from that
    restart onward.
11. No command expires before its deadline, or without one. No controller delivers a command that
    expired, and nothing more is sent for it.
12. "Tried every way" with no broken rule means that no faults within the allowance break one.
13. A random death only strikes a controller that has just sent.
14. README.md warns that a real bus can hide an error from its sender. It also says what a deadline
    promises, that priority promises no deadline, when a restarted controller can't rejoin, and that
    catching up has no bound on its delay.

## Other rules
**Controllers**
- A sender delivers its own commands too, when it sees them confirmed.
- A command's sequence number never wraps, as it would have to in a real 29-bit identifier.
- A controller that's catching up or was refused can reject any frame, and can die.
- A controller still sends an answer that it owes after the joiner has died, rejoined or been refused.

**Scenarios**
- A controller has to be declared before a line names it, and `#` always starts a comment.
- Times are rounded down to a microsecond, and go up to 100 years. One `send` line makes at most a
  million commands.
- An error makes the senders retry even if it names no receiver. Two for one frame are merged.
- A fault that names a frame which never comes has no effect. A report counts only the faults that
  struck, though it lists all the random ones.

**Added faults**
- Random and searched faults are added to the scenario's own, and aren't kept within the fault limit.
- Random errors fall on other frames than the scenario's own errors do. There are no more of them than
  the scenario's own run has frames without an error.
- Random deaths can fall anywhere in a run, are listed in the order that they strike, and stop when
  nobody is left to send. Each ends a life that would have lasted to the end of the run, given the
  errors and the random deaths before it. If one makes the run longer, the errors after it are spread
  out to the new end, unless the scenario kills the same controller after a later frame that wouldn't
  have come.
- A search never adds a restart. Adding receivers to one of the scenario's own errors uses up one of
  its `--errors`. It exits with 1 if any run breaks a rule, even one that's over the limit.

**Reports**
- Rules 3 and 4, and the report's lists of deliveries and discards, count only the controllers that
  are working at the end. If those have different lists, agreement is broken. After a restart over the
  limit, that can happen with no split, and so with no "first at" line.
- Judging a run takes time in proportion to its size, and simulating a catch-up in proportion to the
  commands that were missed.
