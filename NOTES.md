# Notes

## Open questions about the spec
None.

## Rules that must always hold
The fault limit counts the errors in one command's confirmations. A sender always notices an error.
A controller that has restarted is live, but isn't working until it rejoins. README.md has to warn
that a real bus can hide an error from its sender. It also has to say that priority promises no
deadline, that nobody rejoins while nobody is working, that catching up has no bound on its delay, and
what a deadline promises.

1. Within the fault limit, working controllers deliver the same commands in the same order, and no
   run has a split, as README.md defines it. That includes controllers that have rejoined. A
   controller rejoins with just what its welcomer has delivered, and another may be behind then.
2. No controller delivers a command twice, however often it's retransmitted or the controller
   restarts, and none mistakes a new command for an old one.
3. A command that no working controller saw confirmed is discarded by all of them. A replay counts as
   seeing it confirmed.
4. Within the fault limit, a command is never lost if its sender keeps working from when it falls due.
   One that expired doesn't count as lost.
5. A controller only delivers commands that were issued, and delivers them unchanged.
6. The most urgent frame wins the bus. That is all that priority promises.
7. A discard holds up another command for less than the hold time and one frame, not counting the
   time that goes to errors and confirmations. The same goes for a command that expired.
8. Every run ends, and has just the controllers, traffic, faults and restarts that it was given.
9. The verdict reports a split whenever the run had one, whoever dies afterwards and even if a
   replay mends it, and never makes one up.
10. A restarted controller that stays alive is welcomed or refused, if another works from that
    restart onward.
11. No controller delivers a command that expired, and nothing more is sent for it.
12. No command expires before its deadline, or without one.
13. A controller's deaths and restarts happen in the order of their times.
14. "Tried every way" with no broken rule means that no faults within the allowance break one.
15. A random death only strikes a controller that has just sent.

## Other rules
- Agreement is also broken if the controllers that are working at the end have different lists. After
  a restart over the limit, that can happen with no split, and so with no "first at" line. Rules 3 and
  4, and the report's lists of deliveries and discards, count only those controllers.
- Judging a run takes time in proportion to its size, and simulating a catch-up in proportion to the
  commands that were missed.
- A command that falls due during its sender's welcome is never sent. One that falls due just as that
  frame ends is.
- A controller that's catching up or was refused can reject any frame, and can die.
- A controller still sends an answer that it owes after the joiner has died, rejoined or been refused.
- `--errors` adds no more errors than the scenario's own run has frames without one. They fall on
  other frames than the scenario's own errors do.
- If a random death makes the run longer, the errors after it are spread out to the new end. They
  aren't if the scenario kills the same controller after a later frame that wouldn't have come. If it
  makes the run shorter, the errors past the end are listed, but don't strike.
- A random death only ends a life that would have lasted to the end of the run, given the errors and
  the random deaths before it. Deaths favor frames that an error hit, and can fall anywhere in a run.
  They're listed in the order that they strike, and stop when nobody is left to send.
- A confirmation that an error hits counts for a deadline, even if every receiver rejected it. Its
  sender goes on confirming, however late that gets.
- A sender that has sent a command holds its own copy after it expires, for as long as the others do.
- Between equal priorities, the controller that's declared first wins, and then its oldest command.
- A controller that dies may have delivered a command that the working ones go on to discard.
- A sender delivers its own commands too, when it sees them confirmed.
- A death that falls inside a frame takes effect when that frame ends. For a frame that's cut short,
  script an error that everybody rejects, and a death after it.
- An error makes the senders retry even if it names no receiver. Two for one frame are merged.
- A fault that names a frame which never comes has no effect. So `--errors` and `--deaths` are upper
  bounds, and a report counts the faults that struck.
- Random and searched faults are added to the scenario's own, and aren't kept within the fault limit.
  A search exits with 1 if any run breaks a rule, even one that's over the limit.
- A search never adds a restart. Adding receivers to one of the scenario's own errors uses up one of
  its `--errors`.
- A controller has to be declared before a line names it, and `#` always starts a comment.
- Times are rounded down to a microsecond, and go up to 100 years. One `send` line makes at most a
  million commands.
- A command's sequence number never wraps, as it would have to in a real 29-bit identifier.
