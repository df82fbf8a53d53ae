# All Sections or None

`sections` simulates the controllers on a planter's shared bus. The most urgent frame wins, a late
error can leave a frame with only some receivers, and a sender can die before it retries. Even so,
the working controllers obey the same commands in the same order. Give it traffic and faults, and it
prints the deliveries and the bus load.

    stet build                    # writes tmp/main
    alias sections=tmp/main

    sections run scenarios/planter.txt --frames                       # scripted faults, frame by frame
    sections run scenarios/field.txt --errors 200 --deaths 1 --summary  # random faults; also --seed N
    sections search scenarios/crossing.txt --errors 1 --deaths 3      # every placement of these faults
    sections search scenarios/crossing.txt --errors 2                 # one error too many splits it

A search grows quickly with the controllers and the frames, so it gives up after `--max-runs`, which
is a million by default. It prints any faults that break a rule as lines to paste into the scenario.

The exit code is 0 if every rule held, 1 if one was broken, 2 for bad input, 3 if output was lost and
4 if a search gave up without finding a broken rule. A closed pipe, as with `| head`, gives 141.

## Scenarios

A scenario is a text file, or `-` for standard input.

    limit 1                        # the fault limit, from 0 to 255 (2 if it's left out)
    controller cab                 # up to 256 of them
    controller left reacts 200us   # how long it takes to get a confirmation ready, up to 1s
    controller right

    send cab lower priority 3 at 0ms     # a command of up to 8 bytes; priority 0 is most urgent
    send cab rate=32 priority 5 at 5ms every 100ms times 3

    error frame 2 right            # a late error in the second frame, which right rejects
    die cab after frame 2
    die left at 1.5s

`--frames` shows the frames' numbers. The bus is timed like ISOBUS, at 250 kbit/s: a frame takes 80
bits and 10 for each byte, and an error adds 20. The load is the share of the time that the bus was
busy, from 0 to the end of the last frame.

## Splits

A run has a *split* if, at some moment, one working controller has delivered a command and another
has discarded it for good, which means after the command's last copy on the bus. A controller is
working until the time of death that the report gives, and not at that time itself. A split breaks
the rule of agreement, whoever dies afterwards, and a run or a search's example then has this line:

    BROKEN: working controllers deliver the same commands in the same order
      first at 1.560 ms, over lower from cab: delivered by left; discarded by right

That's the earliest moment of any split. If several commands split then, it's the one whose last
copy came first. The names are those of all the controllers that are working at that moment and have
delivered it, or discarded it for good, in the order that they were declared.

## The protocol

src/controller.stet has the rules that each controller follows. They're a variant of TOTCAN (Rufino
and others, 1998).

1. A sender retransmits a command until no error hits it. Then it sends a confirmation, which
   outranks every command.
2. Everybody holds commands in the order that they arrived, and a duplicate moves to the back.
   Commands are delivered from the front, once they're confirmed.
3. Whoever hears a confirmation repeats it, in case its sender has died. Repeats that are ready
   together share one frame, and a repeat is dropped once `limit + 1` copies have been heard.
4. An unconfirmed command is discarded after `(limit + 1) × (slowest reaction + longest frame)`. That
   timer stops during errors and confirmations.

**The fault limit** is how many errors may hit the confirmations of any one command. There can be any
number of deaths, and of errors in the commands themselves. Each run says whether it stayed within
the limit.

## Limits

- **A sender always notices an error here. Warning: a real bus can break this, and working
  controllers can then lose a command.** On CAN, a second disturbance can hide the error flag from
  the sender. It then doesn't retry, so those who rejected the command never get it, whatever the
  fault limit. That isn't simulated, and no proof or verdict covers it.
- **A dead controller stays dead.** One that restarted would have no way to catch up, and would reuse
  its sequence numbers.
- **Priority only wins the bus, and promises no deadline.** An urgent command waits for every
  confirmation that's ready, and is delivered after the commands in front of it. Under a flood at
  priority 7, a stop at priority 0 took 1.5 ms with reactions of 200us, and 2.1 s with reactions of
  1s.

## What's proved, and what's tested

These are proved of the code that runs, for any scenario on the simulated bus. The bus assumes that a
sender notices every error in its frame. No proof rules out a crash, such as running out of memory.

**The protocol** (src/guarantees.stet)
- Within the fault limit, working controllers end a run having delivered the same commands in the
  same order. Along the way, one may be ahead of another, but they never differ.
- No run within the limit has a split, even between controllers that die later.
- Within the limit, those include every command whose sender is still working.
- Even over the limit, no controller delivers a command twice, or one that wasn't issued, or one that
  it didn't see confirmed. No working controller still holds a command when a run ends, so one that
  none of them saw confirmed has been discarded by all of them.
- A discard can't hold up other commands for long. Each delivery comes less than the time in step 4,
  plus one longest frame, after its command went through. Time that the bus spends on confirmations
  and on frames with errors is extra, and no bound on that is proved.
- No command takes the bus while a more urgent one is waiting at a working controller.

**The simulation** (`simulate` in src/simulation.stet, and src/bus.stet)
- Every run ends.
- The bus has just the declared controllers, with their reaction times and the scenario's limit.
- Each command is issued once, with its sender and its priority. That happens at its time, or by the
  end of the frame that's on the bus then.
- A controller dies if and when the scenario says so, and not otherwise. Errors hit just the frames
  that it names, and in those just the senders and the receivers that it names.
- The bus carries the most urgent frame that's ready: confirmations first, then by priority, by
  sender and by age. It's idle only while no working controller has a frame ready.

**The verdict** (src/audit.stet and src/report.stet)
- Every run is checked as it finishes, and that check finds exactly the rules that it broke. It covers
  the first five rules in NOTES.md. Apart from splits, it counts a controller as working only if it
  never dies.
- It finds a split if the run had one, and only then. It has the right moment, command and
  controllers for the first one (src/splits.stet).
- A run's line about the fault limit begins with "Within" if the run was within it, and with "OVER"
  if it wasn't.

**Only tested**
- Printing the verdict, and the exit code. The line about a split is compared with a plain look at
  each moment of generated runs (src/splits.tests).
- The exact time of each frame, delivery and discard, and that commands with the same time are issued
  in the order of their lines. Generated runs are compared with a second, plain simulator
  (src/timed_model.tests).
- That working controllers deliver every command that one of them saw confirmed, even if its sender
  died (src/model.tests).
- That a search tries every combination once. Its counts are compared with a plain search's, for
  three controllers and up to three added faults. For four, its verdict is compared with the results
  of adding one error or death at a time, in any frame or on a grid of times.
- That the printed deliveries are the ones that happened (src/deliveries.tests).
- That a command takes about as long to simulate however many are waiting (test/growth.sh), and that a
  long run with many discards is judged in a few seconds (test/large.sh).
- Reading scenarios, choosing random faults, the load and the rest of the reports.

A run is kept in memory. A million commands among eight controllers took 5 seconds and 1.7 GB.
That grows with the commands times the controllers: 50,000 among 256 took 6 seconds and 1.3 GB.
