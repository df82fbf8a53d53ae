# All Sections or None

`sections` simulates the controllers on a planter's shared bus. The most urgent frame wins, a late
error can leave a frame with only some receivers, and a sender can die before it retries. Even so,
the working controllers obey the same commands in the same order, and one that restarts can catch up
and rejoin. Give it traffic and faults, and it prints the deliveries and the bus load.

    stet build                    # writes tmp/main
    alias sections=tmp/main

    sections run scenarios/planter.txt --frames                       # scripted faults, frame by frame
    sections run scenarios/restart.txt --frames                       # a section catches up
    sections run scenarios/expiry.txt                                 # stale readings expire
    sections run scenarios/field.txt --errors 200 --deaths 1 --summary  # random faults; also --seed N
    sections search scenarios/crossing.txt --errors 1 --deaths 3      # every placement of these faults
    sections search scenarios/crossing.txt --errors 2                 # one error too many splits it

Random errors are spread over the whole run, retries included. A random death strikes a sender just
after its frame, and favors frames that an error hit. Both counts are upper bounds: a death can end a
run before all of its errors have come.

A search grows quickly with the controllers and the frames, so it gives up after `--max-runs`, which
is a million by default. It prints any faults that break a rule as lines to paste into the scenario.
A search that finishes finds a broken rule whenever its allowance can break one, with deaths at any
microsecond. It tries deaths at the start and just after frames. For a controller with a restart, it
also tries each other time that could end differently (src/death_times.stet).

The exit code is 0 if every rule held, 1 if one was broken, 2 for bad input, 3 if output was lost and
4 if a search gave up without finding a broken rule. A closed pipe, as with `| head`, gives 141.

## Scenarios

A scenario is a text file, or `-` for standard input.

    limit 1                        # the fault limit, from 0 to 255 (2 if it's left out)
    controller cab                 # up to 256 of them
    controller left reacts 200us   # how long it takes to get a confirmation ready, up to 1s
    controller right

    send cab lower priority 3 at 0ms     # a command of up to 8 bytes; priority 0 is most urgent
    send cab rate=32 priority 5 at 5ms every 100ms times 3
    send cab fan=on priority 2 at 0ms expires after 20ms   # any send line can end like this

    error frame 2 right            # a late error in the second frame, which right rejects
    die cab after frame 2
    die left at 1.5s
    restart left at 2s             # this does nothing to a live controller

Deaths and restarts wait for the frame that's on the bus to end. Then they take effect in the order of
their own times, and deaths come first between equal times. The time of `die NAME after frame N` is
that frame's end. They all come before that moment's commands and expiries. `--frames` shows the
frames' numbers. For a frame that's cut short, script an error that everybody rejects, and a death
after it.

The bus is timed like ISOBUS, at 250 kbit/s: a frame takes 80 bits and 10 for each byte, and an error
adds 20. The load is the share of the time that the bus was busy, from 0 to the end of the last frame.

## Splits

A run has a *split* if, at some moment, one working controller has delivered a command and another
has discarded it for good, which means after the command's last copy on the bus. A controller is
working from the start, or from when it rejoins, until the time of death that the report gives, and
not at that time itself. A replay of a command cancels the joiner's discard of it from then on.

A split breaks the rule of agreement, whoever dies afterwards and even if a replay mends it. A run or
a search's example then has this line:

    BROKEN: working controllers deliver the same commands in the same order
      first at 1.560 ms, over lower from cab: delivered by left; discarded by right

That's the earliest moment of any split. If several commands split then, it's the one whose last
copy came first. The names are those of all the controllers that are working at that moment and have
delivered it, or discarded it for good, in the order that they were declared.

## The protocol

src/controller.stet has the rules that each controller follows. They're a variant of TOTCAN (Rufino
and others, 1998).

1. A sender retransmits a command until no error hits it. Then it sends a confirmation, which
   outranks every command. Between equal priorities, the controller that's declared first wins the
   bus, and then its oldest command.
2. Everybody holds commands in the order that they arrived, and a duplicate moves to the back.
   Commands are delivered from the front, once they're confirmed.
3. Whoever hears a confirmation repeats it, in case its sender has died. Repeats that are ready
   together share one frame, and a repeat is dropped once `limit + 1` copies have been heard.
4. An unconfirmed command is discarded after `(limit + 1) × (slowest reaction + longest frame)`. That
   timer stops during errors and confirmations.

**The fault limit** is how many errors may hit the confirmations of any one command. There can be any
number of deaths, and of errors in the commands themselves. Each run says whether it stayed within
the limit.

## Deadlines

With `expires after TIME`, from 1us to 100 years, a command's deadline is TIME after it falls due.
Each command of a series has its own. A command that hasn't been confirmed by then expires: its sender
sends nothing more for it, and no controller delivers it. An expiry waits for the frame that's on the
bus to end. It comes after that moment's deaths, and before a frame that would start then.

**A deadline promises that nobody delivers the command unless its confirmation took the bus before
the deadline.** No copy of the command starts at or after the deadline, either.

**It doesn't promise a delivery by then.** Once a confirmation has taken the bus, the command can't
expire. That's so even if an error hits that frame, since the sender can't tell whether somebody
accepted it and has delivered the command. So a delivery can be late by:
- the confirmation's own frame, and any retries and repeats of it
- the wait for commands in front of it, which step 4 limits
- any amount, for a restarted controller, which is replayed the command whatever its deadline

Nobody is told of an expiry. Whoever has a copy, including the sender, holds it until step 4 discards
it, as if the sender had died. So a deadline that falls just after a command's frame can delay the
commands behind it by the hold time.

An expired command doesn't count as lost. In the report its fate is `expired`, if its sender worked
from when it fell due until it expired, and the table's title counts those:

    No working controller delivered 3 commands, of which 2 expired

## Catching up

A restarted controller remembers what it delivered, and its next sequence number. It forgets all that
it had queued, held or owed. It isn't working until it rejoins: it heeds only answers to itself, and
the commands that fall due from it are never sent. src/catch_up.stet has these rules.

1. It sends `join NAME`, which says what it has delivered.
2. Each working controller that hears this owes one answer, to the latest join from that joiner. It
   offers that only while it holds no command and owes no confirmation, going by its own deliveries:
   - `refuse NAME`, if the joiner's list isn't the start of its own. The joiner stays out until it
     dies and restarts.
   - `replay COMMAND to NAME`, with the first command that the joiner lacks. The joiner delivers it
     and sends another join.
   - `welcome NAME`, if the lists match. The joiner is working from the end of that frame.

A controller that isn't catching up ignores answers. These frames take 160 bits, need no reaction
time, and run the hold timer as commands do. They're retried after errors, which don't count toward
the fault limit. They lose to every command. Among them joins go first, then the first-declared
joiner, then the first-declared sender. Identical answers share a frame.

The report has a line for each death, which says what came of any restart:

    left died at 2.000 ms, restarted at 10.000 ms, and rejoined at 13.840 ms

A command that no working controller delivered or discarded, and that didn't expire, may have the fate
`forgotten in a restart by left`. That names each controller that's working at the end and held the
command when it died, which can include its sender.

## Limits

- **A sender always notices an error here. Warning: a real bus can break this, and working
  controllers can then lose a command.** On CAN, a second disturbance can hide the error flag from
  the sender. It then doesn't retry, so those who rejected the command never get it, whatever the
  fault limit. That isn't simulated, and no proof or verdict covers it.
- **With nobody working, nobody rejoins.** Only a controller that was working when a join went by can
  answer it, and a join isn't sent again. If all of those die, the joiner stays out until it dies and
  restarts.
- **Catching up has no bound on its delay,** since busy controllers don't answer. Steady traffic can
  keep them busy for as long as it lasts.
- **A join says exactly what its sender has delivered.** A real frame has room only for a count and a
  hash, and two lists could share a hash. That isn't simulated.
- **Priority only wins the bus, and promises no deadline.** An urgent command waits for every
  confirmation that's ready, and is delivered after the commands in front of it. Under a flood at
  priority 7, a stop at priority 0 took 1.5 ms with reactions of 200us, and 2.1 s with reactions of
  1s.

## What's proved, and what's tested

These are proved of the code that runs, for any scenario on the simulated bus. The bus assumes that a
sender notices every error in its frame. No proof rules out a crash, such as running out of memory.
A controller that has died or is catching up isn't working, so the rules about working controllers
say nothing of it. Even within the limit, it may have obeyed a command that the others discard.

**The protocol** (src/guarantees.stet)
- Within the fault limit, working controllers end a run having delivered the same commands in the
  same order. Along the way, one may be ahead of another, but they never differ. That includes
  controllers that have rejoined.
- Within the limit, those commands include each one whose sender has worked ever since it fell due,
  unless it expired.
- No run within the limit has a split, whoever dies or restarts.
- Even over the limit, and across restarts, no controller delivers a command twice, or one that wasn't
  issued. It only delivers a command that it saw confirmed, or that was replayed to it. No two commands
  have the same identifier.
- No working controller still holds a command when a run ends. So a command that none of them saw
  confirmed has been discarded by all of them, or forgotten in a restart.
- Once a command has been sent with no error, any delivery of it comes within the hold time (step 4)
  and one longest frame, even behind commands that are discarded or have expired. Time spent on
  confirmations and on frames with errors is extra, and has no proved bound. Replays can come at any
  time.
- No command takes the bus while a more urgent one is waiting at a working controller. None is sent
  unless its sender has worked ever since it fell due.

**Deadlines** (src/guarantees.stet), even over the limit
- No controller delivers a command that expired. It's never confirmed or replayed, and no copy of it
  starts once it has expired.
- A command only expires if its `send` line gives it a deadline, that deadline has come, and its
  sender has worked since it fell due.
- Every copy of a command starts before its deadline. Nobody delivers it unless a confirmation started
  before then too, though that may be one that every receiver rejected. The delivery can be later.

**Catching up** (src/guarantees.stet)
- Even over the limit, each refusal, replay or welcome that a joiner heeds is the right answer, going
  by the list of a working controller with no command in progress. So a joiner is only welcomed when it
  has delivered the same commands as its welcomer, in the same order.
- Within the limit, no working controller is ahead of a joiner as its welcome begins. One may be
  behind for a while.
- A restarted controller that stays alive is welcomed or refused by the end of the run, if another has
  worked ever since that restart. It can be refused even within the limit.

**The simulation** (`simulate` in src/simulation.stet, and src/bus.stet)
- Every run ends.
- The bus has just the declared controllers, with their reaction times and the scenario's limit.
- Each command is issued once, with its sender, its priority and any deadline. That happens at its
  time, or by the end of the frame that's on the bus then.
- A controller dies and restarts if and when the scenario says so, and not otherwise. A death is only
  undone by a restart whose own time is no earlier, and a restart by a later death, even within one
  frame.
- Errors hit just the frames that the scenario names, and in those just the senders and the receivers
  that it names.
- The bus carries the most urgent frame that's ready. Confirmations come first and then commands, each
  by priority, by sender and by age. Then come joins and then answers, each by joiner. It's idle only
  while no live controller has a frame ready.

**The verdict** (src/audit.stet and src/report.stet)
- The verdict says exactly which of five rules a run broke. The controllers that are working at the
  end have to agree, lose no working sender's command, and deliver nothing unconfirmed. No controller
  may deliver a command twice, or one that wasn't issued. "Every rule held" means just that, and no
  split: the verdict doesn't check deadlines or delays, and takes the bus's word for what expired.
- It finds a split if the run had one, and only then. It has the right moment, command and
  controllers for the first one (src/splits.stet).
- A run's line about the fault limit begins with "Within" if the run was within it, and with "OVER"
  if it wasn't.

**Only tested**
- Printing the verdict, adding up a search's verdicts, and the exit code. The line about a split is
  compared with a plain look at each moment of generated runs (src/splits.tests).
- The exact time of each frame, delivery, discard and expiry, and that commands with the same time are
  issued in the order of their lines. So too how many lives begin and end with one frame, that a death
  comes before an expiry that waited for the same frame, and that the first-declared sender's answer
  wins. Generated runs are compared with a second, plain simulator (src/timed_model.tests).
- That working controllers deliver every command that one of them saw confirmed, even if its sender
  died, in runs with no restart (src/model.tests).
- That a search tries every combination once. Its counts are compared with a plain search's, for
  three controllers and up to three added faults. For four, its verdict is compared with the results
  of adding one error or death at a time, in any frame or on a grid of times, in runs with no restart.
- That the deaths which a search tries stand for all the others. In runs with restarts, it has to find
  splits that one or two deaths at random times cause, and a death anywhere on a fine grid has to give
  the same frames as one that it tries (src/search.tests).
- That the printed deliveries, expiries and other fates are the ones that happened
  (src/deliveries.tests).
- That a command takes about as long to simulate however many are waiting (test/growth.sh), and that a
  long run with many discards is judged in a few seconds. A catch-up of a million commands, or
  100,000 short ones after a long history, is as quick, and so are a million deadlines
  (test/large.sh).
- That random errors are spread over the run, and that each random death strikes a sender and ends a
  life that would have lasted (src/random_faults.tests).
- Reading scenarios, the load and the rest of the reports.

A run is kept in memory. A million commands among eight controllers took 5 seconds and 1.7 GB.
That grows with the commands times the controllers: 50,000 among 256 took 6 seconds and 1.3 GB.
Replaying all of those to one controller added about 1.5 seconds in either case.
