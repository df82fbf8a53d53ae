# All Sections or None

Every section of a planter has to obey the same commands, in the same order. That's hard on the bus
that their controllers share. The most urgent frame wins, a late error can leave a frame with only
some receivers, and a sender can die before it retries.

This program simulates such a bus, with controllers that follow a protocol to overcome that. Each one
holds a command until it hears it confirmed, and only then *delivers* it, which means obeys it. You
give the program traffic and faults, and it prints who delivered what, how busy the bus was, and
whether the controllers agreed.

## A first run

From the top of this project, build the program and play one of its scenarios:

    stet build
    tmp/main run scenarios/planter.txt

In that scenario, a cab and a headland controller send four commands to three sections, named left,
middle and right. Three errors hit the bus, and both senders die. The run prints this:

    left, middle, right delivered 3 commands:
      #  command  from      issued ms  first ms  last ms
      1  fan=on   headland      0.100     1.480    2.320
      2  lower    cab           0.000     2.640    2.640
      3  rate=32  cab           5.000     6.000    6.520

    cab died at 6.000 ms, having delivered the first 2 of those

    headland died at 10.600 ms, having delivered the first 3 of those

    No working controller delivered 1 command:
      command  from      issued ms  fate
      raise    headland     10.000  discarded by left, right

    Bus load was 49.1% over 10.600 ms:
      use                     frames  busy ms   load
      commands                     4    2.360  22.3%
      retransmitted commands       1    0.520   4.9%
      confirmations                3    1.040   9.8%
      repeated confirmations       4    1.280  12.1%

    Faults: 3 errors and 2 deaths
    Within the fault limit of 1: the worst-hit command had 1 error in its confirmations
    Every rule held

Here is how to read it, from the top.

- The three sections were *working* at the end, and delivered the same commands in the same order.
  The table says when each command was issued, and when the first and the last of them delivered it.
  Controllers that disagreed would get separate tables.
- Each death has a line, which compares that controller's deliveries with the table.
- The headland controller died before it could confirm `raise`, so no section obeyed it. The two that
  had received it discarded it.
- The load is the share of the time that the bus was busy, from 0 to the end of the last frame.
- Each scenario has a *fault limit*, which is how many errors may hit the confirmations of any one
  command. The controllers are only sure to agree within it.
- The report ends with the verdict. A rule that didn't hold gets a line that begins with `BROKEN`, as
  you can see with scenarios/over-limit.txt.

Add `--frames` to list every frame that the bus carried, or `--summary` to count the commands without
listing them. In scenarios/restart.txt a section restarts and catches up, and in scenarios/expiry.txt
some readings miss their deadlines.

The exit code is 0 if every rule held, 1 if one was broken, 2 for bad input, 3 if output was lost and
4 if a search gave up without finding a broken rule. A closed pipe, as with `| head`, gives 141.

## Writing a scenario

A scenario is a text file, or `-` for standard input. These are the lines that it can have:

    limit 1                        # the fault limit, from 0 to 255 (2 if it's left out)
    controller cab                 # up to 256 of them
    controller left reacts 200us   # how long it takes to get a confirmation ready, up to 1s
    controller right

    send cab lower priority 3 at 0ms     # a command of up to 8 bytes; priority 0 is most urgent
    send cab rate=32 priority 5 at 5ms every 100ms times 3
    send cab fan=on priority 2 at 0ms expires after 20ms   # any send line can end like this

    error frame 2 right            # a late error in the second frame, which right rejects
    die cab after frame 2
    die left at 1.5s
    restart left at 2s             # this does nothing to a live controller

`expires after` gives a command a deadline. If it isn't confirmed by then, it *expires*, and nobody
delivers it. `--frames` shows the frames' numbers. For a frame that's cut short, script an error that
everybody rejects, and a death after it.

## Trying more faults

A run can add faults at random. The same `--seed` always chooses the same ones.

    tmp/main run scenarios/field.txt --errors 200 --deaths 1 --seed 7 --summary

Random errors are spread over the whole run, retries included. A random death strikes a sender just
after its frame, and favors frames that an error hit. Both counts are upper bounds: a death can end a
run before all of its errors have come.

A search plays a small scenario with every way of adding a few faults. The first of these finds no
broken rule, and the second finds one by going over the fault limit.

    tmp/main search scenarios/crossing.txt --errors 1 --deaths 3
    tmp/main search scenarios/crossing.txt --errors 2

A search grows quickly with the controllers and the frames, so it gives up after `--max-runs`, which
is a million by default. It prints any faults that break a rule as lines to paste into the scenario.
A search that finishes finds a broken rule whenever its allowance can break one, with deaths at any
microsecond. It tries deaths at the start and just after frames. For a controller with a restart, it
also tries each other time that could end differently (src/death_times.stet).

## How sure you can be

The compiler proves that within the fault limit, working controllers deliver the same commands in the
same order, whoever dies or restarts. It proves that those include every command whose sender kept
working, unless the command expired. Even over the limit, it proves that no controller delivers a
command twice, or one that wasn't issued or that expired. It also proves that every run ends, and that
the verdict finds just those of its five rules that the run broke.

The exact times, the searches, the random faults, reading a scenario and printing a report are only
tested. All of this is about the simulated bus, so read the limits below before you rely on it for a
real one. [The last section](#whats-proved-and-whats-only-tested) has the full lists.

## Limits

- **A sender always notices an error here. Warning: a real bus can break this, and working
  controllers can then lose a command.** On CAN, a second disturbance can hide the error flag from
  the sender. It then doesn't retry, so those who rejected the command never get it, whatever the
  fault limit. That isn't simulated, and no proof or verdict covers it.
- **A restarted controller can stay out for good, even if somebody is working at every moment.** Only
  a controller that was working when its request to join went by can answer it, and that request isn't
  sent again. If all of those die first, it stays out until it dies and restarts, and the verdict can
  still be "Every rule held". Say that left and right restart together, and the cab welcomes left and
  then dies. Left is working, but never answers right. And if nobody is working, as after a power cut,
  nobody rejoins.
- **Catching up has no bound on its delay,** since busy controllers don't answer. Steady traffic can
  keep them busy for as long as it lasts.
- **A request to join says exactly what its sender has delivered.** A real frame has room only for a
  count and a hash, and two lists could share a hash. That isn't simulated.
- **Priority only wins the bus, and promises no deadline.** An urgent command waits for every
  confirmation that's ready, and is delivered after the commands in front of it. Under a flood at
  priority 7, a stop at priority 0 took 1.5 ms with reactions of 200us, and 2.1 s with reactions of
  1s.
- **A priority 0 command with a short deadline can expire because of priority 7 traffic,** since it
  waits for that traffic's confirmations. In scenarios/field.txt, 50 stops with deadlines of 2ms were
  all delivered. With a priority 7 command every millisecond too, 17 of them expired, and every rule
  held.
- **Under overload, deadlines can stop nearly every delivery.** The oldest command goes first, and
  expires before it can be confirmed. Of 1,000 readings that were sent every 500us with deadlines of
  20ms, 26 got through, though the bus had room for about 420.
- **Each random death costs about another run.** With 256 controllers that sent 200 commands each, 50
  random deaths took 157 seconds. The same deaths took 5 seconds as lines of the scenario.
- **A search of a long scenario can be silent for hours,** since it prints nothing until it ends. For
  scenarios/field.txt, 1,000 runs took 9 seconds, and the default is a million.
- **With 16 sections, a default search can give up before it finds a split that takes two faults.**
  With a cab, one command and `limit 0`, an error and a death are enough to make the sections disagree,
  but none of the first million runs shows that. So `GAVE UP` doesn't mean that a scenario is safe.
- **A run is kept in memory.** A million commands among eight controllers took 5 seconds and 1.7 GB.
  That grows with the commands times the controllers: 50,000 among 256 took 6 seconds and 1.3 GB.
  Replaying all of those to one controller added about 1.5 seconds in either case.

## The protocol

src/controller.stet has the rules that each controller follows. They're a variant of TOTCAN (Rufino
and others, 1998).

1. A sender retransmits a command until no error hits it. Then it sends a confirmation, which
   outranks every command. Between equal priorities, the controller that's declared first wins the
   bus, and then its oldest command.
2. Everybody holds commands in the order that they arrived, and a duplicate moves to the back.
   Commands are delivered from the front, once they're confirmed.
3. Whoever hears a confirmation repeats it, in case its sender has died. Repeats that are ready
   together share one frame, and a repeat is dropped once `limit + 1` copies have been heard.
4. An unconfirmed command is discarded after the *hold time*, which is
   `(limit + 1) × (slowest reaction + longest frame)`. Its timer stops during errors and confirmations.

The fault limit only counts the errors that hit one command's confirmations. There can be any number
of deaths, and of errors in the commands themselves. Each run says whether it stayed within the limit.

## Timing

The bus is timed like ISOBUS, at 250 kbit/s: a frame takes 80 bits and 10 for each byte, and an error
adds 20.

Deaths and restarts wait for the frame that's on the bus to end. Then they take effect in the order of
their own times, and deaths come first between equal times. The time of `die NAME after frame N` is
that frame's end. They all come before that moment's commands and expiries.

## Splits

A run has a *split* if, at some moment, one working controller has delivered a command and another
has discarded it for good, which means after the command's last copy on the bus. A controller is
working from the start, or from when it rejoins, until the time of death that the report gives, and
not at that time itself. A replay of a command cancels the joiner's discard of it from then on.

A split breaks the rule of agreement, whoever dies afterwards and even if a replay mends it. A run or
a search's example then has this line:

    BROKEN: working controllers deliver the same commands in the same order
      first at 1.560 ms, over lower from cab: delivered by left; discarded by right

That's the earliest moment of any split. If several commands split then, it's the one whose last
copy came first. The names are those of all the controllers that are working at that moment and have
delivered it, or discarded it for good, in the order that they were declared.

## Deadlines

With `expires after TIME`, from 1us to 100 years, a command's deadline is TIME after it falls due.
Each command of a series has its own. A command that hasn't been confirmed by then expires: its sender
sends nothing more for it, and no controller delivers it. An expiry waits for the frame that's on the
bus to end. It comes after that moment's deaths, and before a frame that would start then.

**A deadline promises that nobody delivers the command unless its confirmation took the bus before
the deadline.** No copy of the command starts at or after the deadline, either.

**It doesn't promise a delivery by then.** Once a confirmation has taken the bus, the command can't
expire. That's so even if an error hits that frame, since the sender can't tell whether somebody
accepted it and has delivered the command. So a delivery can be late by:
- the confirmation's own frame, and any retries and repeats of it
- the wait for commands in front of it, which step 4 limits
- any amount, for a restarted controller, which is replayed the command whatever its deadline

Nobody is told of an expiry. Whoever has a copy, including the sender, holds it until step 4 discards
it, as if the sender had died. So a deadline that falls just after a command's frame can delay the
commands behind it by the hold time.

An expired command doesn't count as lost. In the report its fate is `expired`, if its sender worked
from when it fell due until it expired, and the table's title counts those:

    No working controller delivered 3 commands, of which 2 expired

## Catching up

A restarted controller remembers what it delivered, and its next sequence number. It forgets all that
it had queued, held or owed. It isn't working until it rejoins: it heeds only answers to itself, and
the commands that fall due from it are never sent. src/catch_up.stet has these rules.

1. It sends `join NAME`, which says what it has delivered.
2. Each working controller that hears this owes one answer, to the latest join from that joiner. It
   offers that only while it holds no command and owes no confirmation, going by its own deliveries:
   - `refuse NAME`, if the joiner's list isn't the start of its own. The joiner stays out until it
     dies and restarts.
   - `replay COMMAND to NAME`, with the first command that the joiner lacks. The joiner delivers it
     and sends another join.
   - `welcome NAME`, if the lists match. The joiner is working from the end of that frame.

A controller that isn't catching up ignores answers. These frames take 160 bits, need no reaction
time, and run the hold timer as commands do. They're retried after errors, which don't count toward
the fault limit. They lose to every command. Among them joins go first, then the first-declared
joiner, then the first-declared sender. Identical answers share a frame.

The report has a line for each death, which says what came of any restart:

    left died at 2.000 ms, restarted at 10.000 ms, and rejoined at 13.840 ms

A command that no working controller delivered or discarded, and that didn't expire, may have the fate
`forgotten in a restart by left`. That names each controller that's working at the end and held the
command when it died, which can include its sender.

## What's proved, and what's only tested

These are proved of the code that runs, for any scenario on the simulated bus. The bus assumes that a
sender notices every error in its frame. No proof rules out a crash, such as running out of memory.
A controller that has died or is catching up isn't working, so the rules about working controllers
say nothing of it. Even within the limit, it may have obeyed a command that the others discard.

**The protocol** (src/guarantees.stet)
- Within the fault limit, working controllers end a run having delivered the same commands in the
  same order. Along the way, one may be ahead of another, but they never differ. That includes
  controllers that have rejoined.
- Within the limit, those commands include each one whose sender has worked ever since it fell due,
  unless it expired.
- No run within the limit has a split, whoever dies or restarts.
- Even over the limit, and across restarts, no controller delivers a command twice, or one that wasn't
  issued. It only delivers a command that it saw confirmed, or that was replayed to it. No two commands
  have the same identifier.
- No working controller still holds a command when a run ends. So a command that none of them saw
  confirmed has been discarded by all of them, or forgotten in a restart.
- Once a command has been sent with no error, any delivery of it comes within the hold time (step 4)
  and one longest frame, even behind commands that are discarded or have expired. Time spent on
  confirmations and on frames with errors is extra, and has no proved bound. Replays can come at any
  time.
- No command takes the bus while a more urgent one is waiting at a working controller. None is sent
  unless its sender has worked ever since it fell due.

**Deadlines** (src/guarantees.stet), even over the limit
- No controller delivers a command that expired. It's never confirmed or replayed, and no copy of it
  starts once it has expired.
- A command only expires if its `send` line gives it a deadline, that deadline has come, and its
  sender has worked since it fell due.
- Every copy of a command starts before its deadline. Nobody delivers it unless a confirmation started
  before then too, though that may be one that every receiver rejected. The delivery can be later.

**Catching up** (src/guarantees.stet)
- Even over the limit, each refusal, replay or welcome that a joiner heeds is the right answer, going
  by the list of a working controller with no command in progress. So a joiner is only welcomed when it
  has delivered the same commands as its welcomer, in the same order.
- Within the limit, no working controller is ahead of a joiner as its welcome begins. One may be
  behind for a while.
- A restarted controller that stays alive is welcomed or refused by the end of the run, if another has
  worked ever since that restart. It can be refused even within the limit.

**The simulation** (`simulate` in src/simulation.stet, with src/script.stet and src/bus.stet)
- Every run ends.
- The bus has just the declared controllers, with their reaction times and the scenario's limit.
- Each command is issued once, with its sender, its priority and any deadline. That happens at its
  time, or by the end of the frame that's on the bus then.
- A controller dies and restarts if and when the scenario says so, and not otherwise. A death is only
  undone by a restart whose own time is no earlier, and a restart by a later death, even within one
  frame.
- Errors hit just the frames that the scenario names, and in those just the senders and the receivers
  that it names.
- The bus carries the most urgent frame that's ready. Confirmations come first and then commands, each
  by priority, by sender and by age. Then come joins and then answers, each by joiner. It's idle only
  while no live controller has a frame ready.

**The verdict** (src/audit.stet and src/report.stet)
- The verdict says exactly which of five rules a run broke. The controllers that are working at the
  end have to agree, lose no working sender's command, and deliver nothing unconfirmed. No controller
  may deliver a command twice, or one that wasn't issued. "Every rule held" means just that, and no
  split: the verdict doesn't check deadlines or delays, and takes the bus's word for what expired.
- It finds a split if the run had one, and only then. It has the right moment, command and
  controllers for the first one (src/splits.stet).
- A run's line about the fault limit begins with "Within" if the run was within it, and with "OVER"
  if it wasn't.

**Only tested**
- Tests check how the verdict is printed, how a search adds up its verdicts, and the exit code. The
  line about a split is compared with a plain look at each moment of generated runs (src/splits.tests).
- Generated runs are compared with a second, plain simulator (src/timed_model.tests). That checks the
  exact time of each frame, delivery, discard and expiry, and that commands with the same time are
  issued in the order of their lines. It also checks how many lives begin and end with one frame, that
  a death comes before an expiry that waited for the same frame, and that the first-declared sender's
  answer wins.
- In generated runs with no restart, working controllers have to deliver every command that one of
  them saw confirmed, even if its sender died (src/model.tests).
- A search has to try every combination once. Its counts are compared with a plain search's, for three
  controllers and up to three added faults. For four, its verdict is compared with the results of
  adding one error or death at a time, in any frame or on a grid of times, in runs with no restart.
- The deaths that a search tries have to stand for all the others. In runs with restarts, it has to
  find splits that one or two deaths at random times cause, and a death anywhere on a fine grid has to
  give the same frames as one that it tries (src/search.tests).
- The printed deliveries, expiries and other fates are compared with the ones that happened
  (src/deliveries.tests).
- Scripts check that a command takes about as long to simulate however many are waiting
  (test/growth.sh), and that a long run with many discards is judged in a few seconds. A catch-up of a
  million commands, or 100,000 short ones after a long history, has to be as quick, and so do a million
  deadlines (test/large.sh).
- Random errors have to be spread over the run, and each random death has to strike a sender and end a
  life that would have lasted (src/random_faults.tests).
- Reading scenarios, the load and the rest of the reports are tested on examples. Those of whole
  commands are in src/main.tests, and by subject in src/end_to_end/.
