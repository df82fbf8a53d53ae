# Reviews

## 2027-01-09, after "Let a command expire"

One small bug, in a report's wording. I found no wrong delivery, expiry or verdict, and no panic.

### What I tried
- 40,000 random scenarios with errors, deaths, restarts and deadlines, many of them tied, against a
  separate simulator. Frames, senders, deliveries, their times and expiries all matched. No run within
  the limit broke a rule, and every run that ended with different lists exited with 1.
- 46 spellings and edges of a time, keywords as names, non-ASCII commands and extreme options.
- Files that were empty, cut short, doubled, linked, CRLF or UTF-16, the program's own output as
  input, and a full or closed standard output.
- 900 runs with random faults, each of which gave the same report with its faults pasted in.
- A million commands with every frame listed, a million expiries, and 256 controllers with slow or
  staggered reactions. Each took 15 seconds or less. The two slow cases are 7 and 8 below.

### Bug: "reached none of them" for a command that reached one of them
Run this with `sections run - --frames`:

    controller cab
    controller left
    controller right
    send cab lower priority 3 at 0ms
    error frame 1 right
    die cab after frame 1
    die left at 1ms
    restart left at 2ms

- **The right answer** is a fate that doesn't deny that `lower` reached left. Only right rejected the
  frame, and left is one of the two working controllers that the report lists. It held the command
  until its restart, which README.md calls "forgotten in a restart". Without the last two lines, the
  fate is `discarded by left`.
- **The program** prints `lower  cab  0.000  reached none of them`, which contradicts its own list of
  frames. The deliveries and the verdict are right.

### For the owner to decide
I saw each of these, and don't count them as bugs: they follow the written rules, or could be meant.

1. **Under overload, a deadline can stop every delivery.** With `controller radar reacts 100us`,
   `controller left reacts 300us` and
   `send radar speed=9 priority 2 at 0ms every 500us times 1000 expires after 20ms`, 26 commands are
   delivered. None is after 31.6 ms, though the bus is full until 520 ms and has room for about 420.
   The oldest reading goes first, and expires before it can be confirmed. At `every 700us`, 187 are
   delivered. No page warns of this. Should a sender skip a command that it can't confirm in time?
2. **A restarted section obeys stale commands.** In scenarios/field.txt, give the radar
   `expires after 20ms`, and add `die section1 at 10s` and `restart section1 at 40s`. Section1 delivers
   1,639 readings after their deadlines, by up to 30 s. README.md allows this, but it's the harm that
   the ticket describes.
3. **One expired command can make another late.** Cab and radar react in 100us, and left in 1s. With
   `send cab map priority 3 at 0ms expires after 400us` and
   `send radar speed=9 priority 2 at 1ms expires after 20ms`, everybody delivers the reading at 3.003 s.
4. **A command is obeyed though nobody accepted a confirmation by its deadline.** This is NOTES.md's
   open question. With cab and left, `send cab lower priority 3 at 0ms expires after 521us`,
   `error frame 2 left` and `error frame 3 left`, both deliver it at 1.640 ms.
5. **With a restart, a search can say "Tried every way" and miss a death that breaks a rule.** NOTES.md
   says that deaths are only added at the start and after frames. For this scenario,
   `search - --errors 0 --deaths 1` exits with 0, but adding `die radar at 6ms` gives a split. Only
   runs over the limit can be missed.

       limit 0
       controller cab
       controller radar
       controller left
       controller right
       restart radar at 5ms
       send radar speed=9 priority 2 at 7ms
       send right seed=low priority 3 at 10ms
       send cab lower priority 3 at 20ms
       error frame 4 right
       die cab after frame 4

6. **A section can be left out, or a stop lost, while "Every rule held".**
   - With cab, left and right, `send cab lower priority 3 at 0ms`, `error frame 2 right`, and the deaths
     of cab and left after frame 2, left has obeyed `lower` and right discards it. If left restarts,
     it's refused. That's within the limit.
   - If every controller dies and restarts, as in a power cut, none rejoins.
   - In field.txt with `die cab at 4s` and `restart cab at 4.999s`, a priority 0 `stop` from the cab at
     5s is never sent.
   - In field.txt with `send cab map priority 7 at 0s every 1ms times 60000`, a section that's dead
     from 1s to 1.1s rejoins at 170 s.
7. **Each random death costs about another whole run.** With 256 controllers that send 200 commands
   each, `--deaths 50` took 157 s. The same deaths took 5 s when pasted in.
8. **A search of a long scenario is silent for hours.** For field.txt, `--max-runs 1000` took 9 s, so
   the default million would take over two hours before it gave up.

An error that's hidden from its sender, and two lists that share a hash, can't be tried, since the
program doesn't simulate them. README.md warns of both.

## 2027-01-09, a second review of the same code

One small bug, in how random deaths are chosen. I found no wrong delivery, expiry or verdict, and no
panic. The bug above is still there.

### What I tried
- 15,000 random reports, each checked against its own list of frames: the load, the counts of faults,
  the fates and the summary. Only the bug above showed, in 42 of them. Shuffling or doubling the fault
  lines, adding far-off deadlines and starting 99 years later changed nothing.
- 15,000 runs with random deaths, checking whom each one struck, and in which life.
- 1,500 searches with no restart, some with deadlines. Each example broke the same rule when pasted in,
  and none could have been shorter. Where a search found nothing, neither did 60 tries with a death
  at any time. `--max-runs` was exact at its edge.
- 22 large runs, such as 256 controllers with errors, piled-up confirmations or 10,000 restarts, and
  files of 500,000 lines. The slowest took 29 s, for 1.7 million frames among 256 controllers.
- A named pipe, a folder, a closed standard input, bare CRs and wide characters in names.

### Bug: a random death can end the wrong life, of a controller that isn't sending
Run this with `sections run - --deaths 2 --seed 1 --frames`:

    controller cab
    controller left
    controller right
    send left lower priority 3 at 2ms
    die right at 6ms
    restart right at 8ms
    restart cab at 4ms

- **The right answer** leaves right's first life alone, since the scenario ends it at 6 ms. NOTES.md
  says "A random death only ends a life that would have lasted to the end of the run", and `--help`
  says that `--deaths` kills senders.
- **The program** adds `die right after frame 4` and `die cab after frame 3`. Frame 4 is `join cab`,
  and right has no part in it. Right dies at 4.640 ms in place of 6 ms, so the report counts 2 deaths,
  and not 3. It is true to the faults that it lists.
- A bystander can be killed with no restart, too. With scenarios/field.txt and `--deaths 2 --seed 11`,
  section5 dies after frame 3221, which only radar sent. With `--errors 200 --deaths 2`, that went for
  6 of the 80 deaths in seeds 1 to 40.

### For the owner to decide
These follow the written rules, and aren't in the list above.

1. **Asking for more random errors can make a weaker test.** They only fall on frame numbers that the
   run had without them, so a large count is all spent at the start.
   - In field.txt, `--errors 10000` leaves everything after 23.5 s of the minute free of errors.
     `--errors 20000` hits no confirmation at all, and says "Within the fault limit", though
     `--errors 2000` is over it.
   - With `limit 0`, cab, left, right and `send cab lower priority 3 at 0ms`, `--errors 1 --deaths 1`
     breaks a rule for 39 of the seeds from 1 to 200. `--errors 2 --deaths 1` does for none.
2. **A priority 0 stop can expire because of priority 7 traffic,** with no fault and "Every rule held".
   README.md says that it waits for confirmations, but not that a deadline turns the wait into a loss.
   In field.txt, add `send radar stop priority 0 at 5s every 1003ms times 50 expires after 2ms`, and all
   50 are delivered. Add `send cab map priority 7 at 0s every 1ms times 60000` too, and 17 expire.
3. **A section can stay out for good while another is working.** README.md gives the rule, under "With
   nobody working, nobody rejoins", but here somebody is working at every moment. Left and right die
   at 0ms and restart at 1ms, and cab dies at 2.5ms. Left is welcomed, and right never is. So right
   misses `send left stop priority 0 at 1s`, and every rule held. Should a join be sent again?
4. **A restart and a later death swap places if they fall in one frame.** With cab, left,
   `send cab lower priority 3 at 1ms`, `die left at 0ms`, `restart left at 1.1ms` and
   `die left at 1.4ms`, the last death is dropped without a word, and left rejoins and works to the end.
   If `lower` is sent at 2ms, left ends up dead.
5. **A search of a 16-section planter gives up before it finds a two-fault split.** With `limit 0`, cab,
   16 sections and `send cab lower priority 3 at 0ms`, it exits with 4, and none of its million runs
   broke a rule. `error frame 2 s1` with `die cab after frame 2` does, and is found among 12 sections.
   With 24, not one of the million has an error in a confirmation.
