// Chooses faults for a scenario at random. The same seed always gives the same ones.
import random { Rng }
import ./bus { LateError }
import ./frames { Address, Micros }
import ./lives { Lives }
import ./simulation { Budget, Fault, FrameNumber, Run, Scenario, simulate, simulate_with }

// How often to draw the errors again because some fell past the end of the run. That can't always
// be mended, as when every error makes a command expire.
const max_redraws = 4

// A run with fewer clean frames than this isn't drawn again for that. It would weed out the errors
// that cut a run short, which do the most harm.
const long_run = 100

// The faults that have been chosen so far. A fault renumbers the frames after it, so the deaths are
// added in the order that they strike, and nothing up to the latest one changes again.
type Draw {
  scenario: Scenario,
  rng: Rng,
  errors: List<(FrameNumber, LateError)> = [],
  deaths: List<(Address, FrameNumber)> = [],
  reach: Int = 0,  // The last frame that an error could have fallen on.
}

// Returns faults to add to the scenario's own. There are fewer than the budget allows if the frames
// or the senders run out.
pub fn choose(scenario: Scenario, budget: Budget, seed: Int) -> List<Fault> {
  var draw = Draw { scenario, rng: random.new(seed) }, redraws = 0
  if budget.errors > 0 {
    clean = clean_frames_after(simulate(scenario), 0)
    if clean > 0 { draw.spread_errors(min(budget.errors, clean), clean) }
  }

  // Only playing the faults can show how long they make the run.
  while draw.deaths.size < budget.deaths or draw.movable_errors() > 0 {
    run = draw.play()
    if draw.falls_short_of(run) {
      draw.spread_again(run)
    } else if redraws < max_redraws and draw.overshoots(run) {
      draw.spread_again(run)
      redraws += 1
    } else if draw.deaths.size < budget.deaths {
      earliest = max(draw.settled(), 1)
      count = budget.deaths - draw.deaths.size
      draw.deaths.push(next_death(run, earliest, count, edit draw.rng) else break)
    } else {
      break
    }
  }

  draw.faults()
}

fn Draw.faults(self) -> List<Fault> {
  @errors.map(((frame, error)) => Fault.error(frame, error))
    + @deaths.map(((victim, frame)) => Fault.death_after(victim, frame))
}

fn Draw.play(self) -> Run { simulate_with(@scenario, @faults()) }

// Returns how many frames can't change any more.
fn Draw.settled(self) -> Int { @deaths.last()?.1 else 0 }

fn Draw.movable_errors(self) -> Int {
  // The scenario may kill a victim after a later frame, which with these errors wouldn't have come.
  // With others it might, and then that life wouldn't have lasted.
  is_pinned = @scenario.faults.any(fault => {
    fault is :death_after(address, last)
      and @deaths.any(((victim, frame)) => victim == address and frame < last)
  })

  settled = @settled()
  if is_pinned { 0 } else { @errors.count(((frame, _)) => frame > settled) }
}

fn clean_frames_after(run: Run, frame: Int) -> Int {
  run.log[min(frame, run.log.size)..].count(transmission => transmission.error is none)
}

// The run goes on past the errors' reach, by more than the usual gap between them and 2%.
fn Draw.falls_short_of(self, run: Run) -> Bool {
  (count, span) = (@movable_errors(), @reach - @settled())
  count > 0 and clean_frames_after(run, @reach) > 1 + span / count + span / 50
}

// An error fell past the end of a long run, and not because a random death cut it short.
fn Draw.overshoots(self, run: Run) -> Bool {
  @deaths.is_empty()
    and @errors.last() is some((frame, _))
    and frame > run.log.size
    and clean_frames_after(run, 0) >= long_run
}

// This aims a little short, since the next run won't be just as long. It leaves a third of the
// frames clean, or no command might get as far as its confirmation.
fn Draw.spread_again(edit self, run: Run) {
  count = @movable_errors()
  clean = clean_frames_after(run, @settled())
  @spread_errors(count, max(clean - count / 100, count.ceil_div(2)))
}

// Replaces the errors after the settled frames with this many, mixed in with this many clean
// frames. The last frame is a clean one, since an error leads to a retry.
fn Draw.spread_errors(edit self, count: Int, clean: Int) {
  settled = @settled()
  scripted =
    Set.of(@scenario.faults.filter_map(it => if it is :error(frame, _) { frame } else { none }))
  var frames = List<FrameNumber>()
  @reach = settled
  while frames.size < count + clean - 1 {
    @reach += 1
    if not scripted.has(@reach) { frames.push(@reach) }
  }

  everybody = List.filled_by(@scenario.members.size, index => Address(index))
  @errors.retain(((frame, _)) => frame <= settled)
  for frame in @rng.sample(frames, count).sorted() {
    @errors.push((frame, LateError { rejected_by: everybody.filter(_ => @rng.chance(0.5)) }))
  }
}

// Picks up to `count` senders to die, from the earliest frame on, and returns the first to go. That
// leaves room for the rest, where a single pick would crowd them into the end of the run.
fn next_death(
  run: Run,
  earliest: FrameNumber,
  count: Int,
  edit rng: Rng,
) -> (Address, FrameNumber)? {
  // A death hurts most before the sender can retry. If no error is left to follow, any frame will
  // do.
  var frames = List.filled_by(run.log.size + 1 - earliest, index => earliest + index)
  rng.shuffle(edit frames)
  frames.sort_by(frame => run.log[frame - 1].error is none)

  var picks = Map<Address, FrameNumber>()
  for frame in frames {
    transmission = run.log[frame - 1]
    sender = transmission.senders.first_where(address => {
      not picks.has(address) and lives_on(run.bus.stations[address].lives, transmission.start)
    }) else continue

    picks[sender] = frame
    if picks.size == count { break }
  }

  picks.map((sender, frame) => (sender, frame)).min_by(((_, frame)) => frame)
}

// It's alive from that time to the end of the run, so a death wouldn't just bring another forward.
fn lives_on(lives: Lives, time: Micros) -> Bool {
  lives.is_alive() and (lives.current.restarted_at else 0) <= time
}
