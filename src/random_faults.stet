// Chooses faults for a scenario at random. The same seed always gives the same ones.
//
// Errors should be spread over the whole run, but faults change how long it is, and only playing
// them can show by how much. So the errors are drawn again until they fit the run that they lead
// to.
import random { Rng }
import ./bus { LateError }
import ./frames { Address, Micros }
import ./lives { Lives }
import ./scenario { Budget, Fault, FrameNumber, Scenario }
import ./simulation { Run, simulate, simulate_with }

// A run may go on past the errors' reach by one frame for every this many that they span, which is
// 2%. Each draw gives a run of another length, so an exact fit could take draw after draw.
const frames_per_slack_frame = 50

// A new draw aims one frame short for every this many errors. The next run won't be just as long,
// and an error that fell past its end wouldn't strike.
const errors_per_frame_short = 100

// This leaves a third of the frames clean, or no command might get as far as its confirmation.
const max_errors_per_clean_frame = 2

// How often to draw the errors again because some fell past the end of the run. That can't always
// be mended, as when every error makes a command expire.
const max_shrinks = 4

// The errors aren't shrunk to fit a run with fewer clean frames than this. That would weed out the
// errors that cut a run short, which do the most harm.
const long_run = 100

// With even odds for each controller, every set of them is as likely to reject a frame.
const chance_of_rejecting = 0.5

// The faults that have been chosen so far. A fault renumbers the frames after it, so the deaths are
// added in the order that they strike, and nothing up to the latest one changes again.
type Draw {
  scenario: Scenario,
  rng: Rng,
  errors: List<(FrameNumber, LateError)> = [],
  deaths: List<(Address, FrameNumber)> = [],
  reach: Int = 0,  // The last frame that an error could have fallen on.
}

// Returns faults to add to the scenario's own. There are fewer than the budget allows if the frames
// or the senders run out.
pub fn choose(scenario: Scenario, budget: Budget, seed: Int) -> List<Fault> {
  var draw = Draw { scenario, rng: random.new(seed) }
  if budget.errors > 0 { draw.add_errors(budget.errors) }

  while draw.deaths.size < budget.deaths {
    run = draw.fit_errors()
    if not draw.add_death(run, budget.deaths - draw.deaths.size) { return draw.faults() }
  }

  // The latest faults haven't been played yet, and may change the run's length too.
  if draw.can_move_errors() { _ = draw.fit_errors() }
  draw.faults()
}

// Makes a first draw, going by the length of the scenario's own run.
fn Draw.add_errors(edit self, most: Int) {
  clean = clean_frames_after(simulate(@scenario), 0)
  if clean > 0 { @spread_errors(min(most, clean), clean) }
}

// Stretches or shrinks the errors until they fit the run that they lead to, and returns that run.
fn Draw.fit_errors(edit self) -> Run {
  var shrinks = 0
  loop {
    run = simulate_with(@scenario, @faults())
    if @falls_short_of(run) {
      @spread_again(run)
    } else if shrinks < max_shrinks and @overshoots(run) {
      @spread_again(run)
      shrinks += 1
    } else {
      return run
    }
  }
}

// Adds the first of the deaths that are left, or returns false if this run has no sender to kill.
fn Draw.add_death(edit self, run: Run, deaths_left: Int) -> Bool {
  earliest = max(@settled(), 1)
  death = next_death(run, earliest, deaths_left, edit @rng) else return false
  @deaths.push(death)
  true
}

fn Draw.faults(self) -> List<Fault> {
  @errors.map(((frame, error)) => Fault.error(frame, error))
    + @deaths.map(((victim, frame)) => Fault.death_after(victim, frame))
}

// Returns how many frames can't change any more.
fn Draw.settled(self) -> Int { @deaths.last()?.1 else 0 }

fn Draw.count_unsettled_errors(self) -> Int {
  settled = @settled()
  @errors.count(((frame, _)) => frame > settled)
}

// The scenario kills a victim after a later frame, which with these errors wouldn't have come. With
// others it might, and then that life wouldn't have lasted.
fn Draw.has_pinned_errors(self) -> Bool {
  @scenario.faults.any(fault => {
    fault is :death_after(address, last)
      and @deaths.any(((victim, frame)) => victim == address and frame < last)
  })
}

fn Draw.can_move_errors(self) -> Bool { @count_unsettled_errors() > 0 and not @has_pinned_errors() }

fn clean_frames_after(run: Run, frame: Int) -> Int {
  run.log[min(frame, run.log.size)..].count(transmission => transmission.error is none)
}

// The run goes on past the errors' reach, by more than the clean frame that ends any run, the usual
// gap between errors and some slack. Errors that can't move are as good as they'll get.
fn Draw.falls_short_of(self, run: Run) -> Bool {
  if not @can_move_errors() { return false }
  span = @reach - @settled()
  usual_gap = span / @count_unsettled_errors()
  slack = span / frames_per_slack_frame
  clean_frames_after(run, @reach) > 1 + usual_gap + slack
}

// An error fell past the end of a long run, and not because a random death cut it short.
fn Draw.overshoots(self, run: Run) -> Bool {
  @deaths.is_empty()
    and @errors.last() is some((frame, _))
    and frame > run.log.size
    and clean_frames_after(run, 0) >= long_run
}

// Draws the unsettled errors again, for a run with about as many clean frames as this one.
fn Draw.spread_again(edit self, run: Run) {
  count = @count_unsettled_errors()
  aim = clean_frames_after(run, @settled()) - count / errors_per_frame_short
  @spread_errors(count, max(aim, count.ceil_div(max_errors_per_clean_frame)))
}

// Replaces the errors after the settled frames with this many, mixed in with this many clean
// frames. The last frame is a clean one, since an error leads to a retry.
fn Draw.spread_errors(edit self, count: Int, clean: Int) {
  settled = @settled()
  scripted =
    Set.of(@scenario.faults.filter_map(it => if it is :error(frame, _) { frame } else { none }))
  var frames = List<FrameNumber>()
  @reach = settled
  while frames.size < count + clean - 1 {
    @reach += 1
    if not scripted.has(@reach) { frames.push(@reach) }
  }

  everybody = List.filled_by(@scenario.members.size, index => Address(index))
  @errors.retain(((frame, _)) => frame <= settled)
  for frame in @rng.sample(frames, count).sorted() {
    rejected_by = everybody.filter(_ => @rng.chance(chance_of_rejecting))
    @errors.push((frame, LateError { rejected_by }))
  }
}

// Picks up to `count` senders to die, from the earliest frame on, and returns the first to go. That
// leaves room for the rest, where a single pick would crowd them into the end of the run.
fn next_death(
  run: Run,
  earliest: FrameNumber,
  count: Int,
  edit rng: Rng,
) -> (Address, FrameNumber)? {
  // A death hurts most before the sender can retry. If no error is left to follow, any frame will
  // do.
  var frames = List.filled_by(run.log.size + 1 - earliest, index => earliest + index)
  rng.shuffle(edit frames)
  frames.sort_by(frame => run.log[frame - 1].error is none)

  var picks = Map<Address, FrameNumber>()
  for frame in frames {
    transmission = run.log[frame - 1]
    sender = transmission.senders.first_where(address => {
      not picks.has(address) and lives_on(run.bus.stations[address].lives, transmission.start)
    }) else continue

    picks[sender] = frame
    if picks.size == count { break }
  }

  picks.map((sender, frame) => (sender, frame)).min_by(((_, frame)) => frame)
}

// It's alive from that time to the end of the run, so a death wouldn't just bring another forward.
fn lives_on(lives: Lives, time: Micros) -> Bool {
  lives.is_alive() and (lives.current.restarted_at else 0) <= time
}
