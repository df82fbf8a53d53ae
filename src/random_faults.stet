// Chooses faults for a scenario at random. The same seed always gives the same ones.
import random { Rng }
import ./bus { LateError }
import ./frames { Address, Micros }
import ./lives { Lives }
import ./simulation { Budget, Fault, FrameNumber, Run, Scenario, simulate }

// Returns faults to add to the scenario's own. There are fewer than the budget allows if the frames
// or the senders run out.
pub fn choose(scenario: Scenario, budget: Budget, seed: Int) -> List<Fault> {
  var rng = random.new(seed), faulty = scenario
  if budget.errors > 0 {
    faulty.faults.append(errors(simulate(faulty), budget.errors, edit rng))
  }

  // A death renumbers the frames after it, so the deaths are added in the order that they strike.
  var earliest: FrameNumber = 1
  for done in 0..budget.deaths {
    (victim, frame) =
      next_death(simulate(faulty), earliest, budget.deaths - done, edit rng) else break
    faulty.faults.push(:death_after(victim, frame))
    earliest = frame
  }

  faulty.faults.split_off(scenario.faults.size)
}

fn errors(run: Run, count: Size, edit rng: Rng) -> List<Fault> {
  everybody = run.bus.stations.map(station => station.controller.address)
  clean = List.filled_by(run.log.size, index => index).filter(index => run.log[index].error is none)
  var faults = List<Fault>()
  for index in rng.sample(clean, min(count, clean.size)).sorted() {
    rejected_by = everybody.filter(_ => rng.chance(0.5))
    faults.push(:error(index + 1, LateError { rejected_by }))
  }

  faults
}

// Picks up to `count` senders to die, from the earliest frame on, and returns the first to go. That
// leaves room for the rest, where a single pick would crowd them into the end of the run.
fn next_death(
  run: Run,
  earliest: FrameNumber,
  count: Int,
  edit rng: Rng,
) -> (Address, FrameNumber)? {
  // A death hurts most before the sender can retry. If no error is left to follow, any frame will
  // do.
  var frames = List.filled_by(run.log.size + 1 - earliest, index => earliest + index)
  rng.shuffle(edit frames)
  frames.sort_by(frame => run.log[frame - 1].error is none)

  var picks = Map<Address, FrameNumber>()
  for frame in frames {
    transmission = run.log[frame - 1]
    sender = transmission.senders.first_where(address => {
      not picks.has(address) and lives_on(run.bus.stations[address].lives, transmission.start)
    }) else continue

    picks[sender] = frame
    if picks.size == count { break }
  }

  picks.map((sender, frame) => (sender, frame)).min_by(((_, frame)) => frame)
}

// It's alive from that time to the end of the run, so a death wouldn't just bring another forward.
fn lives_on(lives: Lives, time: Micros) -> Bool {
  lives.is_alive() and (lives.current.restarted_at else 0) <= time
}
