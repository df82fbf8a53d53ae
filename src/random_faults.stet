// Chooses faults for a scenario at random. The same seed always gives the same ones.
import random { Rng }
import ./bus { LateError }
import ./frames { Address, Micros }
import ./lives { Lives }
import ./simulation { Budget, Fault, FrameNumber, Run, Scenario, simulate }

// Returns faults to add to the scenario's own. There are fewer than the budget allows if the frames
// or the senders run out.
pub fn choose(scenario: Scenario, budget: Budget, seed: Int) -> List<Fault> {
  var rng = random.new(seed), faulty = scenario
  if budget.errors > 0 {
    faulty.faults.append(errors(simulate(faulty), budget.errors, edit rng))
  }

  // A controller can be picked once, and once more for each of its restarts.
  var deaths_left = List.filled(scenario.members.size, 1)
  for fault in scenario.faults {
    if fault is :restart(address, _) { deaths_left[address] += 1 }
  }

  for _ in 0..budget.deaths {
    (victim, frame) = death(simulate(faulty), deaths_left, edit rng) else break
    deaths_left[victim] -= 1
    faulty.faults.push(:death_after(victim, frame))
  }

  faulty.faults.split_off(scenario.faults.size)
}

fn errors(run: Run, count: Size, edit rng: Rng) -> List<Fault> {
  everybody = run.bus.stations.map(station => station.controller.address)
  clean = List.filled_by(run.log.size, index => index).filter(index => run.log[index].error is none)
  var faults = List<Fault>()
  for index in rng.sample(clean, min(count, clean.size)).sorted() {
    rejected_by = everybody.filter(_ => rng.chance(0.5))
    faults.push(:error(index + 1, LateError { rejected_by }))
  }

  faults
}

// Picks a sender to die when it hurts most, which is before it can retry. If no error is left to
// follow, any frame will do.
fn death(run: Run, deaths_left: [Int], edit rng: Rng) -> (Address, FrameNumber)? {
  var after_errors = List<(Address, FrameNumber)>(), others = List<(Address, FrameNumber)>()
  for index, transmission in run.log {
    sender = transmission.senders.first_where(address => {
      deaths_left[address] > 0 and lives_on(run.bus.stations[address].lives, transmission.start)
    }) else continue

    edit candidates = if transmission.error is none { others } else { after_errors }
    candidates.push((sender, index + 1))
  }

  rng.choice(if after_errors.is_empty() { others } else { after_errors })
}

// It's alive from that time to the end of the run, so a death wouldn't just bring another forward.
fn lives_on(lives: Lives, time: Micros) -> Bool {
  lives.is_alive() and (lives.current.restarted_at else 0) <= time
}
