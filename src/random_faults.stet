// Chooses faults for a scenario at random. The same seed always gives the same ones.
import random { Rng }
import ./bus { LateError }
import ./frames { Address }
import ./simulation { Budget, Fault, FrameNumber, Run, Scenario, simulate }

// Returns faults to add to the scenario's own. There are fewer than the budget allows if the frames
// or the senders run out.
pub fn choose(scenario: Scenario, budget: Budget, seed: Int) -> List<Fault> {
  var rng = random.new(seed), faulty = scenario
  if budget.errors > 0 {
    faulty.faults.append(errors(simulate(faulty), budget.errors, edit rng))
  }

  var victims = List<Address>()
  for _ in 0..budget.deaths {
    (victim, frame) = death(simulate(faulty), victims, edit rng) else break
    victims.push(victim)
    faulty.faults.push(:death_after(victim, frame))
  }

  faulty.faults.split_off(scenario.faults.size)
}

fn errors(run: Run, count: Size, edit rng: Rng) -> List<Fault> {
  everybody = run.bus.stations.map(station => station.controller.address)
  clean = List.filled_by(run.log.size, index => index).filter(index => run.log[index].error is none)
  var faults = List<Fault>()
  for index in rng.sample(clean, min(count, clean.size)).sorted() {
    rejected_by = everybody.filter(_ => rng.chance(0.5))
    faults.push(:error(index + 1, LateError { rejected_by }))
  }

  faults
}

// Picks a sender to die when it hurts most, which is before it can retry. If no error is left to
// follow, any frame will do.
fn death(run: Run, victims: [Address], edit rng: Rng) -> (Address, FrameNumber)? {
  spared = run.working().filter(address => not victims.has(address))
  var after_errors = List<(Address, FrameNumber)>(), others = List<(Address, FrameNumber)>()
  for index, transmission in run.log {
    sender = transmission.senders.first_where(address => spared.has(address)) else continue
    edit candidates = if transmission.error is none { others } else { after_errors }
    candidates.push((sender, index + 1))
  }

  rng.choice(if after_errors.is_empty() { others } else { after_errors })
}
