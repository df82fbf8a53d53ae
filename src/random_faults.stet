// Chooses faults for a scenario at random. The same seed always gives the same ones.
import random { Rng }
import ./bus { LateError }
import ./simulation { Fault, Run, Scenario, simulate }

pub data Budget { errors: Size, deaths: Size }

// Returns faults to add to the scenario's own. There are fewer than the budget allows if the frames
// or the senders run out.
pub fn choose(scenario: Scenario, budget: Budget, seed: Int) -> List<Fault> {
  var rng = random.new(seed), faulty = scenario
  if budget.errors > 0 {
    faulty.faults.append(errors(simulate(faulty), budget.errors, edit rng))
  }

  for _ in 0..budget.deaths {
    faulty.faults.push(death(simulate(faulty), edit rng) else break)
  }

  faulty.faults.split_off(scenario.faults.size)
}

fn errors(run: Run, count: Size, edit rng: Rng) -> List<Fault> {
  everybody = run.bus.stations.map(station => station.controller.address)
  clean = List.filled_by(run.log.size, index => index).filter(index => run.log[index].error is none)
  var faults = List<Fault>()
  for index in rng.sample(clean, min(count, clean.size)).sorted() {
    rejected_by = everybody.filter(_ => rng.chance(0.5))
    faults.push(:error(index + 1, LateError { rejected_by }))
  }

  faults
}

// Kills a sender when it hurts most, which is before it can retry. If no error is left to follow,
// any frame will do.
fn death(run: Run, edit rng: Rng) -> Fault? {
  var after_errors = List<Fault>(), others = List<Fault>()
  for index, transmission in run.log {
    sender = transmission.senders.first_where(address => run.bus.stations[address].is_working())
    edit candidates = if transmission.error is none { others } else { after_errors }
    candidates.push(:death_after(sender else continue, index + 1))
  }

  rng.choice(if after_errors.is_empty() { others } else { after_errors })
}
