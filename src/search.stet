// Plays a scenario with every way of adding a few faults to it.
//
// A fault changes nothing before its own frame. So faults are added in the order that they strike,
// each to a run that already has the earlier ones, and every combination comes up exactly once.
import ./audit { Verdict }
import ./bus { LateError }
import ./death_times
import ./frames { Address, Micros }
import ./scenario { Budget, Fault, Scenario }
import ./simulation { Run, simulate_with }

pub data Tally { runs: Size = 0, broken: Size = 0 }

pub data Example { added: List<Fault>, verdict: Verdict }

pub data Findings {
  within_limit: Tally = Tally {},
  over_limit: Tally = Tally {},
  example: Example? = none,  // A run that broke a rule with the fewest added faults.
  is_complete: Bool = true,
}

// When a fault strikes. A frame's error has the time and the turn 0. The deaths between that frame
// and the next come by the time that they take effect, and then by address.
data Place { frame: Int, time: Micros = 0, turn: Int = 0 }

Place is Ordered

type Search {
  scenario: Scenario,
  restarts: List<List<Micros>>,  // By address.
  runs_left: Int,
  findings: Findings = Findings {},
}

pub fn search(scenario: Scenario, budget: Budget, max_runs: Int) -> Findings {
  var state = Search { scenario, restarts: death_times.restarts_of(scenario), runs_left: max_runs }
  state.explore([], Place { frame: 0 }, budget)
  state.findings
}

// Plays these faults, and then adds each fault that can follow the latest of them.
fn Search.explore(edit self, added: List<Fault>, latest: Place, budget: Budget) {
  if @runs_left <= 0 {
    @findings.is_complete = false
    return
  }

  @runs_left -= 1
  run = simulate_with(@scenario, added)
  @findings.record(run, added)

  @explore_deaths(added, latest, 0, run, budget)
  for frame in 1..=run.log.size {
    if budget.errors > 0 and latest.frame < frame { @explore_errors(added, frame, run, budget) }
    @explore_deaths(added, latest, frame, run, budget)
  }
}

// Tries each controller's deaths between this frame and the next. Frame 0 stands for the start.
fn Search.explore_deaths(
  edit self,
  added: List<Fault>,
  latest: Place,
  frame: Int,
  run: Run,
  budget: Budget,
) {
  if budget.deaths == 0 or frame < latest.frame { return }
  for address, station in run.bus.stations {
    for (time, death) in death_times.worth_trying(station, @restarts[address], run.log, frame) {
      place = Place { frame, time, turn: 1 + address }
      if latest < place {
        @explore(copy added + [death], place, Budget { ..budget, deaths: budget.deaths - 1 })
      }
    }
  }
}

// Tries an error in this frame with every set of receivers that could reject it. If the scenario
// has an error there already, that leaves the sets that add somebody to it.
fn Search.explore_errors(edit self, added: List<Fault>, frame: Int, run: Run, budget: Budget) {
  transmission = run.log[frame - 1]
  var receivers = run.receivers(transmission), rejected_by = List<Address>()
  if transmission.error is some(scripted) {
    receivers.retain(address => not scripted.rejected_by.has(address))
    rejected_by = next_subset([], receivers) else return
  }

  while @findings.is_complete {
    error = Fault.error(frame, LateError { rejected_by })
    @explore(copy added + [error], Place { frame }, Budget { ..budget, errors: budget.errors - 1 })
    rejected_by = next_subset(rejected_by, receivers) else return
  }
}

// Counts upward in binary, with a bit for each address in `all`, which is in ascending order.
fn next_subset(subset: [Address], all: [Address]) -> List<Address>? {
  lowest_missing = try all.first_where(address => not subset.has(address))
  [lowest_missing] + subset.filter(address => address > lowest_missing)
}

fn Findings.record(edit self, run: Run, added: List<Fault>) {
  verdict = audit.verdict(run)
  edit tally = if run.bus.is_within_limit() { @within_limit } else { @over_limit }
  tally.runs += 1
  if verdict.broken.is_empty() { return }

  tally.broken += 1
  if @example is not some(best) or added.size < best.added.size {
    @example = Example { added, verdict }
  }
}
