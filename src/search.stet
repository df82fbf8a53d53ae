// Plays a scenario with every way of adding a few faults to it.
//
// A fault changes nothing before its own frame. So faults are added in the order that they strike,
// each to a run that already has the earlier ones, and every combination comes up exactly once.
import ./audit { Verdict }
import ./bus { LateError }
import ./frames { Address }
import ./simulation { Budget, Fault, Run, Scenario, simulate }

pub data Tally { runs: Size = 0, broken: Size = 0 }

pub data Example { added: List<Fault>, verdict: Verdict }

pub data Findings {
  within_limit: Tally = Tally {},
  over_limit: Tally = Tally {},
  example: Example? = none,  // A run that broke a rule with the fewest added faults.
  is_complete: Bool = true,
}

// When a fault strikes. A frame's error has the turn 0, and the deaths after it come by address.
data Place { frame: Int, turn: Int }

Place is Ordered

type Search { scenario: Scenario, runs_left: Int, findings: Findings = Findings {} }

pub fn search(scenario: Scenario, budget: Budget, max_runs: Int) -> Findings {
  var state = Search { scenario, runs_left: max_runs }
  state.explore([], Place { frame: 0, turn: 0 }, budget)
  state.findings
}

// Plays these faults, and then adds each fault that can follow the latest of them.
fn Search.explore(edit self, added: List<Fault>, latest: Place, budget: Budget) {
  if @runs_left <= 0 {
    @findings.is_complete = false
    return
  }

  @runs_left -= 1
  run = simulate(Scenario { ..@scenario, faults: @scenario.faults + added })
  @findings.record(run, added)

  @explore_deaths(added, latest, 0, run, budget)
  for frame in 1..=run.log.size {
    if budget.errors > 0 and latest.frame < frame { @explore_errors(added, frame, run, budget) }
    @explore_deaths(added, latest, frame, run, budget)
  }
}

// Tries each controller's death after this frame, or at the start for frame 0. To the others, a
// death at any other time looks just like one of those, unless the controller has a restart. A
// split that comes before a death is also there in the run without it.
fn Search.explore_deaths(
  edit self,
  added: List<Fault>,
  latest: Place,
  frame: Int,
  run: Run,
  budget: Budget,
) {
  if budget.deaths == 0 { return }
  time = if frame == 0 { 0 } else { run.log[frame - 1].end }
  for station in run.bus.stations {
    address = station.controller.address
    place = Place { frame, turn: 1 + Int(address) }

    // A death would come before a restart at the same moment, and so do nothing.
    can_die = station.lives.life_at(time) is some(life) and life.restarted_at != time
    if latest < place and can_die {
      death: Fault = if frame == 0 { :death_at(address, 0) } else { :death_after(address, frame) }
      @explore(copy added + [death], place, Budget { ..budget, deaths: budget.deaths - 1 })
    }
  }
}

// Tries an error in this frame with every set of receivers that could reject it. If the scenario
// has an error there already, that leaves the sets that add somebody to it.
fn Search.explore_errors(edit self, added: List<Fault>, frame: Int, run: Run, budget: Budget) {
  transmission = run.log[frame - 1]
  var receivers = run.receivers(transmission), rejected_by = List<Address>()
  if transmission.error is some(scripted) {
    receivers.retain(address => not scripted.rejected_by.has(address))
    rejected_by = next_subset([], receivers) else return
  }

  while @findings.is_complete {
    error = Fault.error(frame, LateError { rejected_by })
    @explore(
      copy added + [error],
      Place { frame, turn: 0 },
      Budget { ..budget, errors: budget.errors - 1 },
    )
    rejected_by = next_subset(rejected_by, receivers) else return
  }
}

// Counts upward in binary, with a bit for each address in `all`, which is in ascending order.
fn next_subset(subset: [Address], all: [Address]) -> List<Address>? {
  lowest_missing = try all.first_where(address => not subset.has(address))
  [lowest_missing] + subset.filter(address => address > lowest_missing)
}

fn Findings.record(edit self, run: Run, added: List<Fault>) {
  verdict = audit.verdict(run)
  edit tally = if run.bus.is_within_limit() { @within_limit } else { @over_limit }
  tally.runs += 1
  if verdict.broken.is_empty() { return }

  tally.broken += 1
  if @example is not some(best) or added.size < best.added.size {
    @example = Example { added, verdict }
  }
}
