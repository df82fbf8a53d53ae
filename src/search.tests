import random
import ./scenario { Member, Send }
import ./scenario_file
import ./simulation { simulate }

fn planter(fault_limit: Int, more: Str = "") -> Scenario {
  scenario_file.parse("""
    limit {fault_limit}
    controller cab
    controller left reacts 700us
    controller right reacts 100us
    send cab lower priority 3 at 0ms
    {more}
    """)
}

const no_cap = 1_000_000

test "every subset comes up once" {
  var seen: List<List<Address>> = [[]]
  while next_subset(seen[seen.size - 1], [2, 5, 7]) is some(subset) { seen.push(subset) }
  expect seen == [[], [2], [5], [2, 5], [7], [2, 7], [5, 7], [2, 5, 7]]
}

test "every single fault is tried" {
  // The command, its confirmation and one repeat each have two receivers, and so four errors.
  expect search(planter(1), Budget { errors: 1, deaths: 0 }, no_cap)
    == Findings { within_limit: Tally { runs: 1 + 3 * 4 } }

  // Each controller can die at the start, or after one of those three frames.
  expect search(planter(1), Budget { errors: 0, deaths: 1 }, no_cap)
    == Findings { within_limit: Tally { runs: 1 + 3 * 4 } }
}

test "two controllers may die after the same frame" {
  // Each can die at the start, after the command, after its confirmation or never. But the cab's
  // death takes away the frames after it: both if it's at the start, or else the confirmation.
  pair =
    scenario_file.parse("limit 0\ncontroller cab\ncontroller left\nsend cab go priority 3 at 0s")
  expect search(pair, Budget { errors: 0, deaths: 2 }, no_cap)
    == Findings { within_limit: Tally { runs: 4 * 4 - 2 - 1 } }
}

test "a search says when it stopped early" {
  budget = Budget { errors: 1, deaths: 0 }
  expect search(planter(1), budget, 13).is_complete
  expect search(planter(1), budget, 12)
    == Findings { within_limit: Tally { runs: 12 }, is_complete: false }
}

test "no two errors and two deaths break a rule of two crossing commands" {
  scenario = planter(2, "send right stop priority 0 at 0.1ms")
  findings = search(scenario, Budget { errors: 2, deaths: 2 }, no_cap)
  expect findings.is_complete and findings.example is none
  expect findings.within_limit.runs > 10_000 and findings.over_limit.runs == 0
}

test "no error and two deaths break a rule while two controllers catch up" {
  scenario = planter(1, """
    send right stop priority 0 at 3ms
    die left at 0s
    restart left at 0.6ms
    restart cab at 1ms
    restart right at 5ms
    """)
  findings = search(scenario, Budget { errors: 1, deaths: 2 }, no_cap)
  expect findings.is_complete and findings.example is none
  expect findings.within_limit.runs > 10_000 and findings.over_limit.runs == 0
}

test "one error more than the limit can split the controllers" {
  fault_limit = each(0..=2)
  findings = search(planter(fault_limit), Budget { errors: fault_limit + 1, deaths: 2 }, no_cap)
  expect findings.within_limit.broken == 0 and findings.over_limit.broken > 0

  example = findings.example else panic("no example was kept")
  expect example.added.count(fault => fault is :error(_, _)) == fault_limit + 1
  expect audit.verdict(simulate_with(planter(fault_limit), example.added)) == example.verdict
}

test "a search makes one of the scenario's own errors worse" {
  scenario = planter(0, "error frame 2\ndie cab after frame 2")
  expect search(scenario, Budget { errors: 1, deaths: 0 }, no_cap).example?.added
    == [Fault.error(2, LateError { rejected_by: [1] })]
}

test "a search tries a controller that's dead from the start" {
  // The error hits the cab's command, unless the radar never sends. Then it hits the confirmation.
  scenario = scenario_file.parse("""
    limit 0
    controller radar reacts 1ms
    controller cab
    controller left
    controller right
    send radar speed=9 priority 3 at 0ms
    send cab lower priority 3 at 0.1ms
    error frame 2 right
    die cab after frame 2
    """)
  expect search(scenario, Budget { errors: 0, deaths: 1 }, no_cap).example?.added
    == [Fault.death_at(0, 0)]
}

// What follows is a plain search. It lists every fault that could be written, tries every
// set of those within the budget, and counts the sets in which each fault makes a difference.
const last_frame = 10

fn sets_of(faults: [Fault], most: Int) -> List<List<Fault>> {
  var sets: List<List<Fault>> = [[]]
  if most == 0 { return sets }
  for index, fault in faults {
    for rest in sets_of(faults[index + 1..], most - 1) { sets.push([fault] + rest) }
  }

  sets
}

// Says whether a fault strikes just as it's written, in a run that has all the others. Of the timed
// deaths that come to the same thing, only one counts.
fn makes_a_difference(fault: Fault, others: Run, restarts: [Fault]) -> Bool {
  match fault {
    :error(frame, error) => others.log.get(frame - 1) is some(carried)
      and (carried.error is none or not error.rejected_by.is_empty())
      and error.rejected_by.all(address => {
        hears(others, address, carried.start)
          and not (carried.senders + (carried.error?.rejected_by else [])).has(address)
      })
    :death_after(address, frame) => others.log.get(frame - 1) is some(carried)
      and (outlives(others, address, carried.end)
        or (hears(others, address, carried.end)
          and not restarts.has(:restart(address, carried.end))))
    :death_at(address, at) => {
      own = restarts.filter_map(it => if it is :restart(who, time) and who == address {
        time
      } else {
        none
      })

      if others.log.first_where(it => it.start < at <= it.end) is some(carried) {
        return at < carried.end
          and own.filter(time => time <= carried.end).max() == at
          and outlives(others, address, carried.end)
      }

      outlives(others, address, at) and (at == 0 or own.has(at - 1))
    }
    :restart(_, _) => panic("a search adds no restart")
  }
}

fn hears(run: Run, address: Address, time: Int) -> Bool {
  run.bus.stations[address].lives.all().any(life => {
    (life.restarted_at else 0) <= time < (life.died_at else time + 1)
  })
}

fn outlives(run: Run, address: Address, time: Int) -> Bool {
  run.bus.stations[address].lives.all().any(life => {
    (life.restarted_at else -1) < time < (life.died_at else time + 1)
  })
}

// Returns the tallies within the limit and over it, and the fewest added faults that broke a rule.
fn plain_search(scenario: Scenario, budget: Budget) -> (Tally, Tally, Int?) {
  groups: List<List<Address>> = [[], [0], [1], [2], [0, 1], [0, 2], [1, 2], [0, 1, 2]]
  var errors = List<Fault>()
  var deaths = List.filled_by(3, address => Fault.death_at(Address(address), 0))
  for frame in 1..=last_frame {
    for rejected_by in groups { errors.push(:error(frame, LateError { rejected_by })) }
    for address in 0..3 { deaths.push(:death_after(Address(address), frame)) }
  }

  // In these scenarios, no controller discards a command before a restart of its own.
  restarts = scenario.faults.filter(fault => fault is :restart(_, _))
  for fault in restarts {
    if fault is :restart(address, at) {
      for time in [at, at + 1] { deaths.push_unique(:death_at(address, time)) }
    }
  }

  var within = Tally {}, over = Tally {}, sizes = List<Int>()
  death_sets = sets_of(deaths, budget.deaths)
  for error_set in sets_of(errors, budget.errors) {
    // Two errors for one frame are the same as one that has both lists.
    frames = error_set.filter_map(fault => if fault is :error(frame, _) { frame } else { none })
    if Set.of(frames).size < frames.size { continue }

    for death_set in death_sets {
      added = error_set + death_set
      counts = added.all(fault => {
        makes_a_difference(
          fault,
          simulate_with(scenario, added.filter(other => other != fault)),
          restarts,
        )
      })

      if not counts { continue }

      run = simulate_with(scenario, added)
      expect run.log.size <= last_frame
      edit tally = if run.bus.is_within_limit() { within } else { over }
      tally.runs += 1
      if audit.verdict(run).broken != [] {
        tally.broken += 1
        sizes.push(added.size)
      }
    }
  }

  (within, over, sizes.min())
}

test "several faults are tried in every combination, each once" {
  set_time_limit(120s)
  (scenario, errors, deaths) = each(
    (planter(1), 0, 3),
    (planter(0), 1, 2),
    (planter(1), 2, 1),
    (planter(0, "send right stop priority 0 at 0.1ms"), 1, 1),
    (planter(1, "error frame 2 right\ndie left at 2ms"), 1, 2),
    (planter(0, "die right after frame 2"), 1, 2),
    (planter(0, "die left at 0s\nrestart left at 2ms"), 1, 2),
    (planter(0, "die right after frame 2\nrestart right at 0.84ms"), 1, 1),
    (planter(0, "die right after frame 2\nrestart right at 0.6ms"), 1, 1),
    (planter(1, "restart right at 0.84ms\nrestart left at 0.9ms"), 0, 2),
    (planter(0, "restart cab at 0s\nrestart left at 0.1ms"), 0, 2),
  )
  budget = Budget { errors, deaths }
  findings = search(scenario, budget, no_cap)
  expect findings.is_complete
  expect (findings.within_limit, findings.over_limit, findings.example?.added.size)
    == plain_search(scenario, budget)
}

// With four controllers, two can die and leave two to disagree.
const everybody: List<Address> = [0, 1, 2, 3]

fn group(bits: Int) -> List<Address> { everybody.filter(address => ((bits >> address) & 1) == 1) }

// Makes a scenario that's often one fault away from a split.
fn fragile(seed: Int) -> Scenario {
  var rng = random.new(seed)
  members = everybody.map(address => Member { name: "c{address}", reaction: 500 * rng.below(3) })
  traffic = everybody[..2].map(sender => {
    Send { at: 100 * rng.below(3), sender, priority: 3, payload: "go" }
  })

  frame = 2 + rng.below(2)
  faults: List<Fault> = [
    :error(frame, LateError { rejected_by: group(rng.below(16)) }),
    :death_after(everybody[rng.below(2)], frame),
  ]
  Scenario { members, fault_limit: 0, traffic, faults }
}

// This doesn't ask which faults make a difference, so it can't share a gap with the search.
test "a search finds a broken rule just when some line that could be added breaks one" {
  var errors = List<Fault>(), deaths = List<Fault>()
  for frame in 1..=last_frame {
    for bits in 0..16 {
      errors.push(:error(frame, LateError { rejected_by: group(bits) }))
    }
  }

  for address in everybody {
    for frame in 1..=last_frame { deaths.push(:death_after(address, frame)) }
    for at in 0..5000 by 200 { deaths.push(:death_at(address, at)) }
  }

  (lines, budget) =
    each((errors, Budget { errors: 1, deaths: 0 }), (deaths, Budget { errors: 0, deaths: 1 }))
  var splits = 0
  for seed in 0..200 {
    scenario = fragile(seed)
    can_break =
      sets_of(lines, 1).any(added => audit.verdict(simulate_with(scenario, added)).broken != [])
    expect (seed, search(scenario, budget, no_cap).example is not none) == (seed, can_break)
    if can_break { splits += 1 }
  }

  expect splits > 20
}

// Makes a scenario in which controllers restart, and may be holding a dead sender's command. All of
// its times, like the length of any frame, are multiples of 40 microseconds.
fn unsettled(edit rng: random.Rng) -> Scenario {
  members =
    List.filled_by(5, address => Member { name: "c{address}", reaction: 200 * rng.below(2) })
  var traffic: List<Send> = [Send { at: 0, sender: 4, priority: 0, payload: "orphan" }]
  for _ in 0..1 + rng.below(2) {
    sender = Address(rng.below(3))
    traffic.push(Send { at: 40 * rng.below(60), sender, priority: 3, payload: "go" })
  }

  var faults: List<Fault> = [:death_after(4, 1)]
  if rng.chance(0.5) {
    faults.push(:error(1, LateError { rejected_by: group(rng.below(16)) }))
  }

  for _ in 0..1 + rng.below(4) {
    (address, at) = (Address(rng.below(3)), 40 * rng.below(100))
    faults.push(if rng.chance(0.8) { :restart(address, at) } else { :death_at(address, at) })
  }

  Scenario { members, fault_limit: 0, traffic, faults }
}

// Returns a scenario, and deaths at any microsecond that split it. It has an error and a death that
// fall on a late command's confirmation if just as many frames come first as those deaths lead to.
fn with_trap(seed: Int) -> (Scenario, List<Fault>) {
  var rng = random.new(seed), scenario = unsettled(edit rng)
  deaths =
    List.filled_by(1 + rng.below(2), _ => Fault.death_at(Address(rng.below(3)), rng.below(4000)))
  frame = simulate_with(scenario, deaths).log.size + 2
  scenario.members.push(Member { name: "c5" })
  scenario.members.push(Member { name: "c6" })
  scenario.traffic.push(Send { at: 1_000_000, sender: 5, priority: 3, payload: "late" })
  scenario.faults.extend([:error(frame, LateError { rejected_by: [6] }), :death_after(5, frame)])
  (scenario, deaths)
}

test "a search finds a broken rule whenever deaths at any microsecond break one" {
  set_time_limit(120s)
  var traps = 0
  for seed in 0..1000 {
    (scenario, deaths) = with_trap(seed)
    if audit.verdict(simulate_with(scenario, deaths)).broken == [] { continue }
    findings = search(scenario, Budget { errors: 0, deaths: deaths.size }, no_cap)
    expect (seed, findings.example is not none) == (seed, true)
    example = findings.example else panic("that was just checked")
    expect audit.verdict(simulate_with(scenario, example.added)) == example.verdict
    if not example.added.is_empty() { traps += 1 }
  }

  expect traps > 200
}

// Returns the run for each of this controller's deaths that's worth trying, and the run with none.
fn runs_tried(scenario: Scenario, address: Address) -> List<Run> {
  run = simulate(scenario)
  restarts = death_times.restarts_of(scenario)[address]
  deaths = List.filled_by(run.log.size + 1, frame => frame).flat_map(frame => {
    death_times.worth_trying(run.bus.stations[address], restarts, run.log, frame)
  })

  deaths.map(((_, death)) => simulate_with(scenario, [death])) + [run]
}

// Most differences between two runs break no rule, so this sees far more than a verdict would.
test "a death at any time gives the same frames, and the same comeback, as one that's tried" (
  seed: u32,
) {
  var rng = random.new(seed)
  scenario = unsettled(edit rng)
  address = Address(rng.below(3))
  tried = runs_tried(scenario, address)
  for at in 0..5000 by 20 {
    run = simulate_with(scenario, [:death_at(address, at)])
    victim = run.bus.stations[address]
    comes_back =
      scenario.faults.any(it => it is :restart(who, time) and who == address and at <= time)
    expect tried.any(other => {
      twin = other.bus.stations[address]
      other.log == run.log
        and other.working() == run.working()
        and (not comes_back
          or (twin.controller.delivered == victim.controller.delivered
            and twin.controller.discarded == victim.controller.discarded))
    })
  }
}

test "a search adds no death that's too late to be written" {
  (time, runs) = each(("100y", 2), ("99y", 3))
  scenario = scenario_file.parse("controller cab\nrestart cab at {time}")
  expect search(scenario, Budget { errors: 0, deaths: 1 }, no_cap).within_limit.runs == runs
}
