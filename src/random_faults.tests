import ./audit
import ./bus { Transmission }
import ./generators { expiring, restarting }
import ./lives { Life }
import ./scenario_file

const field: Str = embed "../scenarios/field.txt"

fn busy() -> Scenario {
  scenario_file.parse("""
    controller cab
    controller left
    controller right
    send cab rate priority 3 at 0ms every 2ms times 10
    send left ok priority 5 at 0ms every 3ms times 10
    """)
}

fn few_faults(seed: Int) -> List<Fault> { choose(busy(), Budget { errors: 5, deaths: 2 }, seed) }

fn check_budget(seed: Int) {
  faults = few_faults(seed)
  expect faults.count(fault => fault is :error(_, _)) == 5
  expect few_faults(seed) == faults
  if faults.size != 7 {
    [:death_after(victim, frame)] = faults[5..] else panic("there should be one death")
    expect simulate_with(busy(), faults).log[frame - 1..].all(it => it.senders == [victim])
  }
}

test "the budget is spent exactly unless a death leaves no sender, and a seed repeats" (seed: Int) {
  check_budget(seed)
}

// Generated seeds seldom reach a death that leaves no sender.
test "the budget is spent that way for the first 500 seeds" {
  for seed in 0..500 { check_budget(seed) }
}

test "a death seldom leaves no sender for the next" {
  expect List.filled_by(500, seed => few_faults(seed)).count(faults => faults.size < 7) < 10
}

test "a death takes a sender just after its error" (seed: Int) {
  faults = choose(busy(), Budget { errors: 1, deaths: 1 }, seed)
  [:error(frame, _), :death_after(address, last_frame)] = faults else panic("wrong kinds of fault")
  run = simulate_with(busy(), faults)
  expect last_frame == frame and run.log[frame - 1].senders.has(address)
}

test "a huge budget stops when the frames and the controllers run out" (seed: Int) {
  faults = choose(busy(), Budget { errors: 1 << 40, deaths: 1 << 40 }, seed)
  expect faults.count(fault => fault is :error(_, _)) == simulate(busy()).log.size
  expect faults.count(fault => fault is :death_after(_, _)) <= 3
}

test "a scenario with no traffic gets no faults" {
  expect choose(Scenario { ..busy(), traffic: [] }, Budget { errors: 3, deaths: 3 }, 1) == []
}

test "a controller that's catching up can be hit, and can die after each restart" (seed: Int) {
  scenario = scenario_file.parse("controller left\ndie left at 0s\nrestart left at 1ms")
  expect choose(scenario, Budget { errors: 1, deaths: 0 }, seed) is [:error(1, _)]
  expect choose(scenario, Budget { errors: 0, deaths: 1 << 40 }, seed) == [Fault.death_after(0, 1)]

  twice = Scenario { ..scenario, faults: scenario.faults + [:restart(0, 5000)] }
  expect choose(twice, Budget { errors: 0, deaths: 1 << 40 }, seed)
    == [Fault.death_after(0, 1), :death_after(0, 2)]
}

test "in the field, a second death doesn't strike a bystander" {
  scenario = scenario_file.parse(field)
  added = choose(scenario, Budget { errors: 0, deaths: 2 }, 11)
  log = simulate_with(scenario, added).log
  expect added.size == 2
  expect added.all(it => it is :death_after(victim, frame) and log[frame - 1].senders.has(victim))
}

test "a second death doesn't cut short a life that the scenario ends" {
  scenario = scenario_file.parse("""
    controller cab
    controller left
    controller right
    send left lower priority 3 at 2ms
    die right at 6ms
    restart right at 8ms
    restart cab at 4ms
    """)
  run = simulate_with(scenario, choose(scenario, Budget { errors: 0, deaths: 2 }, 1))
  expect run.bus.stations[2].lives.all()[0].died_at == 6000
}

// The errors are all in place, and the deaths are added in the order of their frames.
fn check_deaths(scenario: Scenario, added: [Fault]) {
  reported = simulate_with(scenario, added)
  var before = added.filter(fault => fault is :error(_, _))
  deaths = added.filter_map(it => if it is :death_after(who, frame) { (frame, who) } else { none })
  for (frame, victim) in deaths.sorted_by(death => death.0) {
    expect reported.log.get(frame - 1)?.senders.has(victim) == true

    Transmission { start, end, .. } = reported.log[frame - 1]
    expect reported.bus.stations[victim].lives.life_at(start)?.died_at == end
    expect simulate_with(scenario, before).bus.stations[victim].lives.life_at(start)
      is some(Life { died_at: none, .. })
    before.push(:death_after(victim, frame))
  }
}

test "in the reported run, each death ends a sender's life that would have lasted" (seed: u32) {
  var rng = random.new(seed)
  var scenario = if rng.chance(0.5) { expiring(Int(seed)) } else { restarting(Int(seed)) }
  for _ in 0..rng.below(4) {
    address = Address(rng.below(scenario.members.size))
    scenario.faults.push(:restart(address, rng.below(60_000)))
    if rng.chance(0.5) {
      scenario.faults.push(:death_after(address, 1 + rng.below(120)))
    }
  }

  budget = Budget { errors: each(0, 2, 20), deaths: each(1, 2, 1 << 40) }
  added = choose(scenario, budget, Int(seed))
  expect added.count(fault => fault is :death_after(_, _)) <= budget.deaths
  check_deaths(scenario, added)
}

test "several deaths fall all over a run, and after errors if there are any" {
  scenario = scenario_file.parse("""
    limit 0
    controller a
    controller b
    controller c
    send a go priority 3 at 0ms every 3ms times 50
    send b go priority 3 at 1ms every 3ms times 50
    send c go priority 3 at 2ms every 3ms times 50
    """)
  budget = Budget { errors: each(0, 10, 60), deaths: each(1, 3, 1 << 40) }
  var fifths = [0; 5], after_errors = 0
  for seed in 0..100 {
    added = choose(scenario, budget, seed)
    log = simulate_with(scenario, added).log
    for fault in added {
      :death_after(_, frame) = fault else continue
      fifths[min(log[frame - 1].start / 30_000, 4)] += 1
      if log[frame - 1].error is not none { after_errors += 1 }
    }
  }

  expect fifths.sum() > 95 * min(budget.deaths, 3)
  expect fifths.all(count => count > fifths.sum() / 10)
  expect budget.errors == 0 or after_errors > fifths.sum() * 3 / 4
}

// Cuts a run's frames into equal parts, and checks that each has half to twice its share of errors.
fn check_spread(log: [Transmission], parts: Int) {
  total = log.count(carried => carried.error is not none)
  for part in 0..parts {
    frames = log[log.size * part / parts..log.size * (part + 1) / parts]
    expect total <= 2 * parts * frames.count(carried => carried.error is not none) <= 4 * total
  }
}

test "in the field, each tenth of the frames gets about its share of many errors" {
  set_time_limit(120s)
  scenario = scenario_file.parse(field)
  errors = each(2000, 10_000, 20_000)
  run = simulate_with(scenario, choose(scenario, Budget { errors, deaths: 0 }, 1))
  check_spread(run.log, 10)
  expect run.log.count(carried => carried.error is not none) == min(errors, 14_424)
  expect errors == 2000 or not run.bus.is_within_limit()
}

test "a second error doesn't hide the split that one can cause" {
  scenario = scenario_file.parse("""
    limit 0
    controller cab
    controller left
    controller right
    send cab lower priority 3 at 0ms
    """)
  budget = Budget { errors: each(1, 2, 1000), deaths: each(1, 3) }
  seeds = List.filled_by(200, index => index + 1)
  expect seeds.count(seed => {
    audit.verdict(simulate_with(scenario, choose(scenario, budget, seed))).split is not none
  }) >= 20
}

// Makes a run of a thousand frames or more, in which an error can add frames or take them away.
fn steady(edit rng: Rng) -> Scenario {
  var text = "limit {rng.below(4)}\n"
  for address in 0..4 {
    text.add("controller c{address} reacts {300 * rng.below(3)}us\n")
  }

  period = [2, 20][rng.below(2)]
  ending = ["", "", "expires after 1500us", "expires after 5ms"][rng.below(4)]
  for address in 0..2 {
    text.add("send c{address} go priority 3 at {address}ms every {period}ms times 300 {ending}\n")
  }

  if rng.chance(0.3) { text.add("die c3 at {rng.below(500)}ms\n") }
  if rng.chance(0.3) { text.add("die c2 after frame {1 + rng.below(2000)}\n") }
  if rng.chance(0.5) { text.add("restart c2 at 10s\nrestart c3 at 10s\n") }
  scenario_file.parse(text)
}

test "errors are spread over the whole run, however they change its length" (seed: u32) {
  var rng = random.new(seed)
  scenario = steady(edit rng)
  budget = Budget { errors: [400, 1000, 1 << 40][rng.below(3)], deaths: 0 }
  added = choose(scenario, budget, Int(seed))
  expect added.size == min(budget.errors, simulate(scenario).log.size)
  check_spread(simulate_with(scenario, added).log, 4)
}

test "errors reach the catching up that a random death leads to" (seed: u32) {
  scenario = scenario_file.parse("""
    controller cab
    controller left
    controller right
    send cab go priority 3 at 0ms every 5ms times 300
    restart left at 10s
    restart right at 10s
    """)
  added = choose(scenario, Budget { errors: 400, deaths: each(1, 2) }, Int(seed))
  expect added.count(fault => fault is :error(_, _)) == 400
  check_deaths(scenario, added)

  log = simulate_with(scenario, added).log
  expect log.last_items(max(log.size / 10, 100)).any(carried => carried.error is not none)
}

test "errors in a short run can fall on frames that only an earlier error leads to" {
  // With no error, it has the command, its confirmation and one repeat.
  scenario = scenario_file.parse("controller cab\ncontroller left\nsend cab go priority 3 at 0s")
  var hit = Set<Int>()
  for seed in 0..100 {
    run = simulate_with(scenario, choose(scenario, Budget { errors: 2, deaths: 0 }, seed))
    for index, carried in run.log {
      if carried.error is not none { hit.add(index + 1) }
    }
  }

  expect hit.has_all(Set.of([1, 2, 3, 4]))
}

// An error makes a command expire, so whether frame 178 comes depends on where the errors fall.
test "errors don't move so that a victim's life would have ended anyway" {
  scenario = scenario_file.parse("""
    controller cab
    controller left
    send cab go priority 3 at 0ms every 5ms times 60 expires after 450us
    die left after frame 178
    restart left at 1s
    """)
  for seed in 0..200 {
    check_deaths(scenario, choose(scenario, Budget { errors: 20, deaths: 1 }, seed))
  }
}
